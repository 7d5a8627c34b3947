# Notes

## Open questions
SPEC.md leaves this open. It says what the program does until the owner decides.

- **Should a ballot have to name its round on the day of new evidence too?** It needn't, unless a
  round was split that day. So if Ann votes, evidence sets the round aside or reopens the verdict,
  and her ballot is posted again, the copy is her vote in the new round, with no warning.

## Rules that must always hold
1. Nobody's vote counts on their own sighting, or on a report that they've stood aside from,
   whichever case, apostrophe or hyphen their name was typed with.
2. One bird counts once toward its species, however many people report it.
3. A report is judged under the review list in force on the day of the sighting, and nothing that
   happens later changes what that list was.
4. No round closes while somebody still owes a vote, or with fewer votes than the quorum.
5. A split vote goes around again, with fresh ballots, until the rounds run out.
6. A species leaves the review list only when enough distinct birds have been accepted in recent
   years, and returns when there are too few. No day begins with it off the list on the strength of
   one bird counted twice, or of an acceptance that no longer stands.
7. Swapping an apostrophe or a hyphen for another of its kind, in any name, changes nothing in the
   answer but the spelling shown. README.md lists the marks of each kind.
8. An entry that's refused changes nothing in the standing, not even its day.

## Other rules
- What Unicode holds to be the same text as a listed mark matches it too: U+1FEF and U+1FFD are
  apostrophes, and U+0149 is an apostrophe and an n.
- A near miss of a member's name gets no warning. McKay can vote on a sighting by Mc Kay.
- Entries are taken by date, and those of one day in the order of their lines.
- A report can't come in before the day of its sighting. A sighting from before the history began
  goes by the list in the rules.
- A member's later ballot in a round replaces their earlier one.
- After a split, a ballot needs its `round` for the rest of that day, whatever closed the round and
  whatever follows. A split in the last round closes as a rejection, so it doesn't bring that need.
- A round has no deadline. One that lacks a quorum waits until somebody else can vote.
- A new member owes a vote in the rounds that are already open. One who leaves or stands aside takes
  their open ballots with them, and closed rounds stand.
- A recusal from a report that isn't being voted on is refused. It can be made once evidence reopens it.
- After new evidence the first round's thresholds apply again, but rounds keep their numbering. An
  open round is set aside if it holds any ballots, and otherwise carries on.
- Evidence never sends an unreviewed report to a vote.
- Two reports are one bird only by a ruling that the history records. Nothing is guessed from dates
  or places.
- From that ruling on, the bird's observers vote on none of its reports. Closed rounds stand.
- Reports of one bird are each judged by themselves, and have to be of one species.
- Reports that needed no review count toward their species, unless the rules say not.
- An accepted report doesn't count toward its species while evidence has it reopened, nor uphold
  its removal.
- A count that's reached on 31 December has to hold on 1 January for the species to leave.
- A return that undoes a removal is shown like any other, with the count of recent birds.
- A species that the rules don't name needs review. A misspelled one is therefore never waved
  through, but is counted by itself.
- Ballots on an open round are shown as a number, without which way they went. A round that evidence
  set aside has no `tally` in the standing, just `ended` and `ending`.
- An entry with several faults is refused for just one of them. A ballot is only told to name its
  round if nothing else is wrong with it.
