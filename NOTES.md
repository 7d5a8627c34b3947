# Notes

## Open questions
None.

## Rules that must always hold
1. Nobody's vote counts on their own sighting, or on a report that they've stood aside from,
   whichever case, apostrophe or hyphen their name was typed with, and whichever of README.md's
   spaces and invisible characters came with it.
2. One bird counts once toward its species, however many people report it.
3. A report is judged under the review list in force on the day of the sighting, and nothing that
   happens later changes what that list was.
4. No round closes with fewer ballots than the quorum, or while a vote is owed unless it's overdue.
5. A split vote goes around again, with fresh ballots, until the rounds run out.
6. A species leaves the review list only when enough distinct birds have been accepted in recent
   years, and returns when there are too few. No day begins with it off the list on the strength of
   one bird counted twice, or of an acceptance that no longer stands.
7. Swapping an apostrophe or a hyphen for another of its kind, in any name, changes nothing in the
   answer but the spelling shown. README.md lists the marks of each kind.
8. An entry that's refused changes nothing in the standing, not even its day.
9. A deadline has the same effect, on the same day, whether or not anything is posted then.
10. A reserve's ballot counts only in a round that's short of members or overdue, and never on their
    own bird.
11. With no deadlines and no reserves, a round waits for every member who may vote, and nobody else.
12. A report counts by its corrected day, and never also by the mistaken one.
13. A correction changes no closed round, no other report, and no standing for a day before it was
    posted. With no corrections, a report keeps the day that it came in with.
14. Evidence that has counted changes nothing if it's posted again that day.

## Other rules
- What Unicode holds to be the same text as a listed mark matches it too: U+1FEF and U+1FFD are
  apostrophes, and U+0149 is an apostrophe and an n.
- A near miss of a member's name gets no warning. McKay can vote on a sighting by Mc Kay.
- A report can't come in before the day of its sighting. A sighting from before the history began
  goes by the list in the rules.
- A correction changes a report's day of sighting and nothing else about it, whatever its status.
  The latest one stands. Its day can't be after the one on which the report came in.
- A correction is refused if its day would change whether the report needs review. Only the two days
  matter, and not what the list did between them. One that's also too late is refused as too late.
- A member's later ballot in a round replaces their earlier one.
- After a split, a ballot needs its `round` for the rest of that day, whatever closed the round and
  whatever follows. A split in the last round closes as a rejection, so it doesn't bring that need.
  Nor does evidence alone.
- With `voting.days`, a round is due that many days after its report came in, the round before it
  split or evidence came, whichever is latest. A date past the calendar's end means no deadline.
- From the next day it's overdue, and closes as soon as its ballots make a quorum. If it has them
  already, that's after that day's review list is settled, and before that day's entries.
- A round that closes while members owe a ballot names them, and never a reserve.
- A round that lacks a quorum waits until somebody else can vote, even if it's overdue.
- A round that's short of members calls the first free reserves, just enough for a quorum. An overdue
  one calls them all. A reserve who's no longer called loses their ballot, and doesn't get it back if
  they're called again.
- A reserve who joins keeps their open ballots and the spelling of their name, and goes last among
  the members.
- A new member owes a vote in the rounds that are already open. One who leaves or stands aside takes
  their open ballots with them, and closed rounds stand.
- A recusal from a report that isn't being voted on is refused. It can be made once evidence reopens it.
- After new evidence the first round's thresholds apply again, but rounds keep their numbering. An
  open round is set aside if it holds any ballots, and otherwise carries on.
- Evidence never sends an unreviewed report to a vote.
- Two reports are one bird only by a ruling that the history records. Nothing is guessed from dates
  or places.
- From that ruling on, the bird's observers vote on none of its reports. Closed rounds stand.
- Reports of one bird are each judged by themselves, and have to be of one species.
- Reports that needed no review count toward their species, unless the rules say not.
- An accepted report doesn't count toward its species while evidence has it reopened, nor uphold
  its removal.
- A count that's reached on 31 December has to hold on 1 January for the species to leave.
- A return that undoes a removal is shown like any other, with the count of recent birds.
- A species that the rules don't name needs review. A misspelled one is therefore never waved
  through, but is counted by itself.
- Ballots on an open round are shown as a number, without which way they went. A round that evidence
  set aside has no `tally` in the standing, just `ended` and `ending`.
- An entry with several faults is refused for just one of them. A ballot is only told to name its
  round if nothing else is wrong with it. A free reserve who isn't called to an open round is told
  that, whichever round their ballot names. A ruling that names a report twice is told that,
  whatever else is wrong with it.
