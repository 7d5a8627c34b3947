# Notes

## Open questions
SPEC.md leaves these open. Each says what the program does until the owner decides.

- **Who judges that two reports are one bird?** The committee does, outside the rounds, and the
  history records its ruling. Nothing is guessed from dates or places.
- **Is somebody else's report of a bird that I reported "my own sighting"?** Yes, from the ruling
  on. Rounds that closed before the ruling stand, since a member may well vote on a bird and only
  later go to see it.
- **Do reports that needed no review count toward their species?** Yes, or a species would return to
  the list however common it had become. But nobody checks them, so the rules can turn that off.
- **What about a species that the rules don't name?** It's taken to be new to the area, and needs
  review. A misspelled species is therefore never waved through, but is counted by itself.
- **Does an accepted report still count while new evidence is voted on?** No.

## Rules that must always hold
1. Nobody's vote counts on their own sighting, or on a report that they've stood aside from.
2. One bird counts once toward its species, however many people report it.
3. A report is judged under the review list in force on the day of the sighting, and nothing that
   happens later changes what that list was.
4. No round closes while somebody still owes a vote, or with fewer votes than the quorum.
5. A split vote goes around again, with fresh ballots, until the rounds run out.
6. A species leaves the review list only when enough distinct birds have been accepted in recent
   years, and returns when there are too few.

## Other rules
- Names and report ids match whatever their case, spacing or invisible characters.
- Entries are taken by date, and those of one day in the order of their lines.
- A report can't come in before the day of its sighting. A sighting from before the history began
  goes by the list in the rules.
- A member's later ballot in a round replaces their earlier one.
- A round has no deadline. One that lacks a quorum waits until somebody else can vote.
- A new member owes a vote in the rounds that are already open. One who leaves or stands aside takes
  their open ballots with them, and closed rounds stand.
- A recusal from a report that isn't being voted on is refused. It can be made once evidence reopens it.
- After new evidence the first round's thresholds apply again, but rounds keep their numbering. An
  open round is set aside if it holds any ballots, and otherwise carries on.
- Evidence never sends an unreviewed report to a vote.
- Reports of one bird are each judged by themselves, and have to be of one species.
- Ballots on an open round are shown as a number, without which way they went.
