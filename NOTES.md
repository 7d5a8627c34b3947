# Notes

## Rules that must always hold
1. Nobody's vote counts on a bird that they saw, or on a report that they've stood aside from, whether
   they're a member or a reserve. A reserve's counts only in a round that's short of members or overdue.
2. A name is the same whichever case, apostrophe or hyphen it's typed with, and whichever of README.md's
   spaces and invisible characters come with it. They change nothing in the answer but the spelling shown.
3. One bird counts once toward its species, however many people report it.
4. A report is judged under the review list in force on the day of the sighting, and nothing that
   happens later changes what that list was.
5. No round closes with fewer ballots than the quorum, or while a vote is owed unless it's overdue.
6. A split vote goes around again, with fresh ballots, until the rounds run out.
7. A deadline has the same effect, on the same day, whether or not anything is posted then.
8. A species leaves the review list only when enough distinct birds have been accepted in recent
   years, and returns when there are too few. No day begins with it off the list on the strength of
   one bird counted twice, or of an acceptance that no longer stands.
9. A corrected report counts by its new day, and never also by the mistaken one. A correction changes
   no closed round, no other report, and no standing for a day before it was posted.
10. An entry that's refused changes nothing in the standing, not even its day.
11. Evidence that has counted changes nothing if it's posted again that day.

## Other rules
These are the ones that neither SPEC.md nor README.md gives.

- What Unicode holds to be the same text as a listed mark matches it too: U+1FEF and U+1FFD are
  apostrophes, and U+0149 is an apostrophe and an n.
- A near miss of a member's name gets no warning.
- A sighting from before the history began goes by the list in the rules.
- A member's later ballot in a round replaces their earlier one.
- A split in the last round closes as a rejection, so it doesn't make that day's ballots need `round`.
- A due date past the calendar's end means no deadline.
- A new member owes a vote in the rounds that are already open.
- A reserve who joins keeps the spelling of their name, and goes last among the members.
- A reserve who has lost their ballot doesn't get it back if they're called again.
- After new evidence the first round's thresholds apply again, but rounds keep their numbering. An
  open round is set aside if it holds any ballots, and otherwise carries on.
- Evidence never sends an unreviewed report to a vote.
- While evidence has an accepted report reopened, it neither counts toward its species nor upholds a
  removal.
- Two reports are one bird only by a ruling, and nothing is guessed from dates or places. Each is still
  judged by itself.
- A return that undoes a removal is shown like any other, with the count of recent birds.
- The JSON gives an open round's ballots as a number. A round that was set aside has just `ended` and
  `ending`.
- An entry with several faults is refused for just one of them:
  - A ballot is only told to name its round if nothing else is wrong with it.
  - A free reserve who isn't called to an open round is told that, whichever round their ballot names.
  - A ruling that names a report twice is told that, whatever else is wrong with it.
  - A correction whose day is too late is told that, even if it would also change the need for review.
