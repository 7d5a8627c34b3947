// The rules that a committee supplies, and the decisions that follow from them alone.
import json { Json }
import time { Date, epoch_day }
import ./names { Name }

pub type Positive = Int where it >= 1
pub type Percent = Int where 1 <= it <= 100
pub type Days = Int where 1 <= it <= 1000

pub data Rules {
  members: List<Name>,        // the committee as the history begins
  reserves: List<Name> = [],  // in calling order
  voting: Voting,
  review_list: List<Name>,          // the species on it as the history begins
  common_species: List<Name> = [],  // these never need review
  counting: Counting,
}
  where names.are_distinct(members + reserves), "a member is named twice",
    names.are_distinct(review_list + common_species), "a species is named twice"

pub Rules is Json

pub data Voting {
  quorum: Positive,          // the fewest ballots that can close a round
  rounds: List<Thresholds>,  // one for each time that a report may go around
  days: Days? = none,        // how long a round has, if there's a deadline
} where rounds.size > 0, "there must be at least one round"

// The last day of a round whose time runs from `start`. Past the calendar's end, there's none.
pub fn Voting.due(self, start: Date) -> Date? {
  claim every day: Date {
    (result == day) == (@days is some(days) and epoch_day(day) == epoch_day(start) + days)
  }

  start.plus_days(try @days)
}

pub fn Voting.is_overdue(self, start: Date, today: Date) -> Bool {
  claim result == (@days is some(days) and epoch_day(today) > epoch_day(start) + days)

  @due(start) is some(due) and today > due
}

// The shares of a round's ballots that decide it. They add up to more than 100, since otherwise a
// round could both accept and reject.
pub data Thresholds { accept_percent: Percent, reject_percent: Percent }
  where accept_percent + reject_percent > 100,
    "accept_percent and reject_percent must add up to more than 100"

pub data Tally { accepts: Size, rejects: Size }
pub type Outcome = accepted | rejected | split

// Decides a round by the ballots that it has as it closes, after `splits` earlier rounds were
// split. A report that's still split in the last round is rejected, since it hasn't been proven.
pub fn Voting.outcome(self, splits: Size, tally: Tally) -> Outcome {
  require splits < @rounds.size, tally.accepts + tally.rejects > 0

  spec cast = tally.accepts + tally.rejects
  spec can_accept = 100 * tally.accepts >= @rounds[splits].accept_percent * cast
  spec can_reject = 100 * tally.rejects >= @rounds[splits].reject_percent * cast
  claim (result is :accepted) == can_accept
  claim (result is :split) == (not can_accept and not can_reject and splits + 1 < @rounds.size)

  claim result == @verdict(splits, tally)

  // Whatever the thresholds, they never overrule a committee that agrees.
  claim if tally.rejects == 0 { result is :accepted }
  claim if tally.accepts == 0 or can_reject { result is :rejected }

  needed = @rounds[splits]
  ballots = tally.accepts + tally.rejects
  if 100 * tally.accepts >= needed.accept_percent * ballots { return :accepted }
  if 100 * tally.rejects >= needed.reject_percent * ballots { return :rejected }
  if splits + 1 < @rounds.size { :split } else { :rejected }
}

// The same for claims to use, since it has a value for every input.
pub spec fn Voting.verdict(self, splits: Int, tally: Tally) -> Outcome? {
  opaque

  needed = try @rounds.get(splits)
  cast = tally.accepts + tally.rejects
  if 100 * tally.accepts >= needed.accept_percent * cast { return :accepted }
  can_go_around = 100 * tally.rejects < needed.reject_percent * cast and splits + 1 < @rounds.size
  if can_go_around { :split } else { :rejected }
}

pub data Counting {
  years: Positive,                 // how many calendar years are recent, including the current one
  remove_at: Positive,             // a species leaves the list with this many birds
  restore_below: Size,             // and returns with fewer than this, which may be 0
  counts_unreviewed: Bool = true,  // whether a report that needed no review counts
} where restore_below <= remove_at, "restore_below can't be more than remove_at"

pub fn Counting.is_recent(self, seen_year: Int, this_year: Int) -> Bool {
  0 <= this_year - seen_year < @years
}

pub fn Counting.needs_review(self, is_listed: Bool, birds: Size) -> Bool {
  claim if birds >= @remove_at { not result }
  claim if birds < @restore_below { result }
  claim if @restore_below <= birds < @remove_at { result == is_listed }

  birds < if is_listed { @remove_at } else { @restore_below }
}
