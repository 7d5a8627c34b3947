// One species: its reports, the birds that they add up to, and its place on the review list.
part species/voters, species/rounds, species/entries, species/counting, species/review_list
part proofs/species, proofs/deadlines

import time { Date, epoch_day }
import ./birds { Birds }
import ./listings { Change, Listing }
import ./names { Name }
import ./refusals { Refusal }
import ./reports {
  Ballots, Eligible, Panel, Report, Vote, empty_round_stays, only_voters_matter,
  settled_report_can_stay, stays_settled, waiting_settles,
}
import ./rules { Counting, Voting }
import ./sitting { Sitting }

pub type Species {
  pub readonly name: Name,
  pub readonly is_common: Bool,
  pub readonly today: Date,  // the listing is final up to and including this day
  pub readonly listing: Listing,
  pub readonly reports: List<Report> = [],
  pub readonly birds: Birds = Birds.new(),
  has_news: Bool = false,  // whether the count may have changed today
}
  claim @birds.labels.size == @reports.size
  claim every change in @listing.changes { change.from <= @today }
  // A rare species is only ever off the list because it left.
  claim @is_common or every day: Date {
    @listing.is_listed_on(day) == (@listing.off_since(day) is none)
  }
  // A report is judged under the review list in force on the day of the sighting.
  claim every report in @reports {
    report.seen <= report.received <= @today
      and (report.status is not :unreviewed) == @listing.is_listed_on(report.seen)
  }
  claim every method { @is_same_species(old self) and @keeps_reports_of(old self) }
  claim every method except [correct] { @keeps_days_of(old self) }
  claim every method except [add_report] { @reports.size == old @reports.size }
  // Whatever could change the count is news.
  claim every method except [begin_day, pass_days, advance_to] {
    @has_news or identical(self, old self)
  }
  // Only the passing of time changes the list.
  claim every method except [begin_day, pass_days, advance_to] {
    @today == old @today and @listing == old @listing
  }

pub fn Species.new(name: Name, is_common: Bool, today: Date) -> Species {
  claim result.name == name and result.is_common == is_common and result.today == today
  claim result.reports.is_empty() and result.listing.changes.is_empty()
  claim every day: Date { result.listing.is_listed_on(day) != is_common }

  Species { name, is_common, today, listing: Listing.new(not is_common) }
}

// The first day on which a deadline closes a round, if nothing more happens.
fn Species.next_closing_day(self, voting: Voting) -> Date? {
  claim every day: Date {
    (result is some(first) and first <= day)
      == any report in @reports { report.closes_by(day, voting) }
  }

  if voting.days is none { return none }
  @reports.filter_map(report => report.closing_day(voting)).min()
}

fn Species.close_overdue_rounds(edit self, sitting: Sitting) {
  claim @has_news and @has_conflicts_of(old self)
  claim every at in 0..@reports.size { @meets_deadline(at, old self, sitting) }

  for at in 0..@reports.size {
    invariant @has_conflicts_of(old self)
    invariant every other, was in old @reports {
      if other < at {
        @meets_deadline(other, old self, sitting)
      } else {
        identical(@reports[other], was)
      }
    }

    if @reports[at].closing_day(sitting.voting) == @today {
      panel = @panel(at, sitting)
      proof same_panel(self, at, old self, at, sitting)
      @reports[at].settle(panel, sitting.voting, @today)
    }
  }

  @has_news = true
}

// Stops on each day that a deadline closes a round, once that day's list is settled. So a verdict
// counts from the next day, however long it is until the next entry.
pub fn Species.advance_to(edit self, day: Date, sitting: Sitting, counting: Counting) {
  require day >= @today

  spec was_in_order = (old self).is_settled(sitting) and (old self).is_up_to_date(counting)
  claim @today == day and @keeps_past_of(old self) and @has_conflicts_of(old self)
  claim if sitting.voting.days is none { identical(@reports, old @reports) }

  // Each deadline and each change to the list falls on its own day, wherever time stops.
  claim if was_in_order {
    @has_waited(old self, sitting) and @follows_counts_since(old self, sitting.voting, counting)
  }

  claim if was_in_order { @is_settled(sitting) and @is_up_to_date(counting) }
  claim if was_in_order and day > old @today { @has_birds_if_unlisted(counting) }

  proof if was_in_order { no_time_yet(self, sitting, counting) }
  while @next_closing_day(sitting.voting) is some(closing_day) and closing_day <= day {
    invariant old @today <= @today <= day
      and @keeps_past_of(old self)
      and @has_conflicts_of(old self)
    invariant if was_in_order { @has_kept_time(old self, sitting, counting) }

    spec before = self
    @pass_days(closing_day, counting)
    spec passed = self
    @close_overdue_rounds(sitting)
    proof if was_in_order {
      one_stretch(self, passed, before, old self, sitting, counting)
    }
  }

  spec before = self
  @pass_days(day, counting)
  proof if was_in_order { one_stretch(self, self, before, old self, sitting, counting) }
}

pub spec fn Species.is_same_species(self, earlier: Species) -> Bool {
  @name == earlier.name and @is_common == earlier.is_common
}

pub spec fn Species.keeps_reports_of(self, earlier: Species) -> Bool {
  @reports.size >= earlier.reports.size
    and every at, report in earlier.reports { @reports[at].keeps_past_of(report) }
}

// No report's day of sighting has changed.
pub spec fn Species.keeps_days_of(self, earlier: Species) -> Bool {
  every at, report in earlier.reports { @reports.get(at)?.seen == report.seen }
}

// The same where deadlines have closed rounds since `earlier`. Each day goes by the reports as they
// stood the night before.
pub spec fn Species.follows_counts_since(
  self,
  earlier: Species,
  voting: Voting,
  counting: Counting,
) -> Bool {
  opaque

  every eve: Date {
    every day: Date {
      if earlier.today <= eve and day <= @today and epoch_day(day) == epoch_day(eve) + 1 {
        @follows_count(reports_on(eve, earlier.reports, @reports, voting), eve, day, counting)
      }
    }
  }
}

// A report is as it was `earlier` until its closing day, and as it is `later` from then on.
spec fn reports_on(day: Date, earlier: [Report], later: [Report], voting: Voting) -> [Report] {
  range_list(0, min(earlier.size, later.size))
    .map(at => if earlier[at].closes_by(day, voting) { later[at] } else { earlier[at] })
}

// Each report is what time alone makes of `earlier`'s.
pub spec fn Species.has_waited(self, earlier: Species, sitting: Sitting) -> Bool {
  @has_conflicts_of(earlier) and every at, was in earlier.reports {
    @reports[at].has_waited(was, earlier.eligible(at, sitting), sitting.voting, @today)
  }
}

// What follows rules out harm. It's worded without `voters` or `follows`, so as not to share a
// mistake in them.

// Nobody who saw this report's bird has a ballot on it.
spec fn Species.has_no_own_vote(self, at: Int) -> Bool {
  @reports.get(at) is some(report) and every other, label in @birds.labels {
    label != @birds.labels[at]
      or every observer in @reports[other].observers { not report.ballots.has(observer.key) }
  }
}

spec fn Species.needs_reserves(self, at: Int, sitting: Sitting) -> Bool {
  report = @reports.get(at) else return false
  able =
    sitting.members.count(member => not @saw_bird(at, member) and not member.is_in(report.recused))
  able < sitting.voting.quorum or report.is_overdue(sitting.voting, @today)
}

// Nor does anybody who isn't a member, but for reserves if it's short of members or overdue.
pub spec fn Species.is_clean(self, at: Int, sitting: Sitting) -> Bool {
  @has_no_own_vote(at) and every key, _ in @reports[at].ballots {
    (any member in sitting.members { member.key == key })
      or (@needs_reserves(at, sitting) and any reserve in sitting.reserves { reserve.key == key })
  }
}

// Its ballots are clean, they make a quorum, and no member was passed over without a reason.
spec fn Species.is_fair(self, at: Int, sitting: Sitting) -> Bool {
  report = @reports.get(at) else return false
  @is_clean(at, sitting)
    and report.ballots.size >= sitting.voting.quorum
    and every member in sitting.members {
      report.ballots.has(member.key)
        or member.is_in(report.recused)
        or @saw_bird(at, member)
        or report.is_overdue(sitting.voting, @today)
    }
}

pub spec fn Species.decided_fairly(self, earlier: Species, sitting: Sitting) -> Bool {
  every at, was in earlier.reports {
    if was.status is :voting and @reports.get(at) is some(report) and report.status is not :voting {
      @is_fair(at, sitting)
    }
  }
}

pub spec fn Species.keeps_verdicts_of(self, earlier: Species) -> Bool {
  every at, was in earlier.reports {
    was.status is :voting or (@reports.get(at) is some(report) and identical(report, was))
  }
}

// Every report has the status, rounds, ballots and due date that it had.
pub spec fn Species.keeps_voting_of(self, earlier: Species) -> Bool {
  every at, was in earlier.reports {
    @reports.get(at) is some(report)
      and report.status == was.status
      and report.past_rounds == was.past_rounds
      and identical(report.ballots, was.ballots)
      and report.timed_from == was.timed_from
  }
}
