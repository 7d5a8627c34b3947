// One species: its reports, the birds that they add up to, and its place on the review list.
part species/voters       // who may vote on a report
part species/rounds       // closing the rounds that are complete
part species/entries      // what each kind of entry does
part species/counting     // how many birds there are
part species/review_list  // leaving the list and returning to it
part species/deadlines    // closing overdue rounds as time passes
part species/fairness     // what the claims mean by a fair verdict
part proofs/rounds, proofs/counting, proofs/deadlines, proofs/fairness

import time { Date, epoch_day }
import ./birds { Birds }
import ./listings { Change, Listing }
import ./names { Name }
import ./refusals { Refusal }
import ./reports {
  Ballots, Eligible, Panel, Report, Vote, empty_round_stays, only_voters_matter,
  settled_report_can_stay, stays_settled, waiting_settles,
}
import ./rules { Counting, Voting }
import ./sitting { Sitting }

pub type Species {
  pub readonly name: Name,
  pub readonly is_common: Bool,
  pub readonly today: Date,  // the listing is final up to and including this day
  pub readonly listing: Listing,
  pub readonly reports: List<Report> = [],
  pub readonly birds: Birds = Birds.new(),
  has_news: Bool = false,  // whether the count may have changed today
}
  claim @birds.labels.size == @reports.size
  claim every change in @listing.changes { change.from <= @today }
  // A rare species is only ever off the list because it left.
  claim @is_common or every day: Date {
    @listing.is_listed_on(day) == (@listing.off_since(day) is none)
  }
  // A report is judged under the review list in force on the day of the sighting.
  claim every report in @reports {
    report.seen <= report.received <= @today
      and (report.status is not :unreviewed) == @listing.is_listed_on(report.seen)
  }
  claim every method { @is_same_species(old self) and @keeps_reports_of(old self) }
  claim every method except [correct] { @keeps_days_of(old self) }
  claim every method except [add_report] { @reports.size == old @reports.size }
  // Whatever could change the count is news.
  claim every method except [begin_day, pass_days, advance_to] {
    @has_news or identical(self, old self)
  }
  // Only the passing of time changes the list.
  claim every method except [begin_day, pass_days, advance_to] {
    @today == old @today and @listing == old @listing
  }

pub fn Species.new(name: Name, is_common: Bool, today: Date) -> Species {
  claim result.name == name and result.is_common == is_common and result.today == today
  claim result.reports.is_empty() and result.listing.changes.is_empty()
  claim every day: Date { result.listing.is_listed_on(day) != is_common }

  Species { name, is_common, today, listing: Listing.new(not is_common) }
}

pub spec fn Species.is_same_species(self, earlier: Species) -> Bool {
  @name == earlier.name and @is_common == earlier.is_common
}

pub spec fn Species.keeps_reports_of(self, earlier: Species) -> Bool {
  @reports.size >= earlier.reports.size
    and every at, report in earlier.reports { @reports[at].keeps_past_of(report) }
}

// No report's day of sighting has changed.
pub spec fn Species.keeps_days_of(self, earlier: Species) -> Bool {
  every at, report in earlier.reports { @reports.get(at)?.seen == report.seen }
}
