// One species: its reports, the birds that they add up to, and its place on the review list.
part species/voters, species/rounds, species/entries
part proofs/species, proofs/deadlines

import time { Date, epoch_day }
import ./birds { Birds }
import ./listings { Change, Listing }
import ./names { Name }
import ./refusals { Refusal }
import ./reports {
  Ballots, Eligible, Panel, Report, Vote, empty_round_stays, only_voters_matter,
  settled_report_can_stay, stays_settled, waiting_settles,
}
import ./rules { Counting, Voting }
import ./sitting { Sitting }

pub type Species {
  pub readonly name: Name,
  pub readonly is_common: Bool,
  pub readonly today: Date,  // the listing is final up to and including this day
  pub readonly listing: Listing,
  pub readonly reports: List<Report> = [],
  pub readonly birds: Birds = Birds.new(),
  has_news: Bool = false,  // whether the count may have changed today
}
  claim @birds.labels.size == @reports.size
  claim every change in @listing.changes { change.from <= @today }
  // A rare species is only ever off the list because it left.
  claim @is_common or every day: Date {
    @listing.is_listed_on(day) == (@listing.off_since(day) is none)
  }
  // A report is judged under the review list in force on the day of the sighting.
  claim every report in @reports {
    report.seen <= report.received <= @today
      and (report.status is not :unreviewed) == @listing.is_listed_on(report.seen)
  }
  claim every method { @is_same_species(old self) and @keeps_reports_of(old self) }
  claim every method except [correct] { @keeps_days_of(old self) }
  claim every method except [add_report] { @reports.size == old @reports.size }
  // Whatever could change the count is news.
  claim every method except [begin_day, pass_days, advance_to] {
    @has_news or identical(self, old self)
  }
  // Only the passing of time changes the list.
  claim every method except [begin_day, pass_days, advance_to] {
    @today == old @today and @listing == old @listing
  }

pub fn Species.new(name: Name, is_common: Bool, today: Date) -> Species {
  claim result.name == name and result.is_common == is_common and result.today == today
  claim result.reports.is_empty() and result.listing.changes.is_empty()
  claim every day: Date { result.listing.is_listed_on(day) != is_common }

  Species { name, is_common, today, listing: Listing.new(not is_common) }
}

pub fn Species.is_listed(self) -> Bool {
  claim if @listing.changes.last() is some(latest) { result == latest.is_listed }

  @listing.is_listed_on(@today)
}

fn counts_as_accepted(report: Report, counting: Counting) -> Bool {
  match report.status {
    :accepted => true
    :unreviewed => counting.counts_unreviewed
    :voting | :rejected => false
  }
}

// Counts the distinct birds with an accepted sighting in the recent years up to this one.
pub fn Species.bird_count(self, year: Int, counting: Counting) -> Size {
  claim result == recent_birds(@reports, @birds, year, counting)

  // However many people report one bird, it doesn't count twice.
  claim if every label in @birds.labels { label == @birds.labels[0] } { result <= 1 }

  @birds.count(@reports.map(report => {
    counting.is_recent(report.seen.year, year) and counts_as_accepted(report, counting)
  }))
}

// Whether it's off the list without the birds that a removal takes. They're counted over every year
// from the first that counted on the day that it left, so age alone never undoes one.
fn Species.is_removal_undone(self, counting: Counting) -> Bool {
  claim result
    == (@listing.off_since(@today) is some(left) and not @upholds_removal(left, counting))

  left = @listing.off_since(@today) else return false
  upholding = @reports.map(report => {
    left.year - report.seen.year < counting.years and counts_as_accepted(report, counting)
  })

  @birds.count(upholding) < counting.remove_at
}

// Says where the species belongs on a later day, going by the birds that are accepted so far.
fn Species.decision_for(self, day: Date, counting: Counting) -> Change {
  proved require day >= @today

  claim result.from == day and result.birds == recent_birds(@reports, @birds, day.year, counting)
  claim if @is_up_to_date(counting) {
    result.is_listed == @belongs_on_list(@today, day.year, counting)
  }

  birds = @bird_count(day.year, counting)

  proof if @listing.off_since(@today) is some(left) {
    recent_birds_uphold(self, left, day.year, counting)
  }

  // Only news can undo a removal, and enough recent birds uphold any, so it's seldom counted.
  needs_review = counting.needs_review(@is_listed(), birds)
    or (@has_news and birds < counting.remove_at and @is_removal_undone(counting))
  is_listed = not @is_common and needs_review
  Change { from: day, is_listed, birds }
}

// The change that tomorrow will bring, if nothing more happens today.
pub fn Species.coming_change(self, counting: Counting) -> Change? {
  claim if @is_up_to_date(counting) { @is_coming(result, counting) }

  decision = @decision_for(try @today.plus_days(1), counting)
  if decision.is_listed == @is_listed() { none } else { decision }
}

fn Species.begin_day(edit self, day: Date, counting: Counting) {
  require day > @today

  claim @today == day and @keeps_past_of(old self)
  claim identical(@reports, old @reports) and @birds == old @birds and not @has_news
  claim every skipped: Date {
    if old @today <= skipped < day {
      @listing.is_listed_on(skipped) == (old self).is_listed()
        and @listing.off_since(skipped) == (old @listing).off_since(old @today)
    }
  }

  claim if (old self).is_up_to_date(counting) {
    @listing.is_listed_on(day) == (old self).belongs_on_list(old @today, day.year, counting)
      and @is_up_to_date(counting)
  }

  claim @is_common
    or @listing.is_listed_on(day)
    or @listing.off_since(day) == ((old @listing).off_since(old @today) else day)

  proof recent_birds_uphold(self, @listing.off_since(@today) else day, day.year, counting)
  @listing.decide(@decision_for(day, counting))
  @today = day
  @has_news = false
}

// The list only changes overnight, so all of one day's sightings are judged alike. A count can only
// differ after a day with news, or when a year drops out of it, so the other days are skipped.
fn Species.pass_days(edit self, day: Date, counting: Counting) {
  require day >= @today

  claim @today == day and @keeps_past_of(old self)
  claim identical(@reports, old @reports) and @birds == old @birds

  // Reports that are rejected, or still being voted on, never get a species off the list.
  spec is_too_rare = (old self).is_listed()
    and not old @is_common
    and good_reports(old @reports) < counting.remove_at
  claim if is_too_rare { @is_listed() }

  // Nor does one bird that's reported twice, or an acceptance that no longer stands, keep it off.
  claim if day > old @today and (old self).is_up_to_date(counting) {
    @has_birds_if_unlisted(counting)
  } by {
    removal_has_its_birds(self, counting)
  }

  // Skipping days gives the same list as looking at each of them would.
  claim if (old self).is_up_to_date(counting) {
    @is_up_to_date(counting) and @follows_counts_after(old @today, counting)
  }

  if @has_news and day > @today {
    @begin_day(@today.plus_days(1) else panic("there's a later day"), counting)
  }

  while @today.year < day.year {
    invariant old @today <= @today <= day and @keeps_past_of(old self)
    invariant if is_too_rare { @is_listed() }
    invariant not @has_news or @today == day
    invariant if (old self).is_up_to_date(counting) {
      @is_up_to_date(counting) and @follows_counts_after(old @today, counting)
    }

    @begin_day(Date { year: @today.year + 1, month: 1, day: 1 }, counting)
  }

  @today = day
}

// The first day on which a deadline closes a round, if nothing more happens.
fn Species.next_closing_day(self, voting: Voting) -> Date? {
  claim every day: Date {
    (result is some(first) and first <= day)
      == any report in @reports { report.closes_by(day, voting) }
  }

  if voting.days is none { return none }
  @reports.filter_map(report => report.closing_day(voting)).min()
}

fn Species.close_overdue_rounds(edit self, sitting: Sitting) {
  claim @has_news and @has_conflicts_of(old self)
  claim every at in 0..@reports.size { @meets_deadline(at, old self, sitting) }

  for at in 0..@reports.size {
    invariant @has_conflicts_of(old self)
    invariant every other, was in old @reports {
      if other < at {
        @meets_deadline(other, old self, sitting)
      } else {
        identical(@reports[other], was)
      }
    }

    if @reports[at].closing_day(sitting.voting) == @today {
      panel = @panel(at, sitting)
      proof same_panel(self, at, old self, at, sitting)
      @reports[at].settle(panel, sitting.voting, @today)
    }
  }

  @has_news = true
}

// Stops on each day that a deadline closes a round, once that day's list is settled. So a verdict
// counts from the next day, however long it is until the next entry.
pub fn Species.advance_to(edit self, day: Date, sitting: Sitting, counting: Counting) {
  require day >= @today

  spec was_in_order = (old self).is_settled(sitting) and (old self).is_up_to_date(counting)
  claim @today == day and @keeps_past_of(old self) and @has_conflicts_of(old self)
  claim if sitting.voting.days is none { identical(@reports, old @reports) }

  // Each deadline and each change to the list falls on its own day, wherever time stops.
  claim if was_in_order {
    @has_waited(old self, sitting) and @follows_counts_since(old self, sitting.voting, counting)
  }

  claim if was_in_order { @is_settled(sitting) and @is_up_to_date(counting) }
  claim if was_in_order and day > old @today { @has_birds_if_unlisted(counting) }

  proof if was_in_order { no_time_yet(self, sitting, counting) }
  while @next_closing_day(sitting.voting) is some(closing_day) and closing_day <= day {
    invariant old @today <= @today <= day
      and @keeps_past_of(old self)
      and @has_conflicts_of(old self)
    invariant if was_in_order { @has_kept_time(old self, sitting, counting) }

    spec before = self
    @pass_days(closing_day, counting)
    spec passed = self
    @close_overdue_rounds(sitting)
    proof if was_in_order {
      one_stretch(self, passed, before, old self, sitting, counting)
    }
  }

  spec before = self
  @pass_days(day, counting)
  proof if was_in_order { one_stretch(self, self, before, old self, sitting, counting) }
}

// Once a day has begun, nothing changes the list that was in force on it.
pub spec fn Species.keeps_past_of(self, earlier: Species) -> Bool {
  every day: Date {
    if day <= earlier.today {
      @listing.is_listed_on(day) == earlier.listing.is_listed_on(day)
        and @listing.off_since(day) == earlier.listing.off_since(day)
    }
  }
}

pub spec fn Species.is_same_species(self, earlier: Species) -> Bool {
  @name == earlier.name and @is_common == earlier.is_common
}

pub spec fn Species.keeps_reports_of(self, earlier: Species) -> Bool {
  @reports.size >= earlier.reports.size
    and every at, report in earlier.reports { @reports[at].keeps_past_of(report) }
}

// No report's day of sighting has changed.
pub spec fn Species.keeps_days_of(self, earlier: Species) -> Bool {
  every at, report in earlier.reports { @reports.get(at)?.seen == report.seen }
}

// The calendar years from `first` to `last`, or with no end.
spec data Years { first: Int, last: Int? }

// Whether there's a report here that's accepted, and was seen in these years.
spec fn is_counted(reports: [Report], at: Int, years: Years, counting: Counting) -> Bool {
  reports.get(at) is some(report)
    and years.first <= report.seen.year <= (years.last else report.seen.year)
    and (report.status is :accepted
      or (report.status is :unreviewed and counting.counts_unreviewed))
}

// Each bird counts once, for the first of its reports that counts.
spec fn birds_in(reports: [Report], birds: Birds, years: Years, counting: Counting) -> Int {
  claim 0 <= result <= good_reports(reports) <= reports.size

  range_list(0, reports.size).count(at => stands_for_bird(reports, birds, at, years, counting))
}

spec fn stands_for_bird(
  reports: [Report],
  birds: Birds,
  at: Int,
  years: Years,
  counting: Counting,
) -> Bool {
  is_counted(reports, at, years, counting) and not any earlier in 0..at {
    is_counted(reports, earlier, years, counting)
      and birds.labels.get(earlier) == birds.labels.get(at)
  }
}

pub spec fn recent_birds(reports: [Report], birds: Birds, year: Int, counting: Counting) -> Int {
  birds_in(reports, birds, Years { first: year - counting.years + 1, last: year }, counting)
}

// Whether there are `remove_at` birds over every year from the first that counted on the day
// `left`.
spec fn uphold_removal(reports: [Report], birds: Birds, left: Date, counting: Counting) -> Bool {
  years = Years { first: left.year - counting.years + 1, last: none }
  birds_in(reports, birds, years, counting) >= counting.remove_at
}

pub spec fn Species.upholds_removal(self, left: Date, counting: Counting) -> Bool {
  uphold_removal(@reports, @birds, left, counting)
}

// Whether its birds put it on the list for a day of this year, given where it was on `eve`.
pub spec fn Species.belongs_on_list(self, eve: Date, year: Int, counting: Counting) -> Bool {
  @belongs_with(@reports, eve, year, counting)
}

// The same, if these were its reports.
spec fn Species.belongs_with(
  self,
  reports: [Report],
  eve: Date,
  year: Int,
  counting: Counting,
) -> Bool {
  recent = recent_birds(reports, @birds, year, counting)
  not @is_common and match @listing.off_since(eve) {
    none => recent < counting.remove_at
    some(left) =>
      recent < counting.restore_below or not uphold_removal(reports, @birds, left, counting)
  }
}

// Unless there's news, another look at the list this year would leave it as it is.
pub spec fn Species.is_up_to_date(self, counting: Counting) -> Bool {
  @has_news or @is_listed() == @belongs_on_list(@today, @today.year, counting)
}

// Its place on `day` follows from these reports' birds, and from its place on `eve`.
spec fn Species.follows_count(
  self,
  reports: [Report],
  eve: Date,
  day: Date,
  counting: Counting,
) -> Bool {
  @listing.is_listed_on(day) == @belongs_with(reports, eve, day.year, counting)
    and if not @is_common and not @listing.is_listed_on(day) {
      @listing.off_since(day) == (@listing.off_since(eve) else day)
    }
}

// On each day after `start`, up to today, its place follows from its birds and the day before.
spec fn Species.follows_counts_after(self, start: Date, counting: Counting) -> Bool {
  every eve: Date {
    every day: Date {
      if start <= eve and day <= @today and epoch_day(day) == epoch_day(eve) + 1 {
        @follows_count(@reports, eve, day, counting)
      }
    }
  }
}

// The same where deadlines have closed rounds since `earlier`. Each day goes by the reports as they
// stood the night before.
pub spec fn Species.follows_counts_since(
  self,
  earlier: Species,
  voting: Voting,
  counting: Counting,
) -> Bool {
  opaque

  every eve: Date {
    every day: Date {
      if earlier.today <= eve and day <= @today and epoch_day(day) == epoch_day(eve) + 1 {
        @follows_count(reports_on(eve, earlier.reports, @reports, voting), eve, day, counting)
      }
    }
  }
}

// A report is as it was `earlier` until its closing day, and as it is `later` from then on.
spec fn reports_on(day: Date, earlier: [Report], later: [Report], voting: Voting) -> [Report] {
  range_list(0, min(earlier.size, later.size))
    .map(at => if earlier[at].closes_by(day, voting) { later[at] } else { earlier[at] })
}

// Whether this is the change, or the lack of one, that its birds call for tomorrow.
pub spec fn Species.is_coming(self, change: Change?, counting: Counting) -> Bool {
  tomorrow = @today.plus_days(1) else return change is none
  if @belongs_on_list(@today, tomorrow.year, counting) == @is_listed() { return change is none }

  change is some(coming)
    and coming.from == tomorrow
    and coming.is_listed != @is_listed()
    and coming.birds == recent_birds(@reports, @birds, tomorrow.year, counting)
}

// Each report is what time alone makes of `earlier`'s.
pub spec fn Species.has_waited(self, earlier: Species, sitting: Sitting) -> Bool {
  @has_conflicts_of(earlier) and every at, was in earlier.reports {
    @reports[at].has_waited(was, earlier.eligible(at, sitting), sitting.voting, @today)
  }
}

// What follows rules out harm. It's worded without `voters` or `follows`, so as not to share a
// mistake in them.

// Nobody who saw this report's bird has a ballot on it.
spec fn Species.has_no_own_vote(self, at: Int) -> Bool {
  @reports.get(at) is some(report) and every other, label in @birds.labels {
    label != @birds.labels[at]
      or every observer in @reports[other].observers { not report.ballots.has(observer.key) }
  }
}

spec fn Species.needs_reserves(self, at: Int, sitting: Sitting) -> Bool {
  report = @reports.get(at) else return false
  able =
    sitting.members.count(member => not @saw_bird(at, member) and not member.is_in(report.recused))
  able < sitting.voting.quorum or report.is_overdue(sitting.voting, @today)
}

// Nor does anybody who isn't a member, but for reserves if it's short of members or overdue.
pub spec fn Species.is_clean(self, at: Int, sitting: Sitting) -> Bool {
  @has_no_own_vote(at) and every key, _ in @reports[at].ballots {
    (any member in sitting.members { member.key == key })
      or (@needs_reserves(at, sitting) and any reserve in sitting.reserves { reserve.key == key })
  }
}

// Its ballots are clean, they make a quorum, and no member was passed over without a reason.
spec fn Species.is_fair(self, at: Int, sitting: Sitting) -> Bool {
  report = @reports.get(at) else return false
  @is_clean(at, sitting)
    and report.ballots.size >= sitting.voting.quorum
    and every member in sitting.members {
      report.ballots.has(member.key)
        or member.is_in(report.recused)
        or @saw_bird(at, member)
        or report.is_overdue(sitting.voting, @today)
    }
}

pub spec fn Species.decided_fairly(self, earlier: Species, sitting: Sitting) -> Bool {
  every at, was in earlier.reports {
    if was.status is :voting and @reports.get(at) is some(report) and report.status is not :voting {
      @is_fair(at, sitting)
    }
  }
}

pub spec fn Species.keeps_verdicts_of(self, earlier: Species) -> Bool {
  every at, was in earlier.reports {
    was.status is :voting or (@reports.get(at) is some(report) and identical(report, was))
  }
}

// Every report has the status, rounds, ballots and due date that it had.
pub spec fn Species.keeps_voting_of(self, earlier: Species) -> Bool {
  every at, was in earlier.reports {
    @reports.get(at) is some(report)
      and report.status == was.status
      and report.past_rounds == was.past_rounds
      and identical(report.ballots, was.ballots)
      and report.timed_from == was.timed_from
  }
}

// A rare species that's off the list has enough different birds, of any year, whose reports stand.
pub spec fn Species.has_birds_if_unlisted(self, counting: Counting) -> Bool {
  @is_common or @is_listed() or SpecSet.of(@standing_labels(counting)).size() >= counting.remove_at
}

// The bird of each report that's accepted, or needed no review and counts without one.
spec fn Species.standing_labels(self, counting: Counting) -> [Int] {
  range_list(0, @reports.size)
    .filter(at => {
      @reports[at].status is :accepted
        or (@reports[at].status is :unreviewed and counting.counts_unreviewed)
    })
    .map(at => @birds.labels[at])
}

// How many reports were accepted or needed no review, whatever their bird or year.
spec fn good_reports(reports: [Report]) -> Int {
  reports.count(report => report.status is not :voting | :rejected)
}
