// Counting a species' birds.
part of species

fn counts_as_accepted(report: Report, counting: Counting) -> Bool {
  match report.status {
    :accepted => true
    :unreviewed => counting.counts_unreviewed
    :voting | :rejected => false
  }
}

// Counts the distinct birds with an accepted sighting in the recent years up to this one.
pub fn Species.bird_count(self, year: Int, counting: Counting) -> Size {
  claim result == recent_birds(@reports, @birds, year, counting)

  // However many people report one bird, it doesn't count twice.
  claim if every label in @birds.labels { label == @birds.labels[0] } { result <= 1 }

  @birds.count(@reports.map(report => {
    counting.is_recent(report.seen.year, year) and counts_as_accepted(report, counting)
  }))
}

// Whether it's off the list without the birds that a removal takes. They're counted over every year
// from the first that counted on the day that it left, so age alone never undoes one.
fn Species.is_removal_undone(self, counting: Counting) -> Bool {
  claim result
    == (@listing.off_since(@today) is some(left)
      and upholding_birds(@reports, @birds, left, counting) < counting.remove_at)

  left = @listing.off_since(@today) else return false
  upholding = @reports.map(report => {
    left.year - report.seen.year < counting.years and counts_as_accepted(report, counting)
  })

  @birds.count(upholding) < counting.remove_at
}

pub spec fn recent_birds(reports: [Report], birds: Birds, year: Int, counting: Counting) -> Int {
  birds_in(reports, birds, Years { first: year - counting.years + 1, last: year }, counting)
}

// The birds over every year from the first that counted on the day `left`. A removal on that day
// stands while there are `remove_at` of them.
spec fn upholding_birds(reports: [Report], birds: Birds, left: Date, counting: Counting) -> Int {
  birds_in(reports, birds, Years { first: left.year - counting.years + 1, last: none }, counting)
}

// The calendar years from `first` to `last`, or with no end.
spec data Years { first: Int, last: Int? }

// Each bird counts once, for the first of its reports that counts.
spec fn birds_in(reports: [Report], birds: Birds, years: Years, counting: Counting) -> Int {
  // A report that's rejected, or still being voted on, never adds to a count.
  spec good_reports = reports.count(report => report.status is not :voting | :rejected)
  claim 0 <= result <= good_reports <= reports.size

  range_list(0, reports.size).count(at => stands_for_bird(reports, birds, at, years, counting))
}

spec fn stands_for_bird(
  reports: [Report],
  birds: Birds,
  at: Int,
  years: Years,
  counting: Counting,
) -> Bool {
  is_counted(reports, at, years, counting) and not any earlier in 0..at {
    is_counted(reports, earlier, years, counting)
      and birds.labels.get(earlier) == birds.labels.get(at)
  }
}

// Whether there's a report here that's accepted, and was seen in these years.
spec fn is_counted(reports: [Report], at: Int, years: Years, counting: Counting) -> Bool {
  reports.get(at) is some(report)
    and years.first <= report.seen.year <= (years.last else report.seen.year)
    and (report.status is :accepted
      or (report.status is :unreviewed and counting.counts_unreviewed))
}
