// How a species leaves the review list and returns to it, as its birds come and go.
part of species

pub fn Species.is_listed(self) -> Bool {
  claim if @listing.changes.last() is some(latest) { result == latest.is_listed }

  @listing.is_listed_on(@today)
}

// Says where the species belongs on a later day, going by the birds that are accepted so far.
fn Species.decision_for(self, day: Date, counting: Counting) -> Change {
  proved require day >= @today

  claim result.from == day and result.birds == recent_birds(@reports, @birds, day.year, counting)
  claim if @is_up_to_date(counting) {
    result.is_listed == @belongs_on_list(@today, day.year, counting)
  }

  birds = @bird_count(day.year, counting)

  proof if @listing.off_since(@today) is some(left) {
    recent_birds_uphold(self, left, day.year, counting)
  }

  // Only news can undo a removal, and enough recent birds uphold any, so it's seldom counted.
  needs_review = counting.needs_review(@is_listed(), birds)
    or (@has_news and birds < counting.remove_at and @is_removal_undone(counting))
  is_listed = not @is_common and needs_review
  Change { from: day, is_listed, birds }
}

// Whether its birds put it on the list for a day of this year, given where it was on `eve`.
pub spec fn Species.belongs_on_list(self, eve: Date, year: Int, counting: Counting) -> Bool {
  @belongs_with(@reports, eve, year, counting)
}

// The same, if these were its reports.
spec fn Species.belongs_with(
  self,
  reports: [Report],
  eve: Date,
  year: Int,
  counting: Counting,
) -> Bool {
  recent = recent_birds(reports, @birds, year, counting)
  not @is_common and match @listing.off_since(eve) {
    none => recent < counting.remove_at
    some(left) => recent < counting.restore_below
      or upholding_birds(reports, @birds, left, counting) < counting.remove_at
  }
}

// Unless there's news, another look at the list this year would leave it as it is.
pub spec fn Species.is_up_to_date(self, counting: Counting) -> Bool {
  @has_news or @is_listed() == @belongs_on_list(@today, @today.year, counting)
}

// The change that tomorrow will bring, if nothing more happens today.
pub fn Species.coming_change(self, counting: Counting) -> Change? {
  claim if @is_up_to_date(counting) { @is_coming(result, counting) }

  decision = @decision_for(try @today.plus_days(1), counting)
  if decision.is_listed == @is_listed() { none } else { decision }
}

// Whether this is the change, or the lack of one, that its birds call for tomorrow.
pub spec fn Species.is_coming(self, change: Change?, counting: Counting) -> Bool {
  tomorrow = @today.plus_days(1) else return change is none
  if @belongs_on_list(@today, tomorrow.year, counting) == @is_listed() { return change is none }

  change is some(coming)
    and coming.from == tomorrow
    and coming.is_listed != @is_listed()
    and coming.birds == recent_birds(@reports, @birds, tomorrow.year, counting)
}

fn Species.begin_day(edit self, day: Date, counting: Counting) {
  require day > @today

  claim @today == day and @keeps_past_of(old self)
  claim identical(@reports, old @reports) and @birds == old @birds and not @has_news
  claim every skipped: Date {
    if old @today <= skipped < day {
      @listing.is_listed_on(skipped) == (old self).is_listed()
        and @listing.off_since(skipped) == (old @listing).off_since(old @today)
    }
  }

  claim if (old self).is_up_to_date(counting) {
    @listing.is_listed_on(day) == (old self).belongs_on_list(old @today, day.year, counting)
      and @is_up_to_date(counting)
  }

  claim @is_common
    or @listing.is_listed_on(day)
    or @listing.off_since(day) == ((old @listing).off_since(old @today) else day)

  proof recent_birds_uphold(self, @listing.off_since(@today) else day, day.year, counting)
  @listing.decide(@decision_for(day, counting))
  @today = day
  @has_news = false
}

// The list only changes overnight, so all of one day's sightings are judged alike. A count can only
// differ after a day with news, or when a year drops out of it, so the other days are skipped.
fn Species.pass_days(edit self, day: Date, counting: Counting) {
  require day >= @today

  claim @today == day and @keeps_past_of(old self)
  claim identical(@reports, old @reports) and @birds == old @birds

  // It's never off the list on the strength of one bird that's reported twice, or of a report
  // that's rejected or still being voted on.
  claim if day > old @today and (old self).is_up_to_date(counting) {
    @has_birds_if_unlisted(counting)
  } by {
    removal_has_its_birds(self, counting)
  }

  // Skipping days gives the same list as looking at each of them would.
  claim if (old self).is_up_to_date(counting) {
    @is_up_to_date(counting) and @list_is_right_while_quiet(old @today, counting)
  }

  if @has_news and day > @today {
    @begin_day(@today.plus_days(1) else panic("there's a later day"), counting)
  }

  while @today.year < day.year {
    invariant old @today <= @today <= day and @keeps_past_of(old self)
    invariant not @has_news or @today == day
    invariant if (old self).is_up_to_date(counting) {
      @is_up_to_date(counting) and @list_is_right_while_quiet(old @today, counting)
    }

    @begin_day(Date { year: @today.year + 1, month: 1, day: 1 }, counting)
  }

  @today = day
}

// Once a day has begun, nothing changes the list that was in force on it.
pub spec fn Species.keeps_past_of(self, earlier: Species) -> Bool {
  every day: Date {
    if day <= earlier.today {
      @listing.is_listed_on(day) == earlier.listing.is_listed_on(day)
        and @listing.off_since(day) == earlier.listing.off_since(day)
    }
  }
}

// Its place on `day` follows from these reports' birds, and from its place on `eve`.
spec fn Species.list_is_right_for_day(
  self,
  reports: [Report],
  eve: Date,
  day: Date,
  counting: Counting,
) -> Bool {
  @listing.is_listed_on(day) == @belongs_with(reports, eve, day.year, counting)
    and if not @is_common and not @listing.is_listed_on(day) {
      @listing.off_since(day) == (@listing.off_since(eve) else day)
    }
}

// That's so on each day after `start`, up to today, where no report has changed in that time.
spec fn Species.list_is_right_while_quiet(self, start: Date, counting: Counting) -> Bool {
  every eve: Date {
    every day: Date {
      if start <= eve and day <= @today and epoch_day(day) == epoch_day(eve) + 1 {
        @list_is_right_for_day(@reports, eve, day, counting)
      }
    }
  }
}

// A rare species that's off the list has enough different birds, of any year, whose reports stand.
pub spec fn Species.has_birds_if_unlisted(self, counting: Counting) -> Bool {
  @is_common or @is_listed() or SpecSet.of(@standing_labels(counting)).size() >= counting.remove_at
}

// The bird of each report that's accepted, or needed no review and counts without one.
spec fn Species.standing_labels(self, counting: Counting) -> [Int] {
  range_list(0, @reports.size)
    .filter(at => {
      @reports[at].status is :accepted
        or (@reports[at].status is :unreviewed and counting.counts_unreviewed)
    })
    .map(at => @birds.labels[at])
}
