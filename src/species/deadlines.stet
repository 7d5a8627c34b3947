// Letting time pass for a species, as deadlines close its rounds on the way.
part of species

// The first day on which a deadline closes a round, if nothing more happens.
fn Species.next_closing_day(self, voting: Voting) -> Date? {
  claim every day: Date {
    (result is some(first) and first <= day)
      == any report in @reports { report.closes_by(day, voting) }
  }

  if voting.days is none { return none }
  @reports.filter_map(report => report.closing_day(voting)).min()
}

fn Species.close_overdue_rounds(edit self, sitting: Sitting) {
  claim @has_news and @has_same_conflicts_and_evidence(old self)
  claim every at in 0..@reports.size { @meets_deadline(at, old self, sitting) }

  for at in 0..@reports.size {
    invariant @has_same_conflicts_and_evidence(old self)
    invariant every other, was in old @reports {
      if other < at {
        @meets_deadline(other, old self, sitting)
      } else {
        identical(@reports[other], was)
      }
    }

    if @reports[at].closing_day(sitting.voting) == @today {
      panel = @panel(at, sitting)
      proof same_panel(self, at, old self, at, sitting)
      @reports[at].settle(panel, sitting.voting, @today)
    }
  }

  @has_news = true
}

// Stops on each day that a deadline closes a round, once that day's list is settled. So a verdict
// counts from the next day, however long it is until the next entry.
pub fn Species.advance_to(edit self, day: Date, sitting: Sitting, counting: Counting) {
  require day >= @today

  spec was_in_order = (old self).is_settled(sitting) and (old self).is_up_to_date(counting)
  claim @today == day and @keeps_past_of(old self) and @has_same_conflicts_and_evidence(old self)
  claim if sitting.voting.days is none { identical(@reports, old @reports) }

  // Each deadline and each change to the list falls on its own day, wherever time stops.
  claim if was_in_order {
    @has_waited(old self, sitting)
      and @list_is_right_across_deadlines(old self, sitting.voting, counting)
  }

  claim if was_in_order { @is_settled(sitting) and @is_up_to_date(counting) }
  claim if was_in_order and day > old @today { @has_birds_if_unlisted(counting) }

  proof if was_in_order { no_time_yet(self, sitting, counting) }
  while @next_closing_day(sitting.voting) is some(closing_day) and closing_day <= day {
    invariant old @today <= @today <= day
      and @keeps_past_of(old self)
      and @has_same_conflicts_and_evidence(old self)
    invariant if was_in_order { @has_kept_time(old self, sitting, counting) }

    spec before = self
    @pass_days(closing_day, counting)
    spec passed = self
    @close_overdue_rounds(sitting)
    proof if was_in_order {
      one_stretch(self, passed, before, old self, sitting, counting)
    }
  }

  spec before = self
  @pass_days(day, counting)
  proof if was_in_order { one_stretch(self, self, before, old self, sitting, counting) }
}

// Each report is what time alone makes of `earlier`'s.
pub spec fn Species.has_waited(self, earlier: Species, sitting: Sitting) -> Bool {
  @has_same_conflicts_and_evidence(earlier) and every at, was in earlier.reports {
    @reports[at].has_waited(was, earlier.eligible(at, sitting), sitting.voting, @today)
  }
}

// The list is right for each day since `earlier`, though deadlines may have closed rounds in that
// time. Each day goes by the reports as they stood the night before.
pub spec fn Species.list_is_right_across_deadlines(
  self,
  earlier: Species,
  voting: Voting,
  counting: Counting,
) -> Bool {
  opaque

  every eve: Date {
    every day: Date {
      if earlier.today <= eve and day <= @today and epoch_day(day) == epoch_day(eve) + 1 {
        @list_is_right_for_day(
          reports_on(eve, earlier.reports, @reports, voting),
          eve,
          day,
          counting,
        )
      }
    }
  }
}

// A report is as it was `earlier` until its closing day, and as it is `later` from then on.
spec fn reports_on(day: Date, earlier: [Report], later: [Report], voting: Voting) -> [Report] {
  range_list(0, min(earlier.size, later.size))
    .map(at => if earlier[at].closes_by(day, voting) { later[at] } else { earlier[at] })
}
