// Lemmas for the claims about time passing, as deadlines close rounds on the way.
part of species

// The report here has been settled if today is its closing day, and is otherwise as it was.
spec fn Species.meets_deadline(self, at: Int, earlier: Species, sitting: Sitting) -> Bool {
  report = @reports.get(at) else return false
  was = earlier.reports.get(at) else return false
  if was.closing_day(sitting.voting) != @today { return identical(report, was) }
  not sitting.is_valid()
    or report.follows(
      was,
      SpecMap.of(was.ballots),
      earlier.eligible(at, sitting),
      sitting.voting,
      @today,
    )
}

// What holds each time that `advance_to` stops.
spec fn Species.has_kept_time(self, start: Species, sitting: Sitting, counting: Counting) -> Bool {
  @has_waited(start, sitting)
    and @list_is_right_across_deadlines(start, sitting.voting, counting)
    and @is_settled(sitting)
    and @is_up_to_date(counting)
    and (@today == start.today or @has_birds_if_unlisted(counting))
}

proof fn no_time_yet(species: Species, sitting: Sitting, counting: Counting) {
  require species.is_settled(sitting), species.is_up_to_date(counting)

  claim species.has_kept_time(species, sitting, counting)
}

// From `before`, days with no closing go by to give `passed`, and that day's rounds close.
proof fn one_stretch(
  now: Species,
  passed: Species,
  before: Species,
  start: Species,
  sitting: Sitting,
  counting: Counting,
) {
  require start.is_settled(sitting), start.today <= before.today <= passed.today
  require before.has_kept_time(start, sitting, counting)
  require identical(passed.reports, before.reports), passed.birds == before.birds
  require passed.keeps_past_of(before), passed.is_same_species(before)
  require passed.list_is_right_while_quiet(before.today, counting)
  require passed.today == before.today or passed.has_birds_if_unlisted(counting)
  require passed.today > before.today or passed.is_listed() == before.is_listed()
  require every report in before.reports {
    report.closing_day(sitting.voting) is not some(_) or every day: Date {
      if day < passed.today { not report.closes_by(day, sitting.voting) }
    }
  }

  require now.today == passed.today, now.listing == passed.listing, now.is_same_species(passed)
  require now.has_same_conflicts_and_evidence(passed), now.is_up_to_date(counting)
  require every at in 0..passed.reports.size { now.meets_deadline(at, passed, sitting) }

  claim now.has_kept_time(start, sitting, counting)

  same_eligible(before, start, sitting)
  same_eligible(passed, start, sitting)
  same_eligible(now, start, sitting)
  prove every at, was in start.reports {
    if was.closes_by(before.today, sitting.voting) {
      before.reports[at].closing_day(sitting.voting) is none
    } else {
      identical(before.reports[at], was)
    }
  } by {
    waiting_settles(
      before.reports[at],
      was,
      start.eligible(at, sitting),
      sitting.voting,
      start.today,
      before.today,
    )
  }

  prove now.has_waited(start, sitting)
  prove every at, was in start.reports {
    now.reports[at].is_settled(now.eligible(at, sitting), sitting.voting, now.today)
  } by {
    waiting_settles(
      now.reports[at],
      was,
      start.eligible(at, sitting),
      sitting.voting,
      start.today,
      now.today,
    )
  }

  list_over_stretch(now, passed, before, start, sitting.voting, counting)
  verdicts_only_add_birds(now, passed, counting)
}

// No day's place on the list goes by a round that closed on that day or later.
proof fn list_over_stretch(
  now: Species,
  passed: Species,
  before: Species,
  start: Species,
  voting: Voting,
  counting: Counting,
) {
  require before.list_is_right_across_deadlines(start, voting, counting), before.today <= now.today
  require passed.list_is_right_while_quiet(before.today, counting), passed.keeps_past_of(before)
  require identical(passed.reports, before.reports)
  require now.today == passed.today, now.listing == passed.listing
  require now.birds == passed.birds, passed.birds == before.birds
  require now.is_same_species(passed), passed.is_same_species(before)
  require now.reports.size == start.reports.size
  require every at, was in start.reports {
    every eve: Date {
      if eve < now.today and was.closes_by(eve, voting) {
        identical(now.reports[at], before.reports[at])
      }
    }
  }

  require every at, was in start.reports {
    was.closes_by(before.today, voting) or identical(before.reports[at], was)
  }

  claim now.list_is_right_across_deadlines(start, voting, counting)

  prove every eve: Date {
    every day: Date {
      if start.today <= eve and day <= now.today and epoch_day(day) == epoch_day(eve) + 1 {
        now.list_is_right_for_day(
          reports_on(eve, start.reports, now.reports, voting),
          eve,
          day,
          counting,
        )
      }
    }
  } by {
    reports = reports_on(eve, start.reports, now.reports, voting)
    if day <= before.today {
      prove identical(reports, reports_on(eve, start.reports, before.reports, voting))
    } else {
      prove identical(reports, passed.reports)
    }
  }
}
