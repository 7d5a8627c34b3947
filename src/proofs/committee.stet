// What follows from the claims in committee.stet. README.md's account of what's proved relies on
// the `pub` lemmas, though nothing calls them.
part of committee

// Whatever has happened, no open round has a ballot from somebody who saw the bird, or who has left
// the committee, or from a reserve unless it's short of members or overdue.
pub proof fn open_ballots_are_clean(committee: Committee) {
  claim every each in committee.species {
    every at, report in each.reports {
      if report.status is :voting { each.is_clean(at, committee.sitting) }
    }
  }
}

// A ruling that counts leaves a bird with at least as many reports as it names.
pub proof fn rulings_group_as_many_as_named(now: Committee, ruling: SameBird, earlier: Committee) {
  require earlier.can_take(:same_bird(ruling)), now.took(:same_bird(ruling), earlier)

  claim now.places.get(ruling.reports[0].key) is some(at)
    and now.species[at.species].birds.size_of_group(at.report) >= ruling.reports.size

  first = earlier.places.get(ruling.reports[0].key) else return
  merged_group_has_each(
    now.species[first.species].birds,
    earlier.species[first.species].birds,
    earlier.positions(ruling.reports),
  )
}

// Evidence that has counted is refused from then on, whatever other events that day brings.
pub proof fn evidence_counts_once_a_day(
  evidence: Evidence,
  now: Committee,
  event: Event,
  earlier: Committee,
) {
  require earlier.can_take(event), now.took(event, earlier), now.today == earlier.today

  claim if event == :evidence(evidence) { now.refuses_copy_of(evidence) }
  claim if earlier.refuses_copy_of(evidence) { now.refuses_copy_of(evidence) }
}

// It knows the report, and still won't take this evidence.
spec fn Committee.refuses_copy_of(self, evidence: Evidence) -> Bool {
  @places.has(evidence.report.key) and not @can_take(:evidence(evidence))
}

// This is for `apply`'s claim about verdicts.
proof fn events_do_no_harm(now: Committee, event: Event, earlier: Committee, at: Int) {
  require now.took(event, earlier), 0 <= at < earlier.species.size <= now.species.size

  claim now.species[at].decided_fairly(earlier.species[at], now.sitting)
  claim event is :evidence(_) | :correction(_)
    or now.species[at].keeps_verdicts_of(earlier.species[at])

  rounds_do_no_harm(now.species[at], earlier.species[at], now.sitting)
}
