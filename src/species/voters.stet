// Who may vote on each of a species' reports.
part of species

// The members and reserves who aren't an observer on any report of this report's bird.
pub fn Species.panel(self, at: Int, sitting: Sitting) -> Panel {
  claim result.members == @impartial(at, sitting.members)
  claim result.reserves == @impartial(at, sitting.reserves)

  same_bird = @birds.reports_with(at)
  prove every person: Name {
    @saw_bird(at, person) == same_bird.any(other => person.is_among(@reports[other].observers))
  } by {
    prove every other in 0..@reports.size { same_bird.has(other) == @birds.are_same(at, other) }
  }

  Panel {
    members: @without_observers(sitting.members, same_bird),
    reserves: @without_observers(sitting.reserves, same_bird),
  }
}

fn Species.without_observers(self, people: [Name], reports: [Int]) -> List<Name> {
  people.filter(person => not reports.any(other => person.is_among(@reports[other].observers)))
}

// Whether this person is an observer on any report of this report's bird.
pub spec fn Species.saw_bird(self, at: Int, person: Name) -> Bool {
  any other, report in @reports {
    @birds.labels.get(other) == @birds.labels.get(at) and person.is_in(report.observers)
  }
}

pub spec fn Species.impartial(self, at: Int, people: [Name]) -> [Name] {
  people.filter(person => not @saw_bird(at, person))
}

// Whether this person didn't see the report's bird, and hasn't stood aside from it.
spec fn Species.is_free(self, at: Int, person: Name) -> Bool {
  not @saw_bird(at, person) and @reports.get(at) is some(its) and not person.is_in(its.recused)
}

// The members and the reserves who are free to vote on the report.
pub spec fn Species.eligible(self, at: Int, sitting: Sitting) -> Eligible {
  claim if sitting.is_valid() { result.is_valid() }
  claim every person: Name {
    result.members.has(person) == (sitting.members.has(person) and @is_free(at, person))
  }

  claim every person: Name {
    result.reserves.has(person) == (sitting.reserves.has(person) and @is_free(at, person))
  }

  report = @reports.get(at) else return Eligible { members: [], reserves: [] }
  report.eligible(@impartial(at, sitting.members), @impartial(at, sitting.reserves))
}

// Those members, and those of the reserves who are called today.
pub spec fn Species.voters(self, at: Int, sitting: Sitting) -> [Name] {
  claim if sitting.is_valid() { result.all_distinct(voter => voter.key) }
  claim every voter in result {
    (sitting.members.has(voter) or sitting.reserves.has(voter)) and @is_free(at, voter)
  }

  report = @reports.get(at) else return []
  report.voters(@eligible(at, sitting), sitting.voting, @today)
}

// The birds, their observers and the recusals are as they were, and no evidence has come.
pub spec fn Species.has_same_conflicts_and_evidence(self, earlier: Species) -> Bool {
  @birds == earlier.birds and @has_same_observers_recusals_and_evidence(earlier, apart_from: none)
}

pub spec fn Species.has_same_observers_recusals_and_evidence(
  self,
  earlier: Species,
  apart_from: Int?,
) -> Bool {
  @reports.size == earlier.reports.size and every at, report in earlier.reports {
    at == apart_from
      or (@reports[at].observers == report.observers
        and @reports[at].recused == report.recused
        and @reports[at].last_evidence == report.last_evidence)
  }
}
