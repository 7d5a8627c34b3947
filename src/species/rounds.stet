// Settling a species' open rounds: dropping the ballots that no longer count, and closing the
// rounds that are complete. reports.stet has the rules of a single round.
part of species

// Settles every report of this report's bird, since they share a panel.
fn Species.settle_bird(edit self, at: Int, sitting: Sitting) {
  claim @has_news and @has_same_conflicts_and_evidence(old self)
  claim every other, earlier in old @reports {
    if @birds.are_same(at, other) {
      not sitting.is_valid() or @follows(other, earlier, SpecMap.of(earlier.ballots), sitting)
    } else {
      identical(@reports[other], earlier)
    }
  }

  panel = @panel(at, sitting)
  same_bird = @birds.reports_with(at)
  prove 0 <= at < @reports.size
  for done, other in same_bird {
    invariant every index, earlier in old @reports {
      if same_bird[..done].has(index) {
        not sitting.is_valid()
          or @reports[index].follows(
            earlier,
            SpecMap.of(earlier.ballots),
            earlier.eligible(panel.members, panel.reserves),
            sitting.voting,
            @today,
          )
      } else {
        identical(@reports[index], earlier)
      }
    }

    @reports[other].settle(panel, sitting.voting, @today)
  }

  prove every other, earlier in old @reports {
    if @birds.are_same(at, other) {
      @eligible(other, sitting) == earlier.eligible(panel.members, panel.reserves)
    }
  } by {
    bird_shares_panel(self, other, old self, at, sitting)
  }

  @has_news = true
}

// Call this when the members or the reserves have changed.
pub fn Species.settle_all(edit self, sitting: Sitting) {
  claim @has_same_conflicts_and_evidence(old self)
  claim if sitting.is_valid() {
    @rounds_follow(old self, sitting, apart_from: none) and @is_settled(sitting)
  }

  for at in 0..@reports.size {
    invariant @has_same_conflicts_and_evidence(old self)
    invariant not sitting.is_valid() or every other, earlier in old @reports {
      @follows(other, earlier, SpecMap.of(earlier.ballots), sitting)
        or (other >= at and identical(@reports[other], earlier))
    }

    spec before = self
    if @reports[at].status is :voting { @settle_bird(at, sitting) }
    prove every other in 0..@reports.size {
      @eligible(other, sitting) == before.eligible(other, sitting)
    } by {
      same_panel(self, other, before, other, sitting)
    }

    proof settled_report_can_stay(@reports[at], @eligible(at, sitting), sitting.voting, @today)
  }
}

// Each open round has only its voters' ballots, and can't be closed yet.
pub spec fn Species.is_settled(self, sitting: Sitting) -> Bool {
  sitting.is_valid() and every at, report in @reports {
    report.is_settled(@eligible(at, sitting), sitting.voting, @today)
  }
}

// The report here is what the rules of a round make of `earlier`, given these ballots.
pub spec fn Species.follows(
  self,
  at: Int,
  earlier: Report,
  ballots: Ballots,
  sitting: Sitting,
) -> Bool {
  @reports.get(at) is some(report)
    and report.follows(earlier, ballots, @eligible(at, sitting), sitting.voting, @today)
}

// So is each of `earlier`'s reports, given the ballots that it had.
pub spec fn Species.rounds_follow(
  self,
  earlier: Species,
  sitting: Sitting,
  apart_from: Int?,
) -> Bool {
  every at, report in earlier.reports {
    at == apart_from or @follows(at, report, SpecMap.of(report.ballots), sitting)
  }
}
