// The words for the committee's claims that no harm is done to a verdict. They don't use `voters`
// or `follows`, so as not to share a mistake in them.
part of species

// Nobody who saw this report's bird has a ballot on it.
spec fn Species.has_no_own_vote(self, at: Int) -> Bool {
  @reports.get(at) is some(report) and every other, label in @birds.labels {
    label != @birds.labels[at]
      or every observer in @reports[other].observers { not report.ballots.has(observer.key) }
  }
}

spec fn Species.needs_reserves(self, at: Int, sitting: Sitting) -> Bool {
  report = @reports.get(at) else return false
  able =
    sitting.members.count(member => not @saw_bird(at, member) and not member.is_in(report.recused))
  able < sitting.voting.quorum or report.is_overdue(sitting.voting, @today)
}

// Nor does anybody who isn't a member, but for reserves if it's short of members or overdue.
pub spec fn Species.is_clean(self, at: Int, sitting: Sitting) -> Bool {
  @has_no_own_vote(at) and every key, _ in @reports[at].ballots {
    (any member in sitting.members { member.key == key })
      or (@needs_reserves(at, sitting) and any reserve in sitting.reserves { reserve.key == key })
  }
}

// Its ballots are clean, they make a quorum, and no member was passed over without a reason.
spec fn Species.is_fair(self, at: Int, sitting: Sitting) -> Bool {
  report = @reports.get(at) else return false
  @is_clean(at, sitting)
    and report.ballots.size >= sitting.voting.quorum
    and every member in sitting.members {
      report.ballots.has(member.key)
        or member.is_in(report.recused)
        or @saw_bird(at, member)
        or report.is_overdue(sitting.voting, @today)
    }
}

pub spec fn Species.decided_fairly(self, earlier: Species, sitting: Sitting) -> Bool {
  every at, was in earlier.reports {
    if was.status is :voting and @reports.get(at) is some(report) and report.status is not :voting {
      @is_fair(at, sitting)
    }
  }
}

pub spec fn Species.keeps_verdicts_of(self, earlier: Species) -> Bool {
  every at, was in earlier.reports {
    was.status is :voting or (@reports.get(at) is some(report) and identical(report, was))
  }
}

// Every report has the status, rounds, ballots and due date that it had.
pub spec fn Species.keeps_voting_of(self, earlier: Species) -> Bool {
  every at, was in earlier.reports {
    @reports.get(at) is some(report)
      and report.status == was.status
      and report.past_rounds == was.past_rounds
      and identical(report.ballots, was.ballots)
      and report.timed_from == was.timed_from
  }
}
