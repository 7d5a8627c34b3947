// Lemmas for the claims about who may vote, and that an entry leaves every round settled.
part of species

// A panel depends only on who saw the bird.
proof fn same_panel(a: Species, at: Int, b: Species, other: Int, sitting: Sitting) {
  claim if every person: Name { a.saw_bird(at, person) == b.saw_bird(other, person) } {
    a.impartial(at, sitting.members) == b.impartial(other, sitting.members)
      and a.impartial(at, sitting.reserves) == b.impartial(other, sitting.reserves)
  }
}

proof fn same_eligible(now: Species, earlier: Species, sitting: Sitting) {
  require now.has_same_conflicts_and_evidence(earlier)

  claim every at in 0..now.reports.size {
    now.eligible(at, sitting) == earlier.eligible(at, sitting)
  } by {
    same_panel(now, at, earlier, at, sitting)
  }
}

// Another report of the same bird can go by this one's panel.
proof fn bird_shares_panel(now: Species, other: Int, earlier: Species, at: Int, sitting: Sitting) {
  require now.has_same_conflicts_and_evidence(earlier)
  require 0 <= other < earlier.reports.size
  require earlier.birds.labels.get(at) == earlier.birds.labels.get(other)

  spec members = earlier.impartial(at, sitting.members)
  spec reserves = earlier.impartial(at, sitting.reserves)
  claim now.eligible(other, sitting) == earlier.reports[other].eligible(members, reserves)

  same_eligible(now, earlier, sitting)
  same_panel(earlier, other, earlier, at, sitting)
}

// Changing a report's ballots and then settling it is one step of the rules of a round.
proof fn follows_in_one_step(
  now: Species,
  at: Int,
  between: Report,
  earlier: Report,
  ballots: Ballots,
  sitting: Sitting,
) {
  spec eligible = now.eligible(at, sitting)

  require 0 <= at < now.reports.size, between.status is :voting, earlier.status is :voting
  require between.past_rounds == earlier.past_rounds, between.splits == earlier.splits
  require between.timed_from == earlier.timed_from
  require every voter in earlier.voters(eligible, sitting.voting, now.today) {
    between.ballots.get(voter.key) == ballots.get(voter.key)
  }

  claim if now.follows(at, between, SpecMap.of(between.ballots), sitting) {
    now.follows(at, earlier, ballots, sitting)
  }

  only_voters_matter(
    now.reports[at],
    between,
    earlier,
    ballots,
    eligible,
    sitting.voting,
    now.today,
  )
}

// An event needn't settle the reports of other birds.
proof fn untouched_reports_follow(now: Species, earlier: Species, sitting: Sitting) {
  claim every at, report in earlier.reports {
    if earlier.is_settled(sitting)
        and at < now.reports.size
        and identical(now.reports[at], report)
        and now.today == earlier.today
        and every person: Name { now.saw_bird(at, person) == earlier.saw_bird(at, person) } {
      now.follows(at, report, SpecMap.of(report.ballots), sitting)
    }
  } by {
    same_panel(now, at, earlier, at, sitting)

    // It has the voters that it had, and was settled with them.
    settled_report_can_stay(report, now.eligible(at, sitting), sitting.voting, now.today)
  }
}

proof fn new_report_is_settled(now: Species, earlier: Species, sitting: Sitting) {
  require earlier.is_settled(sitting), now.today == earlier.today
  require now.reports.last() is some(report)
    and identical(now.reports, earlier.reports + [report])
    and report.ballots.is_empty()
  require now.birds.has_added_one(earlier.birds)

  claim now.is_settled(sitting)

  prove every at in 0..earlier.reports.size {
    now.eligible(at, sitting) == earlier.eligible(at, sitting)
  } by {
    same_panel(now, at, earlier, at, sitting)
  }

  last = earlier.reports.size
  prove now.reports[last].is_settled(now.eligible(last, sitting), sitting.voting, now.today)
}

// A day of sighting has no bearing on who votes, or on when a round closes.
proof fn corrected_report_is_settled(now: Species, earlier: Species, sitting: Sitting) {
  require earlier.is_settled(sitting), now.today == earlier.today
  require now.has_same_conflicts_and_evidence(earlier), now.keeps_voting_of(earlier)

  claim now.is_settled(sitting)

  same_eligible(now, earlier, sitting)
}

// Nothing needs settling while no voter is lost.
proof fn more_voters_close_nothing(
  now: Species,
  sitting: Sitting,
  earlier: Species,
  was_sitting: Sitting,
) {
  require earlier.is_settled(was_sitting), sitting.is_valid(), sitting.voting == was_sitting.voting
  require identical(now.reports, earlier.reports), now.today == earlier.today
  require every at in 0..now.reports.size {
    every voter in earlier.voters(at, was_sitting) { now.voters(at, sitting).has(voter) }
  }

  claim now.is_settled(sitting) and now.rounds_follow(earlier, sitting, apart_from: none)

  prove every at, report in now.reports {
    report.is_settled(now.eligible(at, sitting), sitting.voting, now.today)
      and now.follows(at, report, SpecMap.of(report.ballots), sitting)
  } by {
    stays_settled(
      report,
      earlier.eligible(at, was_sitting),
      now.eligible(at, sitting),
      sitting.voting,
      now.today,
    )
    settled_report_can_stay(report, now.eligible(at, sitting), sitting.voting, now.today)
  }
}

// That's so when a member joins, or a report leaves its group, and no reserve is left.
proof fn more_members_close_nothing(
  now: Species,
  sitting: Sitting,
  earlier: Species,
  was_sitting: Sitting,
) {
  require earlier.is_settled(was_sitting), sitting.is_valid(), sitting.voting == was_sitting.voting
  require identical(now.reports, earlier.reports), now.today == earlier.today
  require every member in was_sitting.members { sitting.members.has(member) }
  require every reserve in was_sitting.reserves { sitting.members.has(reserve) }
  require every at in 0..now.reports.size {
    every person: Name {
      if now.saw_bird(at, person) { earlier.saw_bird(at, person) }
    }
  }

  claim now.is_settled(sitting) and now.rounds_follow(earlier, sitting, apart_from: none)

  more_voters_close_nothing(now, sitting, earlier, was_sitting)
}

// It's also so when somebody goes last among the reserves.
pub proof fn last_reserve_closes_nothing(
  species: Species,
  sitting: Sitting,
  was_sitting: Sitting,
  last: Name,
) {
  require species.is_settled(was_sitting), sitting.is_valid(), sitting.voting == was_sitting.voting
  require sitting.members == was_sitting.members, sitting.reserves == was_sitting.reserves + [last]

  claim species.is_settled(sitting)

  more_voters_close_nothing(species, sitting, species, was_sitting)
}

// This is for `Committee.add_member`, which only settles the rounds if there are reserves.
pub proof fn joining_leaves_settled(
  now: [Species],
  sitting: Sitting,
  earlier: [Species],
  was_sitting: Sitting,
) {
  require sitting.is_valid(), sitting.voting == was_sitting.voting, now.size == earlier.size
  require every member in was_sitting.members { sitting.members.has(member) }
  require every reserve in was_sitting.reserves {
    sitting.members.has(reserve) or sitting.reserves.has(reserve)
  }

  require every at, was in earlier {
    was.is_settled(was_sitting)
      and if sitting.reserves.is_empty() {
        identical(now[at], was)
      } else {
        now[at].is_settled(sitting) and now[at].rounds_follow(was, sitting, apart_from: none)
      }
  }

  claim every at, was in earlier {
    now[at].is_settled(sitting) and now[at].rounds_follow(was, sitting, apart_from: none)
  } by {
    if sitting.reserves.is_empty() {
      more_members_close_nothing(now[at], sitting, was, was_sitting)
    }
  }
}

// This is for `Species.separate`, which only settles the two birds if there are reserves.
proof fn separation_leaves_settled(now: Species, earlier: Species, at: Int, sitting: Sitting) {
  spec was_grouped = any other in 0..earlier.reports.size {
    other != at and earlier.birds.are_same(at, other)
  }

  spec has_settled = was_grouped and not sitting.reserves.is_empty()

  require 0 <= at < earlier.reports.size, earlier.is_settled(sitting), now.today == earlier.today
  require now.birds.has_separated(earlier.birds, at)
  require now.has_same_observers_recusals_and_evidence(earlier, apart_from: none)
  require has_settled or identical(now.reports, earlier.reports)
  require every other, was in earlier.reports {
    if has_settled and earlier.birds.are_same(at, other) {
      now.follows(other, was, SpecMap.of(was.ballots), sitting)
    } else {
      identical(now.reports[other], was)
    }
  }

  claim now.rounds_follow(earlier, sitting, apart_from: none) and now.is_settled(sitting)

  if sitting.reserves.is_empty() {
    more_members_close_nothing(now, sitting, earlier, sitting)
  } else {
    prove every other in 0..earlier.reports.size {
      (was_grouped and earlier.birds.are_same(at, other)) or every person: Name {
        now.saw_bird(other, person) == earlier.saw_bird(other, person)
      }
    }

    untouched_reports_follow(now, earlier, sitting)
  }
}
