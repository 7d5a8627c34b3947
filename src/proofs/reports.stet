// Lemmas for the claims in reports.stet and the modules above it.
part of reports

// A round goes by its voters' ballots alone.
pub proof fn only_voters_matter(
  report: Report,
  between: Report,
  earlier: Report,
  ballots: Ballots,
  eligible: Eligible,
  voting: Voting,
  today: Date,
) {
  require between.status is :voting, earlier.status is :voting
  require between.past_rounds == earlier.past_rounds, between.splits == earlier.splits
  require between.timed_from == earlier.timed_from
  require every voter in earlier.voters(eligible, voting, today) {
    between.ballots.get(voter.key) == ballots.get(voter.key)
  }

  claim if report.follows(between, SpecMap.of(between.ballots), eligible, voting, today) {
    report.follows(earlier, ballots, eligible, voting, today)
  }

  same_ballots(SpecMap.of(between.ballots), ballots, earlier.voters(eligible, voting, today))
  same_ballots(SpecMap.of(between.ballots), ballots, eligible.members)
}

proof fn same_ballots(a: Ballots, b: Ballots, voters: [Name]) {
  require every voter in voters { a.get(voter.key) == b.get(voter.key) }

  claim owing(a, voters) == owing(b, voters)
  claim votes(:accept, a, voters) == votes(:accept, b, voters)
  claim votes(:reject, a, voters) == votes(:reject, b, voters)
  claim voters.count(voter => a.has(voter.key)) == voters.count(voter => b.has(voter.key))
}

// Its ballots make a quorum, and it's overdue or none of these people owes one.
spec fn Report.can_close(self, people: [Name], voting: Voting, today: Date) -> Bool {
  @ballots.size >= voting.quorum
    and (@is_overdue(voting, today)
      or every person in @allowed(people) { @ballots.has(person.key) })
}

// This is `earlier` once its round has closed, with just the ballots that it had.
spec fn Report.has_closed(
  self,
  earlier: Report,
  members: [Name],
  voting: Voting,
  today: Date,
) -> Bool {
  round = @past_rounds.last() else return false
  tally = round.tally else return false
  @past_rounds == earlier.past_rounds + [round]
    and round.ended == today
    and round.was_missed_by(members.filter(member => earlier.is_owed_by(member)))
    and tally == earlier.tally()
    and @timed_from == (if round.ending is :split { today } else { earlier.timed_from })
    and match voting.verdict(earlier.splits, tally) {
      some(:accepted) =>
        round.ending is :accepted and @status is :accepted and identical(@ballots, earlier.ballots)
      some(:rejected) =>
        round.ending is :rejected and @status is :rejected and identical(@ballots, earlier.ballots)
      some(:split) => round.ending is :split
        and @status is :voting
        and @ballots.is_empty()
        and @splits == earlier.splits + 1
      none => false
    }
}

// Keeping just the voters' ballots, and then closing if it can, is one step of a round's rules.
proof fn settling_follows(
  report: Report,
  kept: Report,
  earlier: Report,
  panel: Panel,
  called: [Name],
  voting: Voting,
  today: Date,
) {
  spec eligible = earlier.eligible(panel.members, panel.reserves)
  spec voters = earlier.voters(eligible, voting, today)
  spec cast = SpecMap.of(earlier.ballots)
  spec can_close = kept.can_close(panel.members + called, voting, today)

  require earlier.status is :voting, eligible.is_valid()
  require called == eligible.called(voting, earlier.is_overdue(voting, today))
  require kept.holds(cast, panel.members + called)
  require kept.status is :voting,
    kept.observers == earlier.observers,
    kept.recused == earlier.recused
  require kept.past_rounds == earlier.past_rounds, kept.splits == earlier.splits
  require kept.timed_from == earlier.timed_from
  require if can_close {
    report.has_closed(kept, panel.members, voting, today)
  } else {
    identical(report, kept)
  }

  claim report.follows(earlier, cast, eligible, voting, today)

  ballots = SpecMap.of(kept.ballots)
  prove kept.allowed(panel.members) == eligible.members
  prove kept.allowed(called) == called
  prove kept.allowed(panel.members + called) == voters
  prove kept.holds(cast, voters)
  count_by_voters(ballots, voters)
  same_ballots(ballots, cast, voters)
  same_ballots(ballots, cast, eligible.members)
  only_voters_owe(kept, panel.members)
  prove kept.tally().accepts == votes(:accept, cast, voters)
  prove kept.tally().rejects == votes(:reject, cast, voters)
  prove if every voter in voters { cast.has(voter.key) } { kept.ballots.size == voters.size }
  prove can_close == is_complete(cast, voters, voting, earlier.is_overdue(voting, today))
}

// A round with no ballots has no quorum.
pub proof fn empty_round_stays(
  report: Report,
  earlier: Report,
  eligible: Eligible,
  voting: Voting,
  today: Date,
) {
  require earlier.ballots.is_empty()

  claim if report.follows(earlier, SpecMap.of(earlier.ballots), eligible, voting, today) {
    report.status == earlier.status
      and report.past_rounds == earlier.past_rounds
      and report.splits == earlier.splits
      and report.timed_from == earlier.timed_from
      and report.ballots.is_empty()
  }
}

// More voters never complete a round, since the new ones owe a vote.
pub proof fn stays_settled(
  report: Report,
  eligible: Eligible,
  more: Eligible,
  voting: Voting,
  today: Date,
) {
  spec voters = report.voters(eligible, voting, today)
  spec more_voters = report.voters(more, voting, today)

  require report.is_settled(eligible, voting, today), eligible.is_valid(), more.is_valid()
  require every voter in voters { more_voters.has(voter) }

  claim report.is_settled(more, voting, today)

  if report.status is :voting {
    count_by_voters(SpecMap.of(report.ballots), voters)
    count_by_voters(SpecMap.of(report.ballots), more_voters)
  }
}

// The rules of a round leave nothing more to do.
pub proof fn following_settles(
  report: Report,
  earlier: Report,
  ballots: Ballots,
  eligible: Eligible,
  voting: Voting,
  today: Date,
) {
  about report.follows(earlier, ballots, eligible, voting, today)
  claim if report.follows(earlier, ballots, eligible, voting, today) {
    report.is_settled(eligible, voting, today)
  }
}

// So a report whose voters and ballots haven't changed needn't be looked at.
pub proof fn settled_report_can_stay(
  report: Report,
  eligible: Eligible,
  voting: Voting,
  today: Date,
) {
  claim if report.is_settled(eligible, voting, today) {
    report.follows(report, SpecMap.of(report.ballots), eligible, voting, today)
  }
}

// Nor does a second look do any harm.
pub proof fn settling_twice(
  twice: Report,
  once: Report,
  earlier: Report,
  eligible: Eligible,
  voting: Voting,
  today: Date,
) {
  about once.follows(earlier, SpecMap.of(earlier.ballots), eligible, voting, today),
    twice.follows(once, SpecMap.of(once.ballots), eligible, voting, today)
  claim if once.follows(earlier, SpecMap.of(earlier.ballots), eligible, voting, today)
      and twice.follows(once, SpecMap.of(once.ballots), eligible, voting, today) {
    twice.follows(earlier, SpecMap.of(earlier.ballots), eligible, voting, today)
  }

  if once.follows(earlier, SpecMap.of(earlier.ballots), eligible, voting, today)
      and twice.follows(once, SpecMap.of(once.ballots), eligible, voting, today) {
    prove once.is_settled(eligible, voting, today)
    if once.status is :voting {
      prove twice.status is :voting and twice.past_rounds == once.past_rounds
      prove twice.splits == once.splits and twice.timed_from == once.timed_from
      prove every key: Text { twice.ballots.get(key) == once.ballots.get(key) }
    }
  }
}

// Counting the ballots is the same as counting those who cast them.
proof fn count_by_voters(ballots: Ballots, voters: [Name]) {
  require voters.all_distinct(voter => voter.key)
  require every key, _ in ballots {
    any voter in voters { voter.key == key }
  }

  decreases voters.size

  claim ballots.size() == voters.count(voter => ballots.has(voter.key))
  claim ballots.entry_list().count(entry => entry.value is :accept)
    == votes(:accept, ballots, voters)
  claim ballots.size() == votes(:accept, ballots, voters) + votes(:reject, ballots, voters)

  if voters.last() is some(last) {
    others = voters[..voters.size - 1]
    rest = ballots.without(last.key)
    prove every voter in others { rest.get(voter.key) == ballots.get(voter.key) }
    count_by_voters(rest, others)
  }
}

// A verdict has a quorum of ballots, all from voters, and one from each unless it's overdue.
pub proof fn verdict_is_complete(
  report: Report,
  earlier: Report,
  ballots: Ballots,
  eligible: Eligible,
  voting: Voting,
  today: Date,
) {
  about report.follows(earlier, ballots, eligible, voting, today)
  spec follows = report.follows(earlier, ballots, eligible, voting, today)
  spec voters = earlier.voters(eligible, voting, today)
  spec is_verdict =
    follows and earlier.status is :voting and report.status is not :voting and eligible.is_valid()
  claim if follows and earlier.status is not :voting { identical(report, earlier) }
  claim if is_verdict {
    report.ballots.size >= voting.quorum
      and report.timed_from == earlier.timed_from
      and every key, _ in report.ballots {
        any voter in voters { voter.key == key }
      }
  }

  claim if is_verdict and not earlier.is_overdue(voting, today) {
    every voter in voters { report.ballots.has(voter.key) }
  }

  if is_verdict {
    prove report.holds(ballots, voters)
    count_by_voters(SpecMap.of(report.ballots), voters)
    prove every voter in voters { report.ballots.has(voter.key) == ballots.has(voter.key) }
  }
}

// A round does close on its closing day. Until then, the passing of time only adds voters.
pub proof fn waiting_settles(
  report: Report,
  earlier: Report,
  eligible: Eligible,
  voting: Voting,
  start: Date,
  today: Date,
) {
  require earlier.is_settled(eligible, voting, start), eligible.is_valid(), start <= today
  require report.has_waited(earlier, eligible, voting, today)

  claim report.is_settled(eligible, voting, today)
  claim if earlier.closes_by(today, voting) {
    report.status is not :voting or report.ballots.is_empty()
  }

  if earlier.status is :voting {
    ballots = SpecMap.of(earlier.ballots)
    count_by_voters(ballots, earlier.voters(eligible, voting, start))
    count_by_voters(ballots, earlier.voters(eligible, voting, today))
  }
}

// In an open round, each voter either has a ballot or owes one.
pub proof fn voters_have_voted_or_owe(
  report: Report,
  members: [Name],
  reserves: [Name],
  voting: Voting,
  today: Date,
) {
  spec eligible = report.eligible(members, reserves)
  spec called = eligible.called(voting, report.is_overdue(voting, today))
  spec voters = report.voters(eligible, voting, today)
  spec ballots = SpecMap.of(report.ballots)

  require report.status is :voting, report.is_settled(eligible, voting, today), eligible.is_valid()

  claim (members + called).filter(person => report.is_owed_by(person)) == owing(ballots, voters)
  claim report.ballots.size + owing(ballots, voters).size == voters.size

  count_by_voters(ballots, voters)
  only_voters_owe(report, members + called)
  prove report.allowed(called) == called
  prove report.allowed(members + called) == voters
}

proof fn only_voters_owe(report: Report, people: [Name]) {
  require report.status is :voting

  claim people.filter(person => report.is_owed_by(person))
    == owing(SpecMap.of(report.ballots), report.allowed(people))

  if people.size > 0 { only_voters_owe(report, people[..people.size - 1]) }
}
