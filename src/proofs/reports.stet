// Lemmas for the claims in reports.stet and the modules above it.
part of reports

// A round goes by its voters' ballots alone.
pub proof fn only_voters_matter(
  report: Report,
  between: Report,
  earlier: Report,
  ballots: Ballots,
  voters: [Name],
  voting: Voting,
  today: Date,
) {
  require between.status is :voting, earlier.status is :voting
  require between.past_rounds == earlier.past_rounds, between.splits == earlier.splits
  require every voter in voters { between.ballots.get(voter.key) == ballots.get(voter.key) }

  claim if report.follows(between, SpecMap.of(between.ballots), voters, voting, today) {
    report.follows(earlier, ballots, voters, voting, today)
  }
}

// A round with no ballots has no quorum.
pub proof fn empty_round_stays(
  report: Report,
  earlier: Report,
  voters: [Name],
  voting: Voting,
  today: Date,
) {
  require earlier.ballots.is_empty()

  claim if report.follows(earlier, SpecMap.of(earlier.ballots), voters, voting, today) {
    report.status == earlier.status
      and report.past_rounds == earlier.past_rounds
      and report.splits == earlier.splits
      and report.ballots.is_empty()
  }
}

// More voters never complete a round, since the new ones owe a vote.
pub proof fn stays_settled(report: Report, voters: [Name], more: [Name], voting: Voting) {
  require report.is_settled(voters, voting), every voter in voters { more.has(voter) }
  require voters.all_distinct(voter => voter.key), more.all_distinct(voter => voter.key)
  claim report.is_settled(more, voting)

  if report.status is :voting {
    count_by_voters(SpecMap.of(report.ballots), voters)
    count_by_voters(SpecMap.of(report.ballots), more)
  }
}

// The rules of a round leave nothing more to do.
pub proof fn following_settles(
  report: Report,
  earlier: Report,
  ballots: Ballots,
  voters: [Name],
  voting: Voting,
  today: Date,
) {
  about report.follows(earlier, ballots, voters, voting, today)
  claim if report.follows(earlier, ballots, voters, voting, today) {
    report.is_settled(voters, voting)
  }
}

// So a report whose voters and ballots haven't changed needn't be looked at.
pub proof fn settled_report_can_stay(report: Report, voters: [Name], voting: Voting, today: Date) {
  claim if report.is_settled(voters, voting) {
    report.follows(report, SpecMap.of(report.ballots), voters, voting, today)
  }
}

// Nor does a second look do any harm.
pub proof fn settling_twice(
  twice: Report,
  once: Report,
  earlier: Report,
  voters: [Name],
  voting: Voting,
  today: Date,
) {
  about once.follows(earlier, SpecMap.of(earlier.ballots), voters, voting, today),
    twice.follows(once, SpecMap.of(once.ballots), voters, voting, today)
  claim if once.follows(earlier, SpecMap.of(earlier.ballots), voters, voting, today)
      and twice.follows(once, SpecMap.of(once.ballots), voters, voting, today) {
    twice.follows(earlier, SpecMap.of(earlier.ballots), voters, voting, today)
  }
}

// Counting the ballots is the same as counting those who cast them.
proof fn count_by_voters(ballots: Ballots, voters: [Name]) {
  require voters.all_distinct(voter => voter.key)
  require every key, _ in ballots {
    any voter in voters { voter.key == key }
  }

  decreases voters.size

  claim ballots.size() == voters.count(voter => ballots.has(voter.key))
  claim ballots.entry_list().count(entry => entry.value is :accept)
    == votes(:accept, ballots, voters)
  claim ballots.size() == votes(:accept, ballots, voters) + votes(:reject, ballots, voters)

  if voters.last() is some(last) {
    others = voters[..voters.size - 1]
    rest = ballots.without(last.key)
    prove every voter in others { rest.get(voter.key) == ballots.get(voter.key) }
    count_by_voters(rest, others)
  }
}

// A verdict has a ballot from each voter and nobody else, and they make a quorum.
pub proof fn verdict_is_complete(
  report: Report,
  earlier: Report,
  ballots: Ballots,
  voters: [Name],
  voting: Voting,
  today: Date,
) {
  about report.follows(earlier, ballots, voters, voting, today)
  spec follows = report.follows(earlier, ballots, voters, voting, today)
  spec is_verdict = follows
    and earlier.status is :voting
    and report.status is not :voting
    and voters.all_distinct(voter => voter.key)
  claim if follows and earlier.status is not :voting { identical(report, earlier) }
  claim if is_verdict {
    report.ballots.size >= voting.quorum and every key: Text {
      report.ballots.has(key) == any voter in voters { voter.key == key }
    }
  }

  if is_verdict { count_by_voters(SpecMap.of(report.ballots), voters) }
}

// In an open round, each voter either has a ballot or owes one.
pub proof fn voters_have_voted_or_owe(report: Report, panel: [Name], voting: Voting) {
  spec voters = report.voters(panel)
  spec owing = voters.filter(voter => not report.ballots.has(voter.key))

  require report.status is :voting, report.is_settled(voters, voting)
  require voters.all_distinct(voter => voter.key)

  claim panel.filter(member => report.is_owed_by(member)) == owing
  claim report.ballots.size + owing.size == voters.size

  count_by_voters(SpecMap.of(report.ballots), voters)
  only_voters_owe(report, panel)
}

proof fn only_voters_owe(report: Report, panel: [Name]) {
  require report.status is :voting

  claim panel.filter(member => report.is_owed_by(member))
    == report.voters(panel).filter(voter => not report.ballots.has(voter.key))

  if panel.size > 0 { only_voters_owe(report, panel[..panel.size - 1]) }
}
