import ./fixtures { date, name, name_list, sample_rules }

fn report_by(observers: Str) -> Report {
  Report.new(name("R1"), date("2020-01-01"), name_list(observers), true, date("2020-01-01"))
}

fn Report.settle_with(edit self, panel: Str) {
  @settle(Panel { members: name_list(panel) }, sample_rules().voting, date("2020-02-01"))
}

fn Report.vote(edit self, members: Str, vote: Vote, round: Int? = none) {
  for member in name_list(members) {
    @cast(member, vote, round, date("2020-02-01"))
    @settle_with("Ann Bo Cy")
  }
}

test "a round waits for its last ballot, even with a quorum" {
  var report = report_by("Di")
  report.vote("Ann Bo", :accept)
  expect report.status == :voting
  expect report.is_owed_by(name("Cy")) and not report.is_owed_by(name("Bo"))
  report.vote("Cy", :accept)
  expect report.status == :accepted
  expect report.vote("Cy", :reject) fails :already_decided
}

test "a split vote goes around again, and everyone votes afresh" {
  var report = report_by("Di")
  report.vote("Ann Bo", :accept)
  report.vote("Cy", :reject)
  expect report.open_round() == 2 and report.is_owed_by(name("Ann"))
  expect report.vote("Cy", :accept, round: 1) fails :wrong_round
  expect report.vote("Cy", :accept) fails :round_not_named
  report.vote("Ann Bo", :accept, round: 2)
  report.vote("Cy", :reject, round: 2)
  expect report.past_rounds.map(round => round.ending) == [:split, :accepted]
}

test "a second ballot replaces the first" {
  var report = report_by("Di")
  report.vote("Ann ann ANN", :accept)
  report.vote("Ann", :reject)
  expect report.tally() == Tally { accepts: 0, rejects: 1 }
}

test "no observer can vote, and none is waited for" {
  var report = report_by("Di ann")
  expect report.vote("Ann", :accept) fails :own_sighting
  report.vote("Bo Cy", :reject)
  expect report.status == :rejected
}

test "a round stays open without a quorum" {
  var report = report_by("Ann Bo")
  report.vote("Cy", :accept)
  expect report.status == :voting
}

test "someone who leaves the panel takes their ballot with them" {
  var report = report_by("Di")
  report.vote("Ann", :reject)
  report.vote("Bo", :accept)
  report.settle_with("Bo Cy")
  expect report.tally() == Tally { accepts: 1, rejects: 0 }
}

test "a report that needs no review takes no ballots" {
  var report =
    Report.new(name("R1"), date("2020-01-01"), name_list("Di"), false, date("2020-01-01"))
  expect report.vote("Ann", :reject) fails :not_under_review
  expect not report.is_owed_by(name("Ann"))
}

test "a recusal withdraws a ballot, and outlasts new evidence" {
  var report = report_by("Di")
  report.vote("Ann", :reject)
  report.recuse(name("Ann"))
  report.vote("Bo Cy", :accept)
  expect report.status == :accepted
  expect report.recuse(name("Bo")) fails :already_decided
  report.add_evidence([], date("2020-03-01"))
  expect report.vote("Ann", :reject) fails :recused
}

test "evidence reopens a rejected report, with all of its rounds" {
  var report = report_by("Di")
  report.vote("Ann Bo Cy", :reject)
  report.add_evidence([], date("2020-02-01"))
  report.vote("Ann Bo", :accept)
  report.vote("Cy", :reject)
  expect report.past_rounds.map(round => round.ending) == [:rejected, :split]
}

test "evidence sets a round aside only if somebody has voted in it" {
  var report = report_by("Di")
  report.add_evidence([], date("2020-01-31"))
  expect report.open_round() == 1
  report.vote("Ann", :reject)
  report.add_evidence([], date("2020-02-01"))
  expect report.past_rounds.map(round => round.ending) == [:set_aside]
  expect report.is_owed_by(name("Ann"))
}

test "a member who turns out to have been there loses the vote that they cast" {
  var report = report_by("Di")
  report.vote("Ann Bo Cy", :accept)
  report.add_evidence(name_list("Ann"), date("2020-02-01"))
  expect report.status == :voting
  expect report.vote("Ann", :accept) fails :own_sighting
}
