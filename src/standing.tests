import json
import random
import ./random_tests/generator { random_history }
import ./history
import ./rules { Rules }
import ./events { Event, SameBird }
import ./fixtures {
  ballot, date, history_json, name, name_list, rules_json, sample_rules, sighting,
}

fn standing_after(events: [Event]) -> Standing {
  var committee = Committee.new(sample_rules(), date("2020-05-01"))
  for event in events { committee.apply(event) }
  Standing.of(committee)
}

test "a member owes a vote on each open report that they may vote on and haven't" {
  standing =
    standing_after([sighting("R1", "Ann Cy"), sighting("R2", "Di", "Hoopoe"), ballot("R2", "Cy")])
  expect standing.votes_owed == [
    VotesOwed { member: name("Ann"), reports: name_list("R2") },
    VotesOwed { member: name("Bo"), reports: name_list("R1 R2") },
  ]
  expect standing.reports[0].open_round
    == OpenRound { number: 1, ballots: 0, owed_by: name_list("Bo"), lacks_quorum: true }
  expect standing.reports[1].open_round
    == OpenRound { number: 1, ballots: 1, owed_by: name_list("Ann Bo"), lacks_quorum: false }
}

test "a bird goes by its first report" {
  ruling = Event.same_bird(SameBird { reports: name_list("R3 R1") })
  standing =
    standing_after([sighting("R1", "Di"), sighting("R2", "Di"), sighting("R3", "Ed"), ruling])
  expect standing.reports.map(report => report.bird) == name_list("R1 R2 R1")
}

test "a species that has just reached its count is shown to be leaving the list" {
  standing = standing_after([
    sighting("R1", "Ann"),
    ballot("R1", "Bo"),
    ballot("R1", "Cy"),
    sighting("R2", "Ann"),
    ballot("R2", "Bo"),
    ballot("R2", "Cy"),
  ])
  expect standing.species.map(each => each.name) == name_list("Smew Hoopoe")
  expect standing.species[0].is_listed
  expect standing.species[0].coming_change
    == Change { from: date("2020-05-02"), is_listed: false, birds: 2 }
}

// A ballot's position among the entries, its report, and how many rounds that had been through.
data Cast { at: Int, report: Name, past_rounds: Int }

test "a ballot leaves no trace of its vote, unless its round is decided or split" (seed: u64) {
  var rng = random.new(seed)
  (rules, lines) = random_history([20, 100, 300][rng.below(3)], edit rng)
  var entries = history.parse(lines.map(line => line.text).join("\n"))
  entries.sort_by(entry => entry.date)

  var committee = Committee.new(rules, date("2019-01-01"))
  var ballots = List<Cast>()
  for at, entry in entries {
    committee.advance_to(entry.date)
    if entry.event is :ballot(cast) and committee.report(cast.report) is some(report) {
      ballots.push(Cast { at, report: report.id, past_rounds: report.past_rounds.size })
    }

    committee.apply(entry.event) catch _ {}
  }

  // Turn around some of the ballots whose rounds are still open, or were set aside.
  for cast in ballots {
    ending = (try committee.report(cast.report)).past_rounds.get(cast.past_rounds)?.ending
    if ending is some(:accepted | :rejected | :split) or rng.below(2) == 0 { continue }
    if edit entries[cast.at].event is :ballot(secret) {
      secret.vote = if secret.vote is :accept { :reject } else { :accept }
    }
  }

  turned = history.replay(rules, entries, committee.today).committee
  expect Standing.of(turned) == Standing.of(committee)
}

test "a deadline has the same effect whether or not the committee stops on its day" (seed: u64) {
  var rng = random.new(seed)
  (rules, lines) = random_history([20, 100, 300][rng.below(3)], edit rng)
  var entries = history.parse(lines.map(line => line.text).join("\n"))
  entries.sort_by(entry => entry.date)

  var daily = Committee.new(rules, date("2019-12-28"))
  for entry in entries {
    for day in daily.today.through(entry.date) { daily.advance_to(day) }
    daily.apply(entry.event) catch _ {}
  }

  last_day = try daily.today.plus_days(1002)
  for day in daily.today.through(last_day) { daily.advance_to(day) }
  expect Standing.of(history.replay(rules, entries, last_day).committee) == Standing.of(daily)
}

test "corrections change no standing for a day before they were posted" (seed: u64) {
  var rng = random.new(seed)
  (rules, lines) = random_history([20, 100, 300][rng.below(3)], edit rng)
  entries = history.parse(lines.map(line => line.text).join("\n"))
  for correction in entries.filter(entry => entry.event is :correction(_)) {
    eve = try correction.date.plus_days(-1)
    without = entries.filter(entry => entry.date <= eve or entry.event is not :correction(_))
    expect Standing.of(history.replay(rules, entries, eve).committee)
      == Standing.of(history.replay(rules, without, eve).committee)
  }
}

test "the library example in the README" {
  last_day = date("2020-12-31")
  rules = json.decode_strict<Rules>(rules_json)
  replay = history.replay(rules, history.parse(history_json), last_day)
  standing = Standing.of(replay.committee)
  expect standing.reports.map(report => report.status) == [:accepted, :voting]
}
