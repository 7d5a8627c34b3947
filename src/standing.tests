import json
import ./events { Event, SameBird }
import ./fixtures {
  ballot, committee_with, date, history_json, name, name_list, rules_json, sighting,
}
import ./history
import ./rules { Rules }

test "a member owes a vote on each open report that they may vote on and haven't" {
  committee =
    committee_with([sighting("R1", "Ann Cy"), sighting("R2", "Di", "Hoopoe"), ballot("R2", "Cy")])
  standing = Standing.of(committee)
  expect standing.votes_owed == [
    VotesOwed { member: name("Ann"), reports: name_list("R2") },
    VotesOwed { member: name("Bo"), reports: name_list("R1 R2") },
  ]
  expect standing.reports[0].open_round
    == OpenRound { number: 1, ballots: 0, owed_by: name_list("Bo"), lacks_quorum: true }
  expect standing.reports[1].open_round
    == OpenRound { number: 1, ballots: 1, owed_by: name_list("Ann Bo"), lacks_quorum: false }
}

test "a bird goes by its first report" {
  ruling = Event.same_bird(SameBird { reports: name_list("R3 R1") })
  committee =
    committee_with([sighting("R1", "Di"), sighting("R2", "Di"), sighting("R3", "Ed"), ruling])
  standing = Standing.of(committee)
  expect standing.reports.map(report => report.bird) == name_list("R1 R2 R1")
}

test "a species that has just reached its count is shown to be leaving the list" {
  committee = committee_with([
    sighting("R1", "Ann"),
    ballot("R1", "Bo"),
    ballot("R1", "Cy"),
    sighting("R2", "Ann"),
    ballot("R2", "Bo"),
    ballot("R2", "Cy"),
  ])
  standing = Standing.of(committee)
  expect standing.species.map(each => each.name) == name_list("Smew Hoopoe")
  expect standing.species[0].is_listed
  expect standing.species[0].coming_change
    == Change { from: date("2020-05-02"), is_listed: false, birds: 2 }
}

test "the library example in the README" {
  last_day = date("2020-12-31")
  rules = json.decode_strict<Rules>(rules_json)
  replay = history.replay(rules, history.parse(history_json), last_day)
  standing = Standing.of(replay.committee)
  expect standing.reports.map(report => report.status) == [:accepted, :voting]
}
