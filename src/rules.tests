import ./fixtures { rules_json, sample_rules }

test "later rounds go by their own thresholds" {
  voting = sample_rules().voting
  expect voting.outcome(0, Tally { accepts: 3, rejects: 0 }) == :accepted
  expect voting.outcome(0, Tally { accepts: 0, rejects: 3 }) == :rejected
  expect voting.outcome(0, Tally { accepts: 2, rejects: 1 }) == :split
  expect voting.outcome(1, Tally { accepts: 2, rejects: 1 }) == :accepted
}

test "a share has to reach its threshold, with no rounding" {
  voting = sample_rules().voting
  expect voting.outcome(1, Tally { accepts: 600, rejects: 400 }) == :accepted
  expect voting.outcome(1, Tally { accepts: 599, rejects: 401 }) == :rejected
}

test "a tie in the last round is a rejection" {
  expect sample_rules().voting.outcome(1, Tally { accepts: 1, rejects: 1 }) == :rejected
}

test "between the two counts, a species stays where it is" {
  counting = Counting { years: 10, remove_at: 4, restore_below: 2 }
  expect [1, 2, 3, 4].map(birds => counting.needs_review(true, birds)) == [true, true, true, false]
  expect [1, 2, 3].map(birds => counting.needs_review(false, birds)) == [true, false, false]
}

test "recent years include this one" {
  counting = sample_rules().counting
  expect [2017, 2018, 2020, 2021].filter(year => counting.is_recent(year, 2020)) == [2018, 2020]
}

// Returns what's wrong with the sample rules after one replacement.
fn fault(right: Str, wrong: Str) -> Text {
  _ = json.decode_strict<Rules>(rules_json.replace(right, wrong)) catch e { return "{e.reason}" }
  "nothing"
}

test "rules that can't work are refused" {
  expect fault(`"Cy"`, `"ann"`) == "a member is named twice"
  expect fault(`"voting"`, `"reserves": ["Flo", "ANN"], "voting"`) == "a member is named twice"
  expect fault(`"voting"`, `"reserves": ["Flo", "flo"], "voting"`) == "a member is named twice"
  expect fault("Robin", "SMEW") == "a species is named twice"
  expect fault(`"quorum": 2`, `"quorum": 0`) == "must be at least 1"
  expect fault("60", "50") == "accept_percent and reject_percent must add up to more than 100"
  expect fault(`"restore_below": 1`, `"restore_below": 3`)
    == "restore_below can't be more than remove_at"
}
