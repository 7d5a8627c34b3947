// Calling reserves, and their ballots.
import server/scenarios { run_command }
import ../main { with_rules }
import ./entries {
  ballots, different_bird, everyone, join, leave, recusal, reserve, same_bird, sightings,
}
import ./running {
  day_hint, example_rules, failure, json_field, owed, progress, refusals, standing_on, status,
}

// R2 is a Hoopoe that these people saw. On 2 May it's ruled to be the bird of Ed's R1.
fn shared_bird(observers: Str = "Ann Bo") -> Text {
  sightings("R1") + sightings("R2", observers: observers) + same_bird("R1 R2", on: "2026-05-02")
}

fn expect_waiting(entries: Str, on_first: Str, on_second: Str) {
  output = run_command("rules -", input: entries).stdout
  expect status(output, "R1") == "in round 1, due 2026-05-15, waiting for {on_first}"
  expect status(output, "R2") == "in round 1, due 2026-05-15, waiting for {on_second}"
}

test "a round with enough members calls the reserves only once it's overdue" with scenarios {
  entries = sightings("R1") + ballots("R1", :accept, "Ann Bo", on: "2026-05-10")
  with_rules(example_rules(days: 14, reserves: "Flo Gus"), () => {
    hint = day_hint("2026-05-10", "2026-05-15")
    for round in [none, some(2)] {
      expect refusals(entries + ballots("R1", :accept, "Gus", on: "2026-05-15", round: round), hint)
        == "line 4 doesn't count: that reserve isn't called to this round\n"
    }

    overdue = standing_on("2026-05-16", entries)
    for person in ["Cy", "Di", "Flo", "Gus"] { expect owed(overdue, person) == "R1 (overdue)" }
    decided = standing_on("2026-05-20", entries + ballots("R1", :accept, "Gus", on: "2026-05-20"))
    expect progress(decided) == ["3-0 (missed by Cy, Di)", "accepted"]
  })
}

test "a round that's short of members calls the first free reserves" with scenarios {
  with_rules(example_rules(days: 14, reserves: "Flo Gus"), () => {
    expect_waiting(shared_bird(), "Cy, Di, Flo", "Cy, Di, Flo")
    voted = shared_bird() + ballots("R1", :accept, "Cy Di Flo", on: "2026-05-03")
    expect progress(standing_on("2026-05-03", voted)) == ["3-0", "accepted"]
    stood_aside = shared_bird() + recusal("R1", "Flo", on: "2026-05-03")
    expect_waiting(stood_aside, "Cy, Di, Gus", "Cy, Di, Flo")
    expect_waiting(shared_bird("Ann Bo Flo"), "Cy, Di, Gus", "Cy, Di, Gus")
    too_few = shared_bird("Ann Bo Cy") + recusal("R1", "Gus", on: "2026-05-03")
    expect_waiting(too_few, "Di, Flo (too few voters for a quorum)", "Di, Flo, Gus")
  })
}

test "reserves work without deadlines" with scenarios {
  with_rules(example_rules(reserves: "Flo Gus"), () => {
    output = standing_on("2030-01-01", shared_bird())
    expect status(output, "R1") == "in round 1, waiting for Cy, Di, Flo"
  })
}

test "a new reserve is called to a round that had too few voters" with scenarios {
  entries = sightings("R1", observers: "Ann Bo")
    + ballots("R1", :accept, "Cy Di", on: "2026-05-02")
    + reserve("Flo", on: "2026-05-03")
    + ballots("R1", :accept, "Flo", on: "2026-05-04")
  with_rules(example_rules(), () => {
    expect status(standing_on("2026-05-02", entries), "R1")
      == "in round 1 (too few voters for a quorum)"
    expect status(standing_on("2026-05-03", entries), "R1") == "in round 1, waiting for Flo"
    expect progress(standing_on("2026-05-04", entries)) == ["3-0", "accepted"]
  })
}

test "a reserve who isn't free, or has no open round, is refused as a member is" with scenarios {
  stood_aside = shared_bird() + recusal("R1", "Gus", on: "2026-05-03")
  decided = sightings("R1") + ballots("R1", :accept, everyone, on: "2026-05-10")
  (entries, day, reason) = each(
    (shared_bird("Ann Gus"), "2026-05-02", "nobody votes on their own sighting"),
    (stood_aside, "2026-05-03", "that member has stood aside from that report"),
    (decided, "2026-05-10", "that report has been decided"),
    (sightings("R1", "Robin"), "2026-05-01", "that report needs no review"),
  )
  hint = if day == "2026-05-10" { "" } else { day_hint(day, "2026-05-10") }
  with_rules(example_rules(days: 14, reserves: "Flo Gus"), () => {
    expect refusals(entries + ballots("R1", :accept, "Gus", on: "2026-05-10"), hint)
      .ends_with("count: {reason}\n")
  })
}

test "a reserve loses their ballot to a new member, but not by joining" with scenarios {
  (joining, ballots_left, waiting_for) = each(("Hal", 1, "Di, Hal"), ("Flo", 2, "Di"))
  entries = shared_bird()
    + ballots("R1", :accept, "Cy Flo", on: "2026-05-03")
    + join(joining, on: "2026-05-04")
  with_rules(example_rules(days: 14, reserves: "Flo Gus"), () => {
    expect status(standing_on("2026-05-04", entries), "R1")
      == "in round 1, due 2026-05-15, waiting for {waiting_for}"
    expect json_field(standing_on("2026-05-04", entries, "--json"), "open_round")
      .contains("\"ballots\":{ballots_left},")
  })
}

test "a reserve loses their ballot for good when a ruling frees the members" with scenarios {
  entries = shared_bird()
    + ballots("R1", :accept, "Cy Flo", on: "2026-05-03")
    + different_bird(each("R1", "R2"), on: "2026-05-04")
  with_rules(example_rules(days: 14, reserves: "Flo Gus"), () => {
    expect_waiting(entries, "Ann, Bo, Di", "Cy, Di, Flo")
    expect_waiting(entries + same_bird("R1 R2", on: "2026-05-05"), "Di, Flo", "Cy, Di, Flo")
  })
}

test "a reserve who leaves and comes back is called last" with scenarios {
  var entries = shared_bird() + leave("Flo", on: "2026-05-03")
  for person in ["Flo", "ANN", "Gus"] { entries += reserve(person, on: "2026-05-03") }
  with_rules(example_rules(days: 14, reserves: "Flo Gus"), () => {
    expect refusals(entries)
      == "line 6 doesn't count: that person is already on the committee\n"
        + "line 7 doesn't count: that person is already a reserve\n"
    expect_waiting(entries, "Cy, Di, Gus", "Cy, Di, Gus")
  })

  with_rules(example_rules(reserves: "Flo ANN"), () => {
    expect run_command("rules -", input: entries) == failure("rules: a member is named twice")
  })
}
