// New evidence, which starts the voting again.
import server/scenarios { run_command }
import ../fixtures { history_json, rules_json }
import ../main { with_rules }
import ./entries { ballots, everyone, evidence, same_bird, sightings }
import ./running {
  example_rules, expect_hoopoe, json_field, progress, refusals, row, standing_on, status,
}

const repeated_evidence = "that report has already had evidence that day"

// R1 and R2 are accepted on 2 May. Evidence reopens R1 on the 5th, and all accept it again. The
// next line is the 16th.
fn accepted_after_evidence() -> Text {
  sightings("R1 R2")
    + ballots("R1 R2", :accept, everyone, on: "2026-05-02")
    + evidence("R1", on: "2026-05-05")
    + ballots("R1", :accept, everyone, on: "2026-05-05")
}

test "a round that evidence sets aside is shown as that" with scenarios {
  with_rules(rules_json, () => {
    ran = run_command("rules -", input: "{history_json}\n{evidence("R2", on: "2020-05-08")}")
    expect ran.stdout.contains("R2    set aside  in round 2, waiting for Ann, Cy\n")
  })
}

test "the JSON doesn't give away a ballot in a round that was set aside" with scenarios {
  entries = sightings("R1")
    + ballots("R1", :reject, "Ann", on: "2026-05-10")
    + evidence("R1", on: "2026-05-11")
  with_rules(example_rules(), () => {
    expect json_field(standing_on("2026-05-11", entries, "--json"), "past_rounds")
      == `[{"ended":"2026-05-11","ending":"set_aside"}]`
  })
}

test "evidence that names an observer can close a round on another report of the bird"
    with scenarios {
  entries = sightings("R1 R2")
    + same_bird("R1 R2", on: "2026-05-01")
    + ballots("R2", :accept, "Ann Bo Cy", on: "2026-05-02")
    + evidence("R1", on: "2026-05-03", observers: "Di")
  with_rules(example_rules(), () => {
    output = standing_on("2026-05-03", entries)
    expect row(output, "Reports", "R2") == ["R2", "Hoopoe", "2026-05-01", "R1", "3-0", "accepted"]
    expect status(output, "R1") == "in round 1, waiting for Ann, Bo, Cy"
    expect row(output, "On the review list", "Hoopoe") == ["Hoopoe", "1"]
  })
}

test "evidence that's posted twice in a day doesn't undo a verdict" with scenarios {
  entries = accepted_after_evidence() + evidence("R1", on: "2026-05-05")
  with_rules(example_rules(), () => {
    ran = run_command("rules - --on 2026-05-06", input: entries)
    expect progress(ran.stdout) == ["4-0, 4-0", "accepted"]
    expect_hoopoe(ran.stdout, "No longer reviewed", 2, "left 2026-05-03")
    expect ran.stderr == "bird-rounds: line 16 doesn't count: {repeated_evidence}\n"
    expect ran.exit_code == 1
  })
}

test "a copy of evidence that's dated another day counts" with scenarios {
  entries = accepted_after_evidence() + evidence("R1", on: "2026-05-06")
  with_rules(example_rules(), () => {
    expect status(standing_on("2026-05-06", entries), "R1")
      == "in round 3, waiting for Ann, Bo, Cy, Di"
  })
}

test "more evidence that day counts only if it names a new observer" with scenarios {
  entries = sightings("R1")
    + evidence("R1", on: "2026-05-05")
    + ballots("R1", :accept, "Bo", on: "2026-05-05")
    + evidence("R1", on: "2026-05-05", observers: each("Ann", "Ed Ann"))
    + ballots("R1", :accept, "Bo", on: "2026-05-05")
    + evidence("R1", on: "2026-05-05", observers: each("ann", "Ed", ""))
  with_rules(example_rules(), () => {
    expect refusals(entries) == "line 6 doesn't count: {repeated_evidence}\n"
    expect progress(run_command("rules -", input: entries).stdout)
      == ["set aside", "in round 2, waiting for Cy, Di"]
    expect json_field(run_command("rules - --json", input: entries).stdout, "open_round")
      .contains(`"ballots":1,`)
  })
}

test "evidence goes by its own report's day and observers, and not its bird's" with scenarios {
  entries = sightings("R1")
    + sightings("R2", observers: "Ann")
    + same_bird("R1 R2", on: "2026-05-02")
    + evidence("R2", on: "2026-05-05")
    + evidence("R1", on: "2026-05-05")
    + evidence("R1", on: "2026-05-05", observers: "Ann")
  with_rules(example_rules(), () => {
    expect status(standing_on("2026-05-05", entries), "R1") == "in round 1, waiting for Bo, Cy, Di"
  })
}

test "a report takes evidence once on the day that it came in, even unreviewed" with scenarios {
  entries = sightings("R1", each("Hoopoe", "Robin")) + evidence("R1", on: "2026-05-01").repeat(2)
  with_rules(example_rules(), () => {
    expect refusals(entries) == "line 3 doesn't count: {repeated_evidence}\n"
  })
}
