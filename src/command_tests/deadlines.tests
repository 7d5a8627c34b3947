// Rounds that have a deadline.
import server/scenarios { CommandResult, run_command }
import ../main { with_rules }
import ./entries { ballots, everyone, evidence, join, leave, sightings }
import ./running {
  changed, day_hint, example_rules, expect_hoopoe, json_field, owed, progress, standing_on, status,
}

test "a deadline is a whole number of days from 1 to 1000" with scenarios {
  (days, exit_code) = each(("0", 2), ("1", 0), ("1000", 0), ("1001", 2), ("1.5", 2))
  with_rules(changed(example_rules(), `"quorum": 3`, "\"quorum\": 3, \"days\": {days}"), () => {
    expect run_command("rules -", input: sightings("R1")).exit_code == exit_code
  })
}

test "a round is due on its last day, and overdue from the next" with scenarios {
  entries = sightings("R1")
    + ballots("R1", :accept, "Ann Bo", on: "2026-05-10")
    + sightings("R2", on: "2026-05-02")
  with_rules(example_rules(days: 14, reserves: "Flo Gus"), () => {
    due = standing_on("2026-05-15", entries)
    expect status(due, "R1") == "in round 1, due 2026-05-15, waiting for Cy, Di"
    expect owed(due, "Cy") == "R1, R2"
    overdue = standing_on("2026-05-16", entries)
    expect status(overdue, "R1") == "in round 1, was due 2026-05-15, waiting for Cy, Di, Flo, Gus"
    expect owed(overdue, "Cy") == "R1 (overdue), R2"
  })
}

test "the JSON gives a round's deadline, and plain ids for the votes owed" with scenarios {
  (day, is_overdue) = each(("2026-05-15", false), ("2026-05-16", true))
  entries = sightings("R1") + ballots("R1", :accept, "Ann Bo", on: "2026-05-10")
  with_rules(example_rules(days: 14, reserves: "Flo Gus"), () => {
    output = standing_on(day, entries, "--json")
    expect json_field(output, "open_round")
      .ends_with(`"lacks_quorum":false,"due":"2026-05-15","is_overdue":` + "{is_overdue}}")
    expect output.contains(`{"member":"Cy","reports":["R1"]}`)
  })
}

test "a split starts the time again" with scenarios {
  entries = sightings("R1")
    + ballots("R1", :accept, "Ann Bo Cy", on: "2026-05-10")
    + ballots("R1", :reject, "Di", on: "2026-05-15")
  with_rules(example_rules(days: 14, reserves: "Flo Gus"), () => {
    expect progress(standing_on("2026-05-16", entries))
      == ["3-1", "in round 2, due 2026-05-29, waiting for Ann, Bo, Cy, Di"]
  })
}

test "evidence starts the time again, even in a round with no ballots" with scenarios {
  (members, round) = each(("Ann Bo", 2), ("", 1))
  entries = sightings("R1")
    + ballots("R1", :accept, members, on: "2026-05-10")
    + evidence("R1", on: "2026-05-20")
  with_rules(example_rules(days: 14, reserves: "Flo Gus"), () => {
    expect status(standing_on("2026-05-20", entries), "R1")
      == "in round {round}, due 2026-06-03, waiting for Ann, Bo, Cy, Di"
  })
}

test "a date past the calendar's end is no deadline" with scenarios {
  entries = sightings("R1", on: "9999-12-18")
    + sightings("R2", on: "9999-12-17")
    + ballots("R1 R2", :accept, "Ann Bo Cy", on: "9999-12-18")
  with_rules(example_rules(days: 14, reserves: "Flo Gus"), () => {
    output = standing_on("9999-12-31", entries)
    expect status(output, "R1") == "in round 1, waiting for Di"
    expect status(output, "R2") == "in round 1, due 9999-12-31, waiting for Di"
    expect json_field(standing_on("9999-12-31", entries, "--json"), "open_round", at: 1)
      == `{"number":1,"ballots":3,"owed_by":["Di"],"lacks_quorum":false}`
  })
}

test "a round that has a quorum closes on its first overdue day" with scenarios {
  entries = sightings("R1") + ballots("R1", :accept, "Ann Bo Cy", on: "2026-05-10")
  with_rules(example_rules(days: 14, reserves: "Flo Gus"), () => {
    expect status(standing_on("2026-05-15", entries), "R1")
      == "in round 1, due 2026-05-15, waiting for Di"
    for day in ["2026-05-16", "2027-01-01"] {
      output = standing_on(day, entries)
      expect progress(output) == ["3-0 (missed by Di)", "accepted"]
      expect output.contains("Votes owed: none\n")
      expect json_field(standing_on(day, entries, "--json"), "past_rounds")
        == `[{"ended":"2026-05-16","tally":{"accepts":3,"rejects":0},`
          + `"ending":"accepted","missed_by":["Di"]}]`
    }
  })
}

test "a deadline closes a round before that day's entries" with scenarios {
  entries = sightings("R1")
    + ballots("R1", :accept, "Ann Bo Cy", on: "2026-05-10")
    + ballots("R1", :reject, "Di", on: "2026-05-16")
  refusal = "bird-rounds: line 5 doesn't count: that report has been decided\n"
  with_rules(example_rules(days: 14, reserves: "Flo Gus"), () => {
    late = run_command("rules - --on 2026-05-16", input: entries)
    expect late.exit_code == 1 and late.stderr == refusal
    expect progress(late.stdout) == ["3-0 (missed by Di)", "accepted"]
    ran = run_command("rules -", input: entries)
    expect ran.exit_code == 1 and ran.stderr == refusal + day_hint("2026-05-10", "2026-05-16")
    expect ran.stdout.starts_with("Standing at the end of 2026-05-10\n")
    expect status(ran.stdout, "R1") == "in round 1, due 2026-05-15, waiting for Di"
  })
}

test "a verdict at a deadline counts from the next day, though nothing is posted" with scenarios {
  entries = sightings("R1 R2")
    + ballots("R1 R2", :accept, "Ann Bo Cy", on: "2026-05-10")
    + sightings("R3", seen: "2026-05-16", on: "2026-07-01")
    + sightings("R4", seen: "2026-05-17", on: "2026-07-01")
  with_rules(example_rules(days: 14, reserves: "Flo Gus"), () => {
    expect_hoopoe(standing_on("2026-05-16", entries), "On the review list", 2, "leaves 2026-05-17")
    july = standing_on("2026-07-01", entries)
    expect_hoopoe(july, "No longer reviewed", 3, "left 2026-05-17")
    expect status(july, "R3") == "in round 1, due 2026-07-15, waiting for Ann, Bo, Cy, Di"
    expect status(july, "R4") == "unreviewed"
  })
}

test "a round that splits at its deadline goes around again from that day" with scenarios {
  entries = sightings("R1")
    + ballots("R1", :accept, "Ann Bo", on: "2026-05-10")
    + ballots("R1", :reject, "Cy", on: "2026-05-10")
  with_rules(example_rules(days: 14, reserves: "Flo Gus"), () => {
    output = standing_on("2026-05-16", entries)
    expect progress(output)
      == ["2-1 (missed by Di)", "in round 2, due 2026-05-30, waiting for Ann, Bo, Cy, Di"]
    expect status(standing_on("2026-05-31", entries), "R1")
      == "in round 2, was due 2026-05-30, waiting for Ann, Bo, Cy, Di, Flo, Gus"
    late = entries + ballots("R1", :accept, "Di", on: "2026-05-16")
    reason = "a round was split that day, so the ballot must name its round"
    expect run_command("rules - --on 2026-05-16", input: late) == CommandResult {
      exit_code: 1,
      stdout: output,
      stderr: "bird-rounds: line 5 doesn't count: {reason}\n",
    }
  })
}

test "an overdue round closes with the ballot that makes a quorum" with scenarios {
  entries = sightings("R1")
    + ballots("R1", :accept, "Ann Bo", on: "2026-05-10")
    + ballots("R1", :accept, "Di", on: "2026-05-20")
  with_rules(example_rules(days: 14, reserves: "Flo Gus"), () => {
    expect progress(standing_on("2026-05-20", entries)) == ["3-0 (missed by Cy)", "accepted"]
  })
}

test "a closed round still names a member who has left and come back" with scenarios {
  entries = sightings("R1")
    + ballots("R1", :accept, "Ann Bo Cy", on: "2026-05-10")
    + leave("Di", on: "2026-05-16")
    + join("DI", on: "2026-05-17")
  with_rules(example_rules(days: 14, reserves: "Flo Gus"), () => {
    expect progress(standing_on("2026-05-17", entries)) == ["3-0 (missed by Di)", "accepted"]
  })
}

test "turning deadlines on alters the past, as README.md warns" with scenarios {
  entries = sightings("R1 R2")
    + ballots("R1", :accept, everyone, on: "2026-05-02")
    + ballots("R2", :accept, "Ann Bo Cy", on: "2026-05-02")
    + sightings("R3", seen: "2026-06-01", on: "2026-06-01")
  with_rules(example_rules(), () => {
    before = standing_on("2026-06-01", entries)
    expect status(before, "R2") == "in round 1, waiting for Di"
    expect status(before, "R3") == "in round 1, waiting for Ann, Bo, Cy, Di"
  })

  with_rules(example_rules(days: 14), () => {
    after = standing_on("2026-06-01", entries)
    expect status(after, "R2") == "accepted" and status(after, "R3") == "unreviewed"
    expect_hoopoe(after, "No longer reviewed", 3, "left 2026-05-17")
  })
}
