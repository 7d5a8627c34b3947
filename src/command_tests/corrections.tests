// Correcting the day of a sighting.
import server/scenarios { CommandResult, run_command }
import ../main { with_rules }
import ./entries { ballots, correction, everyone, evidence, same_bird, sightings }
import ./running {
  day_hint, example_rules, expect_hoopoe, json_field, progress, refusals, row, seen_on, standing_on,
  status,
}

// Hoopoe is off the list from 3 May, and R3 comes in on the 10th.
fn third_hoopoe(seen: Str) -> Text {
  sightings("R1 R2")
    + ballots("R1 R2", :accept, everyone, on: "2026-05-02")
    + sightings("R3", seen: seen, on: "2026-05-10")
}

test "a correction shows the new day, and an open round carries on" with scenarios {
  entries = sightings("R1")
    + ballots("R1", :accept, "Ann Bo", on: "2026-05-02")
    + correction("R1", "2026-04-28", on: "2026-05-03")
  with_rules(example_rules(), () => {
    output = standing_on("2026-05-03", entries)
    expect seen_on(output, "R1") == "2026-04-28"
    expect status(output, "R1") == "in round 1, waiting for Cy, Di"
    as_json = standing_on("2026-05-03", entries, "--json")
    expect json_field(as_json, "seen") == `"2026-04-28"`
    expect json_field(as_json, "open_round").contains(`"ballots":2,`)
    expect seen_on(standing_on("2026-05-02", entries), "R1") == "2026-05-01"
  })

  with_rules(example_rules(days: 14), () => {
    expect status(standing_on("2026-05-03", entries), "R1")
      == "in round 1, due 2026-05-15, waiting for Cy, Di"
  })
}

test "a verdict stands, and its bird counts by the latest correction" with scenarios {
  entries = sightings("R1")
    + ballots("R1", :accept, everyone, on: "2026-05-02")
    + correction("R1", "2021-12-31", on: "2026-05-03")
    + correction("r1", "2022-01-01", on: "2026-05-04")
  (day, birds) = each(("2026-05-03", 0), ("2026-05-04", 1))
  with_rules(example_rules(), () => {
    output = standing_on(day, entries)
    expect progress(output) == ["4-0", "accepted"]
    expect row(output, "On the review list", "Hoopoe") == ["Hoopoe", "{birds}"]
  })
}

test "a correction can take a species off the list, from the next day" with scenarios {
  entries = sightings("R1")
    + sightings("R2", seen: "2016-04-30")
    + ballots("R1 R2", :accept, everyone, on: "2026-05-02")
    + correction("R2", "2026-04-30", on: "2026-06-01")
  with_rules(example_rules(), () => {
    expect row(standing_on("2026-05-31", entries), "On the review list", "Hoopoe")
      == ["Hoopoe", "1"]
    expect_hoopoe(standing_on("2026-06-01", entries), "On the review list", 2, "leaves 2026-06-02")
    expect_hoopoe(standing_on("2026-06-02", entries), "No longer reviewed", 2, "left 2026-06-02")
  })
}

test "a correction can undo a removal" with scenarios {
  entries = sightings("R1 R2")
    + ballots("R1 R2", :accept, everyone, on: "2026-05-02")
    + correction("R2", "2016-05-01", on: "2026-06-01")
  with_rules(example_rules(), () => {
    output = standing_on("2026-06-02", entries)
    expect status(output, "R1") == "accepted" and status(output, "R2") == "accepted"
    expect_hoopoe(output, "On the review list", 1, "left 2026-05-03, returned 2026-06-02")
  })
}

test "a corrected report keeps its bird, whose other reports keep their days" with scenarios {
  entries = sightings("R1 R2")
    + ballots("R1 R2", :accept, everyone, on: "2026-05-02")
    + same_bird("R1 R2", on: "2026-05-01")
    + correction("R1", "2016-05-01", on: "2026-05-03")
  with_rules(example_rules(), () => {
    output = standing_on("2026-05-03", entries)
    expect row(output, "Reports", "R1") == ["R1", "Hoopoe", "2016-05-01", "R1", "4-0", "accepted"]
    expect row(output, "Reports", "R2") == ["R2", "Hoopoe", "2026-05-01", "R1", "4-0", "accepted"]
    expect row(output, "On the review list", "Hoopoe") == ["Hoopoe", "1"]
  })
}

test "a correction needs a known report, and a day no later than it came in" with scenarios {
  entries = sightings("R1")
    + evidence("R1", on: "2026-05-05")
    + correction("R9", "2026-05-01", on: "2026-05-10")
    + correction("R1", "2026-05-02", on: "2026-05-10")
  with_rules(example_rules(), () => {
    expect refusals(entries, day_hint("2026-05-05", "2026-05-10"))
      == "line 3 doesn't count: no such report has been received\n"
        + "line 4 doesn't count: the sighting is later than its report\n"
    output = run_command("rules -", input: entries).stdout
    expect output.starts_with("Standing at the end of 2026-05-05\n")
    expect seen_on(output, "R1") == "2026-05-01"
  })
}

test "a correction to the day that a report has counts, and changes nothing" with scenarios {
  report = sightings("R1")
  with_rules(example_rules(), () => {
    expect run_command("rules -", input: report + correction("R1", "2026-05-01", on: "2026-05-10"))
      == CommandResult { stdout: standing_on("2026-05-10", report) }
  })
}

test "a correction without a real day can't be read" with scenarios {
  line = each(
    `{"date":"2026-05-10","type":"correction","report":"R1"}` + "\n",
    correction("R1", "2026-02-30", on: "2026-05-10"),
  )
  with_rules(example_rules(), () => {
    ran = run_command("rules -", input: sightings("R1") + line)
    expect ran.exit_code == 2 and ran.stdout == ""
    expect ran.stderr.starts_with("bird-rounds: line 2: ") and ran.stderr.contains("seen")
  })
}

test "a correction can't change whether a report needs review" with scenarios {
  on_the_list = third_hoopoe(seen: "2026-05-02")
  (entries, seen) = each(
    (third_hoopoe(seen: "2026-05-03"), "2026-05-02"),
    (on_the_list, "2026-05-03"),
    (on_the_list + ballots("R3", :accept, everyone, on: "2026-05-10"), "2026-05-03"),
    (on_the_list + ballots("R3", :reject, everyone, on: "2026-05-10"), "2026-05-03"),
  )
  with_rules(example_rules(), () => {
    mended = entries + correction("R3", seen, on: "2026-05-11")
    expect refusals(mended, day_hint("2026-05-10", "2026-05-11"))
      .ends_with(": that day would change whether the report needs review\n")
    expect run_command("rules -", input: mended).stdout == standing_on("2026-05-10", entries)
  })
}

test "a correction is taken if both of its days have the same list" with scenarios {
  // Hoopoe is back on the list from 2 June.
  entries = third_hoopoe(seen: "2026-05-03")
    + correction("R3", "2026-05-10", on: "2026-05-11")
    + same_bird("R1 R2 R3", on: "2026-06-01")
    + sightings("R4", seen: "2026-06-02", on: "2026-06-02")
    + correction("R4", "2026-05-02", on: "2026-06-03")
  with_rules(example_rules(), () => {
    output = standing_on("2026-06-03", entries)
    expect seen_on(output, "R3") == "2026-05-10" and status(output, "R3") == "unreviewed"
    expect seen_on(output, "R4") == "2026-05-02"
    expect status(output, "R4") == "in round 1, waiting for Ann, Bo, Cy, Di"
  })
}

test "a day that's too late is refused as that, whatever its list" with scenarios {
  entries = third_hoopoe(seen: "2026-05-02") + correction("R3", "2026-05-11", on: "2026-05-12")
  with_rules(example_rules(), () => {
    expect refusals(entries, day_hint("2026-05-10", "2026-05-12"))
      == "line 12 doesn't count: the sighting is later than its report\n"
  })
}
