// Entries that don't count, and the hint to use --on when one is after the standing's day.
import server/scenarios { CommandResult, run_command }
import ../fixtures { history_json, rules_json }
import ../main { with_rules }
import ./entries { ballots, everyone, sightings }
import ./running { day_hint, example_rules, expect_hoopoe, progress, refusals, standing_on, status }

test "a refused entry is reported beside the standing" with scenarios {
  with_rules(rules_json, () => {
    ran = run_command("rules -", input: history_json)
    expect ran.exit_code == 1
    expect ran.stderr == "bird-rounds: line 2 doesn't count: nobody votes on their own sighting\n"
    expect ran.stdout.contains("in round 1, waiting for Cy\n")
  })
}

test "a refused entry doesn't set the standing's day" with scenarios {
  counting = sightings("R1 R2") + ballots("R1 R2", :accept, everyone, on: "2026-05-10")
  entries = counting + ballots("R1", :accept, "Ann", on: "2062-05-11")
  refusal = "bird-rounds: line 11 doesn't count: that report has been decided\n"
  with_rules(example_rules(), () => {
    ran = run_command("rules -", input: entries)
    expect ran.stdout.starts_with("Standing at the end of 2026-05-10\n")
    expect_hoopoe(ran.stdout, "On the review list", 2, "leaves 2026-05-11")
    expect ran.stderr == refusal + day_hint("2026-05-10", "2062-05-11") and ran.exit_code == 1
    expect standing_on("2026-05-10", entries) == ran.stdout
    expect run_command("rules - --on 2062-05-11", input: entries) == CommandResult {
      exit_code: 1,
      stdout: standing_on("2062-05-11", counting),
      stderr: refusal,
    }
  })
}

test "a history in which nothing counts has no standing without --on" with scenarios {
  entries = ballots("R1", :accept, "Ann", on: "2062-05-11")
  refusal = "bird-rounds: line 1 doesn't count: no such report has been received\n"
  with_rules(example_rules(), () => {
    expect run_command("rules -", input: entries) == CommandResult {
      exit_code: 2,
      stderr: "{refusal}bird-rounds: no entry counts, so name a day with --on\n",
    }

    expect run_command("rules - --on 2062-05-11", input: entries)
      == CommandResult { exit_code: 1, stdout: standing_on("2062-05-11", ""), stderr: refusal }
  })
}

test "a refusal that's after the standing's day is said to be" with scenarios {
  entries = sightings("R1")
    + ballots("R1", :accept, "Ann Bo Cy", on: "2026-05-02")
    + ballots("R1", :accept, "Di", on: "2026-05-20")
  refusal = "bird-rounds: line 5 doesn't count: that report has been decided\n"
  with_rules(example_rules(days: 14), () => {
    ran = run_command("rules -", input: entries)
    expect ran.stdout == standing_on("2026-05-02", entries) and ran.exit_code == 1
    expect status(ran.stdout, "R1") == "in round 1, due 2026-05-15, waiting for Di"
    expect ran.stderr == refusal + day_hint("2026-05-02", "2026-05-20")
    later = run_command("rules - --on 2026-05-20", input: entries)
    expect progress(later.stdout) == ["3-0 (missed by Di)", "accepted"]
    expect later.stderr == refusal
  })
}

test "the day to look at is the latest refused entry's, whatever its line" with scenarios {
  report = sightings("R1")
  unknown = "doesn't count: no such report has been received\n"
  with_rules(example_rules(), () => {
    later = report
      + ballots("R9", :accept, "Ann", on: "2026-06-09")
      + ballots("R9", :accept, "Ann", on: "2026-05-03")
    expect run_command("rules -", input: later).stderr
      == "bird-rounds: line 3 {unknown}bird-rounds: line 2 {unknown}"
        + day_hint("2026-05-01", "2026-06-09")
    expect refusals(report + ballots("R9", :accept, "Ann Ann", on: "2026-05-01"))
      == "line 2 {unknown}line 3 {unknown}"
  })
}
