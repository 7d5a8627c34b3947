// These tests run the real main on a simulated machine.
import server/scenarios { CommandResult, run_command }
import ./fixtures { history_json, rules_json }

const example_rules: [u8] = embed "../example/rules.json"
const example_history: [u8] = embed "../example/history.jsonl"

const example_summary = """
  Standing at the end of 2026-06-07

  Reports:
  ID  SPECIES       SEEN        BIRD  ROUNDS    STATUS
  R1  Little Egret  2025-04-12  R1    3-0       accepted
  R2  Little Egret  2025-04-14  R1    3-0       accepted
  R3  Ivory Gull    2026-01-09  R3    0-4       in round 2, waiting for Bo, Di
  R4  Little Egret  2026-05-02  R4    2-2, 3-1  accepted
  R5  Little Egret  2026-06-01  R5              unreviewed
  R6  Little Egret  2026-03-15  R6              in round 1, waiting for Bo, Cy

  Votes owed:
  MEMBER  REPORTS
  Bo      R3, R6
  Cy      R6
  Di      R3

  On the review list:
  SPECIES     RECENT BIRDS  CHANGES
  Hoopoe      0
  Ivory Gull  0

  No longer reviewed:
  SPECIES       RECENT BIRDS  CHANGES
  Little Egret  3             left 2026-05-25

  """

fn with_tool(scene: fn()) {
  scenarios.run(
    main,
    autostart: false,
    files: [("rules", rules_json), ("history", history_json)],
    scene,
  )
}

test "the example in the README" with scenarios {
  with_tool(() => {
    scenarios.write_file("rules", example_rules)
    scenarios.write_file("history", example_history)
    expect run_command("rules history") == CommandResult { stdout: example_summary }
    expect run_command("rules history --on 2026-05-24").stdout.contains("leaves 2026-05-25")
    expect run_command("rules history --on 2030-12-31").stdout.contains("returns 2031-01-01")
    expect run_command("rules history --on 9999-12-31").stdout.contains("returned 2031-01-01")
  })
}

test "a refused entry is reported beside the standing" with scenarios {
  with_tool(() => {
    ran = run_command("rules -", input: history_json)
    expect ran.exit_code == 1
    expect ran.stderr == "bird-rounds: line 2 doesn't count: nobody votes on their own sighting\n"
    expect ran.stdout.contains("in round 1, waiting for Cy\n")
  })
}

test "a report that can't reach a quorum says so" with scenarios {
  with_tool(() => {
    leaving = `{"date":"2020-05-08","type":"leave","member":"Cy"}`
    ran = run_command("rules -", input: "{history_json}\n{leaving}")
    expect ran.stdout.contains("in round 1 (too few voters for a quorum)\n")
  })
}

test "the standing can be printed as JSON" with scenarios {
  with_tool(() => {
    standing = json.parse(run_command("rules history --json").stdout)
    expect standing.at("day").text() == "2020-05-07"
    expect standing.at("reports").item(0).at("status").text() == "accepted"
    expect standing.at("votes_owed").json() == `[{"member":"Cy","reports":["R2"]}]`
  })
}

fn failure(message: Str) -> CommandResult {
  CommandResult { exit_code: 2, stderr: "bird-rounds: {message}\n" }
}

test "input that can't be read gives no standing" with scenarios {
  with_tool(() => {
    expect run_command("rules x") == failure(`"x": no such file or folder`)
    expect run_command("rules -", input: "")
      == failure("the history is empty, so name a day with --on")
    misspelled = `{"date":"2020-01-01","type":"join","membr":"Di"}`
    expect run_command("rules -", input: "\n\n{misspelled}")
      == failure("line 3: membr isn't allowed here. Did you mean member?")
    scenarios.write_file("rules", "\{}")
    expect run_command("rules history") == failure(`rules: "members": is needed`)
  })
}
