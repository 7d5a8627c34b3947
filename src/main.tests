// These tests run the real main on a simulated machine, to try its input and output. Those of the
// committee's rules are in command_tests/, with a file for each subject.
import server/scenarios { CommandResult, run_command, start_command }
import ./command_tests/entries { ballots, sightings }
import ./command_tests/running { example_rules, failure }
import ./fixtures { history_json, rules_json }

// Gives the scene a machine with the command on it, and files called rules and history.
pub fn with_rules(rules: Str, history: Str = "", scene: fn()) {
  scenarios.run(main, autostart: false, files: [("rules", rules), ("history", history)], scene)
}

const example_history: Str = embed "../example/history.jsonl"

const example_summary = """
  Standing at the end of 2026-06-07

  Reports:
  ID  SPECIES       SEEN        BIRD  ROUNDS    STATUS
  R1  Little Egret  2025-04-12  R1    3-0       accepted
  R2  Little Egret  2025-04-14  R1    3-0       accepted
  R3  Ivory Gull    2026-01-09  R3    0-4       in round 2, waiting for Bo, Di
  R4  Little Egret  2026-05-02  R4    2-2, 3-1  accepted
  R5  Little Egret  2026-06-01  R5              unreviewed
  R6  Little Egret  2026-03-15  R6              in round 1, waiting for Bo, Cy

  Votes owed:
  MEMBER  REPORTS
  Bo      R3, R6
  Cy      R6
  Di      R3

  On the review list:
  SPECIES     RECENT BIRDS  CHANGES
  Hoopoe      0
  Ivory Gull  0

  No longer reviewed:
  SPECIES       RECENT BIRDS  CHANGES
  Little Egret  3             left 2026-05-25

  """

test "the example in the README" with scenarios {
  with_rules(example_rules(), example_history, () => {
    expect run_command("rules history") == CommandResult { stdout: example_summary }
    expect run_command("rules history --on 2026-05-24").stdout.contains("leaves 2026-05-25")
    expect run_command("rules history --on 2030-12-31").stdout.contains("returns 2031-01-01")
    expect run_command("rules history --on 9999-12-31").stdout.contains("returned 2031-01-01")
  })
}

const standing_json = `
  {
    "day": "2020-05-07",
    "reports": [
      {
        "id": "R1", "species": "Smew", "seen": "2020-05-01", "bird": "R1", "status": "accepted",
        "past_rounds": [
          {"ended": "2020-05-04", "tally": {"accepts": 2, "rejects": 0}, "ending": "accepted"}
        ]
      },
      {
        "id": "R2", "species": "Smew", "seen": "2020-05-05", "bird": "R2", "status": "voting",
        "past_rounds": [],
        "open_round": {"number": 1, "ballots": 1, "owed_by": ["Cy"], "lacks_quorum": false}
      }
    ],
    "votes_owed": [{"member": "Cy", "reports": ["R2"]}],
    "species": [
      {"name": "Smew", "birds": 1, "is_listed": true, "changes": []},
      {"name": "Hoopoe", "birds": 0, "is_listed": true, "changes": []}
    ]
  }
  `

test "the standing can be printed as JSON" with scenarios {
  with_rules(rules_json, history_json, () => {
    expect run_command("rules history --json").stdout == "{json.parse(standing_json).json()}\n"
  })
}

test "a reader that closes the pipe ends the command quietly" with scenarios {
  with_rules(rules_json, () => {
    tool = start_command("rules -")
    tool.close_output()
    tool.type_text(history_json)
    tool.close_input()
    expect tool.wait_for_exit(1s) == 141
    expect tool.stderr() == ""
  })
}

test "input that can't be read gives no standing" with scenarios {
  with_rules(rules_json, history_json, () => {
    expect run_command("rules history --on 2020-02-30")
      == failure("--on must be a date, such as 2026-01-02 (see --help)")
    expect run_command("rules x") == failure(`"x": no such file or folder`)
    expect run_command("rules -", input: "")
      == failure("the history is empty, so name a day with --on")
    misspelled = `{"date":"2020-01-01","type":"join","membr":"Di"}`
    expect run_command("rules -", input: "\n\n{misspelled}")
      == failure("line 3: membr isn't allowed here. Did you mean member?")
  })

  with_rules("\{}", history_json, () => {
    expect run_command("rules history") == failure(`rules: "members": is needed`)
  })
}

test "a sighting with no observer, or a ballot for round 0, can't be read" with scenarios {
  with_rules(example_rules(), () => {
    expect run_command("rules -", input: sightings("R1", observers: ""))
      == failure("line 1: a sighting needs an observer")
    entries = sightings("R1") + ballots("R1", :accept, "Ann", on: "2026-05-10", round: 0)
    expect run_command("rules -", input: entries) == failure(`line 2: "round": must be at least 1`)
  })
}
