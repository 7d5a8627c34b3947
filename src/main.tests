// These tests run the real main on a simulated machine, to try its input and output. Those of the
// committee's rules are in command_tests/, with a file for each subject.
import random
import server/scenarios { CommandResult, run_command, start_command }
import ./command_tests/entries { ballots, evidence, sightings }
import ./command_tests/running { day_hint, example_rules, failure }
import ./fixtures { date, history_json, rules_json }
import ./random_tests/generator { Written, random_history }

// Gives the scene a machine with the command on it, and files called rules and history.
pub fn with_rules(rules: Str, history: Str = "", scene: fn()) {
  scenarios.run(main, autostart: false, files: [("rules", rules), ("history", history)], scene)
}

const example_history: Str = embed "../example/history.jsonl"

const example_summary = """
  Standing at the end of 2026-06-07

  Reports:
  ID  SPECIES       SEEN        BIRD  ROUNDS    STATUS
  R1  Little Egret  2025-04-12  R1    3-0       accepted
  R2  Little Egret  2025-04-14  R1    3-0       accepted
  R3  Ivory Gull    2026-01-09  R3    0-4       in round 2, waiting for Bo, Di
  R4  Little Egret  2026-05-02  R4    2-2, 3-1  accepted
  R5  Little Egret  2026-06-01  R5              unreviewed
  R6  Little Egret  2026-03-15  R6              in round 1, waiting for Bo, Cy

  Votes owed:
  MEMBER  REPORTS
  Bo      R3, R6
  Cy      R6
  Di      R3

  On the review list:
  SPECIES     RECENT BIRDS  CHANGES
  Hoopoe      0
  Ivory Gull  0

  No longer reviewed:
  SPECIES       RECENT BIRDS  CHANGES
  Little Egret  3             left 2026-05-25

  """

test "the example in the README" with scenarios {
  with_rules(example_rules(), example_history, () => {
    expect run_command("rules history") == CommandResult { stdout: example_summary }
    expect run_command("rules history --on 2026-05-24").stdout.contains("leaves 2026-05-25")
    expect run_command("rules history --on 2030-12-31").stdout.contains("returns 2031-01-01")
    expect run_command("rules history --on 9999-12-31").stdout.contains("returned 2031-01-01")
  })
}

const standing_json = `
  {
    "day": "2020-05-07",
    "reports": [
      {
        "id": "R1", "species": "Smew", "seen": "2020-05-01", "bird": "R1", "status": "accepted",
        "past_rounds": [
          {"ended": "2020-05-04", "tally": {"accepts": 2, "rejects": 0}, "ending": "accepted"}
        ]
      },
      {
        "id": "R2", "species": "Smew", "seen": "2020-05-05", "bird": "R2", "status": "voting",
        "past_rounds": [],
        "open_round": {"number": 1, "ballots": 1, "owed_by": ["Cy"], "lacks_quorum": false}
      }
    ],
    "votes_owed": [{"member": "Cy", "reports": ["R2"]}],
    "species": [
      {"name": "Smew", "birds": 1, "is_listed": true, "changes": []},
      {"name": "Hoopoe", "birds": 0, "is_listed": true, "changes": []}
    ]
  }
  `

test "the standing can be printed as JSON" with scenarios {
  with_rules(rules_json, history_json, () => {
    expect run_command("rules history --json").stdout == "{json.parse(standing_json).json()}\n"
  })
}

test "a reader that closes the pipe ends the command quietly" with scenarios {
  with_rules(rules_json, () => {
    tool = start_command("rules -")
    tool.close_output()
    tool.type_text(history_json)
    tool.close_input()
    expect tool.wait_for_exit(1s) == 141
    expect tool.stderr() == ""
  })
}

test "input that can't be read gives no standing" with scenarios {
  with_rules(rules_json, history_json, () => {
    expect run_command("rules history --on 2020-02-30")
      == failure("--on must be a date, such as 2026-01-02 (see --help)")
    expect run_command("rules x") == failure(`"x": no such file or folder`)
    expect run_command("rules -", input: "")
      == failure("the history is empty, so name a day with --on")
    misspelled = `{"date":"2020-01-01","type":"join","membr":"Di"}`
    expect run_command("rules -", input: "\n\n{misspelled}")
      == failure("line 3: membr isn't allowed here. Did you mean member?")
  })

  with_rules("\{}", history_json, () => {
    expect run_command("rules history") == failure(`rules: "members": is needed`)
  })
}

fn history_of(lines: [Written]) -> Text { lines.map(line => line.text).join("\n") }

test "refused entries change nothing in the standing, and each is named" (seed: u64)
    with scenarios {
  var rng = random.new(seed)
  (rules, written) = random_history([0, 5, 40, 150][rng.below(4)], edit rng)

  // Besides those that the history has, some are dated long before or after it.
  var lines = written
  for _ in 0..rng.below(3) {
    day = ["1962-05-11", "2020-01-01", "2062-05-11"][rng.below(3)]
    text = evidence("unheard of", on: day).trim()
    lines.insert(rng.below(lines.size + 1), Written {
      date: date(day),
      text,
      faults: [:unknown_report],
    })
  }

  counting = lines.filter(line => line.faults.is_empty())
  refused = lines.size - counting.size
  command = ["rules -", "rules - --json"][rng.below(2)]
  with_rules(json.encode(rules), () => {
    ran = run_command(command, input: history_of(lines))
    if counting.map(line => line.date).max() is some(day) {
      expect run_command("{command} --on {day}", input: history_of(counting))
        == CommandResult { stdout: ran.stdout }
      expect ran.exit_code == if refused == 0 { 0 } else { 1 }

      // Standard error is just as it is with --on for the last day, unless that's after the
      // standing's. Then it goes on to give both days.
      last_day = lines.map(line => line.date).max() else day
      on_last_day = run_command("{command} --on {last_day}", input: history_of(lines))
      expect on_last_day.stderr.count("\n") == refused
      expect ran.stderr
        == on_last_day.stderr + if last_day > day { day_hint("{day}", "{last_day}") } else { "" }
    } else {
      expect ran.exit_code == 2 and ran.stdout == ""
      expect ran.stderr.count("\n") == refused + 1
        and ran.stderr.ends_with("name a day with --on\n")
    }

    for at, line in lines {
      expect line.faults.is_empty()
        or line.faults.any(
          fault => ran.stderr.contains("line {at + 1} doesn't count: {fault.message}\n")
        )
    }
  })
}

test "a sighting with no observer, or a ballot for round 0, can't be read" with scenarios {
  with_rules(example_rules(), () => {
    expect run_command("rules -", input: sightings("R1", observers: ""))
      == failure("line 1: a sighting needs an observer")
    entries = sightings("R1") + ballots("R1", :accept, "Ann", on: "2026-05-10", round: 0)
    expect run_command("rules -", input: entries) == failure(`line 2: "round": must be at least 1`)
  })
}
