// These tests run the real main on a simulated machine.
import random
import server/scenarios { CommandResult, run_command, start_command }
import ./agreement { Written, random_history }
import ./fixtures { date, history_json, rules_json }

const example_rules: [u8] = embed "../example/rules.json"
const example_history: [u8] = embed "../example/history.jsonl"

const example_summary = """
  Standing at the end of 2026-06-07

  Reports:
  ID  SPECIES       SEEN        BIRD  ROUNDS    STATUS
  R1  Little Egret  2025-04-12  R1    3-0       accepted
  R2  Little Egret  2025-04-14  R1    3-0       accepted
  R3  Ivory Gull    2026-01-09  R3    0-4       in round 2, waiting for Bo, Di
  R4  Little Egret  2026-05-02  R4    2-2, 3-1  accepted
  R5  Little Egret  2026-06-01  R5              unreviewed
  R6  Little Egret  2026-03-15  R6              in round 1, waiting for Bo, Cy

  Votes owed:
  MEMBER  REPORTS
  Bo      R3, R6
  Cy      R6
  Di      R3

  On the review list:
  SPECIES     RECENT BIRDS  CHANGES
  Hoopoe      0
  Ivory Gull  0

  No longer reviewed:
  SPECIES       RECENT BIRDS  CHANGES
  Little Egret  3             left 2026-05-25

  """

// Gives the scene a machine with the command on it, and files called rules and history.
pub fn with_rules(rules: Str, history: Str = "", scene: fn()) {
  scenarios.run(main, autostart: false, files: [("rules", rules), ("history", history)], scene)
}

fn with_tool(scene: fn()) {
  scenarios.run(
    main,
    autostart: false,
    files: [("rules", rules_json), ("history", history_json)],
    scene,
  )
}

test "the example in the README" with scenarios {
  with_tool(() => {
    scenarios.write_file("rules", example_rules)
    scenarios.write_file("history", example_history)
    expect run_command("rules history") == CommandResult { stdout: example_summary }
    expect run_command("rules history --on 2026-05-24").stdout.contains("leaves 2026-05-25")
    expect run_command("rules history --on 2030-12-31").stdout.contains("returns 2031-01-01")
    expect run_command("rules history --on 9999-12-31").stdout.contains("returned 2031-01-01")
  })
}

const standing_json = `
  {
    "day": "2020-05-07",
    "reports": [
      {
        "id": "R1", "species": "Smew", "seen": "2020-05-01", "bird": "R1", "status": "accepted",
        "past_rounds": [
          {"ended": "2020-05-04", "tally": {"accepts": 2, "rejects": 0}, "ending": "accepted"}
        ]
      },
      {
        "id": "R2", "species": "Smew", "seen": "2020-05-05", "bird": "R2", "status": "voting",
        "past_rounds": [],
        "open_round": {"number": 1, "ballots": 1, "owed_by": ["Cy"], "lacks_quorum": false}
      }
    ],
    "votes_owed": [{"member": "Cy", "reports": ["R2"]}],
    "species": [
      {"name": "Smew", "birds": 1, "is_listed": true, "changes": []},
      {"name": "Hoopoe", "birds": 0, "is_listed": true, "changes": []}
    ]
  }
  `

test "the standing can be printed as JSON" with scenarios {
  with_tool(() => {
    expect run_command("rules history --json").stdout == "{json.parse(standing_json).json()}\n"
  })
}

test "a reader that closes the pipe ends the command quietly" with scenarios {
  with_tool(() => {
    tool = start_command("rules -")
    tool.close_output()
    tool.type_text(history_json)
    tool.close_input()
    expect tool.wait_for_exit(1s) == 141
    expect tool.stderr() == ""
  })
}

fn failure(message: Str) -> CommandResult {
  CommandResult { exit_code: 2, stderr: "bird-rounds: {message}\n" }
}

test "input that can't be read gives no standing" with scenarios {
  with_tool(() => {
    expect run_command("rules history --on 2020-02-30")
      == failure("--on must be a date, such as 2026-01-02 (see --help)")
    expect run_command("rules x") == failure(`"x": no such file or folder`)
    expect run_command("rules -", input: "")
      == failure("the history is empty, so name a day with --on")
    misspelled = `{"date":"2020-01-01","type":"join","membr":"Di"}`
    expect run_command("rules -", input: "\n\n{misspelled}")
      == failure("line 3: membr isn't allowed here. Did you mean member?")
    scenarios.write_file("rules", "\{}")
    expect run_command("rules history") == failure(`rules: "members": is needed`)
  })
}

// These write lines of a history.
fn entry(kind: Str, fields: Str, on: Str = "2026-05-01") -> Text {
  "\{\"date\":\"{on}\",\"type\":\"{kind}\",{fields}}\n"
}

fn sighted(
  id: Str,
  species: Str,
  observer: Str = "Ed",
  seen: Str = "2026-05-01",
  on: Str = "2026-05-01",
) -> Text {
  report = "\"report\":\"{id}\",\"species\":\"{species}\""
  entry("sighting", "{report},\"seen\":\"{seen}\",\"observers\":[\"{observer}\"]", on)
}

fn accepted(id: Str, members: Str = "O'Neil Ann Bo", on: Str = "2026-05-01") -> Text {
  ballots = members.words().map(member => {
    entry("ballot", "\"report\":\"{id}\",\"member\":\"{member}\",\"vote\":\"accept\"", on)
  })

  ballots.join("")
}

// The tests below use the example's rules, by which two birds take a species off the list.
fn with_example_rules(scene: fn()) {
  scenarios.run(main, autostart: false, files: [("rules", example_rules)], scene)
}

// Returns the cells of the row that begins with `first`, in the table that has this title.
fn row(output: Str, title: Str, first: Str) -> List<Text>? {
  section = try output.split_text("\n\n").first_where(text => text.starts_with("{title}:\n"))
  line = try section.lines().first_where(text => text.starts_with("{first}  "))
  line.split_text("  ").filter(cell => not cell.is_blank()).map(cell => "{cell.trim()}")
}

fn status(output: Str, id: Str) -> Text? { (try row(output, "Reports", id)).last() }

fn evidence_for(id: Str, on: Str) -> Text { entry("evidence", "\"report\":\"{id}\"", on) }

// A ballot on R1. `more` is any other fields.
fn ballot_by(member: Str, vote: Str, on: Str = "2026-05-10", more: Str = "") -> Text {
  entry("ballot", "\"report\":\"R1\",\"member\":\"{member}\",\"vote\":\"{vote}\"{more}", on)
}

// The line that ends standard error when an entry was refused after the standing's day.
fn day_hint(standing: Str, latest: Str) -> Text {
  "bird-rounds: the standing is for {standing}, so use --on {latest} "
    + "to see the day of the latest refused entry\n"
}

fn history_of(lines: [Written]) -> Text { lines.map(line => line.text).join("\n") }

test "refused entries change nothing in the standing, and each is named" (seed: u64)
    with scenarios {
  var rng = random.new(seed)
  (rules, written) = random_history([0, 5, 40, 150][rng.below(4)], edit rng)

  // Besides those that the history has, some are dated long before or after it.
  var lines = written
  for _ in 0..rng.below(3) {
    day = ["1962-05-11", "2020-01-01", "2062-05-11"][rng.below(3)]
    text = evidence_for("unheard of", day).trim()
    lines.insert(rng.below(lines.size + 1), Written {
      date: date(day),
      text,
      faults: [:unknown_report],
    })
  }

  counting = lines.filter(line => line.faults.is_empty())
  refused = lines.size - counting.size
  command = ["rules -", "rules - --json"][rng.below(2)]
  with_tool(() => {
    scenarios.write_file("rules", json.encode(rules))
    ran = run_command(command, input: history_of(lines))
    if counting.map(line => line.date).max() is some(day) {
      expect run_command("{command} --on {day}", input: history_of(counting))
        == CommandResult { stdout: ran.stdout }
      expect ran.exit_code == if refused == 0 { 0 } else { 1 }

      // Standard error is just as it is with --on for the last day, unless that's after the
      // standing's. Then it goes on to give both days.
      last_day = lines.map(line => line.date).max() else day
      on_last_day = run_command("{command} --on {last_day}", input: history_of(lines))
      expect on_last_day.stderr.count("\n") == refused
      expect ran.stderr
        == on_last_day.stderr + if last_day > day { day_hint("{day}", "{last_day}") } else { "" }
    } else {
      expect ran.exit_code == 2 and ran.stdout == ""
      expect ran.stderr.count("\n") == refused + 1
        and ran.stderr.ends_with("name a day with --on\n")
    }

    for at, line in lines {
      expect line.faults.is_empty()
        or line.faults.any(
          fault => ran.stderr.contains("line {at + 1} doesn't count: {fault.message}\n")
        )
    }
  })
}

fn owed(output: Str, person: Str) -> Text? { (try row(output, "Votes owed", person)).last() }

test "a sighting with no observer, or a ballot for round 0, can't be read" with scenarios {
  with_example_rules(() => {
    expect run_command("rules -", input: sighted("R1", "Hoopoe").replace(`"Ed"`, ""))
      == failure("line 1: a sighting needs an observer")
    entries = sighted("R1", "Hoopoe") + ballot_by("Ann", "accept", more: `,"round":0`)
    expect run_command("rules -", input: entries) == failure(`line 2: "round": must be at least 1`)
  })
}
