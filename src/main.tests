// These tests run the real main on a simulated machine.
import random
import server/scenarios { CommandResult, run_command, start_command }
import ./agreement { Written, random_history }
import ./fixtures { date, history_json, rules_json }

const example_rules: [u8] = embed "../example/rules.json"
const example_history: [u8] = embed "../example/history.jsonl"

const example_summary = """
  Standing at the end of 2026-06-07

  Reports:
  ID  SPECIES       SEEN        BIRD  ROUNDS    STATUS
  R1  Little Egret  2025-04-12  R1    3-0       accepted
  R2  Little Egret  2025-04-14  R1    3-0       accepted
  R3  Ivory Gull    2026-01-09  R3    0-4       in round 2, waiting for Bo, Di
  R4  Little Egret  2026-05-02  R4    2-2, 3-1  accepted
  R5  Little Egret  2026-06-01  R5              unreviewed
  R6  Little Egret  2026-03-15  R6              in round 1, waiting for Bo, Cy

  Votes owed:
  MEMBER  REPORTS
  Bo      R3, R6
  Cy      R6
  Di      R3

  On the review list:
  SPECIES     RECENT BIRDS  CHANGES
  Hoopoe      0
  Ivory Gull  0

  No longer reviewed:
  SPECIES       RECENT BIRDS  CHANGES
  Little Egret  3             left 2026-05-25

  """

// Gives the scene a machine with the command on it, and files called rules and history.
pub fn with_rules(rules: Str, history: Str = "", scene: fn()) {
  scenarios.run(main, autostart: false, files: [("rules", rules), ("history", history)], scene)
}

fn with_tool(scene: fn()) {
  scenarios.run(
    main,
    autostart: false,
    files: [("rules", rules_json), ("history", history_json)],
    scene,
  )
}

test "the example in the README" with scenarios {
  with_tool(() => {
    scenarios.write_file("rules", example_rules)
    scenarios.write_file("history", example_history)
    expect run_command("rules history") == CommandResult { stdout: example_summary }
    expect run_command("rules history --on 2026-05-24").stdout.contains("leaves 2026-05-25")
    expect run_command("rules history --on 2030-12-31").stdout.contains("returns 2031-01-01")
    expect run_command("rules history --on 9999-12-31").stdout.contains("returned 2031-01-01")
  })
}

test "a refused entry is reported beside the standing" with scenarios {
  with_tool(() => {
    ran = run_command("rules -", input: history_json)
    expect ran.exit_code == 1
    expect ran.stderr == "bird-rounds: line 2 doesn't count: nobody votes on their own sighting\n"
    expect ran.stdout.contains("in round 1, waiting for Cy\n")
  })
}

test "a report that can't reach a quorum says so" with scenarios {
  with_tool(() => {
    leaving = `{"date":"2020-05-08","type":"leave","member":"Cy"}`
    ran = run_command("rules -", input: "{history_json}\n{leaving}")
    expect ran.stdout.contains("in round 1 (too few voters for a quorum)\n")
  })
}

const standing_json = `
  {
    "day": "2020-05-07",
    "reports": [
      {
        "id": "R1", "species": "Smew", "seen": "2020-05-01", "bird": "R1", "status": "accepted",
        "past_rounds": [
          {"ended": "2020-05-04", "tally": {"accepts": 2, "rejects": 0}, "ending": "accepted"}
        ]
      },
      {
        "id": "R2", "species": "Smew", "seen": "2020-05-05", "bird": "R2", "status": "voting",
        "past_rounds": [],
        "open_round": {"number": 1, "ballots": 1, "owed_by": ["Cy"], "lacks_quorum": false}
      }
    ],
    "votes_owed": [{"member": "Cy", "reports": ["R2"]}],
    "species": [
      {"name": "Smew", "birds": 1, "is_listed": true, "changes": []},
      {"name": "Hoopoe", "birds": 0, "is_listed": true, "changes": []}
    ]
  }
  `

test "the standing can be printed as JSON" with scenarios {
  with_tool(() => {
    expect run_command("rules history --json").stdout == "{json.parse(standing_json).json()}\n"
  })
}

test "nothing shows which way a ballot in an open round went" with scenarios {
  with_tool(() => {
    against = history_json.replace(
      `"R2","member":"Ann","vote":"accept"`,
      `"R2","member":"Ann","vote":"reject"`,
    )
    expect against != history_json
    for command in ["rules -", "rules - --json"] {
      expect run_command(command, input: against) == run_command(command, input: history_json)
    }
  })
}

test "a reader that closes the pipe ends the command quietly" with scenarios {
  with_tool(() => {
    tool = start_command("rules -")
    tool.close_output()
    tool.type_text(history_json)
    tool.close_input()
    expect tool.wait_for_exit(1s) == 141
    expect tool.stderr() == ""
  })
}

fn failure(message: Str) -> CommandResult {
  CommandResult { exit_code: 2, stderr: "bird-rounds: {message}\n" }
}

test "input that can't be read gives no standing" with scenarios {
  with_tool(() => {
    expect run_command("rules history --on 2020-02-30")
      == failure("--on must be a date, such as 2026-01-02 (see --help)")
    expect run_command("rules x") == failure(`"x": no such file or folder`)
    expect run_command("rules -", input: "")
      == failure("the history is empty, so name a day with --on")
    misspelled = `{"date":"2020-01-01","type":"join","membr":"Di"}`
    expect run_command("rules -", input: "\n\n{misspelled}")
      == failure("line 3: membr isn't allowed here. Did you mean member?")
    scenarios.write_file("rules", "\{}")
    expect run_command("rules history") == failure(`rules: "members": is needed`)
  })
}

// These write lines of a history.
fn entry(kind: Str, fields: Str, on: Str = "2026-05-01") -> Text {
  "\{\"date\":\"{on}\",\"type\":\"{kind}\",{fields}}\n"
}

fn sighted(
  id: Str,
  species: Str,
  observer: Str = "Ed",
  seen: Str = "2026-05-01",
  on: Str = "2026-05-01",
) -> Text {
  report = "\"report\":\"{id}\",\"species\":\"{species}\""
  entry("sighting", "{report},\"seen\":\"{seen}\",\"observers\":[\"{observer}\"]", on)
}

fn accepted(id: Str, members: Str = "O'Neil Ann Bo", on: Str = "2026-05-01") -> Text {
  ballots = members.words().map(member => {
    entry("ballot", "\"report\":\"{id}\",\"member\":\"{member}\",\"vote\":\"accept\"", on)
  })

  ballots.join("")
}

// The tests below use the example's rules, by which two birds take a species off the list.
fn with_example_rules(scene: fn()) {
  scenarios.run(main, autostart: false, files: [("rules", example_rules)], scene)
}

fn change_rules(from: Str, to: Str) {
  expect example_rules.contains(from)
  scenarios.write_file("rules", example_rules.replace(from, to))
}

// Returns the cells of the row that begins with `first`, in the table that has this title.
fn row(output: Str, title: Str, first: Str) -> List<Text>? {
  section = try output.split_text("\n\n").first_where(text => text.starts_with("{title}:\n"))
  line = try section.lines().first_where(text => text.starts_with("{first}  "))
  line.split_text("  ").filter(cell => not cell.is_blank()).map(cell => "{cell.trim()}")
}

fn standing_on(day: Str, entries: Str, options: Str = "") -> Text {
  ran = run_command("rules - --on {day} {options}", input: entries)
  expect ran.exit_code == 0 and ran.stderr == ""
  ran.stdout
}

fn expect_hoopoe(output: Str, title: Str, birds: Int, changes: Str) {
  expect row(output, title, "Hoopoe") == ["Hoopoe", "{birds}", "{changes}"]
}

fn status(output: Str, id: Str) -> Text? { (try row(output, "Reports", id)).last() }

fn two_hoopoes(first_seen: Str = "2026-05-01") -> Text {
  sighted("R1", "Hoopoe", seen: first_seen)
    + sighted("R2", "Hoopoe")
    + accepted("R1", "Ann Bo Cy Di", "2026-05-10")
    + accepted("R2", "Ann Bo Cy Di", "2026-05-10")
}

fn evidence_for(id: Str, on: Str) -> Text { entry("evidence", "\"report\":\"{id}\"", on) }

// A ballot on R1. `more` is any other fields.
fn ballot_by(member: Str, vote: Str, on: Str = "2026-05-10", more: Str = "") -> Text {
  entry("ballot", "\"report\":\"R1\",\"member\":\"{member}\",\"vote\":\"{vote}\"{more}", on)
}

fn split_round() -> Text {
  sighted("R1", "Hoopoe")
    + accepted("R1", "Ann Bo", "2026-05-10")
    + ballot_by("Cy", "reject")
    + ballot_by("Di", "reject")
}

const unnamed_round = "a round was split that day, so the ballot must name its round"

test "a ballot that's posted twice as a round splits doesn't count in the next" with scenarios {
  with_example_rules(() => {
    ran = run_command("rules -", input: split_round() + ballot_by("Di", "reject"))
    expect status(ran.stdout, "R1") == "in round 2, waiting for Ann, Bo, Cy, Di"
    expect ran.stderr == "bird-rounds: line 6 doesn't count: {unnamed_round}\n"
    expect ran.exit_code == 1
  })
}

test "after a split, a ballot counts if it names its round or comes on a later day" with scenarios {
  ballot =
    each(ballot_by("Di", "reject", more: `,"round":2`), ballot_by("Di", "reject", "2026-05-11"))
  with_example_rules(() => {
    output = standing_on("2026-05-11", split_round() + ballot)
    expect status(output, "R1") == "in round 2, waiting for Ann, Bo, Cy"
  })
}

test "evidence on the day of a split doesn't let a ballot leave out its round" with scenarios {
  entries = split_round()
    + ballot_by("Ann", "accept", more: `,"round":2`)
    + evidence_for("R1", "2026-05-10")
    + ballot_by("Di", "reject")
  with_example_rules(() => {
    ran = run_command("rules -", input: entries)
    expect status(ran.stdout, "R1") == "in round 3, waiting for Ann, Bo, Cy, Di"
    expect ran.stderr == "bird-rounds: line 8 doesn't count: {unnamed_round}\n"
  })
}

// The line that ends standard error when an entry was refused after the standing's day.
fn day_hint(standing: Str, latest: Str) -> Text {
  "bird-rounds: the standing is for {standing}, so use --on {latest} "
    + "to see the day of the latest refused entry\n"
}

test "a refused entry doesn't set the standing's day" with scenarios {
  entries = two_hoopoes() + ballot_by("Ann", "accept", "2062-05-11")
  refusal = "bird-rounds: line 11 doesn't count: that report has been decided\n"
  with_example_rules(() => {
    ran = run_command("rules -", input: entries)
    expect ran.stdout.starts_with("Standing at the end of 2026-05-10\n")
    expect_hoopoe(ran.stdout, "On the review list", 2, "leaves 2026-05-11")
    expect ran.stderr == refusal + day_hint("2026-05-10", "2062-05-11") and ran.exit_code == 1
    expect standing_on("2026-05-10", entries) == ran.stdout
    expect run_command("rules - --on 2062-05-11", input: entries) == CommandResult {
      exit_code: 1,
      stdout: standing_on("2062-05-11", two_hoopoes()),
      stderr: refusal,
    }
  })
}

test "a history in which nothing counts has no standing without --on" with scenarios {
  entries = ballot_by("Ann", "accept", "2062-05-11")
  refusal = "bird-rounds: line 1 doesn't count: no such report has been received\n"
  with_example_rules(() => {
    expect run_command("rules -", input: entries) == CommandResult {
      exit_code: 2,
      stderr: "{refusal}bird-rounds: no entry counts, so name a day with --on\n",
    }

    expect run_command("rules - --on 2062-05-11", input: entries)
      == CommandResult { exit_code: 1, stdout: standing_on("2062-05-11", ""), stderr: refusal }
  })
}

fn history_of(lines: [Written]) -> Text { lines.map(line => line.text).join("\n") }

test "refused entries change nothing in the standing, and each is named" (seed: u64)
    with scenarios {
  var rng = random.new(seed)
  (rules, written) = random_history([0, 5, 40, 150][rng.below(4)], edit rng)

  // Besides those that the history has, some are dated long before or after it.
  var lines = written
  for _ in 0..rng.below(3) {
    day = ["1962-05-11", "2020-01-01", "2062-05-11"][rng.below(3)]
    text = evidence_for("unheard of", day).trim()
    lines.insert(rng.below(lines.size + 1), Written {
      date: date(day),
      text,
      faults: [:unknown_report],
    })
  }

  counting = lines.filter(line => line.faults.is_empty())
  refused = lines.size - counting.size
  command = ["rules -", "rules - --json"][rng.below(2)]
  with_tool(() => {
    scenarios.write_file("rules", json.encode(rules))
    ran = run_command(command, input: history_of(lines))
    if counting.map(line => line.date).max() is some(day) {
      expect run_command("{command} --on {day}", input: history_of(counting))
        == CommandResult { stdout: ran.stdout }
      expect ran.exit_code == if refused == 0 { 0 } else { 1 }

      // Standard error is just as it is with --on for the last day, unless that's after the
      // standing's. Then it goes on to give both days.
      last_day = lines.map(line => line.date).max() else day
      on_last_day = run_command("{command} --on {last_day}", input: history_of(lines))
      expect on_last_day.stderr.count("\n") == refused
      expect ran.stderr
        == on_last_day.stderr + if last_day > day { day_hint("{day}", "{last_day}") } else { "" }
    } else {
      expect ran.exit_code == 2 and ran.stdout == ""
      expect ran.stderr.count("\n") == refused + 1
        and ran.stderr.ends_with("name a day with --on\n")
    }

    for at, line in lines {
      expect line.faults.is_empty()
        or line.faults.any(
          fault => ran.stderr.contains("line {at + 1} doesn't count: {fault.message}\n")
        )
    }
  })
}

// Ed's Hoopoe of 1 May, which these members accept on the 10th.
fn hoopoe_accepted_by(members: Str) -> Text {
  sighted("R1", "Hoopoe") + accepted("R1", members, "2026-05-10")
}

fn owed(output: Str, person: Str) -> Text? { (try row(output, "Votes owed", person)).last() }

// R1's past rounds and its status.
fn progress(output: Str) -> List<Text>? { copy (try row(output, "Reports", "R1")).last_items(2) }

fn change_of(kind: Str, person: Str, on: Str) -> Text { entry(kind, "\"member\":\"{person}\"", on) }

// What the command says on standard error, when it refuses some of these entries. It has to end
// with `hint`, which is left out.
fn refusals(entries: Str, hint: Str = "") -> Text {
  ran = run_command("rules -", input: entries)
  expect ran.exit_code == 1 and ran.stderr.ends_with(hint)
  ran.stderr.trim_suffix(hint).replace("bird-rounds: ", "")
}

test "a refusal that's after the standing's day is said to be" with scenarios {
  entries = sighted("R1", "Hoopoe")
    + accepted("R1", "Ann Bo Cy", "2026-05-02")
    + accepted("R1", "Di", "2026-05-20")
  refusal = "bird-rounds: line 5 doesn't count: that report has been decided\n"
  with_example_rules(() => {
    change_rules(`"quorum": 3`, `"quorum": 3, "days": 14`)
    ran = run_command("rules -", input: entries)
    expect ran.stdout == standing_on("2026-05-02", entries) and ran.exit_code == 1
    expect status(ran.stdout, "R1") == "in round 1, due 2026-05-15, waiting for Di"
    expect ran.stderr == refusal + day_hint("2026-05-02", "2026-05-20")
    later = run_command("rules - --on 2026-05-20", input: entries)
    expect progress(later.stdout) == ["3-0 (missed by Di)", "accepted"]
    expect later.stderr == refusal
  })
}

test "the day to look at is the latest refused entry's, whatever its line" with scenarios {
  report = sighted("R1", "Hoopoe")
  unknown = "doesn't count: no such report has been received\n"
  with_example_rules(() => {
    later = report + accepted("R9", "Ann", "2026-06-09") + accepted("R9", "Ann", "2026-05-03")
    expect run_command("rules -", input: later).stderr
      == "bird-rounds: line 3 {unknown}bird-rounds: line 2 {unknown}"
        + day_hint("2026-05-01", "2026-06-09")
    expect refusals(report + accepted("R9", "Ann Ann")) == "line 2 {unknown}line 3 {unknown}"
  })
}

test "a round waits for a new member only if they join before the old one leaves" with scenarios {
  joins = change_of("join", "Eve", "2026-05-11")
  leaves = change_of("leave", "Di", "2026-05-11")
  (changes, expected) =
    each((joins + leaves, "in round 1, waiting for Eve"), (leaves + joins, "accepted"))
  with_example_rules(() => {
    output = standing_on("2026-05-11", hoopoe_accepted_by("Ann Bo Cy") + changes)
    expect status(output, "R1") == expected
  })
}

test "a split in the last round doesn't make a ballot name its round" with scenarios {
  entries = sighted("R1", "Hoopoe")
    + accepted("R1", "Ann Bo", "2026-05-02")
    + ballot_by("Cy", "reject", "2026-05-02")
    + ballot_by("Di", "reject", "2026-05-02")
  reopened = entries + evidence_for("R1", "2026-05-02") + accepted("R1", "Ann", "2026-05-02")
  with_example_rules(() => {
    var rules = json.decode_strict<Rules>(example_rules)
    rules.voting.rounds.truncate(1)
    scenarios.write_file("rules", json.encode(rules))
    expect progress(standing_on("2026-05-02", entries)) == ["2-2", "rejected"]
    expect progress(standing_on("2026-05-02", reopened))
      == ["2-2", "in round 2, waiting for Bo, Cy, Di"]
  })
}

test "a sighting with no observer, or a ballot for round 0, can't be read" with scenarios {
  with_example_rules(() => {
    expect run_command("rules -", input: sighted("R1", "Hoopoe").replace(`"Ed"`, ""))
      == failure("line 1: a sighting needs an observer")
    entries = sighted("R1", "Hoopoe") + ballot_by("Ann", "accept", more: `,"round":0`)
    expect run_command("rules -", input: entries) == failure(`line 2: "round": must be at least 1`)
  })
}
