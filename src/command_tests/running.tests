// Runs the command for a test, and reads what it prints.
import json
import server/scenarios { CommandResult, run_command }

const example_json: Str = embed "../../example/rules.json"

// The example's rules, by which two birds take a species off the list. `reserves` are words.
pub fn example_rules(days: Int? = none, reserves: Str = "") -> Text {
  var rules = "{example_json}"
  if days is some(count) {
    rules = changed(rules, `"quorum": 3`, "\"quorum\": 3, \"days\": {count}")
  }

  if reserves != "" {
    rules =
      changed(rules, `"voting"`, "\"reserves\": {json.encode(reserves.words().list())}, \"voting\"")
  }

  rules
}

pub fn changed(text: Str, from: Str, to: Str) -> Text {
  expect text.contains(from)
  text.replace(from, to)
}

// The standing at the end of a day, where every entry counts.
pub fn standing_on(day: Str, entries: Str, options: Str = "") -> Text {
  ran = run_command("rules - --on {day} {options}", input: entries)
  expect ran.exit_code == 0 and ran.stderr == ""
  ran.stdout
}

// What the command says on standard error, when it refuses some of these entries. It has to end
// with `hint`, which is left out.
pub fn refusals(entries: Str, hint: Str = "") -> Text {
  ran = run_command("rules -", input: entries)
  expect ran.exit_code == 1 and ran.stderr.ends_with(hint)
  ran.stderr.trim_suffix(hint).replace("bird-rounds: ", "")
}

// The line that ends standard error when an entry was refused after the standing's day.
pub fn day_hint(standing: Str, latest: Str) -> Text {
  "bird-rounds: the standing is for {standing}, so use --on {latest} "
    + "to see the day of the latest refused entry\n"
}

// How the command ends when it has no standing to give.
pub fn failure(message: Str) -> CommandResult {
  CommandResult { exit_code: 2, stderr: "bird-rounds: {message}\n" }
}

// Returns the cells of the row that begins with `first`, in the table that has this title.
pub fn row(output: Str, title: Str, first: Str) -> List<Text>? {
  section = try output.split_text("\n\n").first_where(text => text.starts_with("{title}:\n"))
  line = try section.lines().first_where(text => text.starts_with("{first}  "))
  line.split_text("  ").filter(cell => not cell.is_blank()).map(cell => "{cell.trim()}")
}

pub fn seen_on(output: Str, id: Str) -> Text? { (try row(output, "Reports", id)).get(2) }
pub fn status(output: Str, id: Str) -> Text? { (try row(output, "Reports", id)).last() }

// R1's past rounds and its status.
pub fn progress(output: Str) -> List<Text>? {
  copy (try row(output, "Reports", "R1")).last_items(2)
}

pub fn owed(output: Str, person: Str) -> Text? { (try row(output, "Votes owed", person)).last() }

pub fn expect_hoopoe(output: Str, title: Str, birds: Int, changes: Str) {
  expect row(output, title, "Hoopoe") == ["Hoopoe", "{birds}", "{changes}"]
}

// One field of a report, from a standing in JSON.
pub fn json_field(output: Str, field: Str, at: Int = 0) -> Text {
  "{json.parse(output).at("reports").item(at).at(field).json()}"
}
