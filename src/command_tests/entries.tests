// Writes the lines of a history, with one function for each kind of entry. `ids`, `members` and
// `observers` are words. `on` is the day that an entry is posted.
import ../reports { Vote }

// The members in the example's rules.
pub const everyone = "Ann Bo Cy Di"

// One line for each id. Unless the test says otherwise, it's Ed's Hoopoe, seen and reported on 1
// May 2026.
pub fn sightings(
  ids: Str,
  species: Str = "Hoopoe",
  observers: Str = "Ed",
  seen: Str = "2026-05-01",
  on: Str = "2026-05-01",
) -> Text {
  fields = [field("species", species), field("seen", seen), list_field("observers", observers)]
  ids.words().map(id => entry("sighting", [field("report", id)] + fields, on)).join("")
}

// One line for each member on the first report, then for each on the next.
pub fn ballots(ids: Str, vote: Vote, members: Str, on: Str, round: Int? = none) -> Text {
  var lines = ""
  for id in ids.words() {
    for member in members.words() {
      var fields: List<Text> = [
        field("report", id),
        field("member", member),
        field("vote", vote.name),
      ]
      if round is some(number) { fields.push("\"round\":{number}") }
      lines += entry("ballot", fields, on)
    }
  }

  lines
}

pub fn recusal(id: Str, person: Str, on: Str) -> Text {
  entry("recusal", [field("report", id), field("member", person)], on)
}

pub fn evidence(id: Str, on: Str, observers: Str? = none) -> Text {
  var fields: List<Text> = [field("report", id)]
  if observers is some(people) { fields.push(list_field("observers", people)) }
  entry("evidence", fields, on)
}

pub fn correction(id: Str, seen: Str, on: Str) -> Text {
  entry("correction", [field("report", id), field("seen", seen)], on)
}

pub fn same_bird(ids: Str, on: Str) -> Text { entry("same_bird", [list_field("reports", ids)], on) }

pub fn different_bird(id: Str, on: Str) -> Text {
  entry("different_bird", [field("report", id)], on)
}

pub fn join(person: Str, on: Str) -> Text { entry("join", [field("member", person)], on) }
pub fn leave(person: Str, on: Str) -> Text { entry("leave", [field("member", person)], on) }
pub fn reserve(person: Str, on: Str) -> Text { entry("reserve", [field("member", person)], on) }

fn entry(kind: Str, fields: [Text], on: Str) -> Text {
  "\{{field("date", on)},{field("type", kind)},{fields.join(",")}}\n"
}

// Nothing is escaped, so the command gets just the characters that a test has.
fn field(name: Str, value: Str) -> Text { "\"{name}\":\"{value}\"" }

fn list_field(name: Str, words: Str) -> Text {
  "\"{name}\":[{words.words().map(word => "\"{word}\"").join(",")}]"
}
