// Reads a committee's history, and replays it.
import format { Flat }
import json { Json }
import time { Date }
import ./committee { Committee }
import ./events { Event }
import ./refusals { Refusal }
import ./rules { Rules }

// `line` says where the entry came from, in case it's refused.
pub data Entry { line: Int, date: Date, event: Event }

data Line is Json { date: Date, event: Flat<Event> }

pub data InvalidLine { line: Int, error: json.Error }

pub InvalidLine is Shown {
  fn text(self) -> Text {
    // The JSON reader is given one line at a time, so where it names a line, that's always the
    // first.
    message = "{@error}"
    "line {@line}: {message.trim_prefix("line 1: ")}"
  }
}

// Reads one JSON object from each line that isn't blank.
pub fn parse(source: [u8]) -> List<Entry> fails InvalidLine {
  claim if succeeds { are_in_line_order(result) }

  var entries = List<Entry>(), line = 0
  for text in source.split('\n') {
    line += 1
    if text.trim().is_empty() { continue }
    parsed = json.decode_strict<Line>(text) catch error { fail InvalidLine { line, error } }
    entries.push(Entry { line, date: parsed.date, event: parsed.event.value })
  }

  entries
}

pub data Refused { line: Int, reason: Refusal }
pub data Replay { committee: Committee, refused: List<Refused> }

// The entries up to the end of `last_day`, in the order that they're taken.
fn due_entries(take entries: List<Entry>, last_day: Date) -> List<Entry> {
  claim is_permutation(result, entries.filter(entry => entry.date <= last_day))
  claim every at in 1..result.size { result[at - 1].date <= result[at].date }
  claim if are_in_line_order(entries) {
    every at in 1..result.size {
      result[at - 1].date < result[at].date or result[at - 1].line < result[at].line
    }
  }

  entries.retain(entry => entry.date <= last_day)
  entries.sort_by(entry => entry.date)
  entries
}

spec fn are_in_line_order(entries: [Entry]) -> Bool {
  every later in 0..entries.size {
    every earlier in 0..later { entries[earlier].line < entries[later].line }
  }
}

// Replays the entries up to the end of `last_day`. They're taken by date, and those of one day in
// the order given. An entry that's refused is listed, and the rest go ahead without it.
pub fn replay(rules: Rules, take entries: List<Entry>, last_day: Date) -> Replay {
  spec due = due_entries(old entries, last_day)

  claim result.committee.began_with(rules, due.first()?.date else last_day)
  claim result.committee.today == last_day

  // Each entry that's due is given to the committee once, in its turn and on its own day.
  claim Committee.apply.calls.size == due.size
  claim before Committee.apply(committee, event) {
    due.get(Committee.apply.calls.size) is some(entry)
      and entry.event == event
      and entry.date == committee.today
  }

  // A refusal is never passed over in silence.
  claim result.refused.size == Committee.apply.calls.count(call => call.result is none)

  entries = due_entries(entries, last_day)
  var committee = Committee.new(rules, entries.first()?.date else last_day)
  var refused = List<Refused>()
  for entry in entries {
    invariant committee.began_with(rules, entries.first()?.date else last_day)
    invariant committee.today >= (entries.first()?.date else last_day)

    committee.advance_to(entry.date) catch _ { panic("the entries are sorted") }
    committee.apply(entry.event) catch reason { refused.push(Refused { line: entry.line, reason }) }
  }

  committee.advance_to(last_day) catch _ { panic("no entry is after the last day") }
  Replay { committee, refused }
}
