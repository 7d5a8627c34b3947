// Reads a committee's history, and replays it.
import format { Flat }
import json { Json }
import time { Date }
import ./committee { Committee }
import ./events { Event }
import ./refusals { Refusal }
import ./rules { Rules }

// `line` says where the entry came from, in case it's refused.
pub data Entry { line: Int, date: Date, event: Event }

data Line is Json { date: Date, event: Flat<Event> }

pub data InvalidLine { line: Int, error: json.Error }

pub InvalidLine is Shown {
  fn text(self) -> Text {
    // The JSON reader is given one line at a time, so where it names a line, that's always the
    // first.
    message = "{@error}"
    "line {@line}: {message.trim_prefix("line 1: ")}"
  }
}

// Reads one JSON object from each line that isn't blank.
pub fn parse(source: [u8]) -> List<Entry> fails InvalidLine {
  claim if succeeds { are_in_line_order(result) }

  var entries = List<Entry>(), line = 0
  for text in source.split('\n') {
    line += 1
    if text.trim().is_empty() { continue }
    parsed = json.decode_strict<Line>(text) catch error { fail InvalidLine { line, error } }
    entries.push(Entry { line, date: parsed.date, event: parsed.event.value })
  }

  entries
}

pub data Refused { line: Int, date: Date, reason: Refusal }

pub data Replay {
  committee: Committee,
  refused: List<Refused>,
  last_counted: Date?,  // the day of the latest entry that counts
}

// The entries up to the end of `last_day`, in the order that they're taken.
fn due_entries(entries: [Entry], last_day: Date) -> List<read Entry> {
  claim is_permutation(result, entries.filter(entry => entry.date <= last_day))
  claim every at in 1..result.size { result[at - 1].date <= result[at].date }
  claim if are_in_line_order(entries) {
    every at in 1..result.size {
      result[at - 1].date < result[at].date or result[at - 1].line < result[at].line
    }
  }

  var due = List<read Entry>()
  for entry in entries {
    if entry.date <= last_day { due.push(entry) }
  }

  due.sort_by(entry => entry.date)
  due
}

spec fn are_in_line_order(entries: [Entry]) -> Bool {
  every later in 0..entries.size {
    every earlier in 0..later { entries[earlier].line < entries[later].line }
  }
}

// Replays the entries up to the end of `last_day`. They're taken by date, and those of one day in
// the order given. An entry that's refused is listed, and the rest go ahead without it.
pub fn replay(rules: Rules, entries: [Entry], last_day: Date) -> Replay {
  spec due = due_entries(entries, last_day)

  claim result.committee.began_with(rules, due.first()?.date else last_day)
  claim result.committee.today == last_day

  // Each entry that's due is given to the committee once, in its turn and on its own day.
  claim Committee.apply.calls.size == due.size
  claim before Committee.apply(committee, event) {
    due.get(Committee.apply.calls.size) is some(entry)
      and entry.event == event
      and entry.date == committee.today
  }

  // A refusal is never passed over in silence.
  claim result.refused.size == Committee.apply.calls.count(call => call.result is none)

  // No entry that counts is after `last_counted`, and one is on it.
  claim every Committee.apply(committee, _) returned _ {
    result.last_counted is some(day) and committee.today <= day
  }

  claim if result.last_counted is some(day) {
    any Committee.apply(committee, _) returned _ { committee.today == day }
  }

  in_turn = due_entries(entries, last_day)
  first_day = in_turn.first()?.date else last_day
  var committee = Committee.new(rules, first_day)
  var refused = List<Refused>()
  var last_counted: Date? = none
  for entry in in_turn {
    invariant committee.began_with(rules, first_day)
    invariant committee.today >= first_day
    invariant every Committee.apply(earlier, _) returned _ {
      last_counted is some(day) and earlier.today <= day <= committee.today
    }

    committee.advance_to(entry.date) catch _ { panic("the entries are sorted") }
    committee.apply(entry.event) catch reason {
      refused.push(Refused { line: entry.line, date: entry.date, reason })
      continue
    }

    last_counted = entry.date
  }

  committee.advance_to(last_day) catch _ { panic("no entry is after the last day") }
  Replay { committee, refused, last_counted }
}

// The history has no day to stop at, since it's empty or every entry is refused.
pub data NothingCounts { refused: List<Refused> }

// Replays the entries up to the end of the day of the latest one that counts. Every one that's
// refused is listed, even if it's after that day.
pub fn replay_all(rules: Rules, entries: [Entry]) -> Replay fails NothingCounts {
  claim if succeeds { result.last_counted == result.committee.today }

  latest = entries.map(entry => entry.date).max() else fail NothingCounts { refused: [] }
  var whole = replay(rules, entries, latest)
  last_day = whole.last_counted else fail NothingCounts { refused: whole.refused }

  // Time had to pass for the later entries to be tried, and a committee can't go back.
  if last_day != latest { whole.committee = replay(rules, entries, last_day).committee }
  whole
}
