// The command that drives the library.
import cli
import io
import json
import system
import time { Date }
import ./history { NothingCounts, Refused, Replay }
import ./rules { Rules }
import ./standing { Standing }
import ./summary

// Replays a birding committee's history, and says where each report stands, who owes a vote and
// which species no longer need review.
data Options {
  rules: cli.File,  // the committee's rules, as JSON
  history: cli.FileOrDash,  // one JSON entry on each line, or - for standard input
  on: Date?,  // stop at the end of this day, and not that of the latest entry that counts
  json: Bool,  // print JSON
}

Options is cli.Cli { rules as "RULES", history as "HISTORY", on as "--on DATE" }

data BadInput { message: Text }

fn replay_files(options: Options) -> Replay fails BadInput | NothingCounts | io.Error {
  rules = json.decode_strict<Rules>(io.read(options.rules.path())) catch json.Error(e) {
    fail BadInput { message: "rules: {e}" }
  }

  source = io.reader_or_stdin(options.history.path()).read_all()
  entries = history.parse(source) catch e { fail BadInput { message: "{e}" } }
  last_day = options.on else return history.replay_all(rules, entries)
  history.replay(rules, entries, last_day)
}

fn complain(exit_code: u8, message: Str) -> u8 {
  io.report(exit_code, "bird-rounds: {system.unquoted_line(message)}")
}

fn name_each(refused: [Refused]) {
  for entry in refused {
    io.print_error("bird-rounds: line {entry.line} doesn't count: {entry.reason.message}")
  }
}

// A refusal on a later day can seem to contradict the standing, since time has passed in between.
fn point_out_later_day(refused: [Refused], standing_day: Date) {
  if refused.map(entry => entry.date).max() is some(latest) and latest > standing_day {
    advice = "use --on {latest} to see the day of the latest refused entry"
    io.print_error("bird-rounds: the standing is for {standing_day}, so {advice}")
  }
}

fn ask_for_day(refused: [Refused]) -> u8 {
  name_each(refused)
  reason = if refused.is_empty() { "the history is empty" } else { "no entry counts" }
  complain(2, "{reason}, so name a day with --on")
}

fn main() -> u8 {
  options = cli.read<Options>("bird-rounds") catch e { return cli.report(e) }
  replay = replay_files(options) catch e {
    return match e {
      BadInput(input) => complain(2, input.message)
      NothingCounts(nothing) => ask_for_day(nothing.refused)
      io.Error(error) => complain(2, "{error}")
    }
  }

  standing = Standing.of(replay.committee)
  output = if options.json { json.encode(standing) + "\n" } else { summary.text(standing) }
  io.with_stdout(add => add(output)) catch e { return complain(3, "the output is incomplete: {e}") }

  name_each(replay.refused)
  point_out_later_day(replay.refused, standing.day)
  if replay.refused.is_empty() { 0 } else { 1 }
}
