// Runs the command on random histories, with and without their refused entries.
import json
import random
import server/scenarios { CommandResult, run_command }
import ../command_tests/entries { evidence }
import ../command_tests/running { day_hint }
import ../fixtures { date }
import ../main { with_rules }
import ./generator { Written, history_of, random_history }

test "refused entries change nothing in the standing, and each is named" (seed: u64)
    with scenarios {
  var rng = random.new(seed)
  (rules, written) = random_history([0, 5, 40, 150][rng.below(4)], edit rng)

  // Besides those that the history has, some are dated long before or after it.
  var lines = written
  for _ in 0..rng.below(3) {
    day = ["1962-05-11", "2020-01-01", "2062-05-11"][rng.below(3)]
    text = evidence("unheard of", on: day).trim()
    lines.insert(rng.below(lines.size + 1), Written {
      date: date(day),
      text,
      faults: [:unknown_report],
    })
  }

  counting = lines.filter(line => line.faults.is_empty())
  refused = lines.size - counting.size
  command = ["rules -", "rules - --json"][rng.below(2)]
  with_rules(json.encode(rules), () => {
    ran = run_command(command, input: history_of(lines))
    if counting.map(line => line.date).max() is some(day) {
      expect run_command("{command} --on {day}", input: history_of(counting))
        == CommandResult { stdout: ran.stdout }
      expect ran.exit_code == if refused == 0 { 0 } else { 1 }

      // Standard error is just as it is with --on for the last day, unless that's after the
      // standing's. Then it goes on to give both days.
      last_day = lines.map(line => line.date).max() else day
      on_last_day = run_command("{command} --on {last_day}", input: history_of(lines))
      expect on_last_day.stderr.count("\n") == refused
      expect ran.stderr
        == on_last_day.stderr + if last_day > day { day_hint("{day}", "{last_day}") } else { "" }
    } else {
      expect ran.exit_code == 2 and ran.stdout == ""
      expect ran.stderr.count("\n") == refused + 1
        and ran.stderr.ends_with("name a day with --on\n")
    }

    for at, line in lines {
      expect line.faults.is_empty()
        or line.faults.any(
          fault => ran.stderr.contains("line {at + 1} doesn't count: {fault.message}\n")
        )
    }
  })
}
