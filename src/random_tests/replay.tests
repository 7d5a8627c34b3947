// Replays a random history in two ways that have to give the same standing.
import random { Rng }
import time { Date }
import ../committee { Committee }
import ../fixtures { date }
import ../history { Entry }
import ../names { Name }
import ../rules { Rules }
import ../standing { Standing }
import ./generator { history_of, random_history }

// Rules, and a history whose days are mixed together.
fn random_entries(edit rng: Rng) -> (Rules, List<Entry>) {
  (rules, lines) = random_history([20, 100, 300][rng.below(3)], edit rng)
  (rules, history.parse(history_of(lines)))
}

fn replayed(rules: Rules, entries: [Entry], last_day: Date) -> Standing {
  Standing.of(history.replay(rules, entries, last_day).committee)
}

// A ballot's position among the entries, its report, and how many rounds that had been through.
data PostedBallot { at: Int, report: Name, past_rounds: Int }

test "a ballot leaves no trace of its vote, unless its round is decided or split" (seed: u64) {
  var rng = random.new(seed)
  (rules, jumbled) = random_entries(edit rng)
  var entries = jumbled.sorted_by(entry => entry.date)

  var committee = Committee.new(rules, date("2019-01-01"))
  var ballots = List<PostedBallot>()
  for at, entry in entries {
    committee.advance_to(entry.date)
    if entry.event is :ballot(cast) and committee.report(cast.report) is some(report) {
      ballots.push(PostedBallot { at, report: report.id, past_rounds: report.past_rounds.size })
    }

    committee.apply(entry.event) catch _ {}
  }

  // Turn around some of the ballots whose rounds are still open, or were set aside.
  for cast in ballots {
    ending = (try committee.report(cast.report)).past_rounds.get(cast.past_rounds)?.ending
    if ending is some(:accepted | :rejected | :split) or rng.below(2) == 0 { continue }
    if edit entries[cast.at].event is :ballot(secret) {
      secret.vote = if secret.vote is :accept { :reject } else { :accept }
    }
  }

  expect replayed(rules, entries, committee.today) == Standing.of(committee)
}

test "a deadline has the same effect whether or not the committee stops on its day" (seed: u64) {
  var rng = random.new(seed)
  (rules, jumbled) = random_entries(edit rng)
  entries = jumbled.sorted_by(entry => entry.date)

  var daily = Committee.new(rules, date("2019-12-28"))
  for entry in entries {
    for day in daily.today.through(entry.date) { daily.advance_to(day) }
    daily.apply(entry.event) catch _ {}
  }

  last_day = try daily.today.plus_days(1002)
  for day in daily.today.through(last_day) { daily.advance_to(day) }
  expect replayed(rules, entries, last_day) == Standing.of(daily)
}

test "corrections change no standing for a day before they were posted" (seed: u64) {
  var rng = random.new(seed)
  (rules, entries) = random_entries(edit rng)
  for correction in entries.filter(entry => entry.event is :correction(_)) {
    eve = try correction.date.plus_days(-1)
    without = entries.filter(entry => entry.date <= eve or entry.event is not :correction(_))
    expect replayed(rules, entries, eve) == replayed(rules, without, eve)
  }
}
