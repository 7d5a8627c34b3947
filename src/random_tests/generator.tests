// Makes up the rules and histories for the tests in this folder. The model knows everything by
// number, while the library gets each name typed afresh whenever it comes up.
import json
import random { Rng }
import time { Date }
import ../events {
  Ballot, Correction, DifferentBird, Event, Evidence, Membership, Recusal, SameBird, Sighting,
}
import ../fixtures { date }
import ../rules { Counting, Days, Positive, Rules, Thresholds, Voting }
import ../typing { Typist }
import ./model { Faults, Model }

const people = 7

pub fn person(number: Int) -> Text { "Zoé-Işık O'P{number}" }
pub fn species_name(number: Int) -> Text { "Ross's Red-Tit{number}" }
pub fn report_id(number: Int) -> Text { "İST'20-{number}" }

pub fn random_model(edit rng: Rng) -> Model {
  var percents = List<(Int, Int)>()
  for _ in 0..=rng.below(3) {
    percents.push([(100, 100), (75, 50), (51, 51), (50, 67)][rng.below(4)])
  }

  remove_at = 1 + rng.below(3)
  Model {
    quorum: 1 + rng.below(3),
    percents,
    days: if rng.below(3) == 0 { none } else { [1, 3, 14, 100, 1000][rng.below(5)] },
    years: 1 + rng.below(3),
    remove_at,
    restore_below: rng.below(remove_at + 1),
    counts_unreviewed: rng.below(2) == 0,
    members: [0, 1, 2, 3],
    reserves: copy [6, 4, 5].first_items(rng.below(4)),
    today: date("2019-12-28"),
  }
}

pub fn rules_of(model: Model, edit typist: Typist) -> Rules {
  rounds = model.percents.map(((accept_percent, reject_percent)) => {
    Thresholds { accept_percent, reject_percent }
  })

  Rules {
    members: model.members.map(who => typist.introduce(person(who))),
    reserves: model.reserves.map(who => typist.introduce(person(who))),
    voting: Voting { quorum: model.quorum, rounds, days: model.days.map(days => Days(days)) },
    review_list: [0, 1].map(species => typist.introduce(species_name(species))),
    common_species: [typist.introduce(species_name(2))],
    counting: Counting {
      years: model.years,
      remove_at: model.remove_at,
      restore_below: model.restore_below,
      counts_unreviewed: model.counts_unreviewed,
    },
  }
}

// Picks a report, or now and then the next id, which no report has yet.
fn random_id(model: Model, edit rng: Rng) -> Int {
  if model.reports.is_empty() or rng.below(40) == 0 { return model.reports.size }
  rng.below(model.reports.size)
}

// The same person may come up twice.
fn random_people(count: Int, edit rng: Rng) -> List<Int> {
  List.filled_by(count, _ => Int(rng.below(people)))
}

// Makes up an event and gives it to the model. Returns it, and the model's reasons to refuse it.
pub fn random_event(edit model: Model, edit rng: Rng, edit typist: Typist) -> (Event, Faults) {
  who = rng.below(people)
  member = typist.mention(person(who))
  id = random_id(model, edit rng)
  report = typist.mention(report_id(id))
  match rng.below(42) {
    0..=2 => random_sighting(edit model, edit rng, edit typist)
    3 => (:recusal(Recusal { report, member }), model.recusal(id, who))
    4 => {
      added = random_people(rng.below(3), edit rng)
      observers = added.map(observer => typist.mention(person(observer)))
      (:evidence(Evidence { report, observers }), model.evidence(id, added))
    }
    5 | 6 => {
      ids = List.filled_by([2, 2, 3, 4][rng.below(4)], _ => random_id(model, edit rng))
      reports = ids.map(other => typist.mention(report_id(other)))
      (:same_bird(SameBird { reports }), model.same_bird(ids))
    }
    7 => (:different_bird(DifferentBird { report }), model.different_bird(id))
    8 | 9 => (:leave(Membership { member }), model.leave(who))
    10 | 11 => {
      is_new = not model.reserves.has(who)
      faults = model.join(who)
      if faults.is_empty() and is_new { typist.adopt(person(who), member) }
      (:join(Membership { member }), faults)
    }
    12 | 13 => {
      faults = model.reserve(who)
      if faults.is_empty() { typist.adopt(person(who), member) }
      (:reserve(Membership { member }), faults)
    }
    14..=16 => {
      seen = random_corrected_day(id, model, edit rng)
      (:correction(Correction { report, seen }), model.correction(id, seen))
    }
    else => random_ballot(id, edit model, edit rng, edit typist)
  }
}

// Picks a day near the one that the report came in, or years before it.
fn random_corrected_day(id: Int, model: Model, edit rng: Rng) -> Date {
  came_in = model.reports.get(id)?.came_in else model.today
  days_before = [-1, 0, 0, 1, 2, 30, 300, 700, 1500][rng.below(9)]
  came_in.plus_days(-days_before) else panic("it's after 2014")
}

fn random_sighting(edit model: Model, edit rng: Rng, edit typist: Typist) -> (Event, Faults) {
  id = if rng.below(12) == 0 { random_id(model, edit rng) } else { model.reports.size }
  species = [0, 0, 0, 0, 0, 0, 1, 2, 3, 3, 3, 4][rng.below(12)]
  days_ago = if rng.below(12) == 0 { -1 } else { [0, 0, 1, 2, 300][rng.below(5)] }
  seen = model.today.plus_days(-days_ago) else panic("it's after 2018")
  observers = random_people([1, 1, 1, 2, 3][rng.below(5)], edit rng)
  sighting = Sighting {
    report: typist.mention(report_id(id)),
    species: typist.mention(species_name(species)),
    seen,
    observers: observers.map(observer => typist.mention(person(observer))),
  }

  is_new_species = not model.species.has(species)
  faults = model.sighting(id, species, seen, observers)
  if faults.is_empty() {
    typist.adopt(report_id(id), sighting.report)
    if is_new_species { typist.adopt(species_name(species), sighting.species) }
  }

  (:sighting(sighting), faults)
}

fn random_ballot(
  id: Int,
  edit model: Model,
  edit rng: Rng,
  edit typist: Typist,
) -> (Event, Faults) {
  var voter: Int = rng.below(people)

  // Most ballots come from somebody who owes one, or few rounds would ever close.
  if id < model.reports.size and rng.below(4) > 0 { voter = rng.choice(model.owing(id)) else voter }

  // Some name a round: the open one, or one on either side of it.
  past_rounds = model.reports.get(id)?.rounds.size else 0
  round = if rng.below(5) == 0 { Positive.of(past_rounds + rng.below(3)) } else { none }
  is_for = rng.below(5) > 0
  ballot = Ballot {
    report: typist.mention(report_id(id)),
    member: typist.mention(person(voter)),
    vote: if is_for { :accept } else { :reject },
    round,
  }

  (:ballot(ballot), model.ballot(id, voter, is_for, round))
}

// Some runs are quiet, since on a busy day one event can hide what another forgot to do.
pub fn random_pace(edit rng: Rng) -> Positive { [2, 2, 10][rng.below(3)] }

pub fn pass_time(edit model: Model, edit rng: Rng, steps_per_day: Int) {
  days = if rng.below(40) < steps_per_day { [2, 30, 200, 800][rng.below(4)] } else { 1 }
  for _ in 0..days { model.next_day() }
}

// A line of a history, and the model's reasons to refuse it.
pub data Written { date: Date, text: Text, faults: Faults }

// Takes the model through some steps to the end of a day. Returns each day's lines.
pub fn random_days(
  steps: Int,
  edit model: Model,
  edit rng: Rng,
  edit typist: Typist,
) -> List<List<Written>> {
  var days = Map<Date, List<Written>>()
  steps_per_day = random_pace(edit rng)
  for _ in 0..steps {
    if rng.below(steps_per_day) == 0 {
      pass_time(edit model, edit rng, steps_per_day)
    } else {
      (event, faults) = random_event(edit model, edit rng, edit typist)
      model.close_rounds()
      text = "\{\"date\":\"{model.today}\",{json.encode(event).trim_prefix("\{")}"
      days.get_or_insert(model.today, []).push(Written { date: model.today, text, faults })
    }
  }

  days.values()
}

// Mixes the days together, but keeps the order of each one's own lines.
pub fn interleaved(take days: List<List<Written>>, edit rng: Rng) -> List<Written> {
  var lines = List<Written>()
  while not days.is_empty() {
    at = rng.below(days.size)
    lines.push(days[at].remove(0))
    if days[at].is_empty() { _ = days.swap_remove(at) }
  }

  lines
}

// Makes up rules and a jumbled history, for tests that need no more of the model.
pub fn random_history(steps: Int, edit rng: Rng) -> (Rules, List<Written>) {
  var model = random_model(edit rng)
  var typist = Typist.new(rng.next())
  rules = rules_of(model, edit typist)
  days = random_days(steps, edit model, edit rng, edit typist)
  (rules, interleaved(days, edit rng))
}

pub fn history_of(lines: [Written]) -> Text { lines.map(line => line.text).join("\n") }
