// Runs the library and the model side by side, on random rules and long random histories. The model
// knows everything by number, while the library gets each name typed afresh whenever it comes up.
import json
import random { Rng }
import time { Date }
import ./committee { Committee }
import ./events {
  Ballot, Correction, DifferentBird, Event, Evidence, Membership, Recusal, SameBird, Sighting,
}
import ./fixtures { date }
import ./history
import ./model { Faults, Model, ModelRound }
import ./reports { Round }
import ./rules { Counting, Days, Positive, Rules, Thresholds, Voting }
import ./standing { OpenRound, ReportStanding, SpeciesStanding, Standing, VotesOwed }
import ./typing { Typist }

const people = 7

fn person(number: Int) -> Text { "Zoé-Işık O'P{number}" }
fn species_name(number: Int) -> Text { "Ross's Red-Tit{number}" }
fn report_id(number: Int) -> Text { "İST'20-{number}" }

fn random_model(edit rng: Rng) -> Model {
  var percents = List<(Int, Int)>()
  for _ in 0..=rng.below(3) {
    percents.push([(100, 100), (75, 50), (51, 51), (50, 67)][rng.below(4)])
  }

  remove_at = 1 + rng.below(3)
  Model {
    quorum: 1 + rng.below(3),
    percents,
    days: if rng.below(3) == 0 { none } else { [1, 3, 14, 100, 1000][rng.below(5)] },
    years: 1 + rng.below(3),
    remove_at,
    restore_below: rng.below(remove_at + 1),
    counts_unreviewed: rng.below(2) == 0,
    members: [0, 1, 2, 3],
    reserves: copy [6, 4, 5].first_items(rng.below(4)),
    today: date("2019-12-28"),
  }
}

fn rules_of(model: Model, edit typist: Typist) -> Rules {
  rounds = model.percents.map(((accept_percent, reject_percent)) => {
    Thresholds { accept_percent, reject_percent }
  })

  Rules {
    members: model.members.map(who => typist.introduce(person(who))),
    reserves: model.reserves.map(who => typist.introduce(person(who))),
    voting: Voting { quorum: model.quorum, rounds, days: model.days.map(days => Days(days)) },
    review_list: [0, 1].map(species => typist.introduce(species_name(species))),
    common_species: [typist.introduce(species_name(2))],
    counting: Counting {
      years: model.years,
      remove_at: model.remove_at,
      restore_below: model.restore_below,
      counts_unreviewed: model.counts_unreviewed,
    },
  }
}

// Picks a report, or now and then the next id, which no report has yet.
fn random_id(model: Model, edit rng: Rng) -> Int {
  if model.reports.is_empty() or rng.below(40) == 0 { return model.reports.size }
  rng.below(model.reports.size)
}

// The same person may come up twice.
fn random_people(count: Int, edit rng: Rng) -> List<Int> {
  List.filled_by(count, _ => Int(rng.below(people)))
}

// Makes up an event and gives it to the model. Returns it, and the model's reasons to refuse it.
fn random_event(edit model: Model, edit rng: Rng, edit typist: Typist) -> (Event, Faults) {
  who = rng.below(people)
  member = typist.mention(person(who))
  id = random_id(model, edit rng)
  report = typist.mention(report_id(id))
  match rng.below(42) {
    0..=2 => random_sighting(edit model, edit rng, edit typist)
    3 => (:recusal(Recusal { report, member }), model.recusal(id, who))
    4 => {
      added = random_people(rng.below(3), edit rng)
      observers = added.map(observer => typist.mention(person(observer)))
      (:evidence(Evidence { report, observers }), model.evidence(id, added))
    }
    5 | 6 => {
      ids = List.filled_by([2, 2, 3, 4][rng.below(4)], _ => random_id(model, edit rng))
      reports = ids.map(other => typist.mention(report_id(other)))
      (:same_bird(SameBird { reports }), model.same_bird(ids))
    }
    7 => (:different_bird(DifferentBird { report }), model.different_bird(id))
    8 | 9 => (:leave(Membership { member }), model.leave(who))
    10 | 11 => {
      is_new = not model.reserves.has(who)
      faults = model.join(who)
      if faults.is_empty() and is_new { typist.adopt(person(who), member) }
      (:join(Membership { member }), faults)
    }
    12 | 13 => {
      faults = model.reserve(who)
      if faults.is_empty() { typist.adopt(person(who), member) }
      (:reserve(Membership { member }), faults)
    }
    14..=16 => {
      seen = random_corrected_day(id, model, edit rng)
      (:correction(Correction { report, seen }), model.correction(id, seen))
    }
    else => random_ballot(id, edit model, edit rng, edit typist)
  }
}

// Picks a day near the one that the report came in, or years before it.
fn random_corrected_day(id: Int, model: Model, edit rng: Rng) -> Date {
  came_in = model.reports.get(id)?.came_in else model.today
  days_before = [-1, 0, 0, 1, 2, 30, 300, 700, 1500][rng.below(9)]
  came_in.plus_days(-days_before) else panic("it's after 2014")
}

fn random_sighting(edit model: Model, edit rng: Rng, edit typist: Typist) -> (Event, Faults) {
  id = if rng.below(12) == 0 { random_id(model, edit rng) } else { model.reports.size }
  species = [0, 0, 0, 0, 0, 0, 1, 2, 3, 3, 3, 4][rng.below(12)]
  days_ago = if rng.below(12) == 0 { -1 } else { [0, 0, 1, 2, 300][rng.below(5)] }
  seen = model.today.plus_days(-days_ago) else panic("it's after 2018")
  observers = random_people([1, 1, 1, 2, 3][rng.below(5)], edit rng)
  sighting = Sighting {
    report: typist.mention(report_id(id)),
    species: typist.mention(species_name(species)),
    seen,
    observers: observers.map(observer => typist.mention(person(observer))),
  }

  is_new_species = not model.species.has(species)
  faults = model.sighting(id, species, seen, observers)
  if faults.is_empty() {
    typist.adopt(report_id(id), sighting.report)
    if is_new_species { typist.adopt(species_name(species), sighting.species) }
  }

  (:sighting(sighting), faults)
}

fn random_ballot(
  id: Int,
  edit model: Model,
  edit rng: Rng,
  edit typist: Typist,
) -> (Event, Faults) {
  var voter: Int = rng.below(people)

  // Most ballots come from somebody who owes one, or few rounds would ever close.
  if id < model.reports.size and rng.below(4) > 0 { voter = rng.choice(model.owing(id)) else voter }

  // Some name a round: the open one, or one on either side of it.
  past_rounds = model.reports.get(id)?.rounds.size else 0
  round = if rng.below(5) == 0 { Positive.of(past_rounds + rng.below(3)) } else { none }
  is_for = rng.below(5) > 0
  ballot = Ballot {
    report: typist.mention(report_id(id)),
    member: typist.mention(person(voter)),
    vote: if is_for { :accept } else { :reject },
    round,
  }

  (:ballot(ballot), model.ballot(id, voter, is_for, round))
}

fn expected_round(round: ModelRound, typist: Typist) -> Round {
  missed_by = round.missed_by.map(who => typist.as_introduced(person(who)))
  Round {
    ended: round.ended,
    tally: round.tally,
    ending: round.ending,
    missed_by: if missed_by.is_empty() { none } else { missed_by },
  }
}

// A closed round keeps the spellings of its day, which the model doesn't know, so a member who has
// come back since is given their new one.
fn respelled(take report: ReportStanding, typist: Typist) -> ReportStanding {
  for edit round in report.past_rounds {
    round.missed_by = round.missed_by.map(members => members.map(member => typist.latest(member)))
  }

  report
}

fn expected_report(id: Int, model: Model, typist: Typist) -> ReportStanding {
  report = model.reports[id]
  open_round = OpenRound {
    number: report.rounds.size + 1,
    ballots: report.votes.size,
    owed_by: model.owing(id).map(who => typist.as_introduced(person(who))),
    lacks_quorum: model.voters(id).size < model.quorum,
    due: model.due(id),
    is_overdue: model.days.map(_ => model.is_overdue(id)),
  }

  ReportStanding {
    id: typist.as_introduced(report_id(id)),
    species: typist.as_introduced(species_name(report.species)),
    seen: report.seen,
    bird: typist.as_introduced(report_id(report.same_as.keys().sorted()[0])),
    status: report.status,
    past_rounds: report.rounds.map(round => expected_round(round, typist)),
    open_round: if report.status == :voting { open_round } else { none },
  }
}

fn expected_votes_owed(who: Int, model: Model, typist: Typist) -> VotesOwed? {
  var owed = VotesOwed { member: typist.as_introduced(person(who)), reports: [] }
  for id in 0..model.reports.size {
    if model.owing(id).has(who) { owed.reports.push(typist.as_introduced(report_id(id))) }
  }

  if owed.reports.is_empty() { none } else { owed }
}

fn expected_species(species: Int, model: Model, typist: Typist) -> SpeciesStanding {
  SpeciesStanding {
    name: typist.as_introduced(species_name(species)),
    birds: model.birds(species, model.today),
    is_listed: model.is_listed(species, model.today),
    changes: model.changes.get(species) else [],
    coming_change: model.change_tomorrow(species),
  }
}

// Compares the whole standing, a part at a time so that a failure is short enough to read.
fn expect_agreement(standing: Standing, model: Model, typist: Typist) {
  expect standing.day == model.today
  expect standing.reports.size == model.reports.size
  for id, report in standing.reports {
    expect respelled(report, typist) == expected_report(id, model, typist)
  }

  expect standing.votes_owed
    == (model.members + model.reserves).filter_map(who => expected_votes_owed(who, model, typist))
  expect standing.species == model.rare_species().map(each => expected_species(each, model, typist))
}

// Some runs are quiet, since on a busy day one event can hide what another forgot to do.
fn random_pace(edit rng: Rng) -> Positive { [2, 2, 10][rng.below(3)] }

fn pass_time(edit model: Model, edit rng: Rng, steps_per_day: Int) {
  days = if rng.below(40) < steps_per_day { [2, 30, 200, 800][rng.below(4)] } else { 1 }
  for _ in 0..days { model.next_day() }
}

test "the library agrees with the model after every step" (seed: u64) {
  var rng = random.new(seed)
  var model = random_model(edit rng)
  var typist = Typist.new(rng.next())
  var committee = Committee.new(rules_of(model, edit typist), model.today)
  steps_per_day = random_pace(edit rng)
  for _ in 0..500 {
    if rng.below(steps_per_day) == 0 {
      pass_time(edit model, edit rng, steps_per_day)
      committee.advance_to(model.today)
    } else {
      (event, faults) = random_event(edit model, edit rng, edit typist)
      model.close_rounds()
      if faults.is_empty() {
        committee.apply(event)
      } else {
        before = copy committee
        expect committee.apply(event) fails reason and faults.has(reason)
        expect committee == before
      }
    }

    expect_agreement(Standing.of(committee), model, typist)
  }
}

// A ballot that counted, and the round that it counted in.
data Cast { ballot: Ballot, round: Int? }

fn Committee.open_round(self, ballot: Ballot) -> Int? { (try @report(ballot.report)).open_round() }

// Evidence asks everyone to vote afresh, so a ballot that follows it isn't taken to be a copy.
test "a ballot that's posted again that day never counts in another round" (seed: u64) {
  var rng = random.new(seed)
  var model = random_model(edit rng)
  var typist = Typist.new(rng.next())
  var committee = Committee.new(rules_of(model, edit typist), model.today)
  var cast_today = List<Cast>()
  for _ in 0..300 {
    if rng.below(20) == 0 {
      model.next_day()
      committee.advance_to(model.today)
      cast_today.clear()
    }

    (event, _) = random_event(edit model, edit rng, edit typist)
    model.close_rounds()
    round = if event is :ballot(ballot) { committee.open_round(ballot) } else { none }
    committee.apply(event) catch _ { continue }
    match event {
      :ballot(ballot) => cast_today.push(Cast { ballot, round })
      :evidence(evidence) =>
        cast_today.retain(cast => not cast.ballot.report.matches(evidence.report))
      else => {}
    }

    for cast in cast_today {
      if committee.open_round(cast.ballot) != cast.round {
        expect committee.apply(:ballot(cast.ballot)) fails _
      }
    }
  }
}

test "evidence that has counted changes nothing if it's posted again that day" (seed: u64) {
  var rng = random.new(seed)
  var model = random_model(edit rng)
  var typist = Typist.new(rng.next())
  var committee = Committee.new(rules_of(model, edit typist), model.today)
  var counted_today = List<Evidence>()
  for _ in 0..300 {
    if rng.below(40) == 0 {
      model.next_day()
      committee.advance_to(model.today)
      counted_today.clear()
    }

    (event, _) = random_event(edit model, edit rng, edit typist)
    model.close_rounds()
    committee.apply(event) catch _ { continue }
    if event is :evidence(evidence) { counted_today.push(evidence) }
    for evidence in counted_today {
      before = Standing.of(committee)
      committee.apply(:evidence(evidence)) catch _ {}
      expect Standing.of(committee) == before
    }
  }
}

// A line of a history, and the model's reasons to refuse it.
pub data Written { date: Date, text: Text, faults: Faults }

// Takes the model through some steps to the end of a day. Returns each day's lines.
fn random_days(
  steps: Int,
  edit model: Model,
  edit rng: Rng,
  edit typist: Typist,
) -> List<List<Written>> {
  var days = Map<Date, List<Written>>()
  steps_per_day = random_pace(edit rng)
  for _ in 0..steps {
    if rng.below(steps_per_day) == 0 {
      pass_time(edit model, edit rng, steps_per_day)
    } else {
      (event, faults) = random_event(edit model, edit rng, edit typist)
      model.close_rounds()
      text = "\{\"date\":\"{model.today}\",{json.encode(event).trim_prefix("\{")}"
      days.get_or_insert(model.today, []).push(Written { date: model.today, text, faults })
    }
  }

  days.values()
}

// Mixes the days together, but keeps the order of each one's own lines.
fn interleaved(take days: List<List<Written>>, edit rng: Rng) -> List<Written> {
  var lines = List<Written>()
  while not days.is_empty() {
    at = rng.below(days.size)
    lines.push(days[at].remove(0))
    if days[at].is_empty() { _ = days.swap_remove(at) }
  }

  lines
}

// Makes up rules and a jumbled history, for tests that need no more of the model.
pub fn random_history(steps: Int, edit rng: Rng) -> (Rules, List<Written>) {
  var model = random_model(edit rng)
  var typist = Typist.new(rng.next())
  rules = rules_of(model, edit typist)
  days = random_days(steps, edit model, edit rng, edit typist)
  (rules, interleaved(days, edit rng))
}

test "a jumbled history, read and replayed up to a day, agrees with the model" (seed: u64) {
  var rng = random.new(seed)
  var model = random_model(edit rng)
  var typist = Typist.new(rng.next())
  rules = rules_of(model, edit typist)
  var days = random_days([0, 20, 500, 500][rng.below(4)], edit model, edit rng, edit typist)

  // Entries after the last day are left out, so they aren't even refused.
  var later_model = copy model, later_typist = copy typist
  later_model.next_day()
  for day in random_days(30, edit later_model, edit rng, edit later_typist) {
    days.push(day.map(line => Written { ..line, faults: [] }))
  }

  lines = interleaved(days, edit rng)
  entries = history.parse(lines.map(line => line.text).join("\n"))
  replay = history.replay(rules, entries, model.today)
  expect_agreement(Standing.of(replay.committee), model, typist)

  reasons = Map.of(replay.refused, refused => (refused.line, refused.reason))
  expect replay.refused.size == lines.count(line => not line.faults.is_empty())
  for at, line in lines {
    expect line.faults.is_empty()
      or (reasons.get(at + 1) is some(reason) and line.faults.has(reason))
  }
}
