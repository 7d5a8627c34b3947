// Runs the library and the model side by side, on random rules and long random histories.
import random
import ../committee { Committee }
import ../history
import ../reports { Round }
import ../standing { OpenRound, ReportStanding, SpeciesStanding, Standing, VotesOwed }
import ../typing { Typist }
import ./generator {
  Written, history_of, interleaved, pass_time, person, random_days, random_event, random_model,
  random_pace, report_id, rules_of, species_name,
}
import ./model { Model, ModelRound }

fn expected_round(round: ModelRound, typist: Typist) -> Round {
  missed_by = round.missed_by.map(who => typist.as_introduced(person(who)))
  Round {
    ended: round.ended,
    tally: round.tally,
    ending: round.ending,
    missed_by: if missed_by.is_empty() { none } else { missed_by },
  }
}

// A closed round keeps the spellings of its day, which the model doesn't know, so a member who has
// come back since is given their new one.
fn respelled(take report: ReportStanding, typist: Typist) -> ReportStanding {
  for edit round in report.past_rounds {
    round.missed_by = round.missed_by.map(members => members.map(member => typist.latest(member)))
  }

  report
}

fn expected_report(id: Int, model: Model, typist: Typist) -> ReportStanding {
  report = model.reports[id]
  open_round = OpenRound {
    number: report.rounds.size + 1,
    ballots: report.votes.size,
    owed_by: model.owing(id).map(who => typist.as_introduced(person(who))),
    lacks_quorum: model.voters(id).size < model.quorum,
    due: model.due(id),
    is_overdue: model.days.map(_ => model.is_overdue(id)),
  }

  ReportStanding {
    id: typist.as_introduced(report_id(id)),
    species: typist.as_introduced(species_name(report.species)),
    seen: report.seen,
    bird: typist.as_introduced(report_id(report.same_as.keys().sorted()[0])),
    status: report.status,
    past_rounds: report.rounds.map(round => expected_round(round, typist)),
    open_round: if report.status == :voting { open_round } else { none },
  }
}

fn expected_votes_owed(who: Int, model: Model, typist: Typist) -> VotesOwed? {
  var owed = VotesOwed { member: typist.as_introduced(person(who)), reports: [] }
  for id in 0..model.reports.size {
    if model.owing(id).has(who) { owed.reports.push(typist.as_introduced(report_id(id))) }
  }

  if owed.reports.is_empty() { none } else { owed }
}

fn expected_species(species: Int, model: Model, typist: Typist) -> SpeciesStanding {
  SpeciesStanding {
    name: typist.as_introduced(species_name(species)),
    birds: model.birds(species, model.today),
    is_listed: model.is_listed(species, model.today),
    changes: model.changes.get(species) else [],
    coming_change: model.change_tomorrow(species),
  }
}

// Compares the whole standing, a part at a time so that a failure is short enough to read.
fn expect_agreement(standing: Standing, model: Model, typist: Typist) {
  expect standing.day == model.today
  expect standing.reports.size == model.reports.size
  for id, report in standing.reports {
    expect respelled(report, typist) == expected_report(id, model, typist)
  }

  expect standing.votes_owed
    == (model.members + model.reserves).filter_map(who => expected_votes_owed(who, model, typist))
  expect standing.species == model.rare_species().map(each => expected_species(each, model, typist))
}

test "the library agrees with the model after every step" (seed: u64) {
  var rng = random.new(seed)
  var model = random_model(edit rng)
  var typist = Typist.new(rng.next())
  var committee = Committee.new(rules_of(model, edit typist), model.today)
  steps_per_day = random_pace(edit rng)
  for _ in 0..500 {
    if rng.below(steps_per_day) == 0 {
      pass_time(edit model, edit rng, steps_per_day)
      committee.advance_to(model.today)
    } else {
      (event, faults) = random_event(edit model, edit rng, edit typist)
      model.close_rounds()
      if faults.is_empty() {
        committee.apply(event)
      } else {
        before = copy committee
        expect committee.apply(event) fails reason and faults.has(reason)
        expect committee == before
      }
    }

    expect_agreement(Standing.of(committee), model, typist)
  }
}

test "a jumbled history, read and replayed up to a day, agrees with the model" (seed: u64) {
  var rng = random.new(seed)
  var model = random_model(edit rng)
  var typist = Typist.new(rng.next())
  rules = rules_of(model, edit typist)
  var days = random_days([0, 20, 500, 500][rng.below(4)], edit model, edit rng, edit typist)

  // Entries after the last day are left out, so they aren't even refused.
  var later_model = copy model, later_typist = copy typist
  later_model.next_day()
  for day in random_days(30, edit later_model, edit rng, edit later_typist) {
    days.push(day.map(line => Written { ..line, faults: [] }))
  }

  lines = interleaved(days, edit rng)
  entries = history.parse(history_of(lines))
  replay = history.replay(rules, entries, model.today)
  expect_agreement(Standing.of(replay.committee), model, typist)

  reasons = Map.of(replay.refused, refused => (refused.line, refused.reason))
  expect replay.refused.size == lines.count(line => not line.faults.is_empty())
  for at, line in lines {
    expect line.faults.is_empty()
      or (reasons.get(at + 1) is some(reason) and line.faults.has(reason))
  }
}
