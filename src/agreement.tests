// Runs the library and the model side by side, on random rules and long random histories. The model
// knows everything by number, while the library gets each name typed afresh whenever it comes up.
import random { Rng }
import ./committee { Committee }
import ./events { Ballot, DifferentBird, Event, Evidence, Membership, Recusal, SameBird, Sighting }
import ./fixtures { date }
import ./model { Model }
import ./rules { Counting, Rules, Thresholds, Voting }
import ./standing { Standing }
import ./typing { Typist }

const people = 6

fn person(number: Int) -> Text { "Jo-Ann O'P{number}" }
fn species_name(number: Int) -> Text { "Ross's Red-S{number}" }
fn report_id(number: Int) -> Text { "R'20-{number}" }

fn random_model(edit rng: Rng) -> Model {
  var percents = List<(Int, Int)>()
  for _ in 0..=rng.below(3) {
    percents.push([(100, 100), (75, 50), (51, 51), (50, 67)][rng.below(4)])
  }

  remove_at = 1 + rng.below(3)
  Model {
    quorum: 1 + rng.below(3),
    percents,
    years: 1 + rng.below(3),
    remove_at,
    restore_below: rng.below(remove_at + 1),
    counts_unreviewed: rng.below(2) == 0,
    members: [0, 1, 2, 3],
    today: date("2019-12-28"),
  }
}

fn rules_of(model: Model, edit typist: Typist) -> Rules {
  rounds = model.percents.map(((accept_percent, reject_percent)) => {
    Thresholds { accept_percent, reject_percent }
  })

  Rules {
    members: model.members.map(who => typist.introduce(person(who))),
    voting: Voting { quorum: model.quorum, rounds },
    review_list: [0, 1].map(species => typist.introduce(species_name(species))),
    common_species: [typist.introduce(species_name(2))],
    counting: Counting {
      years: model.years,
      remove_at: model.remove_at,
      restore_below: model.restore_below,
      counts_unreviewed: model.counts_unreviewed,
    },
  }
}

// Makes up an event and gives it to the model. Returns it, and whether the model counted it.
fn random_event(edit model: Model, edit rng: Rng, edit typist: Typist) -> (Event, Bool) {
  who = rng.below(people)
  if model.reports.is_empty() or rng.below(16) == 0 {
    species = [0, 0, 0, 1, 2][rng.below(5)]
    seen = model.today.plus_days([0, 0, -1, -2, -300][rng.below(5)]) else panic("it's after 2018")
    model.sighting(species, seen, who)
    sighting = Sighting {
      report: typist.introduce(report_id(model.reports.size - 1)),
      species: typist.mention(species_name(species)),
      seen,
      observers: [typist.mention(person(who))],
    }

    return (:sighting(sighting), true)
  }

  id = rng.below(model.reports.size)
  report = typist.mention(report_id(id))
  match rng.below(30) {
    0 => (:recusal(Recusal { report, member: typist.mention(person(who)) }), model.recusal(id, who))
    1 => {
      model.evidence(id, who)
      (:evidence(Evidence { report, observers: [typist.mention(person(who))] }), true)
    }
    2 | 3 => {
      other = rng.below(model.reports.size)
      ruling = SameBird { reports: [report, typist.mention(report_id(other))] }
      (:same_bird(ruling), model.same_bird(id, other))
    }
    4 => {
      model.different_bird(id)
      (:different_bird(DifferentBird { report }), true)
    }
    5 if model.members.has(who) => {
      model.members.retain(member => member != who)
      (:leave(Membership { member: typist.mention(person(who)) }), true)
    }
    5 | 6 if not model.members.has(who) => {
      model.members.push(who)
      (:join(Membership { member: typist.introduce(person(who)) }), true)
    }
    else => {
      // Most ballots come from somebody who owes one, or few rounds would ever close.
      voter = if rng.below(4) == 0 { who } else { model.owing(id).first() else who }
      is_for = rng.below(5) > 0
      member = typist.mention(person(voter))
      ballot = Ballot { report, member, vote: if is_for { :accept } else { :reject } }
      (:ballot(ballot), model.ballot(id, voter, is_for))
    }
  }
}

fn expect_agreement(standing: Standing, model: Model, typist: Typist) {
  expect standing.reports.size == model.reports.size
  for id, report in standing.reports {
    expected = model.reports[id]
    expect report.id == typist.as_introduced(report_id(id))
    expect report.species == typist.as_introduced(species_name(expected.species))
    expect report.status == expected.status
    expect report.past_rounds.map(round => round.ending) == expected.endings
    first_of_bird = expected.same_as.keys().min()
    expect report.bird == first_of_bird.map(first => typist.as_introduced(report_id(first)))
    expect (report.open_round is not none) == (expected.status == :voting)
    if report.open_round is some(round) {
      expect round.owed_by == model.owing(id).map(who => typist.as_introduced(person(who)))
      expect round.ballots == expected.votes.size
      expect round.lacks_quorum == (model.voters(id).size < model.quorum)
    }
  }

  for species in 0..2 {
    expect standing.species[species].birds == model.birds(species)
    expect standing.species[species].is_listed == model.is_listed(species, model.today)
  }
}

test "the library agrees with the model after every step" (seed: u64) {
  var rng = random.new(seed)
  var model = random_model(edit rng)
  var typist = Typist.new(rng.next())
  var committee = Committee.new(rules_of(model, edit typist), model.today)

  // Some runs are quiet, since on a busy day one event can hide what another forgot to do.
  steps_per_day = [2, 2, 10][rng.below(3)]
  for _ in 0..500 {
    if rng.below(steps_per_day) == 0 {
      days = if rng.below(40) < steps_per_day { [2, 30, 200, 800][rng.below(4)] } else { 1 }
      for _ in 0..days { model.next_day() }
      committee.advance_to(model.today)
    } else {
      (event, counts) = random_event(edit model, edit rng, edit typist)
      model.close_rounds()
      if counts {
        committee.apply(event)
      } else {
        before = copy committee
        expect committee.apply(event) fails _
        expect committee == before
      }
    }

    expect_agreement(Standing.of(committee), model, typist)
  }
}
