// Posts the entries of random histories again, later on the same day.
import random
import ../committee { Committee }
import ../events { Ballot, Evidence }
import ../standing { Standing }
import ../typing { Typist }
import ./generator { random_event, random_model, rules_of }

// A ballot that counted, and the round that it counted in.
data Cast { ballot: Ballot, round: Int? }

fn Committee.open_round(self, ballot: Ballot) -> Int? { (try @report(ballot.report)).open_round() }

// Evidence asks everyone to vote afresh, so a ballot that follows it isn't taken to be a copy.
test "a ballot that's posted again that day never counts in another round" (seed: u64) {
  var rng = random.new(seed)
  var model = random_model(edit rng)
  var typist = Typist.new(rng.next())
  var committee = Committee.new(rules_of(model, edit typist), model.today)
  var cast_today = List<Cast>()
  for _ in 0..300 {
    if rng.below(20) == 0 {
      model.next_day()
      committee.advance_to(model.today)
      cast_today.clear()
    }

    (event, _) = random_event(edit model, edit rng, edit typist)
    model.close_rounds()
    round = if event is :ballot(ballot) { committee.open_round(ballot) } else { none }
    committee.apply(event) catch _ { continue }
    match event {
      :ballot(ballot) => cast_today.push(Cast { ballot, round })
      :evidence(evidence) =>
        cast_today.retain(cast => not cast.ballot.report.matches(evidence.report))
      else => {}
    }

    for cast in cast_today {
      if committee.open_round(cast.ballot) != cast.round {
        expect committee.apply(:ballot(cast.ballot)) fails _
      }
    }
  }
}

test "evidence that has counted changes nothing if it's posted again that day" (seed: u64) {
  var rng = random.new(seed)
  var model = random_model(edit rng)
  var typist = Typist.new(rng.next())
  var committee = Committee.new(rules_of(model, edit typist), model.today)
  var counted_today = List<Evidence>()
  for _ in 0..300 {
    if rng.below(40) == 0 {
      model.next_day()
      committee.advance_to(model.today)
      counted_today.clear()
    }

    (event, _) = random_event(edit model, edit rng, edit typist)
    model.close_rounds()
    committee.apply(event) catch _ { continue }
    if event is :evidence(evidence) { counted_today.push(evidence) }
    for evidence in counted_today {
      before = Standing.of(committee)
      committee.apply(:evidence(evidence)) catch _ {}
      expect Standing.of(committee) == before
    }
  }
}
