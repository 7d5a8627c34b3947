// Posts the entries of random histories again, later on the same day.
import random
import ../committee { Committee }
import ../events { Ballot, Event }
import ../standing { Standing }
import ../typing { Typist }
import ./generator { random_event, random_model, rules_of }

// An event that counted. If it's a ballot, `round` is the one that it counted in.
data Counted { event: Event, round: Int? }

fn Committee.open_round(self, ballot: Ballot) -> Int? { (try @report(ballot.report)).open_round() }

// Gives a committee 300 random events. After each that counts, `post_again` gets the committee, and
// all that have counted that day.
fn with_random_days(seed: u64, events_per_day: Int, post_again: fn(edit Committee, [Counted])) {
  var rng = random.new(seed)
  var model = random_model(edit rng)
  var typist = Typist.new(rng.next())
  var committee = Committee.new(rules_of(model, edit typist), model.today)
  var counted_today = List<Counted>()
  for _ in 0..300 {
    if rng.below(events_per_day) == 0 {
      model.next_day()
      committee.advance_to(model.today)
      counted_today.clear()
    }

    (event, _) = random_event(edit model, edit rng, edit typist)
    model.close_rounds()
    round = if event is :ballot(ballot) { committee.open_round(ballot) } else { none }
    committee.apply(event) catch _ { continue }
    counted_today.push(Counted { event, round })
    post_again(edit committee, counted_today)
  }
}

// Evidence asks everyone to vote afresh, so a ballot that follows it isn't taken to be a copy.
test "a ballot that's posted again that day never counts in another round" (seed: u64) {
  with_random_days(seed, events_per_day: 20, (edit committee, counted_today) => {
    for at, counted in counted_today {
      :ballot(ballot) = counted.event else continue
      has_had_evidence = counted_today[at + 1..].any(later => {
        later.event is :evidence(evidence) and evidence.report.matches(ballot.report)
      })

      if not has_had_evidence and committee.open_round(ballot) != counted.round {
        expect committee.apply(counted.event) fails _
      }
    }
  })
}

test "evidence that has counted changes nothing if it's posted again that day" (seed: u64) {
  with_random_days(seed, events_per_day: 40, (edit committee, counted_today) => {
    for counted in counted_today {
      if counted.event is not :evidence(_) { continue }
      before = Standing.of(committee)
      committee.apply(counted.event) catch _ {}
      expect Standing.of(committee) == before
    }
  })
}
