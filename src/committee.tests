import ./events { Evidence, Recusal }
import ./fixtures { ballot, date, name, name_list, sample_rules, sighting }
import ./reports { Status, Vote }

fn committee_with(events: [Event]) -> Committee {
  var committee = Committee.new(sample_rules(), date("2020-05-01"))
  for event in events { committee.apply(event) }
  committee
}

fn Committee.vote(edit self, id: Str, members: Str = "Ann Bo Cy", vote: Vote = :accept) {
  for member in members.words() { @apply(ballot(id, member, vote)) }
}

fn Committee.status(self, id: Str) -> Status? { @report(name(id))?.status }
fn Committee.smew_count(self) -> Int { @species[0].bird_count(@today.year, @counting) }

fn evidence(id: Str, observers: Str = "") -> Event {
  :evidence(Evidence { report: name(id), observers: name_list(observers) })
}

test "listed and unheard-of species need review, and common ones don't" {
  committee = committee_with([
    sighting("R1", "Di", "smew"),
    sighting("R2", "Di", "Dodo"),
    sighting("R3", "Di", "ROBIN"),
  ])
  expect committee.status("R1") == :voting and committee.status("R2") == :voting
  expect committee.status("R3") == :unreviewed
  expect committee.species.size == 4
}

test "what makes no sense is refused, and changes nothing" {
  before = committee_with([sighting("R1", "Ann")])
  var committee = copy before
  expect committee.apply(sighting("r1", "Di", "Dodo")) fails :id_taken
  expect committee.apply(sighting("R2", "Di", "Dodo", "2020-05-02")) fails :seen_in_future
  expect committee.apply(ballot("R2", "Bo")) fails :unknown_report
  expect committee.apply(ballot("R1", "Di")) fails :not_a_member
  expect committee.apply(ballot("R1", "ANN")) fails :own_sighting
  expect committee.advance_to(date("2020-04-30")) fails :day_has_passed
  expect committee == before
}

test "a recusal by the last member who owes a vote closes the round" {
  var committee = committee_with([sighting("R1", "Di")])
  committee.vote("R1", "Ann Bo")
  committee.apply(:recusal(Recusal { report: name("R1"), member: name("Cy") }))
  expect committee.status("R1") == :accepted
}

test "evidence reopens a report even after its species has left the list" {
  var committee = committee_with([sighting("R1", "Di"), sighting("R2", "Di")])
  committee.vote("R1")
  committee.vote("R2")
  committee.advance_to(date("2020-06-01"))
  committee.apply(sighting("R3", "Di", seen: "2020-06-01"))
  expect committee.smew_count() == 3
  committee.apply(evidence("R1"))
  committee.apply(evidence("R3"))
  expect committee.status("R1") == :voting and committee.status("R3") == :unreviewed
  expect committee.smew_count() == 2
}
