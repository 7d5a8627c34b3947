import ./events { DifferentBird, Evidence, Membership, Recusal, SameBird }
import ./fixtures { ballot, committee_with, date, name, name_list, sighting }
import ./reports { Status, Vote }

fn Committee.vote(edit self, id: Str, members: Str = "Ann Bo Cy", vote: Vote = :accept) {
  for member in members.words() { @apply(ballot(id, member, vote)) }
}

fn Committee.status(self, id: Str) -> Status? { @report(name(id))?.status }
fn Committee.smew_count(self) -> Int { @species[0].bird_count(@today.year, @counting) }

fn evidence(id: Str, observers: Str = "") -> Event {
  :evidence(Evidence { report: name(id), observers: name_list(observers) })
}

test "listed and unheard-of species need review, and common ones don't" {
  committee = committee_with([
    sighting("R1", "Di", "smew"),
    sighting("R2", "Di", "Dodo"),
    sighting("R3", "Di", "ROBIN"),
  ])
  expect committee.status("R1") == :voting and committee.status("R2") == :voting
  expect committee.status("R3") == :unreviewed
  expect committee.species.size == 4
}

test "what makes no sense is refused, and changes nothing" {
  before = committee_with([sighting("R1", "Ann")])
  var committee = copy before
  expect committee.apply(sighting("r1", "Di", "Dodo")) fails :id_taken
  expect committee.apply(sighting("R2", "Di", "Dodo", "2020-05-02")) fails :seen_in_future
  expect committee.apply(ballot("R2", "Bo")) fails :unknown_report
  expect committee.apply(ballot("R1", "Di")) fails :not_a_member
  expect committee.apply(ballot("R1", "ANN")) fails :own_sighting
  expect committee.advance_to(date("2020-04-30")) fails :day_has_passed
  expect committee == before
}

test "a recusal by the last member who owes a vote closes the round" {
  var committee = committee_with([sighting("R1", "Di")])
  committee.vote("R1", "Ann Bo")
  committee.apply(:recusal(Recusal { report: name("R1"), member: name("Cy") }))
  expect committee.status("R1") == :accepted
}

test "evidence reopens a report even after its species has left the list" {
  var committee = committee_with([sighting("R1", "Di"), sighting("R2", "Di")])
  committee.vote("R1")
  committee.vote("R2")
  committee.advance_to(date("2020-06-01"))
  committee.apply(sighting("R3", "Di", seen: "2020-06-01"))
  expect committee.smew_count() == 3
  committee.apply(evidence("R1"))
  committee.apply(evidence("R3"))
  expect committee.status("R1") == :voting and committee.status("R3") == :unreviewed
  expect committee.smew_count() == 2
}

fn same_bird(ids: Str) -> Event { :same_bird(SameBird { reports: name_list(ids) }) }

test "a crowd's reports of one bird don't take its species off the list" {
  var committee =
    committee_with([sighting("R1", "Di"), sighting("R2", "Ed"), sighting("R3", "Flo")])
  committee.apply(same_bird("R1 R2 R3"))
  for id in ["R1", "R2", "R3"] { committee.vote(id) }
  committee.advance_to(date("2020-06-01"))
  expect committee.smew_count() == 1 and committee.species[0].listing.changes.is_empty()

  committee.apply(:different_bird(DifferentBird { report: name("R2") }))
  committee.advance_to(date("2020-06-02"))
  expect not committee.species[0].listing.is_listed_on(committee.today)
}

test "a ruling withdraws an open ballot on another report of one's own bird" {
  var committee = committee_with([sighting("R1", "Ann"), sighting("R2", "Di")])
  committee.vote("R2", "Ann", :reject)
  committee.apply(same_bird("R1 R2"))
  expect committee.vote("R2", "Ann") fails :own_sighting
  committee.vote("R2", "Bo Cy")
  expect committee.status("R2") == :accepted and committee.status("R1") == :voting
}

test "a verdict from before the ruling stands" {
  var committee = committee_with([sighting("R1", "Ann"), sighting("R2", "Di")])
  committee.vote("R2")
  committee.apply(same_bird("R1 R2"))
  expect committee.status("R2") == :accepted
}

test "a ruling is refused whole if any of its reports doesn't fit" {
  before =
    committee_with([sighting("R1", "Di"), sighting("R2", "Di"), sighting("R3", "Di", "Hoopoe")])
  var committee = copy before
  expect committee.apply(same_bird("R1 R2 R3")) fails :different_species
  expect committee.apply(same_bird("R1 R2 R4")) fails :unknown_report
  expect committee == before
}

fn join(member: Str) -> Event { :join(Membership { member: name(member) }) }
fn leave(member: Str) -> Event { :leave(Membership { member: name(member) }) }

test "a new member makes up a quorum, unless they saw the bird too" {
  var committee = committee_with([sighting("R1", "Ann Bo Di"), ballot("R1", "Cy"), join("Di")])
  expect committee.vote("R1", "Di") fails :own_sighting
  expect committee.apply(join("di")) fails :already_a_member
  committee.apply(join("Ed"))
  committee.vote("R1", "Ed")
  expect committee.status("R1") == :accepted
}

test "a round doesn't wait for a member who has left" {
  var committee = committee_with([sighting("R1", "Di")])
  committee.vote("R1", "Ann Bo")
  committee.apply(leave("Cy"))
  expect committee.status("R1") == :accepted
  expect committee.apply(leave("Cy")) fails :not_a_member
}

fn reserve(person: Str) -> Event { :reserve(Membership { member: name(person) }) }

test "a reserve goes last on the list, and comes off it by leaving or joining" {
  var committee = committee_with([reserve("Flo"), reserve("Gus"), reserve("Hal"), leave("FLO")])
  committee.apply(reserve("Flo"))
  expect committee.sitting.reserves == name_list("Gus Hal Flo")
  expect committee.apply(reserve("ANN")) fails :already_a_member
  expect committee.apply(reserve("gus")) fails :already_a_reserve
  committee.apply(join("HAL"))
  expect committee.sitting.members == name_list("Ann Bo Cy Hal")
  expect committee.sitting.reserves == name_list("Gus Flo")
}

test "a reserve may stand aside from a report that hasn't called them" {
  var committee = committee_with([reserve("Flo"), sighting("R1", "Di")])
  committee.apply(:recusal(Recusal { report: name("R1"), member: name("Flo") }))
  committee.apply(join("Flo"))
  expect committee.vote("R1", "Flo") fails :recused
}
