// The sample rules count three years. A species leaves the list at two birds, and returns at none.
import ./fixtures { date, name, name_list, sample_rules }

fn sitting() -> Sitting {
  Sitting { members: sample_rules().members, voting: sample_rules().voting }
}

fn new_smew() -> Species { Species.new(name("Smew"), false, date("2020-05-01")) }
fn Species.go_to(edit self, day: Str) { @advance_to(date(day), sitting(), sample_rules().counting) }

fn Species.report(edit self, seen: Str, observers: Str = "Di") -> Int {
  @add_report(name("R{@reports.size}"), date(seen), name_list(observers))
}

fn Species.accept(edit self, at: Int, members: Str = "Ann Bo Cy") {
  for member in name_list(members) { @cast(at, member, :accept, none, sitting()) }
}

fn smew_with_two_birds() -> Species {
  var smew = new_smew()
  for seen in ["2019-12-31", "2020-01-01"] {
    at = smew.report(seen)
    smew.accept(at)
  }

  smew
}

test "a species leaves the list on the day after enough birds are accepted" {
  var smew = smew_with_two_birds()
  smew.go_to("2020-05-01")
  expect smew.listing.changes.is_empty()
  smew.go_to("2020-09-01")
  expect smew.listing.changes == [Change { from: date("2020-05-02"), is_listed: false, birds: 2 }]
}

test "it stays on if one of those birds is too old by the day after" {
  (day, leaves) = each(("2021-12-30", true), ("2021-12-31", false))
  var smew = new_smew()
  smew.go_to(day)
  for seen in ["2019-06-01", "2021-06-01"] {
    at = smew.report(seen)
    smew.accept(at)
  }

  expect smew.bird_count(2021, sample_rules().counting) == 2
  smew.go_to("2022-01-01")
  expect smew.is_listed() == not leaves
}

test "it returns when its last bird is too old, however long nothing is heard of it" {
  var smew = smew_with_two_birds()
  smew.go_to(each("2023-01-01", "9999-12-31"))
  expect smew.listing.changes[1..]
    == [Change { from: date("2023-01-01"), is_listed: true, birds: 0 }]
}

test "a late report goes by the list on the day of its sighting" {
  var smew = smew_with_two_birds()
  smew.go_to("2024-01-01")
  for seen in ["1950-01-01", "2020-05-01", "2020-05-02", "2022-12-31", "2023-01-01"] {
    _ = smew.report(seen)
  }

  expect smew.reports[2..].map(report => report.status)
    == [:voting, :voting, :unreviewed, :unreviewed, :voting]
}

test "an unreviewed report counts, unless the rules say not" {
  var smew = smew_with_two_birds()
  smew.go_to("2020-06-01")
  _ = smew.report("2020-06-01")
  counting = sample_rules().counting
  expect smew.bird_count(2020, counting) == 3
  expect smew.bird_count(2020, Counting { ..counting, counts_unreviewed: false }) == 2
}

test "a late report that needs no review can take a species off the list again" {
  var smew = smew_with_two_birds()
  smew.go_to("2023-06-01")
  for _ in 0..2 { _ = smew.report("2022-06-01") }
  smew.go_to("2023-06-02")
  expect not smew.is_listed()
}

test "a removal goes by the years that counted when the species last left" {
  var smew = smew_with_two_birds()
  smew.go_to("2023-12-31")
  for seen in ["2023-06-01", "2023-07-01"] {
    at = smew.report(seen)
    smew.accept(at)
  }

  // It leaves again as 2024 begins, when 2022 is the first year that counts.
  smew.go_to("2024-06-01")
  (seen, returns) = each(("2021-12-31", true), ("2022-01-01", false))
  _ = smew.report(seen)
  smew.merge([2, 3], sitting())
  smew.go_to("2024-06-02")
  expect smew.is_listed() == returns
}

test "a common species never comes onto the list" {
  var robin = Species.new(name("Robin"), true, date("2020-05-01"))
  robin.go_to("2030-01-01")
  expect not robin.listing.is_listed_on(robin.today)
}
