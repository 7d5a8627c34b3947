// Rulings on which reports are of one bird.
import server/scenarios { run_command }
import ../main { with_rules }
import ./entries { ballots, different_bird, everyone, same_bird, sightings }
import ./running { example_rules, expect_hoopoe, refusals, row, standing_on }

test "a ruling that names a report twice is refused, and groups nothing" with scenarios {
  entries = sightings("R1 R2")
    + same_bird(each("R1 r1", "R1 R2 R2", "R9 R1 R9"), on: "2026-05-01")
    + ballots("R1 R2", :accept, everyone, on: "2026-05-02")
  with_rules(example_rules(), () => {
    expect refusals(entries) == "line 3 doesn't count: that ruling names a report twice\n"
    output = run_command("rules -", input: entries).stdout
    expect_hoopoe(output, "On the review list", 2, "leaves 2026-05-03")
  })
}

test "a ruling on reports that are already one bird counts" with scenarios {
  entries = sightings("R1 R2")
    + same_bird("R1 R2", on: "2026-05-01").repeat(2)
    + ballots("R1 R2", :accept, everyone, on: "2026-05-02")
  with_rules(example_rules(), () => {
    expect row(standing_on("2026-05-02", entries), "On the review list", "Hoopoe")
      == ["Hoopoe", "1"]
  })
}

test "a ruling that takes a report out of its group can be posted twice" with scenarios {
  entries = sightings("R1 R2 R3")
    + same_bird("R1 R2 R3", on: "2026-05-01")
    + different_bird("R1", on: "2026-05-02").repeat(2)
  with_rules(example_rules(), () => {
    output = standing_on("2026-05-02", entries)
    birds = ["R1", "R2", "R3"].map(id => (try row(output, "Reports", id)).get(3))
    expect birds == ["R1", "R2", "R2"]
  })
}
