// Species leaving the review list, and returning to it.
import server/scenarios { run_command }
import ../main { with_rules }
import ./entries { ballots, everyone, evidence, same_bird, sightings }
import ./running { changed, example_rules, expect_hoopoe, standing_on, status }

test "the JSON gives the change that tomorrow will bring" with scenarios {
  entries = sightings("R1 R2") + ballots("R1 R2", :accept, everyone, on: "2026-05-02")
  with_rules(example_rules(), () => {
    ran = run_command("rules - --json", input: entries)
    expect ran.exit_code == 0
      and ran.stdout.contains(
        `{"name":"Hoopoe","birds":2,"is_listed":true,"changes":[],`
          + `"coming_change":{"from":"2026-05-03","is_listed":false,"birds":2}}`
      )
  })
}

test "age alone brings a species back, unless restore_below is 0" with scenarios {
  entries = sightings("R1 R2") + ballots("R1 R2", :accept, everyone, on: "2026-05-02")
  with_rules(example_rules(), () => {
    changes = "left 2026-05-03, returned 2031-01-01"
    expect_hoopoe(standing_on("2040-01-01", entries), "On the review list", 0, changes)
  })

  with_rules(changed(example_rules(), `"restore_below": 1`, `"restore_below": 0`), () => {
    expect_hoopoe(standing_on("2040-01-01", entries), "No longer reviewed", 0, "left 2026-05-03")
  })
}

test "a late ruling that two reports are one bird undoes a removal" with scenarios {
  rules = changed(example_rules(), `"restore_below": 1`, "\"restore_below\": {each(1, 0)}")
  entries = sightings("R1 R2")
    + ballots("R1 R2", :accept, everyone, on: "2026-05-10")
    + same_bird("R1 R2", on: "2026-05-11")
    + sightings("R3", seen: "2026-06-01", on: "2026-06-01")
  with_rules(rules, () => {
    may = standing_on("2026-05-11", entries)
    expect_hoopoe(may, "No longer reviewed", 1, "left 2026-05-11, returns 2026-05-12")
    june = standing_on("2026-06-01", entries)
    expect_hoopoe(june, "On the review list", 1, "left 2026-05-11, returned 2026-05-12")
    expect status(june, "R3") == "in round 1, waiting for Ann, Bo, Cy, Di"
  })
}

test "a day off the list stays so when the removal is undone" with scenarios {
  entries = sightings("R1 R2")
    + ballots("R1 R2", :accept, everyone, on: "2026-05-10")
    + same_bird("R1 R2", on: "2026-05-11")
    + sightings("R3", seen: "2026-05-11", on: "2026-06-01")
  with_rules(example_rules(), () => {
    june = standing_on("2026-06-01", entries)
    expect status(june, "R3") == "unreviewed"
    changes = "left 2026-05-11, returned 2026-05-12, leaves 2026-06-02"
    expect_hoopoe(june, "On the review list", 2, changes)
  })
}

test "an unreviewed bird upholds a removal, unless the rules say not" with scenarios {
  entries = sightings("R1 R2")
    + ballots("R1 R2", :accept, everyone, on: "2026-05-10")
    + sightings("R3", seen: "2026-05-20", on: "2026-05-20")
    + same_bird("R1 R2", on: "2026-06-01")
  with_rules(example_rules(), () => {
    counted = standing_on("2026-06-02", entries)
    expect status(counted, "R3") == "unreviewed"
    expect_hoopoe(counted, "No longer reviewed", 2, "left 2026-05-11")
  })

  with_rules(
    changed(example_rules(), `"years": 5`, `"years": 5, "counts_unreviewed": false`),
    () => {
      uncounted = standing_on("2026-06-02", entries)
      expect_hoopoe(uncounted, "On the review list", 1, "left 2026-05-11, returned 2026-06-02")
    },
  )
}

test "evidence undoes a removal until the report is accepted again" with scenarios {
  entries = sightings("R1 R2")
    + ballots("R1 R2", :accept, everyone, on: "2026-05-10")
    + evidence("R2", on: "2026-06-01")
    + ballots("R2", :accept, everyone, on: "2026-06-10")
  with_rules(example_rules(), () => {
    changes = "left 2026-05-11, returned 2026-06-02, left 2026-06-11"
    expect_hoopoe(standing_on("2026-06-11", entries), "No longer reviewed", 2, changes)
  })
}

test "a bird that grows old upholds a removal, until evidence reopens it" with scenarios {
  entries = sightings("R1", seen: "2022-05-01")
    + sightings("R2")
    + ballots("R1 R2", :accept, everyone, on: "2026-05-10")
  reopened = entries + evidence("R1", on: "2028-03-01")
  with_rules(example_rules(), () => {
    expect_hoopoe(standing_on("2028-03-02", entries), "No longer reviewed", 1, "left 2026-05-11")
    changes = "left 2026-05-11, returned 2028-03-02"
    expect_hoopoe(standing_on("2028-03-02", reopened), "On the review list", 1, changes)
    expect standing_on("2028-03-02", reopened, "--json")
      .contains(`{"from":"2028-03-02","is_listed":true,"birds":1}`)
  })
}
