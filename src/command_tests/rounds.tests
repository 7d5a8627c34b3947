// Ballots, splits, and whom a round waits for.
import json
import server/scenarios { run_command }
import ../fixtures { history_json, rules_json }
import ../rules { Rules }
import ../main { with_rules }
import ./entries { ballots, evidence, join, leave, sightings }
import ./running { changed, example_rules, progress, standing_on, status }

const unnamed_round = "a round was split that day, so the ballot must name its round"

// R1's first round ends 2-2 on this day, with Di's ballot on line 5.
fn even_vote(on: Str) -> Text {
  sightings("R1") + ballots("R1", :accept, "Ann Bo", on) + ballots("R1", :reject, "Cy Di", on)
}

test "a report that can't reach a quorum says so" with scenarios {
  with_rules(rules_json, () => {
    ran = run_command("rules -", input: "{history_json}\n{leave("Cy", on: "2020-05-08")}")
    expect ran.stdout.contains("in round 1 (too few voters for a quorum)\n")
  })
}

test "nothing shows which way a ballot in an open round went" with scenarios {
  against = changed(
    history_json,
    `"R2","member":"Ann","vote":"accept"`,
    `"R2","member":"Ann","vote":"reject"`,
  )
  with_rules(rules_json, () => {
    for command in ["rules -", "rules - --json"] {
      expect run_command(command, input: against) == run_command(command, input: history_json)
    }
  })
}

test "a ballot that's posted twice as a round splits doesn't count in the next" with scenarios {
  entries = even_vote(on: "2026-05-10") + ballots("R1", :reject, "Di", on: "2026-05-10")
  with_rules(example_rules(), () => {
    ran = run_command("rules -", input: entries)
    expect status(ran.stdout, "R1") == "in round 2, waiting for Ann, Bo, Cy, Di"
    expect ran.stderr == "bird-rounds: line 6 doesn't count: {unnamed_round}\n"
    expect ran.exit_code == 1
  })
}

test "after a split, a ballot counts if it names its round or comes on a later day" with scenarios {
  ballot = each(
    ballots("R1", :reject, "Di", on: "2026-05-10", round: 2),
    ballots("R1", :reject, "Di", on: "2026-05-11"),
  )
  with_rules(example_rules(), () => {
    output = standing_on("2026-05-11", even_vote(on: "2026-05-10") + ballot)
    expect status(output, "R1") == "in round 2, waiting for Ann, Bo, Cy"
  })
}

test "evidence on the day of a split doesn't let a ballot leave out its round" with scenarios {
  entries = even_vote(on: "2026-05-10")
    + ballots("R1", :accept, "Ann", on: "2026-05-10", round: 2)
    + evidence("R1", on: "2026-05-10")
    + ballots("R1", :reject, "Di", on: "2026-05-10")
  with_rules(example_rules(), () => {
    ran = run_command("rules -", input: entries)
    expect status(ran.stdout, "R1") == "in round 3, waiting for Ann, Bo, Cy, Di"
    expect ran.stderr == "bird-rounds: line 8 doesn't count: {unnamed_round}\n"
  })
}

test "a split in the last round doesn't make a ballot name its round" with scenarios {
  var one_round = json.decode_strict<Rules>(example_rules())
  one_round.voting.rounds.truncate(1)
  entries = even_vote(on: "2026-05-02")
  reopened =
    entries + evidence("R1", on: "2026-05-02") + ballots("R1", :accept, "Ann", on: "2026-05-02")
  with_rules(json.encode(one_round), () => {
    expect progress(standing_on("2026-05-02", entries)) == ["2-2", "rejected"]
    expect progress(standing_on("2026-05-02", reopened))
      == ["2-2", "in round 2, waiting for Bo, Cy, Di"]
  })
}

test "a round waits for a new member only if they join before the old one leaves" with scenarios {
  entries = sightings("R1") + ballots("R1", :accept, "Ann Bo Cy", on: "2026-05-10")
  joins = join("Eve", on: "2026-05-11")
  leaves = leave("Di", on: "2026-05-11")
  (changes, expected) =
    each((joins + leaves, "in round 1, waiting for Eve"), (leaves + joins, "accepted"))
  with_rules(example_rules(), () => {
    expect status(standing_on("2026-05-11", entries + changes), "R1") == expected
  })
}
