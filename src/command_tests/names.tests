// Names that are typed in different ways.
import server/scenarios { CommandResult, run_command }
import ../fixtures { history_json }
import ../main { with_rules }
import ./entries { ballots, everyone, same_bird, sightings }
import ./running { changed, example_rules, failure, progress, refusals, row, standing_on }

// These rules have the plain apostrophe and hyphen.
const marked_rules = `
  {
    "members": ["Ann", "Bo", "O'Neil"],
    "voting": {"quorum": 2, "rounds": [{"accept_percent": 100, "reject_percent": 50}]},
    "review_list": ["Ross's Gull", "Black-winged Stilt"],
    "common_species": ["Cetti's Warbler"],
    "counting": {"years": 5, "remove_at": 2, "restore_below": 1}
  }
  `

// Runs the command on these entries. `expected` is all that it prints but its first and last lines.
fn expect_summary(entries: Str, expected: Str, refusal: Str? = none) {
  expect run_command("rules -", input: entries) == CommandResult {
    exit_code: if refusal is none { 0 } else { 1 },
    stdout: "Standing at the end of 2026-05-01\n\n{expected}\n\nNo longer reviewed: none\n",
    stderr: refusal.map(text => "bird-rounds: {text}\n") else "",
  }
}

test "a phone's apostrophe doesn't let a member vote on their own sighting" with scenarios {
  entries = sightings("R1", "Ross's Gull", observers: "O\u{2019}Neil")
    + ballots("R1", :accept, "O'Neil Ann Bo", on: "2026-05-01")
  expected = """
    Reports:
    ID  SPECIES      SEEN        BIRD  ROUNDS  STATUS
    R1  Ross's Gull  2026-05-01  R1    2-0     accepted

    Votes owed: none

    On the review list:
    SPECIES             RECENT BIRDS  CHANGES
    Ross's Gull         1
    Black-winged Stilt  0
    """
  with_rules(marked_rules, () => {
    expect_summary(entries, expected, "line 2 doesn't count: nobody votes on their own sighting")
  })
}

test "reports whose species differ in an apostrophe can be one bird" with scenarios {
  reports = sightings("R1", "Ross's Gull") + sightings("R2", "Ross\u{2019}s Gull")
  ruling = same_bird("R1 R2", on: "2026-05-01")
  votes = ballots("R1 R2", :accept, "O'Neil Ann Bo", on: "2026-05-01")
  expected = """
    Reports:
    ID  SPECIES      SEEN        BIRD  ROUNDS  STATUS
    R1  Ross's Gull  2026-05-01  R1    3-0     accepted
    R2  Ross's Gull  2026-05-01  R1    3-0     accepted

    Votes owed: none

    On the review list:
    SPECIES             RECENT BIRDS  CHANGES
    Ross's Gull         1
    Black-winged Stilt  0
    """
  with_rules(marked_rules, () => expect_summary(reports + ruling + votes, expected))
}

test "a pasted dash doesn't split a species' count" with scenarios {
  reports = sightings("R1", "Black-winged Stilt") + sightings("R2", "BLACK\u{2013}WINGED STILT")
  votes = ballots("R1 R2", :accept, "O'Neil Ann Bo", on: "2026-05-01")
  expected = """
    Reports:
    ID  SPECIES             SEEN        BIRD  ROUNDS  STATUS
    R1  Black-winged Stilt  2026-05-01  R1    3-0     accepted
    R2  Black-winged Stilt  2026-05-01  R2    3-0     accepted

    Votes owed: none

    On the review list:
    SPECIES             RECENT BIRDS  CHANGES
    Ross's Gull         0
    Black-winged Stilt  2             leaves 2026-05-02
    """
  with_rules(marked_rules, () => expect_summary(reports + votes, expected))
}

test "a common species needs no review, whatever its apostrophe" with scenarios {
  expected = """
    Reports:
    ID  SPECIES          SEEN        BIRD  ROUNDS  STATUS
    R1  Cetti's Warbler  2026-05-01  R1            unreviewed

    Votes owed: none

    On the review list:
    SPECIES             RECENT BIRDS  CHANGES
    Ross's Gull         0
    Black-winged Stilt  0
    """
  with_rules(marked_rules, () => expect_summary(sightings("R1", "Cetti\u{2bc}s Warbler"), expected))
}

test "a report's id is the same, whatever its hyphen" with scenarios {
  entries = sightings("2026-01", "Ross's Gull")
    + ballots("2026\u{2011}01", :accept, "Ann", on: "2026-05-01")
    + sightings("2026\u{2212}01", "Ross's Gull")
  expected = """
    Reports:
    ID       SPECIES      SEEN        BIRD     ROUNDS  STATUS
    2026-01  Ross's Gull  2026-05-01  2026-01          in round 1, waiting for Bo, O'Neil

    Votes owed:
    MEMBER  REPORTS
    Bo      2026-01
    O'Neil  2026-01

    On the review list:
    SPECIES             RECENT BIRDS  CHANGES
    Ross's Gull         0
    Black-winged Stilt  0
    """
  with_rules(marked_rules, () => {
    expect_summary(entries, expected, "line 3 doesn't count: another report has that id")
  })
}

test "a new species keeps its first spelling, and one without its mark is another" with scenarios {
  entries = sightings("R1", "Pallas\u{2019}s Warbler")
    + sightings("R2", "Pallas's Warbler")
    + sightings("R3", "Rosss Gull")
    + sightings("R4", "Black winged Stilt")
  expected = """
    Reports:
    ID  SPECIES             SEEN        BIRD  ROUNDS  STATUS
    R1  Pallas’s Warbler    2026-05-01  R1            in round 1, waiting for Ann, Bo, O'Neil
    R2  Pallas’s Warbler    2026-05-01  R2            in round 1, waiting for Ann, Bo, O'Neil
    R3  Rosss Gull          2026-05-01  R3            in round 1, waiting for Ann, Bo, O'Neil
    R4  Black winged Stilt  2026-05-01  R4            in round 1, waiting for Ann, Bo, O'Neil

    Votes owed:
    MEMBER  REPORTS
    Ann     R1, R2, R3, R4
    Bo      R1, R2, R3, R4
    O'Neil  R1, R2, R3, R4

    On the review list:
    SPECIES             RECENT BIRDS  CHANGES
    Ross's Gull         0
    Black-winged Stilt  0
    Pallas’s Warbler    0
    Rosss Gull          0
    Black winged Stilt  0
    """
  with_rules(marked_rules, () => expect_summary(entries, expected))
}

test "rules that spell one name with two marks name it twice" with scenarios {
  (from, to, kind) = each(
    (`"O'Neil"`, "\"O'Neil\", \"O\u{b4}Neil\"", "member"),
    ("Cetti's Warbler", "Ross\u{2019}s Gull", "species"),
    ("Cetti's Warbler", "Black\u{2010}winged Stilt", "species"),
  )
  with_rules(changed(marked_rules, from, to), history_json, () => {
    expect run_command("rules history") == failure("rules: a {kind} is named twice")
  })
}

test "a Turkish i in another case doesn't let a member vote on their own sighting" with scenarios {
  (member, observer) = each(("Yılmaz", "YILMAZ"), ("İpek", "ipek"), ("Ali", "ALİ"))
  entries = sightings("R1", "Ross's Gull", observers: observer)
    + ballots("R1", :accept, "{member} Ann Bo", on: "2026-05-01")
  with_rules(changed(marked_rules, "O'Neil", member), () => {
    ran = run_command("rules -", input: entries)
    expect ran.stderr == "bird-rounds: line 2 doesn't count: nobody votes on their own sighting\n"
    expect ran.exit_code == 1
    expect ran.stdout.contains("R1    2-0     accepted\n")
  })
}

test "a character that shows as nothing doesn't let a member vote on their own sighting"
    with scenarios {
  unseen = each("\u{fffc}\u{fff9}\u{fffa}\u{fffb}\u{1d159}\u{2800}".char_list())
  entries =
    sightings("R1", observers: "Ann{unseen}") + ballots("R1", :accept, everyone, on: "2026-05-02")
  with_rules(example_rules(), () => {
    ran = run_command("rules -", input: entries)
    expect progress(ran.stdout) == ["3-0", "accepted"]
    expect refusals(entries) == "line 2 doesn't count: nobody votes on their own sighting\n"
  })
}

test "such characters make no other report or species, and aren't shown" with scenarios {
  entries = sightings("R\u{fffc}1", "Little\u{2800}Egret")
    + ballots("R1", :accept, everyone, on: "2026-05-02")
  with_rules(example_rules(), () => {
    output = standing_on("2026-05-02", entries)
    expect row(output, "Reports", "R1")
      == ["R1", "Little Egret", "2026-05-01", "R1", "4-0", "accepted"]
    expect row(output, "On the review list", "Little Egret") == ["Little Egret", "1"]
  })
}

test "a name of nothing but such characters can't be read" with scenarios {
  with_rules(example_rules(), () => {
    expect run_command("rules -", input: sightings("R1", observers: "\u{2800}\u{fffc}")) == failure(
      `line 1: "observers[0]": must be a name that isn't blank and has no control characters`
    )
  })
}

test "such characters make no other name in the rules either" with scenarios {
  entries = sightings("R1", observers: "Ann") + ballots("R1", :accept, everyone, on: "2026-05-02")
  with_rules(changed(example_rules(), `"Ann"`, "\"\u{2800}A\u{1d159}nn\""), () => {
    expect refusals(entries) == "line 2 doesn't count: nobody votes on their own sighting\n"
  })

  with_rules(changed(example_rules(), `"Di"`, "\"Ann\u{fff9}\""), () => {
    expect run_command("rules -", input: entries) == failure("rules: a member is named twice")
  })
}
