// Lays out a standing for people to read.
import unicode
import ./names { Name }
import ./reports { Round }
import ./standing { OpenRound, ReportStanding, SpeciesStanding, Standing, VotesOwed }

pub fn text(standing: Standing) -> Text {
  sections = [
    "Standing at the end of {standing.day}\n",
    reports_section(standing.reports),
    votes_section(standing.votes_owed, standing.reports),
    species_section("On the review list", standing.species.filter(each => each.is_listed)),
    species_section("No longer reviewed", standing.species.filter(each => not each.is_listed)),
  ]
  sections.join("\n")
}

fn section(title: Str, take headings: List<Text>, take rows: List<List<Text>>) -> Text {
  if rows.is_empty() { return "{title}: none\n" }
  rows.insert(0, headings)
  "{title}:\n{unicode.format_table(rows, [])}"
}

fn with_commas(names: [Name]) -> Text { names.map(name => name.spelling).join(", ") }

fn reports_section(reports: [ReportStanding]) -> Text {
  section("Reports", ["ID", "SPECIES", "SEEN", "BIRD", "ROUNDS", "STATUS"], reports.map(report_row))
}

fn report_row(report: ReportStanding) -> List<Text> {
  rounds = report.past_rounds.map(round_text).join(", ")
  status = report.open_round.map(open_round_text) else "{report.status.name}"
  ["{report.id}", "{report.species}", "{report.seen}", "{report.bird}", rounds, status]
}

fn round_text(round: Round) -> Text {
  tally = round.tally else return "set aside"
  missed = round.missed_by.map(members => " (missed by {with_commas(members)})") else ""
  "{tally.accepts}-{tally.rejects}{missed}"
}

fn open_round_text(round: OpenRound) -> Text {
  var status = "in round {round.number}"
  if round.due is some(due) {
    status += if round.is_overdue == true { ", was due {due}" } else { ", due {due}" }
  }

  if not round.owed_by.is_empty() { status += ", waiting for {with_commas(round.owed_by)}" }
  if round.lacks_quorum { status += " (too few voters for a quorum)" }
  status
}

fn votes_section(votes_owed: [VotesOwed], reports: [ReportStanding]) -> Text {
  var overdue = Set<Text>()
  for report in reports {
    if report.open_round is some(round) and round.is_overdue == true { overdue.add(report.id.key) }
  }

  section("Votes owed", ["MEMBER", "REPORTS"], votes_owed.map(owed => votes_row(owed, overdue)))
}

// `overdue` has the keys of the overdue reports' ids.
fn votes_row(owed: VotesOwed, overdue: Set<Text>) -> List<Text> {
  reports = owed.reports.map(id => if overdue.has(id.key) { "{id} (overdue)" } else { "{id}" })
  ["{owed.member}", reports.join(", ")]
}

fn species_section(title: Str, species: [SpeciesStanding]) -> Text {
  section(title, ["SPECIES", "RECENT BIRDS", "CHANGES"], species.map(species_row))
}

fn species_row(species: SpeciesStanding) -> List<Text> {
  var changes = species.changes.map(change => {
    if change.is_listed { "returned {change.from}" } else { "left {change.from}" }
  })

  if species.coming_change is some(change) {
    changes.push(if change.is_listed { "returns {change.from}" } else { "leaves {change.from}" })
  }

  ["{species.name}", "{species.birds}", changes.join(", ")]
}
