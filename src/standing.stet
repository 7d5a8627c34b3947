// Where everything stands, as plain data for the library's callers.
import json { Json }
import time { Date }
import ./committee { Committee }
import ./listings { Change }
import ./names { Name }
import ./reports { Round, Status }
import ./rules { Counting }
import ./species { Sitting, Species }

pub data Standing {
  day: Date,
  reports: List<ReportStanding>,   // in the order that they were received
  votes_owed: List<VotesOwed>,     // only the members who owe any
  species: List<SpeciesStanding>,  // all but the common ones
}

pub Standing is Json

pub data ReportStanding {
  id: Name,
  species: Name,
  seen: Date,
  bird: Name,  // the id of the first report that was received of this bird
  status: Status,
  past_rounds: List<Round>,
  open_round: OpenRound?,
}

// This doesn't say which way the ballots went, since that might sway those who have yet to vote.
pub data OpenRound {
  number: Int,
  ballots: Size,
  owed_by: List<Name>,
  lacks_quorum: Bool,  // even once everyone has voted
}

pub data VotesOwed { member: Name, reports: List<Name> }

pub data SpeciesStanding {
  name: Name,
  birds: Size,  // in recent years
  is_listed: Bool,
  changes: List<Change>,
  coming_change: Change?,
}

pub fn Standing.of(committee: Committee) -> Standing {
  reports = committee.places.map((_, at) => {
    report_standing(committee.species[at.species], at.report, committee.sitting)
  })

  Standing {
    day: committee.today,
    votes_owed: committee.sitting.members.filter_map(member => votes_owed(member, reports)),
    reports,
    species: committee.species.filter_map(each => species_standing(each, committee.counting)),
  }
}

fn report_standing(species: Species, at: Int, sitting: Sitting) -> ReportStanding {
  report = species.reports[at]
  ReportStanding {
    id: report.id,
    species: species.name,
    seen: report.seen,
    bird: species.reports[species.birds.reports_with(at)[0]].id,
    status: report.status,
    past_rounds: report.past_rounds,
    open_round: open_round(species, at, sitting),
  }
}

fn open_round(species: Species, at: Int, sitting: Sitting) -> OpenRound? {
  report = species.reports[at]
  number = try report.open_round()
  ballots = report.ballots.size
  owed_by = species.panel(at, sitting.members).filter(member => report.is_owed_by(member))
  OpenRound {
    number,
    ballots,
    lacks_quorum: ballots + owed_by.size < sitting.voting.quorum,
    owed_by,
  }
}

fn votes_owed(member: Name, reports: [ReportStanding]) -> VotesOwed? {
  var owed = List<Name>()
  for report in reports {
    if report.open_round is some(round) and member.is_among(round.owed_by) { owed.push(report.id) }
  }

  if owed.is_empty() { none } else { VotesOwed { member, reports: owed } }
}

fn species_standing(species: Species, counting: Counting) -> SpeciesStanding? {
  if species.is_common { return none }
  SpeciesStanding {
    name: species.name,
    birds: species.bird_count(species.today.year, counting),
    is_listed: species.is_listed(),
    changes: species.listing.changes,
    coming_change: species.coming_change(counting),
  }
}
