// Where everything stands, as plain data for the library's callers.
import json { Json }
import time { Date }
import ./committee { Committee }
import ./listings { Change }
import ./names { Name }
import ./reports { Report, Round, Status, voters_have_voted_or_owe }
import ./rules { Counting, Voting }
import ./sitting { Sitting }
import ./species { Species, recent_birds }

pub data Standing {
  day: Date,
  reports: List<ReportStanding>,   // in the order that they were received
  votes_owed: List<VotesOwed>,     // only the people who owe any
  species: List<SpeciesStanding>,  // all but the common ones
}

pub Standing is Json

pub data ReportStanding {
  id: Name,
  species: Name,
  seen: Date,
  bird: Name,  // the id of the first report that was received of this bird
  status: Status,
  past_rounds: List<Round>,
  open_round: OpenRound?,
}

// This doesn't say which way the ballots went, since that might sway those who have yet to vote.
pub data OpenRound {
  number: Int,
  ballots: Size,
  owed_by: List<Name>,
  lacks_quorum: Bool,  // even once everyone has voted
  due: Date? = none,
  // Without a deadline it's none and not false, since the JSON has to leave it out along with
  // `due`.
  is_overdue: Bool? = none,
} where (due is none) == (is_overdue is none)

pub data VotesOwed { member: Name, reports: List<Name> }

pub data SpeciesStanding {
  name: Name,
  birds: Size,  // in recent years
  is_listed: Bool,
  changes: List<Change>,
  coming_change: Change?,
}

pub fn Standing.of(committee: Committee) -> Standing {
  claim result.day == committee.today
  claim result.reports.size == committee.places.size
  claim every row, at in committee.places.values() {
    result.reports[row].shows(committee.species[at.species], at.report, committee.sitting)
  }

  // The table of votes owed has everyone who owes one, with just the reports that wait for
  // them.
  claim result.votes_owed.map(owed => owed.member)
    == committee.sitting.people().filter(member => waiting_for(member, result.reports).size > 0)
  claim every owed in result.votes_owed { owed.reports == waiting_for(owed.member, result.reports) }

  spec rare = committee.species.filter(each => not each.is_common)
  claim result.species.size == rare.size
  claim every row, each in rare { result.species[row].shows(each, committee.counting) }

  reports = committee.places.map((_, at) => {
    report_standing(committee.species[at.species], at.report, committee.sitting)
  })

  people = committee.sitting.members + committee.sitting.reserves
  Standing {
    day: committee.today,
    votes_owed: people.filter_map(member => votes_owed(member, reports)),
    reports,
    species: committee.species.filter_map(each => species_standing(each, committee.counting)),
  }
}

fn report_standing(species: Species, at: Int, sitting: Sitting) -> ReportStanding {
  proved require species.is_settled(sitting)

  claim result.shows(species, at, sitting)

  report = species.reports[at]
  ReportStanding {
    id: report.id,
    species: species.name,
    seen: report.seen,
    bird: species.reports[species.birds.reports_with(at)[0]].id,
    status: report.status,
    past_rounds: report.past_rounds,
    open_round: open_round(species, at, sitting),
  }
}

fn open_round(species: Species, at: Int, sitting: Sitting) -> OpenRound? {
  proved require species.is_settled(sitting)

  claim (result is not none) == (species.reports[at].status is :voting)
  claim if result is some(round) {
    round.shows(species.reports[at], species.voters(at, sitting), sitting.voting, species.today)
  }

  report = species.reports[at]
  number = try report.open_round()
  ballots = report.ballots.size
  panel = species.panel(at, sitting)
  called = report.called(panel, sitting.voting, species.today)
  proof voters_have_voted_or_owe(
    report, panel.members, panel.reserves, sitting.voting, species.today,
  )
  owed_by = (panel.members + called).filter(person => report.is_owed_by(person))
  due = sitting.voting.due(report.timed_from)
  OpenRound {
    number,
    ballots,
    lacks_quorum: ballots + owed_by.size < sitting.voting.quorum,
    owed_by,
    due,
    is_overdue: due.map(_ => sitting.voting.is_overdue(report.timed_from, species.today)),
  }
}

fn votes_owed(member: Name, reports: [ReportStanding]) -> VotesOwed? {
  claim (result is not none) == (waiting_for(member, reports).size > 0)
  claim if result is some(row) {
    row.member == member and row.reports == waiting_for(member, reports)
  }

  var owed = List<Name>()
  for report in reports {
    if report.open_round is some(round) and member.is_among(round.owed_by) { owed.push(report.id) }
  }

  if owed.is_empty() { none } else { VotesOwed { member, reports: owed } }
}

fn species_standing(species: Species, counting: Counting) -> SpeciesStanding? {
  proved require species.is_up_to_date(counting)

  claim (result is none) == species.is_common
  claim if result is some(row) { row.shows(species, counting) }

  if species.is_common { return none }
  SpeciesStanding {
    name: species.name,
    birds: species.bird_count(species.today.year, counting),
    is_listed: species.is_listed(),
    changes: species.listing.changes,
    coming_change: species.coming_change(counting),
  }
}

spec fn ReportStanding.shows(self, species: Species, at: Int, sitting: Sitting) -> Bool {
  report = species.reports.get(at) else return false
  first_of_bird = species.birds.labels.find(species.birds.labels[at]) else return false
  @id == report.id
    and @species == species.name
    and @seen == report.seen
    and @bird == species.reports[first_of_bird].id
    and @status == report.status
    and @past_rounds == report.past_rounds
    and (@open_round is not none) == (report.status is :voting)
    and if @open_round is some(round) {
      round.shows(report, species.voters(at, sitting), sitting.voting, species.today)
    }
}

spec fn OpenRound.shows(self, report: Report, voters: [Name], voting: Voting, today: Date) -> Bool {
  @number == report.past_rounds.size + 1
    and @ballots == report.ballots.size
    and @owed_by == voters.filter(voter => not report.ballots.has(voter.key))
    and @lacks_quorum == (voters.size < voting.quorum)
    and @due == voting.due(report.timed_from)
    and @is_overdue == @due.map(due => today > due)
}

// The ids of the reports on which this member owes a vote.
spec fn waiting_for(member: Name, reports: [ReportStanding]) -> [Name] {
  reports
    .filter(report => report.open_round is some(round) and member.is_in(round.owed_by))
    .map(report => report.id)
}

spec fn SpeciesStanding.shows(self, species: Species, counting: Counting) -> Bool {
  @name == species.name
    and @birds == recent_birds(species.reports, species.birds, species.today.year, counting)
    and @is_listed == species.listing.is_listed_on(species.today)
    and @changes == species.listing.changes
    and species.is_coming(@coming_change, counting)
}
