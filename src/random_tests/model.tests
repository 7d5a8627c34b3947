// A slow model of the rules in README.md and NOTES.md, which shares no logic with the library. It
// looks at every round after every event and on every day, and writes down each day's review list.
import time { Date }
import ../listings { Change }
import ../refusals { Refusal }
import ../reports { Ending, Status }
import ../rules { Tally }

pub data ModelRound { ended: Date, tally: Tally?, ending: Ending, missed_by: List<Int> }

pub data ModelReport {
  species: Int,
  seen: Date,
  came_in: Date,
  observers: Set<Int>,
  same_as: Set<Int>,  // including itself
  status: Status,
  recused: Set<Int> = Set(),
  votes: Map<Int, Bool> = Map(),
  rounds: List<ModelRound> = [],
  evidence_days: Set<Date> = Set(),
  circulation: Int = 0,
  days_waited: Int = 0,  // since it came in, or its latest split or evidence
}

// People, species and reports are numbers. Species 0 and 1 begin on the list, 2 is common, and the
// rules don't name 3 or 4.
pub data Model {
  quorum: Int,
  percents: List<(Int, Int)>,
  days: Int?,
  years: Int,
  remove_at: Int,
  restore_below: Int,
  counts_unreviewed: Bool,
  members: List<Int>,
  reserves: List<Int>,
  today: Date,
  species: List<Int> = [0, 1, 2],  // in the order that they were first named
  reports: List<ModelReport> = [],
  delisted: Set<(Int, Date)> = Set(),
  changes: Map<Int, List<Change>> = Map(),  // by species
}

pub fn Model.is_listed(self, species: Int, day: Date) -> Bool {
  species != 2 and not @delisted.has((species, day))
}

pub fn Model.birds(self, species: Int, day: Date) -> Size {
  @birds_since(species, day.year - @years + 1)
}

fn Model.birds_since(self, species: Int, first_year: Int) -> Size {
  var birds = List<Set<Int>>()
  for report in @reports {
    counts = report.status == :accepted or (report.status == :unreviewed and @counts_unreviewed)
    if counts and report.species == species and report.seen.year >= first_year {
      birds.push_unique(report.same_as)
    }
  }

  birds.size
}

fn Model.tomorrow(self) -> Date {
  @today.plus_days(1) else panic("tests stay far from the year 9999")
}

pub fn Model.change_tomorrow(self, species: Int) -> Change? {
  was_listed = @is_listed(species, @today)
  birds = @birds(species, @tomorrow())
  moves = if was_listed {
    birds >= @remove_at
  } else {
    left = @changes.get(species)?.last() else panic("it began on the list")
    birds < @restore_below or @birds_since(species, left.from.year - @years + 1) < @remove_at
  }

  if moves {
    Change { from: @tomorrow(), is_listed: not was_listed, birds }
  } else {
    none
  }
}

pub fn Model.rare_species(self) -> List<Int> { @species.filter(species => species != 2) }

pub fn Model.next_day(edit self) {
  for species in @rare_species() {
    change = @change_tomorrow(species)
    is_listed = change?.is_listed else @is_listed(species, @today)
    if not is_listed { @delisted.add((species, @tomorrow())) }
    if change is some(made) { @changes.get_or_insert(species, []).push(made) }
  }

  @today = @tomorrow()
  for edit report in @reports { report.days_waited += 1 }
  @close_rounds()
}

pub fn Model.due(self, id: Int) -> Date? {
  @today.plus_days((try @days) - @reports[id].days_waited)
}

pub fn Model.is_overdue(self, id: Int) -> Bool {
  @days is some(days) and @reports[id].days_waited > days
}

fn Model.is_free(self, id: Int, person: Int) -> Bool {
  not @reports[id].recused.has(person)
    and @reports[id].same_as.all(other => not @reports[other].observers.has(person))
}

pub fn Model.voters(self, id: Int) -> List<Int> {
  var voters = @members.filter(member => @is_free(id, member))
  for reserve in @reserves {
    if @is_free(id, reserve) and (voters.size < @quorum or @is_overdue(id)) { voters.push(reserve) }
  }

  voters
}

pub fn Model.owing(self, id: Int) -> List<Int> {
  if @reports[id].status != :voting { return [] }
  @voters(id).filter(member => not @reports[id].votes.has(member))
}

pub fn Model.close_rounds(edit self) {
  for id in 0..@reports.size {
    if @reports[id].status != :voting { continue }
    voters = @voters(id)
    needed = if @is_overdue(id) { @quorum } else { max(voters.size, @quorum) }
    missed_by = @owing(id).filter(person => @members.has(person))
    edit report = @reports[id]
    report.votes.retain((member, _) => voters.has(member))
    cast = report.votes.size
    if cast < needed { continue }

    (to_accept, to_reject) = @percents[report.circulation]
    report.circulation += 1
    if report.votes.count((_, is_for) => is_for) * 100 / cast >= to_accept {
      report.status = :accepted
      report.end_round(@today, :accepted, missed_by)
    } else if report.votes.count((_, is_for) => not is_for) * 100 / cast >= to_reject
        or report.circulation == @percents.size {
      report.status = :rejected
      report.end_round(@today, :rejected, missed_by)
    } else {
      report.end_round(@today, :split, missed_by)
      report.days_waited = 0
    }
  }
}

fn ModelReport.end_round(edit self, ended: Date, ending: Ending, missed_by: [Int]) {
  accepts = @votes.count((_, is_for) => is_for)
  rejects = @votes.count((_, is_for) => not is_for)
  tally = if ending == :set_aside { none } else { Tally { accepts, rejects } }
  @rounds.push(ModelRound { ended, tally, ending, missed_by })
  @votes.clear()
}

// Each event below returns all the reasons to refuse it, and only takes effect if there are none.
pub type Faults = List<Refusal>

pub fn Model.sighting(edit self, id: Int, species: Int, seen: Date, observers: [Int]) -> Faults {
  var faults: Faults = []
  if id < @reports.size { faults.push(:id_taken) }
  if seen > @today { faults.push(:seen_in_future) }
  if not faults.is_empty() { return faults }

  @species.push_unique(species)
  @reports.push(ModelReport {
    species,
    seen,
    came_in: @today,
    observers: Set.of(observers),
    same_as: Set.of([id]),
    status: if @is_listed(species, seen) { :voting } else { :unreviewed },
  })

  []
}

// What rules out both a ballot and a recusal.
fn Model.round_faults(self, id: Int, member: Int) -> Faults {
  var faults: Faults = match @reports[id].status {
    :voting => []
    :unreviewed => [:not_under_review]
    :accepted | :rejected => [:already_decided]
  }

  if not @members.has(member) and not @reserves.has(member) { faults.push(:not_a_member) }
  faults
}

pub fn Model.ballot(edit self, id: Int, member: Int, is_for: Bool, round: Int?) -> Faults {
  report = @reports.get(id) else return [:unknown_report]
  var faults = @round_faults(id, member)
  if report.same_as.any(other => @reports[other].observers.has(member)) {
    faults.push(:own_sighting)
  }

  if report.recused.has(member) { faults.push(:recused) }

  // This is the only reason that such a reserve is given.
  if faults.is_empty() and not @voters(id).has(member) { return [:not_called] }
  if round is some(number) and number != report.rounds.size + 1 { faults.push(:wrong_round) }
  split_days = report.rounds.filter(past => past.ending == :split).map(past => past.ended)
  if round is none and split_days.has(@today) { faults.push(:round_not_named) }
  if faults.is_empty() { @reports[id].votes[member] = is_for }
  faults
}

pub fn Model.recusal(edit self, id: Int, member: Int) -> Faults {
  if id >= @reports.size { return [:unknown_report] }
  faults = @round_faults(id, member)
  if faults.is_empty() { @reports[id].recused.add(member) }
  faults
}

pub fn Model.evidence(edit self, id: Int, observers: [Int]) -> Faults {
  edit report = @reports.get(id) else return [:unknown_report]
  newcomers = Set.of(observers).difference(report.observers)
  if report.evidence_days.has(@today) and newcomers.is_empty() { return [:repeated_evidence] }
  report.evidence_days.add(@today)
  report.observers.extend(observers)
  if report.status == :unreviewed { return [] }
  if report.votes.size > 0 { report.end_round(@today, :set_aside, []) }
  report.circulation = 0
  report.days_waited = 0
  report.status = :voting
  []
}

pub fn Model.correction(edit self, id: Int, seen: Date) -> Faults {
  report = @reports.get(id) else return [:unknown_report]
  if seen > report.came_in { return [:seen_in_future] }
  if @is_listed(report.species, seen) == (report.status == :unreviewed) { return [:changes_review] }
  @reports[id].seen = seen
  []
}

pub fn Model.same_bird(edit self, ids: [Int]) -> Faults {
  if ids.any(id => ids.count(other => other == id) > 1) { return [:named_twice] }
  if ids.any(id => id >= @reports.size) { return [:unknown_report] }
  if Set.of(ids.map(id => @reports[id].species)).size > 1 { return [:different_species] }
  together = Set.of(ids.flat_map(id => @reports[id].same_as.keys()))
  for id in together { @reports[id].same_as = together }
  []
}

pub fn Model.different_bird(edit self, id: Int) -> Faults {
  if id >= @reports.size { return [:unknown_report] }
  for edit report in @reports { report.same_as.swap_remove(id) }
  @reports[id].same_as = Set.of([id])
  []
}

pub fn Model.join(edit self, member: Int) -> Faults {
  if @members.has(member) { return [:already_a_member] }
  @members.push(member)
  @reserves.retain(reserve => reserve != member)
  []
}

pub fn Model.reserve(edit self, person: Int) -> Faults {
  if @members.has(person) { return [:already_a_member] }
  if @reserves.has(person) { return [:already_a_reserve] }
  @reserves.push(person)
  []
}

pub fn Model.leave(edit self, member: Int) -> Faults {
  edit list = if @reserves.has(member) { @reserves } else { @members }
  at = list.find(member) else return [:not_a_member]
  list.remove(at)
  []
}
