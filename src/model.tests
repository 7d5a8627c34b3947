// A slow model of the rules in README.md and NOTES.md, which shares no logic with the library. It
// looks at every round after every event, and writes down the whole review list for every day.
import time { Date }
import ./reports { Ending, Status }

pub data ModelReport {
  species: Int,
  seen: Date,
  observers: Set<Int>,
  same_as: Set<Int>,  // including itself
  status: Status,
  recused: Set<Int> = Set(),
  votes: Map<Int, Bool> = Map(),
  endings: List<Ending> = [],
  circulation: Int = 0,
}

// People, species and reports are numbers. Species 0 and 1 begin on the list, and 2 is common.
pub data Model {
  quorum: Int,
  percents: List<(Int, Int)>,
  years: Int,
  remove_at: Int,
  restore_below: Int,
  counts_unreviewed: Bool,
  members: List<Int>,
  today: Date,
  reports: List<ModelReport> = [],
  delisted: Set<(Int, Date)> = Set(),
}

pub fn Model.is_listed(self, species: Int, day: Date) -> Bool {
  species != 2 and not @delisted.has((species, day))
}

pub fn Model.birds(self, species: Int) -> Int {
  var birds = List<Set<Int>>()
  for report in @reports {
    counts = report.status == :accepted or (report.status == :unreviewed and @counts_unreviewed)
    if counts and report.species == species and report.seen.year + @years > @today.year {
      birds.push_unique(report.same_as)
    }
  }

  birds.size
}

pub fn Model.next_day(edit self) {
  yesterday = @today
  @today = yesterday.plus_days(1) else panic("tests stay far from the year 9999")
  for species in 0..2 {
    enough = if @is_listed(species, yesterday) { @remove_at } else { @restore_below }
    if @birds(species) >= enough { @delisted.add((species, @today)) }
  }
}

pub fn Model.voters(self, id: Int) -> List<Int> {
  @members
    .filter(member => not @reports[id].recused.has(member))
    .filter(member => @reports[id].same_as.all(other => not @reports[other].observers.has(member)))
}

pub fn Model.owing(self, id: Int) -> List<Int> {
  if @reports[id].status != :voting { return [] }
  @voters(id).filter(member => not @reports[id].votes.has(member))
}

pub fn Model.close_rounds(edit self) {
  for id in 0..@reports.size {
    voters = @voters(id)
    edit report = @reports[id]
    report.votes.retain((member, _) => voters.has(member))
    if report.status != :voting or report.votes.size < max(voters.size, @quorum) { continue }

    (to_accept, to_reject) = @percents[report.circulation]
    report.circulation += 1
    if report.votes.count((_, is_for) => is_for) * 100 / voters.size >= to_accept {
      report.status = :accepted
      report.endings.push(:accepted)
    } else if report.votes.count((_, is_for) => not is_for) * 100 / voters.size >= to_reject
        or report.circulation == @percents.size {
      report.status = :rejected
      report.endings.push(:rejected)
    } else {
      report.endings.push(:split)
    }

    report.votes.clear()
  }
}

pub fn Model.sighting(edit self, species: Int, seen: Date, observer: Int) {
  @reports.push(ModelReport {
    species,
    seen,
    observers: Set.of([observer]),
    same_as: Set.of([Int(@reports.size)]),
    status: if @is_listed(species, seen) { :voting } else { :unreviewed },
  })
}

// This and the others that return a Bool say whether the event counts.
pub fn Model.ballot(edit self, id: Int, member: Int, is_for: Bool) -> Bool {
  if @reports[id].status != :voting or not @voters(id).has(member) { return false }
  @reports[id].votes[member] = is_for
  true
}

pub fn Model.recusal(edit self, id: Int, member: Int) -> Bool {
  if @reports[id].status != :voting or not @members.has(member) { return false }
  @reports[id].recused.add(member)
  true
}

pub fn Model.evidence(edit self, id: Int, observer: Int) {
  edit report = @reports[id]
  report.observers.add(observer)
  if report.status == :unreviewed { return }
  if report.votes.size > 0 { report.endings.push(:set_aside) }
  report.votes.clear()
  report.circulation = 0
  report.status = :voting
}

pub fn Model.same_bird(edit self, a: Int, b: Int) -> Bool {
  if @reports[a].species != @reports[b].species { return false }
  together = @reports[a].same_as.union(@reports[b].same_as)
  for id in together { @reports[id].same_as = together }
  true
}

pub fn Model.different_bird(edit self, id: Int) {
  for edit report in @reports { report.same_as.swap_remove(id) }
  @reports[id].same_as = Set.of([id])
}
