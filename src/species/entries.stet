// What each kind of entry does to a species. After each method come the spec functions for its
// claims. `can_take_` says whether the entry counts, and `took_` whether this is what it makes of
// `earlier`.
part of species

// Returns the report's position, which is how the other methods refer to it.
pub fn Species.add_report(edit self, id: Name, seen: Date, observers: [Name]) -> Int {
  require seen <= @today

  claim result == old @reports.size and @reports.size == result + 1
  claim @took_report(old self, id, seen, observers)
  claim every sitting: Sitting {
    if (old self).is_settled(sitting) { @is_settled(sitting) }
  }

  @reports.push(Report.new(id, seen, observers, @listing.is_listed_on(seen), @today))
  @birds.add_report()
  @has_news = true
  prove every sitting: Sitting {
    if (old self).is_settled(sitting) { @is_settled(sitting) }
  } by {
    new_report_is_settled(self, old self, sitting)
  }

  @reports.size - 1
}

pub spec fn Species.took_report(
  self,
  earlier: Species,
  id: Name,
  seen: Date,
  observers: [Name],
) -> Bool {
  @reports.last() is some(report)
    and identical(@reports, earlier.reports + [report])
    and report.is_new(id, seen, observers, @today)
    and @birds.has_added_one(earlier.birds)
}

pub fn Species.cast(edit self, at: Int, member: Name, vote: Vote, round: Int?, sitting: Sitting) {
  // A ballot is only taken from a member or a reserve who didn't see the bird, on any report.
  claim if succeeds {
    sitting.has(member) and every other, report in old @reports {
      if (old @birds).are_same(at, other) { not member.is_among(report.observers) }
    }
  }

  claim succeeds == (old self).can_take_ballot(at, member, round, sitting)
  claim if fails { identical(self, old self) }
  claim if succeeds and (old self).is_settled(sitting) {
    @took_ballot(old self, at, member, vote, sitting) and @is_settled(sitting)
  }

  if not sitting.has(member) { fail Refusal.not_a_member }
  panel = @panel(at, sitting)
  if not member.is_among(panel.members) {
    if not member.is_among(panel.reserves) { fail Refusal.own_sighting }
    if @reports[at].is_uncalled(member, panel, sitting.voting, @today) { fail Refusal.not_called }
  }

  @reports[at].cast(member, vote, round, @today)
  spec between = @reports[at]
  @settle_bird(at, sitting)
  spec ballots = SpecMap.of((old @reports)[at].ballots).with_entry(member.key, vote)
  proof follows_in_one_step(self, at, between, (old @reports)[at], ballots, sitting)
  proof untouched_reports_follow(self, old self, sitting)
}

pub spec fn Species.can_take_ballot(
  self,
  at: Int,
  member: Name,
  round: Int?,
  sitting: Sitting,
) -> Bool {
  @reports.get(at) is some(report)
    and report.status is :voting
    and member.is_in(@voters(at, sitting))
    and report.is_for_open_round(round, @today)
}

pub spec fn Species.took_ballot(
  self,
  earlier: Species,
  at: Int,
  member: Name,
  vote: Vote,
  sitting: Sitting,
) -> Bool {
  earlier.reports.get(at) is some(report)
    and @has_same_conflicts_and_evidence(earlier)
    and @follows(at, report, SpecMap.of(report.ballots).with_entry(member.key, vote), sitting)
    and @rounds_follow(earlier, sitting, apart_from: at)
}

pub fn Species.recuse(edit self, at: Int, member: Name, sitting: Sitting) {
  claim succeeds == (old self).can_take_recusal(at, member, sitting)
  claim if fails { identical(self, old self) }
  claim if succeeds and (old self).is_settled(sitting) {
    @took_recusal(old self, at, member, sitting) and @is_settled(sitting)
  }

  if not sitting.has(member) { fail Refusal.not_a_member }
  @reports[at].recuse(member)
  spec between = @reports[at]
  @settle_bird(at, sitting)
  spec ballots = SpecMap.of((old @reports)[at].ballots)
  proof follows_in_one_step(self, at, between, (old @reports)[at], ballots, sitting)
  proof untouched_reports_follow(self, old self, sitting)
}

pub spec fn Species.can_take_recusal(self, at: Int, member: Name, sitting: Sitting) -> Bool {
  @reports.get(at) is some(report) and report.status is :voting and member.is_in(sitting.people())
}

pub spec fn Species.took_recusal(
  self,
  earlier: Species,
  at: Int,
  member: Name,
  sitting: Sitting,
) -> Bool {
  earlier.reports.get(at) is some(report)
    and @birds == earlier.birds
    and @has_same_observers_recusals_and_evidence(earlier, apart_from: at)
    and @reports[at].has_recused(report, member)
    and @rounds_follow(earlier, sitting, apart_from: none)
}

pub fn Species.add_evidence(edit self, at: Int, observers: [Name], sitting: Sitting) {
  claim succeeds == (old self).can_take_evidence(at, observers)
  claim if fails { identical(self, old self) }
  claim if succeeds and (old self).is_settled(sitting) {
    @took_evidence(old self, at, observers, sitting) and @is_settled(sitting)
  }

  @reports[at].add_evidence(observers, @today)
  spec between = @reports[at]
  @settle_bird(at, sitting)
  prove every other in 0..@reports.size {
    @birds.are_same(at, other) or every person: Name {
      @saw_bird(other, person) == (old self).saw_bird(other, person)
    }
  }

  proof empty_round_stays(@reports[at], between, @eligible(at, sitting), sitting.voting, @today)
  proof untouched_reports_follow(self, old self, sitting)
}

pub spec fn Species.can_take_evidence(self, at: Int, observers: [Name]) -> Bool {
  @reports.get(at) is some(report) and report.is_new_evidence(observers, @today)
}

pub spec fn Species.took_evidence(
  self,
  earlier: Species,
  at: Int,
  observers: [Name],
  sitting: Sitting,
) -> Bool {
  earlier.reports.get(at) is some(report)
    and @birds == earlier.birds
    and @has_same_observers_recusals_and_evidence(earlier, apart_from: at)
    and @reports[at].has_restarted(report, observers, @today)
    and @rounds_follow(earlier, sitting, apart_from: at)
}

// The report carries on where it was, so the new day's list has to judge it as the old day's did.
pub fn Species.correct(edit self, at: Int, seen: Date) {
  claim succeeds == (old self).can_take_correction(at, seen)
  claim if succeeds { @took_correction(old self, at, seen) } else { identical(self, old self) }
  claim every sitting: Sitting {
    if (old self).is_settled(sitting) { @is_settled(sitting) }
  }

  report = @reports[at]
  if seen > report.received { fail Refusal.seen_in_future }
  if @listing.is_listed_on(seen) != @listing.is_listed_on(report.seen) {
    fail Refusal.changes_review
  }

  @reports[at].correct(seen)
  @has_news = true
  prove every sitting: Sitting {
    if (old self).is_settled(sitting) { @is_settled(sitting) }
  } by {
    corrected_report_is_settled(self, old self, sitting)
  }
}

pub spec fn Species.can_take_correction(self, at: Int, seen: Date) -> Bool {
  @reports.get(at) is some(report)
    and seen <= report.received
    and (report.status is not :unreviewed) == @listing.is_listed_on(seen)
}

pub spec fn Species.took_correction(self, earlier: Species, at: Int, seen: Date) -> Bool {
  report = @reports.get(at) else return false
  was = earlier.reports.get(at) else return false
  report.is_corrected(was, seen)
    and identical(@reports, earlier.reports.with_item_at(at, report))
    and @birds == earlier.birds
}

pub fn Species.merge(edit self, reports: [Int], sitting: Sitting) {
  require reports.size > 0

  claim if (old self).is_settled(sitting) {
    @took_merger(old self, reports, sitting) and @is_settled(sitting)
  }

  // allow(slow-guard): it only loops over the reports that the ruling names.
  @birds.merge(reports)
  @settle_bird(reports[0], sitting)
  proof untouched_reports_follow(self, old self, sitting)
}

pub spec fn Species.took_merger(self, earlier: Species, reports: [Int], sitting: Sitting) -> Bool {
  @birds.has_merged(earlier.birds, reports)
    and @has_same_observers_recusals_and_evidence(earlier, apart_from: none)
    and @rounds_follow(earlier, sitting, apart_from: none)
}

pub fn Species.separate(edit self, at: Int, sitting: Sitting) {
  claim @birds.has_separated(old @birds, at)
  claim if sitting.reserves.is_empty() { identical(@reports, old @reports) }
  claim if (old self).is_settled(sitting) {
    @took_separation(old self, at, sitting) and @is_settled(sitting)
  }

  old_label = @birds.labels[at]
  @birds.separate(at)
  @has_news = true

  // This may free people to vote, on this report and on those that it left behind.
  if sitting.must_settle_for_new_voter() and @birds.labels.find(old_label) is some(left_behind) {
    @settle_bird(at, sitting)
    spec between = self
    @settle_bird(left_behind, sitting)
    proof same_eligible(self, between, sitting)
  }

  proof if (old self).is_settled(sitting) { separation_leaves_settled(self, old self, at, sitting) }
}

pub spec fn Species.took_separation(self, earlier: Species, at: Int, sitting: Sitting) -> Bool {
  @birds.has_separated(earlier.birds, at)
    and @has_same_observers_recusals_and_evidence(earlier, apart_from: none)
    and @rounds_follow(earlier, sitting, apart_from: none)
    and if sitting.reserves.is_empty() { identical(@reports, earlier.reports) }
}
