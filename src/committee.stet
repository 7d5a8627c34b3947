// The library's state: a committee that takes its history one event at a time.
part proofs/committee

import time { Date }
import ./birds { merged_group_has_each }
import ./events { Event, Evidence, SameBird, Sighting }
import ./names { Name, are_distinct }
import ./refusals { Refusal }
import ./reports { Report }
import ./rules { Counting, Rules }
import ./sitting { Sitting }
import ./species {
  Species, joining_leaves_settled, last_reserve_closes_nothing, rounds_do_no_harm,
  time_does_no_harm,
}

// Where a report is kept: its species' position, and its own among that species' reports.
pub data Place { species: Int, report: Int }

pub type Committee {
  pub readonly today: Date,
  pub readonly sitting: Sitting,
  pub readonly counting: Counting,
  pub readonly species: List<Species>,
  pub readonly places: Map<Text, Place> = Map(),  // by the key of the report's id, oldest first
}
  claim every each in @species { each.today == @today and each.is_up_to_date(@counting) }
  // Each open round has ballots only from those who may vote on it, and isn't ready to close.
  claim @sitting.is_valid() and every each in @species { each.is_settled(@sitting) }
  // No species is kept twice, which would split its count.
  claim @species.all_distinct(each => each.name.key)
  // An id leads to the report that has it, and every report can be reached by its id.
  claim every key, place in @places {
    0 <= place.species < @species.size
      and 0 <= place.report < @species[place.species].reports.size
      and @species[place.species].reports[place.report].id.key == key
  }
  claim every index, each in @species {
    every at, report in each.reports {
      @places.get(report.id.key) is some(place) and place.species == index and place.report == at
    }
  }
  claim every pub method {
    // What's refused changes nothing.
    if fails { identical(self, old self) }
  }
  // The rules never change, and nor does a closed round or the list for a day that has begun.
  claim every pub method {
    @sitting.voting == old @sitting.voting and @counting == old @counting
  }
  claim every pub method {
    @species.size >= old @species.size and every at, earlier in old @species {
      @species[at].is_same_species(earlier)
        and @species[at].keeps_past_of(earlier)
        and @species[at].keeps_reports_of(earlier)
    }
  }
  // Only an event can change a day of sighting, and `apply` says which.
  claim every pub method except [apply] {
    every at, earlier in old @species { @species[at].keeps_days_of(earlier) }
  }
  // A species that the rules don't name has always been on the list.
  claim every pub method {
    every at in old @species.size..@species.size {
      not @species[at].is_common and every day: Date { @species[at].listing.is_listed_on(day) }
    }
  }

pub fn Committee.new(rules: Rules, today: Date) -> Committee {
  claim result.today == today and result.sitting.members == rules.members
  claim result.sitting.reserves == rules.reserves
  claim result.places.is_empty() and result.began_with(rules, today)

  Committee {
    today,
    sitting: Sitting { members: rules.members, reserves: rules.reserves, voting: rules.voting },
    counting: rules.counting,
    species: rules.review_list.map(name => Species.new(name, false, today))
      + rules.common_species.map(name => Species.new(name, true, today)),
  }
}

pub fn Committee.report(self, id: Name) -> read Report? {
  claim (result is not none) == @places.has(id.key)
  claim if result is some(report) { report.id.key == id.key }

  place = try @places.get(id.key)
  @species[place.species].reports[place.report]
}

// Lets time pass, which is when the review list changes and deadlines close rounds.
pub fn Committee.advance_to(edit self, day: Date) fails Refusal {
  claim fails == (day < old @today)
  claim if succeeds { @today == day }
  claim if day == old @today { identical(self, old self) }
  claim @species.size == old @species.size
  claim every at, each in @species { each.keeps_past_of((old @species)[at]) }
  claim every at, earlier in old @species {
    @species[at].list_is_right_across_deadlines(earlier, @sitting.voting, @counting)
  }

  // No day begins with a species off the list on the strength of one bird counted twice, or of an
  // acceptance that no longer stands.
  claim if day > old @today {
    every each in @species { each.has_birds_if_unlisted(@counting) }
  }

  // Time alone does nothing to a report, but to close its round on its first overdue day.
  claim @sitting == old @sitting and identical(@places, old @places)
  claim every at, earlier in old @species { @species[at].has_waited(earlier, @sitting) }
  claim every at, earlier in old @species {
    @sitting.voting.days is not none or identical(@species[at].reports, earlier.reports)
  }

  // A verdict that it brings is fair, and it undoes none.
  claim every at, was in old @species {
    @species[at].decided_fairly(was, @sitting) and @species[at].keeps_verdicts_of(was)
  } by {
    time_does_no_harm(@species[at], was, @sitting)
  }

  if day < @today { fail :day_has_passed }
  if day == @today { return }
  for edit each in @species { each.advance_to(day, @sitting, @counting) }
  @today = day
}

// Takes an event that happens today.
pub fn Committee.apply(edit self, event: Event) fails Refusal {
  claim succeeds == (old self).can_take(event)
  claim if succeeds { @took(event, old self) }
  claim @today == old @today

  // Whatever the event, a verdict that it brings is fair, and only evidence undoes one.
  claim every at, was in old @species {
    @species[at].decided_fairly(was, @sitting)
      and (event is :evidence(_) | :correction(_) or @species[at].keeps_verdicts_of(was))
  } by {
    if succeeds { events_do_no_harm(self, event, old self, at) }
  }

  // Only a correction changes a day of sighting, and it does nothing to the voting.
  claim every at, was in old @species {
    if event is :correction(_) {
      @species[at].keeps_voting_of(was)
    } else {
      @species[at].keeps_days_of(was)
    }
  }

  match event {
    :sighting(sighting) => @add_sighting(sighting)
    :ballot(ballot) => {
      at = @place_of(ballot.report)
      @species[at.species].cast(at.report, ballot.member, ballot.vote, ballot.round, @sitting)
    }
    :recusal(recusal) => {
      at = @place_of(recusal.report)
      @species[at.species].recuse(at.report, recusal.member, @sitting)
    }
    :evidence(evidence) => {
      at = @place_of(evidence.report)
      @species[at.species].add_evidence(at.report, evidence.observers, @sitting)
    }
    :correction(correction) => {
      at = @place_of(correction.report)
      @species[at.species].correct(at.report, correction.seen)
    }
    :same_bird(ruling) => {
      if not are_distinct(ruling.reports) { fail :named_twice }
      places = ruling.reports.map(id => @place_of(id))
      prove places.map(place => place.report) == @positions(ruling.reports)
      @merge(places)
    }
    :different_bird(ruling) => {
      at = @place_of(ruling.report)
      @species[at.species].separate(at.report, @sitting)
    }
    :join(change) => @add_member(change.member)
    :leave(change) => @remove_member_or_reserve(change.member)
    :reserve(change) => @add_reserve(change.member)
  }
}

fn Committee.place_of(self, id: Name) -> Place {
  @places.get(id.key) else fail Refusal.unknown_report
}

fn Committee.add_sighting(edit self, sighting: Sighting) {
  claim succeeds == (old self).can_take(:sighting(sighting))
  claim if succeeds { @took_sighting(sighting, old self) } else { identical(self, old self) }

  if @places.has(sighting.report.key) { fail Refusal.id_taken }
  if sighting.seen > @today { fail Refusal.seen_in_future }
  at = @find_or_add_species(sighting.species)
  report = @species[at].add_report(sighting.report, sighting.seen, sighting.observers)
  @places[sighting.report.key] = Place { species: at, report }
}

// A species that the rules don't name is new to the area, so it has always needed review.
fn Committee.find_or_add_species(edit self, name: Name) -> Int {
  if @species.find_where(each => each.name.matches(name)) is some(at) { return at }
  @species.push(Species.new(name, false, @today))
  @species.size - 1
}

fn Committee.merge(edit self, places: [Place]) {
  claim succeeds == every place in places { place.species == places[0].species }

  at = places[0].species
  if places.any(place => place.species != at) { fail Refusal.different_species }
  @species[at].merge(places.map(place => place.report), @sitting)
}

fn Committee.add_member(edit self, member: Name) {
  claim succeeds == not member.is_in(old @sitting.members)
  claim if succeeds { @took_joining(member, old self) } else { identical(self, old self) }

  if member.is_among(@sitting.members) { fail Refusal.already_a_member }

  // A reserve keeps the spelling that they were introduced with.
  @sitting.members.push(@sitting.reserves.first_where(other => other.matches(member)) else member)
  @sitting.reserves.retain(other => not other.matches(member))
  prove @sitting.is_valid()

  if @sitting.must_settle_for_new_voter() {
    for edit each in @species { each.settle_all(@sitting) }
  }

  proof joining_leaves_settled(@species, @sitting, old @species, old @sitting)
}

// There's nothing to settle, since the last reserve takes nobody's place.
fn Committee.add_reserve(edit self, person: Name) {
  if person.is_among(@sitting.members) { fail Refusal.already_a_member }
  if person.is_among(@sitting.reserves) { fail Refusal.already_a_reserve }
  @sitting.reserves.push(person)
  prove every each in @species { each.is_settled(@sitting) } by {
    last_reserve_closes_nothing(each, @sitting, old @sitting, person)
  }
}

fn Committee.remove_member_or_reserve(edit self, member: Name) {
  claim succeeds == member.is_in((old @sitting).people())
  claim if succeeds { @took_departure(member, old self) } else { identical(self, old self) }

  if not @sitting.has(member) { fail Refusal.not_a_member }
  @sitting.members.retain(other => not other.matches(member))
  @sitting.reserves.retain(other => not other.matches(member))
  for edit each in @species { each.settle_all(@sitting) }
}

// It has these rules' numbers and species. Up to its first day, all but the common ones were on the
// list, including any that the rules don't name.
pub spec fn Committee.began_with(self, rules: Rules, first_day: Date) -> Bool {
  named = rules.review_list + rules.common_species
  @sitting.voting == rules.voting
    and @counting == rules.counting
    and @species.size >= named.size
    and every at, each in @species {
      (at >= named.size or each.name == named[at])
        and each.is_common == (rules.review_list.size <= at < named.size)
        and every day: Date {
          if day <= first_day { each.listing.is_listed_on(day) != each.is_common }
        }
    }
}

// Whether an event counts.
pub spec fn Committee.can_take(self, event: Event) -> Bool {
  match event {
    :sighting(sighting) => not @places.has(sighting.report.key) and sighting.seen <= @today
    :ballot(ballot) => @places.get(ballot.report.key) is some(at)
      and @species[at.species].can_take_ballot(at.report, ballot.member, ballot.round, @sitting)
    :recusal(recusal) => @places.get(recusal.report.key) is some(at)
      and @species[at.species].can_take_recusal(at.report, recusal.member, @sitting)
    :evidence(evidence) => @places.get(evidence.report.key) is some(at)
      and @species[at.species].can_take_evidence(at.report, evidence.observers)
    :correction(correction) => @places.get(correction.report.key) is some(at)
      and @species[at.species].can_take_correction(at.report, correction.seen)
    :same_bird(ruling) => @places.get(ruling.reports[0].key) is some(first)
      and ruling.reports.all_distinct(id => id.key)
      and every id in ruling.reports {
        @places.get(id.key) is some(at) and at.species == first.species
      }
    :different_bird(ruling) => @places.has(ruling.report.key)
    :join(change) => not change.member.is_in(@sitting.members)
    :leave(change) => change.member.is_in(@sitting.people())
    :reserve(change) => not change.member.is_in(@sitting.people())
  }
}

// Whether this is what an event that counts makes of `earlier`.
pub spec fn Committee.took(self, event: Event, earlier: Committee) -> Bool {
  match event {
    :sighting(sighting) => @took_sighting(sighting, earlier)
    :ballot(ballot) => @only_change(ballot.report, earlier) is some((now, was, at))
      and now.took_ballot(was, at, ballot.member, ballot.vote, @sitting)
    :recusal(recusal) => @only_change(recusal.report, earlier) is some((now, was, at))
      and now.took_recusal(was, at, recusal.member, @sitting)
    :evidence(evidence) => @only_change(evidence.report, earlier) is some((now, was, at))
      and now.took_evidence(was, at, evidence.observers, @sitting)
    :correction(correction) => @only_change(correction.report, earlier) is some((now, was, at))
      and now.took_correction(was, at, correction.seen)
    :same_bird(ruling) => @only_change(ruling.reports[0], earlier) is some((now, was, _))
      and now.took_merger(was, earlier.positions(ruling.reports), @sitting)
    :different_bird(ruling) => @only_change(ruling.report, earlier) is some((now, was, at))
      and now.took_separation(was, at, @sitting)
    :join(change) => @took_joining(change.member, earlier)
    :leave(change) => @took_departure(change.member, earlier)
    :reserve(change) => @sitting.members == earlier.sitting.members
      and @sitting.reserves == earlier.sitting.reserves + [change.member]
      and identical(@places, earlier.places)
      and identical(@species, earlier.species)
  }
}

// If nothing has changed but this report's species, returns that as it is and as it was, and the
// report's position in it.
spec fn Committee.only_change(self, id: Name, earlier: Committee) -> (Species, Species, Int)? {
  at = try earlier.places.get(id.key)
  now = try @species.get(at.species)
  was = try earlier.species.get(at.species)
  is_only_change = @sitting == earlier.sitting
    and identical(@places, earlier.places)
    and identical(@species, earlier.species.with_item_at(at.species, now))
  if is_only_change { (now, was, at.report) } else { none }
}

// Where these reports are among their species'. One that's unknown is nowhere.
spec fn Committee.positions(self, ids: [Name]) -> [Int] {
  ids.map(id => @places.get(id.key)?.report else -1)
}

// The report has gone to the species of its name, which is added if it's new.
spec fn Committee.took_sighting(self, sighting: Sighting, earlier: Committee) -> Bool {
  at = @places.get(sighting.report.key) else return false
  now = @species.get(at.species) else return false
  known = if at.species < earlier.species.size {
    earlier.species
  } else {
    earlier.species + [Species.new(sighting.species, false, @today)]
  }

  was = known.get(at.species) else return false
  now.name.key == sighting.species.key
    and now.took_report(was, sighting.report, sighting.seen, sighting.observers)
    and identical(@species, known.with_item_at(at.species, now))
    and @places.keys() == earlier.places.keys() + [sighting.report.key]
    and @sitting == earlier.sitting
}

spec fn Committee.took_joining(self, member: Name, earlier: Committee) -> Bool {
  joining = earlier.sitting.reserves.first_where(other => other.key == member.key) else member
  @sitting.members == earlier.sitting.members + [joining]
    and @sitting.reserves == earlier.sitting.reserves.filter(other => other.key != member.key)
    and @has_settled_all(earlier)
    and if @sitting.reserves.is_empty() { identical(@species, earlier.species) }
}

spec fn Committee.took_departure(self, member: Name, earlier: Committee) -> Bool {
  @sitting.members == earlier.sitting.members.filter(other => other.key != member.key)
    and @sitting.reserves == earlier.sitting.reserves.filter(other => other.key != member.key)
    and @has_settled_all(earlier)
}

// Each round has gone by its rules with today's people, and nothing else has happened to a report.
spec fn Committee.has_settled_all(self, earlier: Committee) -> Bool {
  identical(@places, earlier.places)
    and @species.size == earlier.species.size
    and every at, was in earlier.species {
      @species[at].has_same_conflicts_and_evidence(was)
        and @species[at].rounds_follow(was, @sitting, apart_from: none)
    }
}
