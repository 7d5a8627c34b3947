// The library's state: a committee that takes its history one event at a time.
import time { Date }
import ./events { Event, Sighting }
import ./names { Name }
import ./refusals { Refusal }
import ./reports { Report }
import ./rules { Counting, Rules }
import ./species { Sitting, Species }

// Where a report is kept: its species' position, and its own among that species' reports.
pub data Place { species: Int, report: Int }

pub type Committee {
  pub readonly today: Date,
  pub readonly sitting: Sitting,
  pub readonly counting: Counting,
  pub readonly species: List<Species>,
  pub readonly places: Map<Text, Place> = Map(),  // by the key of the report's id, oldest first
}
  claim every each in @species { each.today == @today and each.is_up_to_date(@counting) }
  // No species is kept twice, which would split its count.
  claim @species.all_distinct(each => each.name.key)
  // An id leads to the report that has it, and every report can be reached by its id.
  claim every key, place in @places {
    0 <= place.species < @species.size
      and 0 <= place.report < @species[place.species].reports.size
      and @species[place.species].reports[place.report].id.key == key
  }
  claim every index, each in @species {
    every at, report in each.reports {
      @places.get(report.id.key) is some(place) and place.species == index and place.report == at
    }
  }
  claim every pub method {
    // What's refused changes nothing.
    if fails { identical(self, old self) }
  }
  // The rules never change, and nor does a closed round or the list for a day that has begun.
  claim every pub method {
    @sitting.voting == old @sitting.voting and @counting == old @counting
  }
  claim every pub method {
    @species.size >= old @species.size and every at, earlier in old @species {
      @species[at].is_same_species(earlier)
        and @species[at].keeps_past_of(earlier)
        and @species[at].keeps_reports_of(earlier)
    }
  }

pub fn Committee.new(rules: Rules, today: Date) -> Committee {
  claim result.today == today and result.sitting.members == rules.members
  claim result.places.is_empty() and result.began_with(rules, today)

  Committee {
    today,
    sitting: Sitting { members: rules.members, voting: rules.voting },
    counting: rules.counting,
    species: rules.review_list.map(name => Species.new(name, false, today))
      + rules.common_species.map(name => Species.new(name, true, today)),
  }
}

pub fn Committee.report(self, id: Name) -> read Report? {
  claim (result is not none) == @places.has(id.key)
  claim if result is some(report) { report.id.key == id.key }

  place = try @places.get(id.key)
  @species[place.species].reports[place.report]
}

// Lets time pass, which is when the review list changes.
pub fn Committee.advance_to(edit self, day: Date) fails Refusal {
  claim fails == (day < old @today)
  claim if succeeds { @today == day }
  claim @species.size == old @species.size
  claim every at, each in @species { each.keeps_past_of((old @species)[at]) }
  claim every each in @species { each.follows_counts_after(old @today, @counting) }

  // Time alone does nothing to a report.
  claim @sitting == old @sitting and identical(@places, old @places)
  claim every at, earlier in old @species {
    identical(@species[at].reports, earlier.reports) and @species[at].birds == earlier.birds
  }

  if day < @today { fail :day_has_passed }
  if day == @today { return }
  for edit each in @species { each.advance_to(day, @counting) }
  @today = day
}

// Takes an event that happens today.
pub fn Committee.apply(edit self, event: Event) fails Refusal {
  match event {
    :sighting(sighting) => @add_sighting(sighting)
    :ballot(ballot) => {
      at = @place_of(ballot.report)
      @species[at.species].cast(at.report, ballot.member, ballot.vote, ballot.round, @sitting)
    }
    :recusal(recusal) => {
      at = @place_of(recusal.report)
      @species[at.species].recuse(at.report, recusal.member, @sitting)
    }
    :evidence(evidence) => {
      at = @place_of(evidence.report)
      @species[at.species].add_evidence(at.report, evidence.observers, @sitting)
    }
    :same_bird(ruling) => @merge(ruling.reports.map(id => @place_of(id)))
    :different_bird(ruling) => {
      at = @place_of(ruling.report)
      @species[at.species].separate(at.report)
    }
    :join(change) => @add_member(change.member)
    :leave(change) => @remove_member(change.member)
  }
}

fn Committee.place_of(self, id: Name) -> Place {
  @places.get(id.key) else fail Refusal.unknown_report
}

fn Committee.add_sighting(edit self, sighting: Sighting) {
  if @places.has(sighting.report.key) { fail Refusal.id_taken }
  if sighting.seen > @today { fail Refusal.seen_in_future }
  at = @find_or_add_species(sighting.species)
  report = @species[at].add_report(sighting.report, sighting.seen, sighting.observers)
  @places[sighting.report.key] = Place { species: at, report }
}

// A species that the rules don't name is new to the area, so it has always needed review.
fn Committee.find_or_add_species(edit self, name: Name) -> Int {
  if @species.find_where(each => each.name.matches(name)) is some(at) { return at }
  @species.push(Species.new(name, false, @today))
  @species.size - 1
}

fn Committee.merge(edit self, places: [Place]) {
  at = places[0].species
  if places.any(place => place.species != at) { fail Refusal.different_species }
  @species[at].merge(places.map(place => place.report), @sitting)
}

fn Committee.add_member(edit self, member: Name) {
  if member.is_among(@sitting.members) { fail Refusal.already_a_member }
  @sitting.members.push(member)
}

fn Committee.remove_member(edit self, member: Name) {
  if not member.is_among(@sitting.members) { fail Refusal.not_a_member }
  @sitting.members.retain(other => not other.matches(member))
  for edit each in @species { each.settle_all(@sitting) }
}

// It has these rules' numbers and species. Up to its first day, all but the common ones were on the
// list, including any that the rules don't name.
pub spec fn Committee.began_with(self, rules: Rules, first_day: Date) -> Bool {
  named = rules.review_list + rules.common_species
  @sitting.voting == rules.voting
    and @counting == rules.counting
    and @species.size >= named.size
    and every at, each in @species {
      (at >= named.size or each.name == named[at])
        and each.is_common == (rules.review_list.size <= at < named.size)
        and every day: Date {
          if day <= first_day { each.listing.is_listed_on(day) != each.is_common }
        }
    }
}
