// Lemmas for the claims about counts of birds, and the review list that goes by them.
part of species

// The birds that are recent in any year since a removal are among those that uphold it.
proof fn recent_birds_uphold(species: Species, left: Date, year: Int, counting: Counting) {
  require left.year <= year

  claim if recent_birds(species.reports, species.birds, year, counting) >= counting.remove_at {
    upholding_birds(species.reports, species.birds, left, counting) >= counting.remove_at
  }

  recent = Years { first: year - counting.years + 1, last: year }
  wider = Years { first: left.year - counting.years + 1, last: none }
  labels = range_list(0, species.reports.size)
    .filter(at => stands_for_bird(species.reports, species.birds, at, wider, counting))
    .map(at => species.birds.labels[at])
  prove every at in 0..species.reports.size {
    if is_counted(species.reports, at, recent, counting) { labels.has(species.birds.labels[at]) }
  } by {
    first_of_bird(species, at, wider, counting)
  }

  at_most_one_for_each_label(species, recent, labels, counting)
}

// A bird with a report that counts has one that stands for it.
proof fn first_of_bird(species: Species, at: Int, years: Years, counting: Counting) {
  require is_counted(species.reports, at, years, counting)
  decreases at

  claim any first in 0..=at {
    stands_for_bird(species.reports, species.birds, first, years, counting)
      and species.birds.labels[first] == species.birds.labels[at]
  }

  earlier = range_list(0, at).first_where(other => {
    is_counted(species.reports, other, years, counting)
      and species.birds.labels[other] == species.birds.labels[at]
  })

  if earlier is some(other) { first_of_bird(species, other, years, counting) }
}

// No more birds are counted than there are labels for the reports that count.
proof fn at_most_one_for_each_label(
  species: Species,
  years: Years,
  labels: [Int],
  counting: Counting,
) {
  require every at in 0..species.reports.size {
    if is_counted(species.reports, at, years, counting) { labels.has(species.birds.labels[at]) }
  }

  claim birds_in(species.reports, species.birds, years, counting) <= labels.size

  firsts = range_list(0, species.reports.size)
    .filter(at => stands_for_bird(species.reports, species.birds, at, years, counting))
  pigeonhole(firsts, at => species.birds.labels.get(at) else 0, labels)
}

// The birds that uphold a removal are different ones, and their reports stand.
proof fn removal_has_its_birds(species: Species, counting: Counting) {
  claim if species.is_listed()
      == species.belongs_on_list(species.today, species.today.year, counting) {
    species.has_birds_if_unlisted(counting)
  }

  if species.listing.off_since(species.today) is some(left) {
    years = Years { first: left.year - counting.years + 1, last: none }
    at_most_one_for_each_label(
      species,
      years,
      SpecSet.of(species.standing_labels(counting)).keys(),
      counting,
    )
  }
}

proof fn verdicts_only_add_birds(now: Species, earlier: Species, counting: Counting) {
  require now.birds == earlier.birds, now.keeps_verdicts_of(earlier)

  spec labels = SpecSet.of(earlier.standing_labels(counting))
  spec more = SpecSet.of(now.standing_labels(counting))
  claim labels.size() <= more.size()

  prove every label in labels.keys() { more.keys().has(label) }
  pigeonhole(labels.keys(), label => label, more.keys())
}
