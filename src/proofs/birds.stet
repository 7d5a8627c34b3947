// A lemma for the claim that a ruling groups as many reports as it names.
part of birds

// How many reports there are of this one's bird.
pub spec fn Birds.size_of_group(self, report: Int) -> Int {
  range_list(0, @labels.size).count(other => @labels.get(other) == @labels.get(report))
}

pub proof fn merged_group_has_each(now: Birds, earlier: Birds, reports: [Int]) {
  require now.has_merged(earlier, reports), reports.size > 0, reports.all_distinct(at => at)
  require every at in reports { 0 <= at < earlier.labels.size }

  claim now.size_of_group(reports[0]) >= reports.size

  group = range_list(0, now.labels.size)
    .filter(other => now.labels.get(other) == now.labels.get(reports[0]))
  prove every at in reports { group.has(at) } by { prove range_list(0, now.labels.size)[at] == at }
  pigeonhole(reports, at => at, group)
}
