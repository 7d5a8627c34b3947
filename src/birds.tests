fn separate_birds(count: Int) -> Birds {
  var birds = Birds.new()
  for _ in 0..count { birds.add_report() }
  birds
}

test "two groups become one through a report from each" {
  var birds = separate_birds(5)
  birds.merge([0, 1])
  birds.merge([3, 4])
  expect birds.count([true; 5]) == 3
  birds.merge([4, 1])
  expect birds.reports_with(0) == [0, 1, 3, 4]
  expect birds.count([true; 5]) == 2
}

test "a bird counts if any one of its reports does" {
  var birds = separate_birds(3)
  birds.merge([0, 1, 2])
  expect birds.count([false, true, false]) == 1
  expect birds.count([false; 3]) == 0
}

test "taking out the report that joined a group leaves the rest together" {
  var birds = separate_birds(3)
  birds.merge([0, 1])
  birds.merge([1, 2])
  birds.separate(1)
  expect birds.reports_with(0) == [0, 2] and birds.reports_with(1) == [1]
}
