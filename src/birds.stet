// Which of a species' reports are of the same bird. Reports go by their positions.
part proofs/birds

pub type Birds {
  // One for each report. Two reports are of the same bird if they have the same label.
  pub readonly labels: List<Int> = [],
  unused_label: Int = 0,
}
  claim every label in @labels { label < @unused_label }

pub fn Birds.new() -> Birds { Birds {} }

pub fn Birds.are_same(self, a: Int, b: Int) -> Bool { @labels[a] == @labels[b] }

// Lists the reports of the same bird as this one, including itself.
pub fn Birds.reports_with(self, report: Int) -> List<Int> {
  claim every other: Int {
    result.has(other) == (0 <= other < @labels.size and @are_same(report, other))
  }

  claim every later in 0..result.size {
    every earlier in 0..later { result[earlier] < result[later] }
  }

  var reports = List<Int>()
  wanted = @labels[report]
  for at, label in @labels {
    if label == wanted { reports.push(at) }
  }

  reports
}

// A new report is of a bird of its own.
pub fn Birds.add_report(edit self) {
  claim @labels == old @labels + [old @unused_label]
  claim @has_added_one(old self)

  @labels.push(@unused_label)
  @unused_label += 1
}

// Makes one bird of these reports, and of all that were already grouped with any of them.
pub fn Birds.merge(edit self, reports: [Int]) {
  require every report in reports { 0 <= report < @labels.size }

  claim @has_merged(old self, reports)

  @labels = @labels.map(label => {
    if reports.any(report => @labels[report] == label) { @unused_label } else { label }
  })

  @unused_label += 1
}

// Makes the report a bird of its own again. The rest of its group stays together.
pub fn Birds.separate(edit self, report: Int) {
  claim @labels == (old @labels).with_item_at(report, old @unused_label)
  claim @has_separated(old self, report)

  @labels[report] = @unused_label
  @unused_label += 1
}

// Counts the birds that have a chosen report.
pub fn Birds.count(self, is_chosen: [Bool]) -> Size {
  require is_chosen.size == @labels.size

  // Each bird counts once, for the first of its chosen reports.
  claim result == range_list(0, is_chosen.size).count(at => @is_first_chosen(is_chosen, at))

  var counted = Set<Int>()
  for at, label in @labels {
    invariant every other: Int {
      counted.has(other)
        == any earlier in 0..at { is_chosen[earlier] and @labels[earlier] == other }
    }

    invariant counted.size == range_list(0, at).count(each => @is_first_chosen(is_chosen, each))

    if is_chosen[at] { counted.add(label) }
  }

  counted.size
}

pub spec fn Birds.is_first_chosen(self, is_chosen: [Bool], at: Int) -> Bool {
  is_chosen.get(at) == true and not any earlier in 0..at {
    is_chosen.get(earlier) == true and @labels.get(earlier) == @labels.get(at)
  }
}

pub spec fn Birds.has_added_one(self, earlier: Birds) -> Bool {
  @labels.last() is some(label)
    and @labels == earlier.labels + [label]
    and not earlier.labels.has(label)
}

// Two reports are of one bird just if they were, or each was grouped with one of `reports`.
pub spec fn Birds.has_merged(self, earlier: Birds, reports: [Int]) -> Bool {
  @labels.size == earlier.labels.size and every a, label_of_a in earlier.labels {
    every b, label_of_b in earlier.labels {
      (@labels[a] == @labels[b])
        == (label_of_a == label_of_b
          or (reports.any(report => earlier.labels.get(report) == label_of_a)
            and reports.any(report => earlier.labels.get(report) == label_of_b)))
    }
  }
}

pub spec fn Birds.has_separated(self, earlier: Birds, report: Int) -> Bool {
  @labels.size == earlier.labels.size and every a, label_of_a in earlier.labels {
    every b, label_of_b in earlier.labels {
      (@labels[a] == @labels[b])
        == if a == report or b == report { a == b } else { label_of_a == label_of_b }
    }
  }
}
