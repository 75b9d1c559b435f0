// The fit as it was when a legacy panel was signed off. Its floats can put a total out by a
// hundredth, but such a panel's results mustn't change, so don't mend this or reorder its sums.
part of strictness

// One assessor's normal equation: the strictnesses times `coefficients` add up to `shortfall`,
// which is how far their marks fell below the mean of each set of marks that they're in.
data Evidence { coefficients: List<F64>, shortfall: F64 = 0.0, mark_count: Int = 0 }

fn gather_evidence(count: Size, sittings: [Sitting]) -> List<Evidence> {
  var evidence = List.filled(count, Evidence { coefficients: List.filled(count, 0.0) })
  for Sitting { station, marks } in sittings {
    for mark in marks { evidence[mark.assessor].mark_count += 1 }
    if marks.size > 1 { add_shared(edit evidence, station, marks) }
  }

  evidence
}

fn add_shared(edit evidence: List<Evidence>, station: Station, marks: [Mark]) {
  share = 1.0 / F64(marks.size)
  mean = marks.sum(mark => station.percent(mark.score)) * share
  for mark in marks {
    edit own = evidence[mark.assessor]
    own.shortfall += mean - station.percent(mark.score)
    own.coefficients[mark.assessor] += 1.0
    for other in marks { own.coefficients[other.assessor] -= share }
  }
}

fn legacy_fit(assessor_count: Size, sittings: [Sitting]) -> List<Strictness>? {
  evidence = gather_evidence(assessor_count, sittings)
  group = List.filled_by(assessor_count, i => i).filter(i => evidence[i].mark_count > 0)
  group_marks = F64(group.sum(assessor => evidence[assessor].mark_count))
  weights = group.map(assessor => F64(evidence[assessor].mark_count) / group_marks)
  matrix = List.filled_by(group.size, row => List.filled_by(group.size, column => {
    evidence[group[row]].coefficients[group[column]] + weights[row] * weights[column]
  }))

  // The floats' errors mostly move the whole group together, so it's centered once more.
  percents = solve(matrix, group.map(assessor => evidence[assessor].shortfall))
  center = List.filled_by(group.size, i => weights[i] * percents[i]).sum()
  var fitted = List.filled(assessor_count, Strictness(0))
  for position, percent in percents {
    fitted[group[position]] = try Strictness.from_float(percent - center, :half_even)
  }

  fitted
}
