// Estimates how strict each assessor is.
//
// A mark is taken to be the candidate's performance at the station, less the assessor's strictness,
// plus noise. The estimate is the least-squares fit of that model. Only shared candidates bear on
// it, so an assessor who happens to draw weak candidates isn't taken for a strict one.
import ./groups
import ./scoring { Station }
import ./sheet { Mark, Sheet }

// What's added to each of an assessor's marks, as a percentage of the station's highest mark. It's
// negative for a generous assessor.
pub type Strictness = Decimal(4)

pub data Estimate {
  groups: List<List<Size>>,
  strictness: List<Strictness>,  // by assessor
}

// Returns none for an assessor who shares no candidate. Their marks are left as they are.
pub fn Estimate.known_strictness(self, assessor: Size) -> Strictness? {
  if @groups.any(group => group == [assessor]) { none } else { @strictness[assessor] }
}

// A mark with its assessor's strictness added, as a percentage of the station's highest mark.
pub fn adjusted_percent(station: Station, mark: Mark, by_assessor: [Strictness]) -> F64 {
  station.percent(mark.score) + F64(by_assessor[mark.assessor])
}

pub fn estimate(sheet: Sheet) -> Estimate {
  claim groups.are_the_chains(sheet, result.groups)
  claim result.strictness.size == sheet.assessor_names.size

  // Someone who shares nobody isn't adjusted, and theirs is the only strictness that's unknown.
  claim every assessor in 0..sheet.assessor_names.size {
    if groups.shares_nobody(sheet, assessor) {
      result.strictness[assessor] == 0 and result.known_strictness(assessor) is none
    } else {
      result.known_strictness(assessor) == result.strictness[assessor]
    }
  }

  evidence = gather_evidence(sheet)
  linked = groups.linked_groups(sheet)
  var strictness = List.filled(sheet.assessor_names.size, Strictness(0))
  prove every group in linked {
    every assessor in group { groups.shares_nobody(sheet, assessor) == (group.size == 1) }
  } by {
    groups.alone_means_unshared(sheet, group)
  }

  // Each group is fitted apart from the rest, so that none is adjusted against another.
  for group in linked {
    if group.size == 1 { continue }
    for position, percent in fit(group, evidence) {
      strictness[group[position]] = Strictness.from_float(percent, :half_even)
        else panic("each link of a chain adds at most 100%")
    }
  }

  Estimate { groups: linked, strictness }
}

// One assessor's normal equation: the strictnesses times `coefficients` add up to `shortfall`,
// which is how far their marks fell below the mean of each set of marks that they're in.
data Evidence { coefficients: List<F64>, shortfall: F64 = 0.0, mark_count: Int = 0 }

fn gather_evidence(sheet: Sheet) -> List<Evidence> {
  count = sheet.assessor_names.size
  var evidence = List.filled(count, Evidence { coefficients: List.filled(count, 0.0) })
  for candidate in sheet.candidates {
    for position, marks in candidate.marks {
      for mark in marks { evidence[mark.assessor].mark_count += 1 }
      if marks.size > 1 { add_shared(edit evidence, sheet.stations[position], marks) }
    }
  }

  evidence
}

fn add_shared(edit evidence: List<Evidence>, station: Station, marks: [Mark]) {
  share = 1.0 / F64(marks.size)
  mean = marks.sum(mark => station.percent(mark.score)) * share
  for mark in marks {
    edit own = evidence[mark.assessor]
    own.shortfall += mean - station.percent(mark.score)
    own.coefficients[mark.assessor] += 1.0
    for other in marks { own.coefficients[other.assessor] -= share }
  }
}

// Shared candidates only fix the differences between a group's assessors. Adding the products of
// their weights picks the one solution that leaves the group's mean mark where it was.
fn fit(group: [Size], evidence: [Evidence]) -> List<F64> {
  group_marks = F64(group.sum(assessor => evidence[assessor].mark_count))
  weights = group.map(assessor => F64(evidence[assessor].mark_count) / group_marks)
  matrix = List.filled_by(group.size, row => List.filled_by(group.size, column => {
    evidence[group[row]].coefficients[group[column]] + weights[row] * weights[column]
  }))

  solve(matrix, group.map(assessor => evidence[assessor].shortfall))
}

// Gauss-Jordan elimination. A linked group's matrix is positive definite, so it needs no pivoting.
fn solve(take matrix: List<List<F64>>, take values: List<F64>) -> List<F64> {
  for pivot in 0..values.size {
    pivot_row = copy matrix[pivot]
    for row in 0..values.size {
      if row == pivot { continue }
      factor = matrix[row][pivot] / pivot_row[pivot]
      for column in pivot..values.size { matrix[row][column] -= factor * pivot_row[column] }
      values[row] -= factor * values[pivot]
    }
  }

  List.filled_by(values.size, row => values[row] / matrix[row][row])
}
