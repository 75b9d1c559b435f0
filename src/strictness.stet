// Estimates how strict each assessor is.
//
// A mark is taken to be the candidate's performance at the station, less the assessor's strictness,
// plus noise. The estimate is the least-squares fit of that model. Only shared candidates bear on
// it, so an assessor who happens to draw weak candidates isn't taken for a strict one.
part isolation

import ./groups
import ./scoring { Station }
import ./sheet { Candidate, Mark, Sheet, Sitting, all_sittings, sittings_of }

// What's added to each of an assessor's marks, as a percentage of the station's highest mark. It's
// negative for a generous assessor. It has enough places that on the highest total, of 30,000
// points, its rounding comes to less than the last place of a station's score.
pub type Strictness = Decimal(12)

// This is only for reports. Nothing is worked out from it.
pub type ShownStrictness = Decimal(4)

pub fn shown(precise: Strictness) -> ShownStrictness {
  claim (result.units * 100_000_000 - precise.units).abs() <= 50_000_000

  ShownStrictness.units(
    precise.units.mul_div(1, 100_000_000, :half_even) else panic("it only shrinks")
  )
}

pub data Estimate {
  groups: List<List<Size>>,
  strictness: List<Strictness>,  // by assessor
}

// Returns none for an assessor who shares no candidate. Their marks are left as they are.
pub fn Estimate.known_strictness(self, assessor: Size) -> Strictness? {
  require assessor < @strictness.size

  if @groups.any(group => group == [assessor]) { none } else { @strictness[assessor] }
}

// Someone who shares nobody isn't adjusted, and theirs is the only strictness that's unknown.
pub spec fn Estimate.knows_who_shares(self, sheet: Sheet) -> Bool {
  @strictness.size == sheet.assessor_names.size and every assessor in 0..@strictness.size {
    if groups.shares_nobody(sheet, assessor) {
      @strictness[assessor] == 0 and @known_strictness(assessor) is none
    } else {
      @known_strictness(assessor) == @strictness[assessor]
    }
  }
}

// A mark with its assessor's strictness added, as a percentage of the station's highest mark.
pub fn adjusted_percent(station: Station, mark: Mark, by_assessor: [Strictness]) -> F64 {
  station.percent(mark.score) + F64(by_assessor[mark.assessor])
}

pub fn estimate(sheet: Sheet) -> Estimate {
  claim groups.are_the_chains(sheet, result.groups)
  claim result.knows_who_shares(sheet)

  // A strictness is worked out from its own group's marks, and nothing more.
  claim every group in result.groups { is_fitted_alone(sheet, group, result.strictness) }

  linked = groups.linked_groups(sheet)
  sittings = split_by_group(sheet, linked)
  var strictness = List.filled(sheet.assessor_names.size, Strictness(0))
  prove every group in linked {
    every assessor in group { groups.shares_nobody(sheet, assessor) == (group.size == 1) }
  } by {
    groups.alone_means_unshared(sheet, group)
  }

  // Each group is fitted apart from the rest, so that none is adjusted against another.
  for at, group in linked {
    invariant strictness.size == sheet.assessor_names.size
    invariant every i in 0..at { is_fitted_alone(sheet, linked[i], strictness) }
    invariant every i in at..linked.size { linked[i].all(assessor => strictness[assessor] == 0) }

    if group.size == 1 { continue }
    fitted = fit(strictness.size, sittings[at]) else panic("each link of a chain adds at most 100%")
    copy_for(group, fitted, edit strictness)
  }

  Estimate { groups: linked, strictness }
}

fn copy_for(group: [Size], fitted: [Strictness], edit strictness: List<Strictness>) {
  claim strictness.size == old strictness.size
  claim every assessor in 0..strictness.size {
    strictness.get(assessor)
      == if group.has(assessor) { fitted.get(assessor) } else { (old strictness).get(assessor) }
  }

  for assessor in group { strictness[assessor] = fitted[assessor] }
}

// A sitting's assessors are all in one group, so it's enough to look at the first.
spec fn is_own(group: [Size], sitting: Sitting) -> Bool {
  sitting.marks.first() is some(mark) and group.has(mark.assessor)
}

spec fn own(group: [Size], sittings: [Sitting]) -> [Sitting] {
  sittings.filter(sitting => is_own(group, sitting))
}

pub spec fn is_fitted_alone(sheet: Sheet, group: [Size], by_assessor: [Strictness]) -> Bool {
  own_sittings = own(group, all_sittings(sheet.candidates, sheet.stations))
  if group.size == 1 { return by_assessor.get(group[0]) == 0 }

  // Code's lists have this limit, and a spec's don't.
  own_sittings.size <= 1 << 48
    and fit(sheet.assessor_names.size, own_sittings) is some(fitted)
    and group.all(assessor => by_assessor.get(assessor) == fitted.get(assessor))
}

// Returns a list of sittings for each group.
fn split_by_group(sheet: Sheet, linked: [List<Size>]) -> List<List<Sitting>> {
  proved require groups.are_apart(linked)
  claim result.size == linked.size
  claim every i in 0..linked.size {
    result[i] == own(linked[i], all_sittings(sheet.candidates, sheet.stations))
  }

  group_of = groups.by_assessor(sheet, linked)
  sittings = sheet.sittings()
  var found = List.filled(linked.size, List<Sitting>())
  for sitting in sittings {
    invariant found.size == linked.size

    first = sitting.marks.first() else continue
    group = group_of[first.assessor] else panic("every assessor is in a group")
    found[group].push(sitting)
  }

  found
}

// One assessor's normal equation: the strictnesses times `coefficients` add up to `shortfall`,
// which is how far their marks fell below the mean of each set of marks that they're in.
data Evidence { coefficients: List<F64>, shortfall: F64 = 0.0, mark_count: Int = 0 }

fn gather_evidence(count: Size, sittings: [Sitting]) -> List<Evidence> {
  var evidence = List.filled(count, Evidence { coefficients: List.filled(count, 0.0) })
  for Sitting { station, marks } in sittings {
    for mark in marks { evidence[mark.assessor].mark_count += 1 }
    if marks.size > 1 { add_shared(edit evidence, station, marks) }
  }

  evidence
}

fn add_shared(edit evidence: List<Evidence>, station: Station, marks: [Mark]) {
  share = 1.0 / F64(marks.size)
  mean = marks.sum(mark => station.percent(mark.score)) * share
  for mark in marks {
    edit own = evidence[mark.assessor]
    own.shortfall += mean - station.percent(mark.score)
    own.coefficients[mark.assessor] += 1.0
    for other in marks { own.coefficients[other.assessor] -= share }
  }
}

// Takes one group's sittings, and returns a list by assessor, which has 0 for those outside it.
// It's none if a strictness is out of range.
//
// Shared candidates only fix the differences between a group's assessors. Adding the products of
// their weights picks the one solution that leaves the group's mean mark where it was.
fn fit(assessor_count: Size, sittings: [Sitting]) -> List<Strictness>? {
  evidence = gather_evidence(assessor_count, sittings)
  group = List.filled_by(assessor_count, i => i).filter(i => evidence[i].mark_count > 0)
  group_marks = F64(group.sum(assessor => evidence[assessor].mark_count))
  weights = group.map(assessor => F64(evidence[assessor].mark_count) / group_marks)
  matrix = List.filled_by(group.size, row => List.filled_by(group.size, column => {
    evidence[group[row]].coefficients[group[column]] + weights[row] * weights[column]
  }))

  // The floats' errors mostly move the whole group together, so it's centered once more.
  percents = solve(matrix, group.map(assessor => evidence[assessor].shortfall))
  center = List.filled_by(group.size, i => weights[i] * percents[i]).sum()
  var fitted = List.filled(assessor_count, Strictness(0))
  for position, percent in percents {
    fitted[group[position]] = try Strictness.from_float(percent - center, :half_even)
  }

  fitted
}

// Gauss-Jordan elimination. A linked group's matrix is positive definite, so it needs no pivoting.
fn solve(take matrix: List<List<F64>>, take values: List<F64>) -> List<F64> {
  for pivot in 0..values.size {
    pivot_row = copy matrix[pivot]
    for row in 0..values.size {
      if row == pivot { continue }
      factor = matrix[row][pivot] / pivot_row[pivot]
      for column in pivot..values.size { matrix[row][column] -= factor * pivot_row[column] }
      values[row] -= factor * values[pivot]
    }
  }

  List.filled_by(values.size, row => values[row] / matrix[row][row])
}
