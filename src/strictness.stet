// Estimates how strict each assessor is.
//
// A mark is taken to be the candidate's performance at the station, less the assessor's strictness,
// plus noise. The estimate is the least-squares fit of that model. Only shared candidates bear on
// it, so an assessor who happens to draw weak candidates isn't taken for a strict one.
part isolation, legacy_fit

import ./groups
import ./scoring { Station }
import ./sheet { Candidate, Mark, Sheet, Sitting, all_sittings, sittings_of }

// What's added to each of an assessor's marks, as a percentage of the station's highest mark. It's
// negative for a generous assessor. totals.stet explains the units and the rounding.
pub type Strictness = Decimal(12)

// This is only for reports. Nothing is worked out from it.
pub type ShownStrictness = Decimal(4)

pub fn shown(precise: Strictness) -> ShownStrictness {
  claim (result.units * 100_000_000 - precise.units).abs() <= 50_000_000

  ShownStrictness.units(
    precise.units.mul_div(1, 100_000_000, :half_even) else panic("it only shrinks")
  )
}

pub data Estimate {
  groups: List<List<Size>>,
  strictness: List<Strictness>,  // by assessor
}

// Returns none for an assessor who shares no candidate. Their marks are left as they are.
pub fn Estimate.known_strictness(self, assessor: Size) -> Strictness? {
  require assessor < @strictness.size

  if @groups.any(group => group == [assessor]) { none } else { @strictness[assessor] }
}

// Someone who shares nobody isn't adjusted, and theirs is the only strictness that's unknown.
pub spec fn Estimate.knows_who_shares(self, sheet: Sheet) -> Bool {
  @strictness.size == sheet.assessor_names.size and every assessor in 0..@strictness.size {
    if groups.shares_nobody(sheet, assessor) {
      @strictness[assessor] == 0 and @known_strictness(assessor) is none
    } else {
      @known_strictness(assessor) == @strictness[assessor]
    }
  }
}

// A mark with its assessor's strictness added, as a percentage of the station's highest mark.
pub fn adjusted_percent(station: Station, mark: Mark, by_assessor: [Strictness]) -> F64 {
  station.percent(mark.score) + F64(by_assessor[mark.assessor])
}

pub fn estimate(sheet: Sheet) -> Estimate {
  claim groups.are_the_chains(sheet, result.groups)
  claim result.knows_who_shares(sheet)

  // A strictness is worked out from its own group's marks, and nothing more.
  claim every group in result.groups { is_fitted_alone(sheet, group, result.strictness) }

  linked = groups.linked_groups(sheet)
  sittings = split_by_group(sheet, linked)
  var strictness = List.filled(sheet.assessor_names.size, Strictness(0))
  prove every group in linked {
    every assessor in group { groups.shares_nobody(sheet, assessor) == (group.size == 1) }
  } by {
    groups.alone_means_unshared(sheet, group)
  }

  // Each group is fitted apart from the rest, so that none is adjusted against another.
  for at, group in linked {
    invariant every i in 0..at { is_fitted_alone(sheet, linked[i], strictness) }
    invariant every i in at..linked.size { linked[i].all(assessor => strictness[assessor] == 0) }

    if group.size == 1 { continue }
    fitted = fit(strictness.size, sittings[at], sheet.is_legacy())
      else panic("each link of a chain adds at most 100%")
    copy_for(group, fitted, edit strictness)
  }

  Estimate { groups: linked, strictness }
}

fn copy_for(group: [Size], fitted: [Strictness], edit strictness: List<Strictness>) {
  claim strictness.size == old strictness.size
  claim every assessor in 0..strictness.size {
    strictness.get(assessor)
      == if group.has(assessor) { fitted.get(assessor) } else { (old strictness).get(assessor) }
  }

  for assessor in group { strictness[assessor] = fitted[assessor] }
}

// A sitting's assessors are all in one group, so it's enough to look at the first.
spec fn is_own(group: [Size], sitting: Sitting) -> Bool {
  sitting.marks.first() is some(mark) and group.has(mark.assessor)
}

spec fn own(group: [Size], sittings: [Sitting]) -> [Sitting] {
  sittings.filter(sitting => is_own(group, sitting))
}

pub spec fn is_fitted_alone(sheet: Sheet, group: [Size], by_assessor: [Strictness]) -> Bool {
  own_sittings = own(group, all_sittings(sheet.candidates, sheet.stations))
  if group.size == 1 { return by_assessor.get(group[0]) == 0 }

  // Code's lists have this limit, and a spec's don't.
  own_sittings.size <= 1 << 48
    and fit(sheet.assessor_names.size, own_sittings, sheet.is_legacy()) is some(fitted)
    and group.all(assessor => by_assessor.get(assessor) == fitted.get(assessor))
}

// Returns a list of sittings for each group.
fn split_by_group(sheet: Sheet, linked: [List<Size>]) -> List<List<Sitting>> {
  proved require groups.are_apart(linked)
  claim result.size == linked.size
  claim every i in 0..linked.size {
    result[i] == own(linked[i], all_sittings(sheet.candidates, sheet.stations))
  }

  membership = groups.membership(sheet, linked)
  sittings = sheet.sittings()
  var found = List.filled(linked.size, List<Sitting>())
  for sitting in sittings {
    invariant found.size == linked.size

    group = membership.group_that_gave(sitting.marks) else continue
    found[group].push(sitting)
  }

  found
}

// Takes one group's sittings, and returns a list by assessor, which has 0 for those outside it.
// It's none if a strictness is out of range.
fn fit(assessor_count: Size, sittings: [Sitting], is_legacy: Bool) -> List<Strictness>? {
  if is_legacy {
    legacy_fit(assessor_count, sittings)
  } else {
    refined_fit(assessor_count, sittings)
  }
}

// Each round gets about seven more digits right on the worst panel, and a strictness has up to 17.
const rounds = 3

// Floats alone can't find the last places of a weakly linked group. So each round measures in whole
// numbers what the fit so far leaves unexplained, and solves for that. Every sum over the sittings
// is of whole numbers too, so the candidates' order can't change the answer.
//
// Shared candidates only fix the differences between a group's assessors. Adding the products of
// their weights picks the one solution that leaves the group's mean mark where it was.
fn refined_fit(assessor_count: Size, sittings: [Sitting]) -> List<Strictness>? {
  var mark_counts = List.filled(assessor_count, 0)
  for sitting in sittings {
    for mark in sitting.marks { mark_counts[mark.assessor] += 1 }
  }

  group = List.filled_by(assessor_count, i => i).filter(i => mark_counts[i] > 0)
  weights = group.map(assessor => F64(mark_counts[assessor]) / F64(mark_counts.sum()))
  shares = coefficients(assessor_count, sittings)
  matrix = List.filled_by(group.size, row => List.filled_by(group.size, column => {
    F64(shares[group[row]][group[column]]) / F64(whole_share) + weights[row] * weights[column]
  }))

  var fitted = List.filled(assessor_count, Strictness(0))
  for _ in 0..rounds {
    left = shortfalls(sittings, fitted)
    steps = solve(copy matrix, group.map(assessor => in_percent(left[assessor])))

    // The steps also undo whatever they and the fit so far would add to the group's mean mark.
    added = group.sum(assessor => in_parts(fitted[assessor]) * mark_counts[assessor])
    center = in_percent(added) / F64(mark_counts.sum())
      + List.filled_by(group.size, i => weights[i] * steps[i]).sum()
    for position, step in steps {
      fitted[group[position]] += try Strictness.from_float(step - center, :half_even)
    }
  }

  fitted
}

const whole_share = 1 << 40

// The left sides of the normal equations, by assessor, in which `whole_share` stands for 1.
fn coefficients(assessor_count: Size, sittings: [Sitting]) -> List<List<Int>> {
  var rows = List.filled(assessor_count, List.filled(assessor_count, 0))
  for Sitting { marks, .. } in sittings {
    if marks.size < 2 { continue }
    share = whole_share / marks.size
    for mark in marks {
      edit row = rows[mark.assessor]
      row[mark.assessor] += share * marks.size
      for other in marks { row[other.assessor] -= share }
    }
  }

  rows
}

// A shortfall has twice the places of a Strictness.
const parts_per_percent: i128 = 1_000_000_000_000_000_000_000_000

fn in_parts(strictness: Strictness) -> i128 { i128(strictness.units) * 1_000_000_000_000 }
fn in_percent(parts: i128) -> F64 { F64(parts) / F64(parts_per_percent) }

// The right sides: how far each assessor's adjusted marks fall below the means that they're in.
fn shortfalls(sittings: [Sitting], by_assessor: [Strictness]) -> List<i128> {
  var found = List.filled(by_assessor.size, i128(0))
  for Sitting { station, marks } in sittings {
    if marks.size < 2 { continue }
    per_hundredth = 100 * parts_per_percent / station.max_mark.units
    adjusted =
      marks.map(mark => per_hundredth * mark.score.units + in_parts(by_assessor[mark.assessor]))
    mean = adjusted.sum() / marks.size
    for i, mark in marks { found[mark.assessor] += mean - adjusted[i] }
  }

  found
}

// Gauss-Jordan elimination. A linked group's matrix is positive definite, so it needs no pivoting.
// A legacy panel's results depend on just how this rounds.
fn solve(take matrix: List<List<F64>>, take values: List<F64>) -> List<F64> {
  for pivot in 0..values.size {
    pivot_row = copy matrix[pivot]
    for row in 0..values.size {
      if row == pivot { continue }
      factor = matrix[row][pivot] / pivot_row[pivot]
      for column in pivot..values.size { matrix[row][column] -= factor * pivot_row[column] }
      values[row] -= factor * values[pivot]
    }
  }

  List.filled_by(values.size, row => values[row] / matrix[row][row])
}
