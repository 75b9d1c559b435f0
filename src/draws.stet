// The mean draw at each station, against which a candidate's own draw is measured.
//
// A candidate's draw is the mean strictness of those who marked them at a station. Adding all of it
// would move a whole station's scores when its team is stricter than another's, although nobody
// could have drawn better. So only the difference from the mean draw is added.
import ./groups { Membership }
import ./sheet { Candidate, Mark, Sheet, marks_at }
import ./strictness { Estimate, ShownStrictness, Strictness }
import ./totals

// ## What it should be
// These count in the units of a Strictness, and a mean is rounded up to the next one.

pub spec fn mean_of(values: [Int]) -> Int {
  if values.is_empty() { 0 } else { values.sum().ceil_div(values.size) }
}

pub spec fn draw_of(marks: [Mark], by_assessor: [Strictness]) -> Int {
  mean_of(marks.map(mark => totals.strictness_of(mark, by_assessor)))
}

// The draw of everyone whom the group marked at the station, whatever their outcome.
pub spec fn draws_from(
  group: [Size],
  candidates: [Candidate],
  position: Int,
  by_assessor: [Strictness],
) -> [Int] {
  candidates
    .filter(candidate => marks_at(candidate, position).any(mark => group.has(mark.assessor)))
    .map(candidate => draw_of(marks_at(candidate, position), by_assessor))
}

// The mean draw of this assessor's group.
pub spec fn group_mean(sheet: Sheet, estimate: Estimate, position: Int, assessor: Size) -> Int {
  opaque

  if sheet.is_legacy() { return 0 }
  at = estimate.groups.find_where(group => group.has(assessor)) else return 0
  mean_of(draws_from(estimate.groups[at], sheet.candidates, position, estimate.strictness))
}

// The mean draw that applies to one candidate's marks at a station.
pub spec fn mean_for(sheet: Sheet, estimate: Estimate, position: Int, marks: [Mark]) -> Int {
  first = marks.first() else return 0
  group_mean(sheet, estimate, position, first.assessor)
}

pub spec fn means_for(sheet: Sheet, estimate: Estimate, candidate: Candidate) -> [Int] {
  range_list(0, candidate.marks.size).map(i => mean_for(sheet, estimate, i, candidate.marks[i]))
}

pub spec fn MeanDraws.are_right(self, sheet: Sheet, estimate: Estimate) -> Bool {
  @membership.positions.size == sheet.assessor_names.size
    and (every assessor in 0..sheet.assessor_names.size {
      @membership.positions[assessor] == estimate.groups.find_where(group => group.has(assessor))
    })
    and every i in 0..@by_station.size { are_group_means(@by_station[i], sheet, estimate, i) }
}

// `means` has an item for each group.
spec fn are_group_means(
  means: [Strictness],
  sheet: Sheet,
  estimate: Estimate,
  position: Int,
) -> Bool {
  means.size == estimate.groups.size and every i in 0..means.size {
    every assessor in estimate.groups[i] {
      means[i].units == group_mean(sheet, estimate, position, assessor)
    }
  }
}

// ## Working it out

// For each station, the mean draw of each group.
pub data MeanDraws { membership: Membership, by_station: List<List<Strictness>> }

pub fn mean_draws(sheet: Sheet, estimate: Estimate) -> MeanDraws {
  proved require groups.are_the_chains(sheet, estimate.groups)
  claim result.are_right(sheet, estimate)

  by_station = List.filled_by(sheet.stations.size, i => at_station(sheet, estimate, i))
  MeanDraws { membership: groups.membership(sheet, estimate.groups), by_station }
}

// The mean draw that applies to one candidate's marks at a station, or 0 if there are none.
pub fn MeanDraws.for_marks(self, position: Size, marks: [Mark]) -> Strictness {
  group = @membership.group_that_gave(marks) else return Strictness(0)
  @by_station[position][group]
}

fn at_station(sheet: Sheet, estimate: Estimate, position: Size) -> List<Strictness> {
  proved require groups.are_the_chains(sheet, estimate.groups)
  claim are_group_means(result, sheet, estimate, position)

  if sheet.is_legacy() { return List.filled(estimate.groups.size, Strictness(0)) }
  membership = groups.membership(sheet, estimate.groups)
  var draws = List.filled(estimate.groups.size, List<Int>())
  for at, candidate in sheet.candidates {
    invariant draws.size == estimate.groups.size
    invariant every i in 0..draws.size {
      draws[i]
        == draws_from(estimate.groups[i], sheet.candidates[..at], position, estimate.strictness)
    }

    marks = candidate.marks[position]
    group = membership.group_that_gave(marks) else continue
    draws[group].push(mean(marks.map(mark => estimate.strictness[mark.assessor].units)))
  }

  draws.map(theirs => Strictness.units(mean(theirs)))
}

// It's rounded up, and totals.stet explains why.
fn mean(values: [Int]) -> Int {
  claim result == mean_of(values)

  if values.is_empty() { return 0 }
  sum = values.sum(value => i128(value))
  Int(-(-sum).floor_div(values.size))
}

// Rounding has put the last place or two out, and they mustn't decide an exact half.
pub fn shown(mean_draw: Strictness) -> ShownStrictness {
  strictness.shown(mean_draw.round(10, :half_even) else panic("a strictness is bounded"))
}

// ## For the proofs

// If everyone whom this candidate's group marked at the station had one draw, that's the mean draw.
pub proof fn one_draw_is_the_mean(
  sheet: Sheet,
  estimate: Estimate,
  candidate: Candidate,
  position: Int,
  draw: Int,
) {
  require groups.are_the_chains(sheet, estimate.groups), sheet.candidates.has(candidate)
  require marks_at(candidate, position).first() is some(first)
    and first.assessor < sheet.assessor_names.size
  require every group in estimate.groups {
    every other in sheet.candidates {
      if group.has(marks_at(candidate, position)[0].assessor)
          and marks_at(other, position).any(mark => group.has(mark.assessor)) {
        draw_of(marks_at(other, position), estimate.strictness) == draw
      }
    }
  }

  claim mean_for(sheet, estimate, position, marks_at(candidate, position))
    == if sheet.is_legacy() { 0 } else { draw }

  at = estimate.groups.find_where(group => group.has(marks_at(candidate, position)[0].assessor))
    else return
  all = draws_from(estimate.groups[at], sheet.candidates, position, estimate.strictness)
  prove all.size > 0 and all.all(one => one == draw)
  prove all.sum() == all.size * draw
}
