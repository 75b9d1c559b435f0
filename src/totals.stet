// A candidate's total, and where it leaves them.
part total_rules

import ./scoring { Points, Station }
import ./sheet { Mark }
import ./strictness { Strictness }

// ## Units and rounding
// Everything is worked out in whole numbers of a Decimal's last place, which are its `units`.
//
//   Points      2 places of a point      a mark, a pass mark, the cutoff or a total
//   Precise     8 places of a point      a station's score
//   Strictness  12 places of a percent   a strictness, a draw or a mean draw
//
// A score keeps extra places so that only the total is rounded to hundredths, with a half going up.
// Otherwise three scores of 6⅓ would miss a cutoff of 19. A strictness keeps enough that on the
// highest total, of 30,000 points, its rounding comes to less than the last place of a score.
//
// A score is rounded up, so that scores whose exact sum is on half a hundredth don't add up to just
// under it, and lose that hundredth.
//
// A draw and a mean draw are rounded up too (draws.stet). If everyone had the same draw, taking off
// the mean draw then leaves 0 or a trace less, and never more. Rounding the score up removes that
// trace, so nobody's score moves.
//
// A pass mark isn't compared with a Precise, which could have been rounded up to meet it. There the
// trace is given back by `rounding_allowance`.

pub type Precise = Decimal(8)

// The units of a Precise in one unit of Points.
const per_hundredth = Precise(0.01).units

// The units of a Strictness in the whole of a station's scale.
const per_scale = Strictness(100).units

// Rounding takes less than this from an adjustment, in the units of a Strictness: about one for the
// strictnesses themselves, and under one each for the draws and for their mean.
const rounding_allowance = 4

// ## One station

pub fn rounded(score: Precise) -> Points {
  claim rounds_to(score.units, result)

  Points.units((score.units + per_hundredth / 2).floor_div(per_hundredth))
}

// The mean of the marks that a candidate was given at one station.
pub fn raw_score(marks: [Mark]) -> Precise? {
  claim (result is none) == marks.is_empty()
  claim if result is some(score) { score.units == raw_mean(marks) }

  // Nothing drags a score below the lowest mark that was given, as a zero for a missing one would.
  claim every floor: Points {
    if result is some(score) and marks.all(mark => mark.score >= floor) {
      score.units >= floor.units * hundredth_in_score
    }
  }

  if marks.is_empty() { return none }
  Precise.units((marks.sum(mark => mark.score.units) * per_hundredth).ceil_div(marks.size))
}

// The same mean, plus the candidate's draw and less the mean draw. It's kept within the station's
// scale, so that no adjustment gives a score that couldn't have been earned.
pub fn adjusted_score(
  station: Station,
  marks: [Mark],
  by_assessor: [Strictness],
  mean_draw: Strictness,
) -> Precise? {
  claim (result is none) == marks.is_empty()
  claim if result is some(score) {
    0 <= score.units <= station.max_mark.units * hundredth_in_score
  }

  claim if result is some(score) {
    score.units == adjusted_mean(station, marks, by_assessor, mean_draw.units)
  }

  if marks.is_empty() { return none }

  // The excess is a share of the station's scale, and this turns it into the units of a Precise.
  added = excess_strictness(marks, by_assessor, mean_draw)
      .mul_div(station.max_mark.units, per_scale / per_hundredth, :ceiling)
    else panic("a max_mark is far less than the divisor")
  sum = marks.sum(mark => mark.score.units) * per_hundredth + added
  Precise.units(sum.ceil_div(marks.size).clamp(0, station.max_mark.units * per_hundredth))
}

// How far each mark's strictness is above the mean draw, added up in the units of a Strictness.
fn excess_strictness(marks: [Mark], by_assessor: [Strictness], mean_draw: Strictness) -> Int {
  marks.sum(mark => by_assessor[mark.assessor].units) - marks.size * mean_draw.units
}

// This compares the exact mean of the raw marks. A station that has no mark yet isn't failed.
pub fn is_failed(station: Station, marks: [Mark]) -> Bool {
  claim result == misses_pass_mark(station, marks)

  pass_mark = station.pass_mark else return false
  marks.sum(mark => mark.score) < pass_mark * marks.size
}

// One of the raw and adjusted scores is below the pass mark, and the other isn't. The raw one still
// decides.
pub fn depends_on_draw(
  station: Station,
  marks: [Mark],
  by_assessor: [Strictness],
  mean_draw: Strictness,
) -> Bool {
  claim result
    == (misses_pass_mark(station, marks)
      != adjusted_misses_pass_mark(station, marks, by_assessor, mean_draw.units))

  pass_mark = station.pass_mark else return false
  short = pass_mark * marks.size - marks.sum(mark => mark.score)
  excess = excess_strictness(marks, by_assessor, mean_draw) + marks.size * rounding_allowance

  // The excess's share of `per_scale` has to reach the shortfall's share of `max_mark`.
  is_made_up = i128(excess) * station.max_mark.units >= i128(short.units) * per_scale
  is_failed(station, marks) != (pass_mark > 0 and not is_made_up)
}

// One assessor passed the candidate and another failed them. The mean still decides.
pub fn is_split(station: Station, marks: [Mark]) -> Bool {
  pass_mark = station.pass_mark else return false
  marks.any(mark => mark.score < pass_mark) and marks.any(mark => mark.score >= pass_mark)
}

// ## The total

pub type Outcome = failed_mandatory | incomplete | below_cutoff | meets_cutoff

// There's no total until every station has a mark.
pub data Standing { total: Points?, outcome: Outcome }

pub data Assessment { raw: Standing, adjusted: Standing }

// `marks` and `mean_draws` have an item for each station.
pub fn assess(
  stations: [Station],
  cutoff: Points,
  marks: [List<Mark>],
  by_assessor: [Strictness],
  mean_draws: [Strictness],
) -> Assessment {
  require marks.size == stations.size and mean_draws.size == stations.size

  // A missing mark is never a zero: there's no total, and no place on either side of the cutoff.
  claim every side in [result.raw, result.adjusted] {
    (side.total is none) == marks.any(given => given.is_empty())
      and if side.total is none { side.outcome is :incomplete | :failed_mandatory }
  }

  // A total adds up the stations' means, and is rounded once.
  claim if result.raw.total is some(total) { rounds_to(raw_sum(marks), total) }
  claim if result.adjusted.total is some(total) {
    rounds_to(adjusted_sum(stations, marks, by_assessor, mean_draws.map(mean => mean.units)), total)
  }

  // A mandatory station is decided by its own raw marks, whatever else is given or added.
  claim every side in [result.raw, result.adjusted] {
    (side.outcome == :failed_mandatory)
      == any i in 0..stations.size { misses_pass_mark(stations[i], marks[i]) }
  }

  // Everyone else is placed by the total that's shown.
  claim every side in [result.raw, result.adjusted] {
    if side.total is some(total) and side.outcome != :failed_mandatory {
      side.outcome == if total >= cutoff { Outcome.meets_cutoff } else { Outcome.below_cutoff }
    }
  }

  raw_scores = marks.map(given => raw_score(given))
  adjusted_scores = List.filled_by(
    marks.size,
    i => adjusted_score(stations[i], marks[i], by_assessor, mean_draws[i]),
  )

  has_failed_a_station = has_failed(stations, marks)
  Assessment {
    raw: standing(raw_scores, cutoff, has_failed_a_station),
    adjusted: standing(adjusted_scores, cutoff, has_failed_a_station),
  }
}

pub fn Assessment.depends_on_adjustment(self) -> Bool { @raw.outcome != @adjusted.outcome }

// How many points the candidate lost to strict assessors, or if it's negative, gained from generous
// ones.
pub fn Assessment.adjustment(self) -> Points? { (try @adjusted.total) - (try @raw.total) }

fn has_failed(stations: [Station], marks: [List<Mark>]) -> Bool {
  require marks.size == stations.size
  claim result == any i in 0..stations.size { misses_pass_mark(stations[i], marks[i]) }

  for position, station in stations {
    if is_failed(station, marks[position]) { return true }
  }

  false
}

fn standing(scores: [Precise?], cutoff: Points, has_failed_a_station: Bool) -> Standing {
  total = total_of(scores)
  outcome: Outcome = match total {
    _ if has_failed_a_station => :failed_mandatory
    none => :incomplete
    some(points) => if points >= cutoff { :meets_cutoff } else { :below_cutoff }
  }

  Standing { total, outcome }
}

fn total_of(scores: [Precise?]) -> Points? {
  claim (result is none) == any score in scores { score is none }
  claim if result is some(total) { rounds_to(scores.sum(score => score?.units else 0), total) }

  var sum = Precise(0)
  for score in scores { sum += try score }
  rounded(sum)
}
