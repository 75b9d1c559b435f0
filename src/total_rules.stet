// What a score and a total should be. totals.stet is proved against this, and explains the units
// and the rounding. A score or a sum here counts in the units of a Precise.
part of totals

// These are kept apart from the code's own figures, so that one slip can't change both.
pub const hundredth_in_score = 1_000_000         // 0.01 of a point, to 8 places
const scale_in_strictness = 100_000_000_000_000  // 100%, to 12 places
const allowed_error = 4                          // in the last of those 12 places

pub spec fn raw_mean(marks: [Mark]) -> Int {
  if marks.is_empty() { return 0 }
  (marks.sum(mark => mark.score.units) * hundredth_in_score).ceil_div(marks.size)
}

pub spec fn strictness_of(mark: Mark, by_assessor: [Strictness]) -> Int {
  by_assessor.get(mark.assessor)?.units else 0
}

pub spec fn adjusted_mean(
  station: Station,
  marks: [Mark],
  by_assessor: [Strictness],
  mean_draw: Int,
) -> Int {
  if marks.is_empty() { return 0 }
  top = station.max_mark.units
  given = marks.sum(mark => mark.score.units) * hundredth_in_score
  excess = marks.sum(mark => strictness_of(mark, by_assessor)) - marks.size * mean_draw
  added = (top * excess).ceil_div(scale_in_strictness / hundredth_in_score)
  max(0, min((given + added).ceil_div(marks.size), top * hundredth_in_score))
}

// It's the nearest hundredth, and a half goes up.
pub spec fn rounds_to(exact: Int, shown: Points) -> Bool {
  half = hundredth_in_score / 2
  -half <= exact - shown.units * hundredth_in_score < half
}

pub spec fn raw_sum(marks: [List<Mark>]) -> Int { marks.sum(given => raw_mean(given)) }

pub spec fn adjusted_sum(
  stations: [Station],
  marks: [List<Mark>],
  by_assessor: [Strictness],
  mean_draws: [Int],
) -> Int {
  require marks.size == stations.size and mean_draws.size == stations.size

  range_list(0, marks.size)
    .sum(i => adjusted_mean(stations[i], marks[i], by_assessor, mean_draws[i]))
}

pub spec fn misses_pass_mark(station: Station, marks: [Mark]) -> Bool {
  station.pass_mark is some(needed)
    and marks.sum(mark => mark.score.units) < needed.units * marks.size
}

// A score that's under by no more than `allowed_error` counts as on the pass mark. A score is held
// within the scale, so none is below a pass mark of 0.
pub spec fn adjusted_misses_pass_mark(
  station: Station,
  marks: [Mark],
  by_assessor: [Strictness],
  mean_draw: Int,
) -> Bool {
  needed = station.pass_mark else return false
  short = needed.units * marks.size - marks.sum(mark => mark.score.units)
  excess =
    marks.sum(mark => strictness_of(mark, by_assessor)) - marks.size * (mean_draw - allowed_error)
  needed > 0 and station.max_mark.units * excess < short * scale_in_strictness
}
