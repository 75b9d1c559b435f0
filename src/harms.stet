// What must never happen to a candidate, worded without the formulas in result_rules.stet. Each is
// proved of any row that `is_right`, as every row in a report is.
part of results

// Someone whom every assessor failed at a mandatory station is never shown as getting through.
pub proof fn a_clear_failure_stands(
  row: CandidateResult,
  sheet: Sheet,
  candidate: Candidate,
  estimate: Estimate,
  position: Size,
) {
  require is_right(row, sheet, candidate, estimate), position < sheet.stations.size
  require not candidate.marks[position].is_empty()
  require sheet.stations[position].pass_mark is some(needed)
    and candidate.marks[position].all(mark => mark.score < needed)
  claim row.raw_outcome == :failed_mandatory and row.adjusted_outcome == :failed_mandatory
  claim not row.depends_on_adjustment

  if sheet.stations[position].pass_mark is some(needed) {
    sum_le(candidate.marks[position], mark => mark.score.units, _ => needed.units - 1)
  }
}

// Nobody fails unless an assessor failed them. A missing mark or an adjustment can't do it.
pub proof fn only_a_low_mark_fails(
  row: CandidateResult,
  sheet: Sheet,
  candidate: Candidate,
  estimate: Estimate,
) {
  require is_right(row, sheet, candidate, estimate)
  require every i in 0..sheet.stations.size {
    if sheet.stations[i].pass_mark is some(needed) {
      candidate.marks[i].all(mark => mark.score >= needed)
    }
  }

  claim row.raw_outcome != :failed_mandatory and row.adjusted_outcome != :failed_mandatory

  prove every i in 0..sheet.stations.size {
    not totals.misses_pass_mark(sheet.stations[i], candidate.marks[i])
  }
}

// If none of a candidate's assessors shares anyone, nothing is added or taken away.
pub proof fn unshared_marks_are_left_alone(
  row: CandidateResult,
  sheet: Sheet,
  candidate: Candidate,
  estimate: Estimate,
) {
  require estimate.knows_who_shares(sheet), is_right(row, sheet, candidate, estimate)
  require groups.are_the_chains(sheet, estimate.groups), sheet.candidates.has(candidate)
  require every i in 0..sheet.stations.size {
    every mark in candidate.marks[i] {
      groups.shares_nobody(sheet, mark.assessor) and mark.score <= sheet.stations[i].max_mark
    }
  }

  claim row.adjusted_total == row.raw_total and not row.depends_on_adjustment

  means = draws.means_for(sheet, estimate, candidate)
  prove every i in 0..sheet.stations.size {
    totals.adjusted_mean(sheet.stations[i], candidate.marks[i], estimate.strictness, means[i])
      == totals.raw_mean(candidate.marks[i])
  } by {
    an_unshared_draw_is_zero(sheet, estimate, candidate, i)
    adds_nothing(sheet.stations[i], candidate.marks[i], estimate.strictness)
  }
}

proof fn an_unshared_draw_is_zero(
  sheet: Sheet,
  estimate: Estimate,
  candidate: Candidate,
  position: Size,
) {
  require estimate.knows_who_shares(sheet), groups.are_the_chains(sheet, estimate.groups)
  require sheet.candidates.has(candidate), position < candidate.marks.size
  require candidate.marks[position].all(mark => groups.shares_nobody(sheet, mark.assessor))
  claim draws.mean_for(sheet, estimate, position, candidate.marks[position]) == 0

  first = candidate.marks[position].first() else return
  if first.assessor >= sheet.assessor_names.size { return }
  prove every group in estimate.groups {
    if group.has(first.assessor) { group == [first.assessor] }
  } by {
    groups.alone_means_unshared(sheet, group)
  }

  prove every other in sheet.candidates {
    marks = marks_at(other, position)
    if marks.any(mark => mark.assessor == first.assessor) {
      marks.all(mark => totals.strictness_of(mark, estimate.strictness) == 0)
    }
  }

  draws.one_draw_is_the_mean(sheet, estimate, candidate, position, 0)
}

proof fn adds_nothing(station: Station, marks: [Mark], by_assessor: [Strictness]) {
  require every mark in marks {
    totals.strictness_of(mark, by_assessor) == 0 and mark.score <= station.max_mark
  }

  claim totals.adjusted_mean(station, marks, by_assessor, 0) == totals.raw_mean(marks)

  prove marks.sum(mark => totals.strictness_of(mark, by_assessor)) == 0
}

// If everyone who was marked at a station drew the same assessors, a score there isn't adjusted,
// even in the places that are added up and not shown. A panel has at most 200 assessors.
pub proof fn the_only_draw_moves_nothing(
  found: Breakdown,
  sheet: Sheet,
  candidate: Candidate,
  estimate: Estimate,
  position: Size,
  team: [Size],
) {
  require groups.are_the_chains(sheet, estimate.groups), explains(found, sheet, candidate, estimate)
  require not sheet.is_legacy(), sheet.candidates.has(candidate), position < sheet.stations.size
  require team.size <= 200, team.all(assessor => assessor < sheet.assessor_names.size)
  require candidate.marks[position].all(mark => mark.score <= sheet.stations[position].max_mark)
  require every other in sheet.candidates {
    theirs = marks_at(other, position)
    theirs.is_empty() or theirs.map(mark => mark.assessor) == team
  }

  claim found.stations[position].adjusted_score == found.stations[position].raw_score
  claim totals.raw_mean(candidate.marks[position]) == totals.adjusted_mean(
    sheet.stations[position],
    candidate.marks[position],
    estimate.strictness,
    draws.means_for(sheet, estimate, candidate)[position],
  )

  marks = candidate.marks[position]
  if marks.is_empty() { return }
  draw = draws.draw_of(marks, estimate.strictness)
  prove every other in sheet.candidates {
    theirs = marks_at(other, position)
    theirs.is_empty()
      or theirs.map(mark => totals.strictness_of(mark, estimate.strictness))
        == marks.map(mark => totals.strictness_of(mark, estimate.strictness))
  }

  draws.one_draw_is_the_mean(sheet, estimate, candidate, position, draw)
  own_draw_adds_nothing(sheet.stations[position], marks, estimate.strictness)
}

proof fn own_draw_adds_nothing(station: Station, marks: [Mark], by_assessor: [Strictness]) {
  require 0 < marks.size <= 200, marks.all(mark => mark.score <= station.max_mark)
  claim totals.adjusted_mean(station, marks, by_assessor, draws.draw_of(marks, by_assessor))
    == totals.raw_mean(marks)

  // What's left by rounding the draw up is too little to reach a score's last place.
  excess = marks.sum(mark => totals.strictness_of(mark, by_assessor))
    - marks.size * draws.draw_of(marks, by_assessor)
  prove -200 < excess <= 0
}

// If the chair can see a raw score on one side of a pass mark and an adjusted one on the other, the
// row says so.
pub proof fn a_crossed_pass_mark_is_shown(
  found: Breakdown,
  sheet: Sheet,
  candidate: Candidate,
  estimate: Estimate,
  position: Size,
) {
  require explains(found, sheet, candidate, estimate), position < sheet.stations.size
  require sheet.stations[position].pass_mark is some(needed)
    and needed <= sheet.stations[position].max_mark
    and found.stations[position].raw_score is some(raw)
    and found.stations[position].adjusted_score is some(adjusted)
    and (raw < needed < adjusted or adjusted < needed < raw)
  claim found.summary.draw_dependent_stations.has(sheet.stations[position].name)

  (station, marks) = (sheet.stations[position], candidate.marks[position])
  needed = station.pass_mark else return
  scores_decide(
    station,
    marks,
    estimate.strictness,
    draws.mean_for(sheet, estimate, position, marks),
    needed,
  )
  a_flag_is_listed(sheet, estimate, candidate, position, :draw_dependent)
}

// A score that's clearly on one side of a pass mark is found to be on that side.
proof fn scores_decide(
  station: Station,
  marks: [Mark],
  by_assessor: [Strictness],
  mean_draw: Int,
  needed: Points,
) {
  require marks.size > 0, station.pass_mark == needed, needed <= station.max_mark

  spec in_score = needed.units * totals.hundredth_in_score
  claim if totals.raw_mean(marks) < in_score { totals.misses_pass_mark(station, marks) }

  claim if totals.raw_mean(marks) > in_score { not totals.misses_pass_mark(station, marks) }

  claim if totals.adjusted_mean(station, marks, by_assessor, mean_draw) < in_score {
    totals.adjusted_misses_pass_mark(station, marks, by_assessor, mean_draw)
  }

  claim if totals.adjusted_mean(station, marks, by_assessor, mean_draw) > in_score {
    not totals.adjusted_misses_pass_mark(station, marks, by_assessor, mean_draw)
  }
}

proof fn a_flag_is_listed(
  sheet: Sheet,
  estimate: Estimate,
  candidate: Candidate,
  position: Size,
  flag: Flag,
) {
  require candidate.marks.size == sheet.stations.size, position < sheet.stations.size
  require deserves(sheet, estimate, candidate.number, position, candidate.marks[position], flag)
  claim flagged(sheet, estimate, candidate, flag, sheet.stations.size)
    .has(sheet.stations[position].name)
}

// A mean that passes, or one that fails, never hides that two assessors disagreed.
pub proof fn a_disagreement_is_shown(
  row: CandidateResult,
  sheet: Sheet,
  candidate: Candidate,
  estimate: Estimate,
  position: Size,
  passing: Mark,
  failing: Mark,
) {
  require is_right(row, sheet, candidate, estimate), position < sheet.stations.size
  require candidate.marks[position].has(passing), candidate.marks[position].has(failing)
  require sheet.stations[position].pass_mark is some(needed)
    and passing.score >= needed
    and failing.score < needed
  claim row.split_stations.has(sheet.stations[position].name)
}

// Take any assessors who share no candidate with the rest. If one of them and one of the rest
// marked at a station, it's listed, and everyone who has a mark there is warned of it.
pub proof fn an_unknown_draw_is_shown(
  row: CandidateResult,
  sheet: Sheet,
  candidate: Candidate,
  estimate: Estimate,
  position: Size,
  side: [Size],
  insider: Size,
  outsider: Size,
) {
  require groups.are_the_chains(sheet, estimate.groups)
  require is_right(row, sheet, candidate, estimate), position < sheet.stations.size
  require groups.is_closed(sheet, side), side.has(insider), not side.has(outsider)
  require every assessor in [insider, outsider] {
    assessor < sheet.assessor_names.size
      and unlinked.has_marked_at(sheet.candidates, position, assessor)
  }

  claim unlinked_names(sheet, estimate.groups).has(sheet.stations[position].name)
  claim if not candidate.marks[position].is_empty() {
    row.unchecked_stations.has(sheet.stations[position].name)
  }

  unlinked.two_sides_are_unlinked(sheet, estimate.groups, position, side, insider, outsider)
}
