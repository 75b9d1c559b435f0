// What must never happen to a candidate, worded without the formulas in result_rules.stet. Each is
// proved of any row that `is_right`, as every row in a report is.
part of results

// Someone whom every assessor failed at a mandatory station is never shown as getting through.
pub proof fn a_clear_failure_stands(
  row: CandidateResult,
  sheet: Sheet,
  candidate: Candidate,
  estimate: Estimate,
  position: Size,
) {
  require is_right(row, sheet, candidate, estimate), position < sheet.stations.size
  require not candidate.marks[position].is_empty()
  require sheet.stations[position].pass_mark is some(needed)
    and candidate.marks[position].all(mark => mark.score < needed)
  claim row.raw_outcome == :failed_mandatory and row.adjusted_outcome == :failed_mandatory
  claim not row.depends_on_adjustment

  if sheet.stations[position].pass_mark is some(needed) {
    sum_le(candidate.marks[position], mark => mark.score.units, _ => needed.units - 1)
  }
}

// Nobody fails unless an assessor failed them. A missing mark or an adjustment can't do it.
pub proof fn only_a_low_mark_fails(
  row: CandidateResult,
  sheet: Sheet,
  candidate: Candidate,
  estimate: Estimate,
) {
  require is_right(row, sheet, candidate, estimate)
  require every i in 0..sheet.stations.size {
    if sheet.stations[i].pass_mark is some(needed) {
      candidate.marks[i].all(mark => mark.score >= needed)
    }
  }

  claim row.raw_outcome != :failed_mandatory and row.adjusted_outcome != :failed_mandatory

  prove every i in 0..sheet.stations.size {
    not totals.misses_pass_mark(sheet.stations[i], candidate.marks[i])
  }
}

// If none of a candidate's assessors shares anyone, nothing is added or taken away.
pub proof fn unshared_marks_are_left_alone(
  row: CandidateResult,
  sheet: Sheet,
  candidate: Candidate,
  estimate: Estimate,
) {
  require estimate.knows_who_shares(sheet), is_right(row, sheet, candidate, estimate)
  require every i in 0..sheet.stations.size {
    every mark in candidate.marks[i] {
      groups.shares_nobody(sheet, mark.assessor) and mark.score <= sheet.stations[i].max_mark
    }
  }

  claim row.adjusted_total == row.raw_total and not row.depends_on_adjustment

  means = draws.means_for(sheet, estimate, candidate)
  prove every i in 0..sheet.stations.size {
    totals.adjusted_mean(sheet.stations[i], candidate.marks[i], estimate.strictness, means[i])
      == totals.raw_mean(candidate.marks[i])
  } by {
    adds_nothing(sheet.stations[i], candidate.marks[i], estimate.strictness)
  }
}

proof fn adds_nothing(station: Station, marks: [Mark], by_assessor: [Strictness]) {
  require every mark in marks {
    totals.strictness_of(mark, by_assessor) == 0 and mark.score <= station.max_mark
  }

  claim totals.adjusted_mean(station, marks, by_assessor, 0) == totals.raw_mean(marks)

  prove marks.sum(mark => totals.strictness_of(mark, by_assessor)) == 0
}

// A mean that passes, or one that fails, never hides that two assessors disagreed.
pub proof fn a_disagreement_is_shown(
  row: CandidateResult,
  sheet: Sheet,
  candidate: Candidate,
  estimate: Estimate,
  position: Size,
  passing: Mark,
  failing: Mark,
) {
  require is_right(row, sheet, candidate, estimate), position < sheet.stations.size
  require candidate.marks[position].has(passing), candidate.marks[position].has(failing)
  require sheet.stations[position].pass_mark is some(needed)
    and passing.score >= needed
    and failing.score < needed
  claim row.split_stations.has(sheet.stations[position].name)
}

// Take any assessors who share no candidate with the rest. If one of them and one of the rest
// marked at a station, it's listed, and everyone who has a mark there is warned of it.
pub proof fn an_unknown_draw_is_shown(
  row: CandidateResult,
  sheet: Sheet,
  candidate: Candidate,
  estimate: Estimate,
  position: Size,
  side: [Size],
  insider: Size,
  outsider: Size,
) {
  require groups.are_the_chains(sheet, estimate.groups)
  require is_right(row, sheet, candidate, estimate), position < sheet.stations.size
  require groups.is_closed(sheet, side), side.has(insider), not side.has(outsider)
  require every assessor in [insider, outsider] {
    assessor < sheet.assessor_names.size
      and unlinked.has_marked_at(sheet.candidates, position, assessor)
  }

  claim unlinked_names(sheet, estimate.groups).has(sheet.stations[position].name)
  claim if not candidate.marks[position].is_empty() {
    row.unchecked_stations.has(sheet.stations[position].name)
  }

  unlinked.two_sides_are_unlinked(sheet, estimate.groups, position, side, insider, outsider)
}
