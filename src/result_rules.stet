// What the chair has to be told about a candidate. results.stet is proved against this.
part of results

pub spec fn is_right(
  row: CandidateResult,
  sheet: Sheet,
  candidate: Candidate,
  estimate: Estimate,
) -> Bool {
  opaque

  if candidate.marks.size != sheet.stations.size { return false }
  means = draws.means_for(sheet, estimate, candidate)
  adjusted_sum = totals.adjusted_sum(sheet.stations, candidate.marks, estimate.strictness, means)
  count = sheet.stations.size
  row.candidate == candidate.number
    and is_placed(row.raw_total, row.raw_outcome, totals.raw_sum(candidate.marks), sheet, candidate)
    and is_placed(row.adjusted_total, row.adjusted_outcome, adjusted_sum, sheet, candidate)
    and shows_the_difference(row)
    and row.missing_stations == flagged(sheet, estimate, candidate, :missing, count)
    and row.failed_stations == flagged(sheet, estimate, candidate, :failed, count)
    and row.unchecked_stations == flagged(sheet, estimate, candidate, :unchecked, count)
    and row.split_stations == flagged(sheet, estimate, candidate, :split, count)
    and row.draw_dependent_stations == flagged(sheet, estimate, candidate, :draw_dependent, count)
    and row.pending_stations == flagged(sheet, estimate, candidate, :pending, count)
    and row.corrected_stations == flagged(sheet, estimate, candidate, :corrected, count)
}

// `sum` is the candidate's station scores added up, which means nothing if one is missing.
pub spec fn is_placed(
  total: Points?,
  outcome: Outcome,
  sum: Int,
  sheet: Sheet,
  candidate: Candidate,
) -> Bool {
  require candidate.marks.size == sheet.stations.size

  lacks_a_mark = candidate.marks.any(marks => marks.is_empty())
  has_failed = any i in 0..sheet.stations.size {
    totals.misses_pass_mark(sheet.stations[i], candidate.marks[i])
  }

  (total is none) == lacks_a_mark
    and (if total is some(points) { totals.rounds_to(sum, points) })
    and match outcome {
      :failed_mandatory => has_failed
      :incomplete => not has_failed and lacks_a_mark
      :below_cutoff => not has_failed and total is some(points) and points < sheet.cutoff
      :meets_cutoff => not has_failed and total is some(points) and points >= sheet.cutoff
    }
}

pub spec fn shows_the_difference(row: CandidateResult) -> Bool {
  row.depends_on_adjustment == (row.raw_outcome != row.adjusted_outcome)
    and match (row.raw_total, row.adjusted_total) {
      (some(raw), some(adjusted)) =>
        row.adjustment is some(change) and change.units == adjusted.units - raw.units
      else => row.adjustment is none
    }
}

// The names of those of the first `count` stations that should have this flag, in order.
pub spec fn flagged(
  sheet: Sheet,
  estimate: Estimate,
  candidate: Candidate,
  flag: Flag,
  count: Int,
) -> [Text] {
  require 0 <= count <= sheet.stations.size and candidate.marks.size == sheet.stations.size

  range_list(0, count)
    .filter(i => deserves(sheet, estimate, candidate.number, i, candidate.marks[i], flag))
    .map(i => sheet.stations[i].name)
}

pub spec fn deserves(
  sheet: Sheet,
  estimate: Estimate,
  number: Int,
  position: Int,
  marks: [Mark],
  flag: Flag,
) -> Bool {
  opaque

  require 0 <= position < sheet.stations.size

  station = sheet.stations[position]
  match flag {
    :missing => marks.is_empty()
    :failed => totals.misses_pass_mark(station, marks)
    // With a second mark, the candidate would be shared.
    :unchecked => (marks is [only] and groups.shares_nobody(sheet, only.assessor))
      or (not marks.is_empty() and unlinked.is_unlinked(sheet, estimate.groups, position))
    :split => station.pass_mark is some(needed) and any low in marks {
      any high in marks { low.score < needed <= high.score }
    }
    :draw_dependent => {
      mean_draw = draws.mean_for(sheet, estimate, position, marks)
      totals.misses_pass_mark(station, marks)
        != totals.adjusted_misses_pass_mark(station, marks, estimate.strictness, mean_draw)
    }
    :pending => sheet.pending.has((number, position))
    :corrected => sheet.corrected.has((number, position))
  }
}

pub spec fn lists_the_unlinked(
  found: [UnlinkedStation],
  sheet: Sheet,
  linked: [List<Size>],
) -> Bool {
  opaque

  found.map(listed => listed.station) == unlinked_names(sheet, linked) and every listed in found {
    any i in 0..sheet.stations.size {
      listed.station == sheet.stations[i].name
        and unlinked.shows_groups(listed.groups, sheet, linked, i)
    }
  }
}

// In the panel's order.
pub spec fn unlinked_names(sheet: Sheet, linked: [List<Size>]) -> [Text] {
  range_list(0, sheet.stations.size)
    .filter(i => unlinked.is_unlinked(sheet, linked, i))
    .map(i => sheet.stations[i].name)
}

// ## One candidate's marks

pub spec fn explains(
  found: Breakdown,
  sheet: Sheet,
  candidate: Candidate,
  estimate: Estimate,
) -> Bool {
  (by_assessor, means) = (estimate.strictness, draws.means_for(sheet, estimate, candidate))
  is_right(found.summary, sheet, candidate, estimate)
    and found.stations.size == sheet.stations.size
    and every i in 0..sheet.stations.size {
      shows_station(
        found.stations[i],
        sheet,
        sheet.stations[i],
        candidate.marks[i],
        by_assessor,
        means[i],
      )
    }
}

pub spec fn shows_station(
  detail: StationDetail,
  sheet: Sheet,
  station: Station,
  marks: [Mark],
  by_assessor: [Strictness],
  mean_draw: Int,
) -> Bool {
  detail.station == station.name
    and shows_score(detail.raw_score, marks, totals.raw_mean(marks))
    and shows_score(
      detail.adjusted_score,
      marks,
      totals.adjusted_mean(station, marks, by_assessor, mean_draw),
    )
    and shows_mean_draw(detail.mean_draw, sheet, marks, mean_draw)
    and detail.marks.size == marks.size
    and every i in 0..marks.size { shows_mark(detail.marks[i], sheet, marks[i], by_assessor) }
}

pub spec fn shows_score(score: Points?, marks: [Mark], mean: Int) -> Bool {
  match score {
    some(points) => not marks.is_empty() and totals.rounds_to(mean, points)
    none => marks.is_empty()
  }
}

// Two of a Strictness's places, in its units.
const fourth_place = 100_000_000
const tenth_place = 100

// It's rounded to ten places and then to four, so it can be out by half of each.
pub spec fn shows_mean_draw(
  shown: ShownStrictness?,
  sheet: Sheet,
  marks: [Mark],
  mean_draw: Int,
) -> Bool {
  is_known = marks.first() is some(mark) and not groups.shares_nobody(sheet, mark.assessor)
  match shown {
    some(value) => is_known
      and (value.units * fourth_place - mean_draw).abs() <= fourth_place / 2 + tenth_place / 2
    none => not is_known
  }
}

pub spec fn shows_mark(
  detail: MarkDetail,
  sheet: Sheet,
  mark: Mark,
  by_assessor: [Strictness],
) -> Bool {
  is_unknown = groups.shares_nobody(sheet, mark.assessor)
  sheet.assessor_names.get(mark.assessor) == detail.assessor
    and detail.score == mark.score
    and if is_unknown {
      detail.strictness is none
    } else {
      by_assessor.get(mark.assessor) is some(precise)
        and detail.strictness is some(shown)
        and (shown.units * fourth_place - precise.units).abs() <= fourth_place / 2
    }
}

// ## For the proofs

// Of the first `count` stations, those that were found are just the unlinked ones.
proof fn names_the_unlinked(
  unlinked_at: [UnlinkedStation?],
  sheet: Sheet,
  linked: [List<Size>],
  count: Size,
) {
  require unlinked.are_found(unlinked_at, sheet, linked), count <= unlinked_at.size
  claim unlinked_at[..count].filter_map(station => station).map(listed => listed.station)
    == range_list(0, count)
      .filter(i => unlinked.is_unlinked(sheet, linked, i))
      .map(i => sheet.stations[i].name)

  if count > 0 { names_the_unlinked(unlinked_at, sheet, linked, count - 1) }
}
