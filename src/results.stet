// The chair's report on each candidate.
part result_rules, harms

import json { Json }
import ./draws
import ./groups
import ./scoring { Basis, Points, Signoff, Station }
import ./sheet { Candidate, Mark, Sheet, marks_at }
import ./strictness { Estimate, ShownStrictness, Strictness }
import ./totals { Outcome }
import ./unlinked { UnlinkedStation }

// At an `unchecked` station, a mark came from an assessor who shares no candidate, or who has no
// chain to someone else who marked there. So an adjustment of 0 doesn't show that the mark was
// fair. At a `split` one, an assessor passed the candidate and another failed them. At a
// `draw_dependent` one, just one of the raw and adjusted scores is below the pass mark. At a
// `pending` one a correction awaits the chair, and at a `corrected` one the chair has approved one.
pub data CandidateResult {
  candidate: Int,
  raw_total: Points?,
  adjusted_total: Points?,
  adjustment: Points?,
  raw_outcome: Outcome,
  adjusted_outcome: Outcome,
  depends_on_adjustment: Bool,
  missing_stations: List<Text>,
  failed_stations: List<Text>,
  unchecked_stations: List<Text>,
  split_stations: List<Text>,
  draw_dependent_stations: List<Text>,
  pending_stations: List<Text>,
  corrected_stations: List<Text>,
}

pub CandidateResult is Json { writes_null = true }

pub fn CandidateResult.outcome_on(self, basis: Basis) -> Outcome {
  match basis {
    :raw => @raw_outcome
    :adjusted => @adjusted_outcome
  }
}

pub fn CandidateResult.total_on(self, basis: Basis) -> Points? {
  match basis {
    :raw => @raw_total
    :adjusted => @adjusted_total
  }
}

pub data Results {
  cutoff: Points,
  signoff: Signoff?,
  depends_on_adjustment: List<Int>,  // candidates' numbers
  unlinked_stations: List<UnlinkedStation>,
  candidates: List<CandidateResult>,
}

pub Results is Json { writes_null = true }

pub fn report(sheet: Sheet) -> Results {
  // Nobody is left out, and the list names exactly those whose two outcomes differ.
  claim result.candidates.map(row => row.candidate)
    == sheet.candidates.map(entered => entered.number)
  claim every row in result.candidates {
    if row.raw_outcome != row.adjusted_outcome { result.depends_on_adjustment.has(row.candidate) }
  }

  claim every number in result.depends_on_adjustment {
    any row in result.candidates {
      row.candidate == number and row.raw_outcome != row.adjusted_outcome
    }
  }

  claim result.cutoff == sheet.cutoff and result.signoff == sheet.signoff
  claim strictness.estimate(sheet) returns _
  claim if strictness.estimate(sheet) returns found {
    every i in 0..sheet.candidates.size {
      is_right(result.candidates[i], sheet, sheet.candidates[i], found)
    }
  }

  claim if strictness.estimate(sheet) returns found {
    lists_the_unlinked(result.unlinked_stations, sheet, found.groups)
  }

  estimate = strictness.estimate(sheet)
  divided = unlinked.by_station(sheet, estimate.groups)
  means = draws.mean_draws(sheet, estimate)
  candidates = sheet.candidates.map(
    candidate => result_of(sheet, estimate, divided, means.for_candidate(candidate), candidate)
  )

  prove every row in candidates {
    row.depends_on_adjustment == (row.raw_outcome != row.adjusted_outcome)
  }

  dependent = candidates.filter(row => row.depends_on_adjustment).map(row => row.candidate)
  Results {
    cutoff: sheet.cutoff,
    signoff: sheet.signoff,
    depends_on_adjustment: dependent,
    unlinked_stations: only_unlinked(sheet, estimate, divided),
    candidates,
  }
}

fn only_unlinked(
  sheet: Sheet,
  estimate: Estimate,
  divided: [UnlinkedStation?],
) -> List<UnlinkedStation> {
  proved require unlinked.are_found(divided, sheet, estimate.groups)
  claim lists_the_unlinked(result, sheet, estimate.groups)

  divided.filter_map(station => station)
}

// `divided` and `mean_draws` have an item for each station.
fn result_of(
  sheet: Sheet,
  estimate: Estimate,
  divided: [UnlinkedStation?],
  mean_draws: [Strictness],
  candidate: Candidate,
) -> CandidateResult {
  proved require estimate.knows_who_shares(sheet)
  proved require unlinked.are_found(divided, sheet, estimate.groups)
  proved require draws.are_means_for(mean_draws, sheet, estimate, candidate)
  claim result.candidate == candidate.number
  claim result.depends_on_adjustment == (result.raw_outcome != result.adjusted_outcome)
  claim is_right(result, sheet, candidate, estimate)

  found =
    totals.assess(sheet.stations, sheet.cutoff, candidate.marks, estimate.strictness, mean_draws)
  CandidateResult {
    candidate: candidate.number,
    raw_total: found.raw.total,
    adjusted_total: found.adjusted.total,
    adjustment: found.adjustment(),
    raw_outcome: found.raw.outcome,
    adjusted_outcome: found.adjusted.outcome,
    depends_on_adjustment: found.depends_on_adjustment(),
    missing_stations: station_names(sheet, estimate, divided, mean_draws, candidate, :missing),
    failed_stations: station_names(sheet, estimate, divided, mean_draws, candidate, :failed),
    unchecked_stations: station_names(sheet, estimate, divided, mean_draws, candidate, :unchecked),
    split_stations: station_names(sheet, estimate, divided, mean_draws, candidate, :split),
    draw_dependent_stations: station_names(
      sheet, estimate, divided, mean_draws, candidate, :draw_dependent,
    ),
    pending_stations: station_names(sheet, estimate, divided, mean_draws, candidate, :pending),
    corrected_stations: station_names(sheet, estimate, divided, mean_draws, candidate, :corrected),
  }
}

pub type Flag = missing | failed | unchecked | split | draw_dependent | pending | corrected

fn station_names(
  sheet: Sheet,
  estimate: Estimate,
  divided: [UnlinkedStation?],
  mean_draws: [Strictness],
  candidate: Candidate,
  flag: Flag,
) -> List<Text> {
  require candidate.marks.size == sheet.stations.size
  proved require estimate.knows_who_shares(sheet)
  proved require unlinked.are_found(divided, sheet, estimate.groups)
  proved require draws.are_means_for(mean_draws, sheet, estimate, candidate)
  claim result == flagged(sheet, estimate, candidate, flag, sheet.stations.size)

  var names = List<Text>()
  for position, station in sheet.stations {
    invariant names == flagged(sheet, estimate, candidate, flag, position)

    marks = candidate.marks[position]
    applies = match flag {
      :missing => marks.is_empty()
      :failed => totals.is_failed(station, marks)
      :unchecked => (marks is [only] and estimate.known_strictness(only.assessor) is none)
        or (not marks.is_empty() and divided[position] is not none)
      :split => totals.is_split(station, marks)
      :draw_dependent =>
        totals.depends_on_draw(station, marks, estimate.strictness, mean_draws[position])
      :pending => sheet.pending.has((candidate.number, position))
      :corrected => sheet.corrected.has((candidate.number, position))
    }

    prove applies == deserves(sheet, estimate, candidate.number, position, marks, flag)
    if applies { names.push(station.name) }
  }

  names
}

// ## One candidate's marks

pub data MarkDetail { assessor: Text, score: Points, strictness: ShownStrictness? }
pub MarkDetail is Json { writes_null = true }

pub data StationDetail {
  station: Text,
  raw_score: Points?,
  adjusted_score: Points?,
  mean_draw: ShownStrictness?,  // none if there's no mark, or its assessor shares nobody
  marks: List<MarkDetail>,
}

pub StationDetail is Json { writes_null = true }

pub data Breakdown is Json { summary: CandidateResult, stations: List<StationDetail> }

// Returns none if the panel has no such candidate.
pub fn breakdown(sheet: Sheet, number: Int) -> Breakdown? {
  claim (result is none) == sheet.candidates.all(entered => entered.number != number)
  claim if result is some(found) {
    any entered in sheet.candidates {
      entered.number == number and explains(found, sheet, entered, strictness.estimate(sheet))
    }
  }

  candidate = try sheet.candidates.first_where(other => other.number == number)
  estimate = strictness.estimate(sheet)
  mean_draws = draws.mean_draws(sheet, estimate).for_candidate(candidate)
  stations = List.filled_by(sheet.stations.size, i => {
    detail_of(sheet, estimate, sheet.stations[i], candidate.marks[i], mean_draws[i])
  })

  divided = unlinked.by_station(sheet, estimate.groups)
  Breakdown { summary: result_of(sheet, estimate, divided, mean_draws, candidate), stations }
}

fn detail_of(
  sheet: Sheet,
  estimate: Estimate,
  station: Station,
  marks: [Mark],
  mean_draw: Strictness,
) -> StationDetail {
  proved require estimate.knows_who_shares(sheet)
  claim shows_station(result, sheet, station, marks, estimate.strictness, mean_draw.units)

  adjusted = totals.adjusted_score(station, marks, estimate.strictness, mean_draw)
  is_known = marks.first() is some(mark) and estimate.known_strictness(mark.assessor) is not none
  StationDetail {
    station: station.name,
    raw_score: totals.raw_score(marks).map(score => totals.rounded(score)),
    adjusted_score: adjusted.map(score => totals.rounded(score)),
    mean_draw: if is_known { draws.shown(mean_draw) } else { none },
    marks: marks.map(mark => MarkDetail {
      assessor: sheet.assessor_names[mark.assessor],
      score: mark.score,
      strictness: estimate.known_strictness(mark.assessor).map(known => strictness.shown(known)),
    }),
  }
}
