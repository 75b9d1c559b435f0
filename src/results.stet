// The chair's report on each candidate.
part result_rules, harms

import json { Json }
import ./draws { MeanDraws }
import ./groups
import ./scoring { Basis, Points, Signoff, Station }
import ./sheet { Candidate, Mark, Sheet, marks_at }
import ./strictness { Estimate, ShownStrictness, Strictness }
import ./totals { Outcome }
import ./unlinked { UnlinkedStation }

// At an `unchecked` station, a mark came from an assessor who shares no candidate, or who has no
// chain to someone else who marked there. So an adjustment of 0 doesn't show that the mark was
// fair. At a `split` one, an assessor passed the candidate and another failed them. At a
// `draw_dependent` one, just one of the raw and adjusted scores is below the pass mark. At a
// `pending` one a correction awaits the chair, and at a `corrected` one the chair has approved one.
pub data CandidateResult {
  candidate: Int,
  raw_total: Points?,
  adjusted_total: Points?,
  adjustment: Points?,
  raw_outcome: Outcome,
  adjusted_outcome: Outcome,
  depends_on_adjustment: Bool,
  missing_stations: List<Text>,
  failed_stations: List<Text>,
  unchecked_stations: List<Text>,
  split_stations: List<Text>,
  draw_dependent_stations: List<Text>,
  pending_stations: List<Text>,
  corrected_stations: List<Text>,
}

pub CandidateResult is Json { writes_null = true }

pub fn CandidateResult.outcome_on(self, basis: Basis) -> Outcome {
  match basis {
    :raw => @raw_outcome
    :adjusted => @adjusted_outcome
  }
}

pub fn CandidateResult.total_on(self, basis: Basis) -> Points? {
  match basis {
    :raw => @raw_total
    :adjusted => @adjusted_total
  }
}

pub data Results {
  cutoff: Points,
  signoff: Signoff?,
  depends_on_adjustment: List<Int>,  // candidates' numbers
  unlinked_stations: List<UnlinkedStation>,
  candidates: List<CandidateResult>,
}

pub Results is Json { writes_null = true }

pub fn report(sheet: Sheet) -> Results {
  // Nobody is left out, and the list names exactly those whose two outcomes differ.
  claim result.candidates.map(row => row.candidate)
    == sheet.candidates.map(entered => entered.number)
  claim every row in result.candidates {
    if row.raw_outcome != row.adjusted_outcome { result.depends_on_adjustment.has(row.candidate) }
  }

  claim every number in result.depends_on_adjustment {
    any row in result.candidates {
      row.candidate == number and row.raw_outcome != row.adjusted_outcome
    }
  }

  claim result.cutoff == sheet.cutoff and result.signoff == sheet.signoff
  claim strictness.estimate(sheet) returns _
  claim if strictness.estimate(sheet) returns found {
    every i in 0..sheet.candidates.size {
      is_right(result.candidates[i], sheet, sheet.candidates[i], found)
    }
  }

  claim if strictness.estimate(sheet) returns found {
    lists_the_unlinked(result.unlinked_stations, sheet, found.groups)
  }

  analysis = analyze(sheet)
  candidates = sheet.candidates.map(candidate => analysis.result_of(candidate))
  prove every row in candidates {
    row.depends_on_adjustment == (row.raw_outcome != row.adjusted_outcome)
  }

  dependent = candidates.filter(row => row.depends_on_adjustment).map(row => row.candidate)
  Results {
    cutoff: sheet.cutoff,
    signoff: sheet.signoff,
    depends_on_adjustment: dependent,
    unlinked_stations: analysis.unlinked_stations(),
    candidates,
  }
}

// ## One candidate's row

// What's worked out once for the whole panel, and then used for each of its candidates.
type Analysis {
  sheet: read Sheet,
  estimate: Estimate,
  mean_draws: MeanDraws,
  unlinked_at: List<UnlinkedStation?>,  // by station
}
  claim @estimate.knows_who_shares(@sheet)
  claim @mean_draws.are_right(@sheet, @estimate)
  claim unlinked.are_found(@unlinked_at, @sheet, @estimate.groups)

fn analyze(sheet: Sheet) -> Analysis {
  estimate = strictness.estimate(sheet)
  mean_draws = draws.mean_draws(sheet, estimate)
  unlinked_at = unlinked.by_station(sheet, estimate.groups)
  Analysis { sheet, estimate, mean_draws, unlinked_at }
}

fn Analysis.unlinked_stations(self) -> List<UnlinkedStation> {
  claim lists_the_unlinked(result, @sheet, @estimate.groups)

  proof names_the_unlinked(@unlinked_at, @sheet, @estimate.groups, @unlinked_at.size)
  @unlinked_at.filter_map(station => station)
}

fn Analysis.mean_draw(self, position: Size, marks: [Mark]) -> Strictness {
  claim result.units == draws.mean_for(@sheet, @estimate, position, marks)

  @mean_draws.for_marks(position, marks)
}

fn Analysis.result_of(self, candidate: Candidate) -> CandidateResult {
  claim result.candidate == candidate.number
  claim result.depends_on_adjustment == (result.raw_outcome != result.adjusted_outcome)
  claim is_right(result, @sheet, candidate, @estimate)

  means = List.filled_by(candidate.marks.size, i => @mean_draw(i, candidate.marks[i]))
  prove means.map(mean => mean.units) == draws.means_for(@sheet, @estimate, candidate)
  found =
    totals.assess(@sheet.stations, @sheet.cutoff, candidate.marks, @estimate.strictness, means)
  CandidateResult {
    candidate: candidate.number,
    raw_total: found.raw.total,
    adjusted_total: found.adjusted.total,
    adjustment: found.adjustment(),
    raw_outcome: found.raw.outcome,
    adjusted_outcome: found.adjusted.outcome,
    depends_on_adjustment: found.depends_on_adjustment(),
    missing_stations: @station_names(candidate, :missing),
    failed_stations: @station_names(candidate, :failed),
    unchecked_stations: @station_names(candidate, :unchecked),
    split_stations: @station_names(candidate, :split),
    draw_dependent_stations: @station_names(candidate, :draw_dependent),
    pending_stations: @station_names(candidate, :pending),
    corrected_stations: @station_names(candidate, :corrected),
  }
}

pub type Flag = missing | failed | unchecked | split | draw_dependent | pending | corrected

fn Analysis.station_names(self, candidate: Candidate, flag: Flag) -> List<Text> {
  require candidate.marks.size == @sheet.stations.size
  claim result == flagged(@sheet, @estimate, candidate, flag, @sheet.stations.size)

  var names = List<Text>()
  for position, station in @sheet.stations {
    invariant names == flagged(@sheet, @estimate, candidate, flag, position)

    marks = candidate.marks[position]
    applies = match flag {
      :missing => marks.is_empty()
      :failed => totals.is_failed(station, marks)
      :unchecked => (marks is [only] and @estimate.known_strictness(only.assessor) is none)
        or (not marks.is_empty() and @unlinked_at[position] is not none)
      :split => totals.is_split(station, marks)
      :draw_dependent =>
        totals.depends_on_draw(station, marks, @estimate.strictness, @mean_draw(position, marks))
      :pending => @sheet.pending.has((candidate.number, position))
      :corrected => @sheet.corrected.has((candidate.number, position))
    }

    prove applies == deserves(@sheet, @estimate, candidate.number, position, marks, flag)
    if applies { names.push(station.name) }
  }

  names
}

// ## One candidate's marks

pub data MarkDetail { assessor: Text, score: Points, strictness: ShownStrictness? }
pub MarkDetail is Json { writes_null = true }

pub data StationDetail {
  station: Text,
  raw_score: Points?,
  adjusted_score: Points?,
  mean_draw: ShownStrictness?,  // none if there's no mark, or its assessor shares nobody
  marks: List<MarkDetail>,
}

pub StationDetail is Json { writes_null = true }

pub data Breakdown is Json { summary: CandidateResult, stations: List<StationDetail> }

// Returns none if the panel has no such candidate.
pub fn breakdown(sheet: Sheet, number: Int) -> Breakdown? {
  claim (result is none) == sheet.candidates.all(entered => entered.number != number)
  claim if result is some(found) {
    any entered in sheet.candidates {
      entered.number == number and explains(found, sheet, entered, strictness.estimate(sheet))
    }
  }

  candidate = try sheet.candidates.first_where(other => other.number == number)
  analysis = analyze(sheet)
  stations = List.filled_by(sheet.stations.size, i => analysis.detail_of(i, candidate.marks[i]))
  Breakdown { summary: analysis.result_of(candidate), stations }
}

fn Analysis.detail_of(self, position: Size, marks: [Mark]) -> StationDetail {
  require position < @sheet.stations.size
  claim shows_station(
    result,
    @sheet,
    @sheet.stations[position],
    marks,
    @estimate.strictness,
    draws.mean_for(@sheet, @estimate, position, marks),
  )

  station = @sheet.stations[position]
  mean_draw = @mean_draw(position, marks)
  adjusted = totals.adjusted_score(station, marks, @estimate.strictness, mean_draw)
  is_known = marks.first() is some(mark) and @estimate.known_strictness(mark.assessor) is not none
  StationDetail {
    station: station.name,
    raw_score: totals.raw_score(marks).map(score => totals.rounded(score)),
    adjusted_score: adjusted.map(score => totals.rounded(score)),
    mean_draw: if is_known { draws.shown(mean_draw) } else { none },
    marks: marks.map(mark => MarkDetail {
      assessor: @sheet.assessor_names[mark.assessor],
      score: mark.score,
      strictness: @estimate.known_strictness(mark.assessor).map(known => strictness.shown(known)),
    }),
  }
}
