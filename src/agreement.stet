// How closely assessors agree at each station, going by the candidates whom they shared there.
import json { Json }
import ./scoring { Percent, Points, Station }
import ./sheet { Mark, Sheet }
import ./strictness { Strictness }
import ./totals

// The gap between a candidate's highest and lowest marks.
pub data Gap is Json { candidate: Int, points: Points }

// A mean gap is how far apart two assessors' marks for one candidate usually are, as a percentage
// of the station's highest mark. The adjusted one is the part that strictness doesn't explain.
pub data StationAgreement {
  station: Text,
  marked_candidates: Int,
  shared_candidates: Int,
  mean_gap: Percent?,
  mean_adjusted_gap: Percent?,
  widest_gap: Gap?,
  split_on_pass_mark: List<Int>,  // candidates whom one assessor passed and another failed
}

pub StationAgreement is Json { writes_null = true }

pub data Agreement is Json { stations: List<StationAgreement> }

pub fn report(sheet: Sheet) -> Agreement {
  by_assessor = strictness.estimate(sheet).strictness
  stations =
    List.filled_by(sheet.stations.size, position => at_station(sheet, position, by_assessor))
  Agreement { stations }
}

fn at_station(sheet: Sheet, position: Size, by_assessor: [Strictness]) -> StationAgreement {
  station = sheet.stations[position]
  var raw_gaps = List<F64>(), adjusted_gaps = List<F64>(), ranges = List<Gap>(), split = List<Int>()
  for candidate in sheet.candidates {
    marks = candidate.marks[position]
    if marks.size < 2 { continue }
    raw_gaps.push(mean_pair_gap(marks.map(mark => station.percent(mark.score))))
    adjusted_gaps.push(
      mean_pair_gap(marks.map(mark => strictness.adjusted_percent(station, mark, by_assessor)))
    )

    scores = marks.map(mark => mark.score).sorted()
    (lowest, highest) = (scores[0], scores[scores.size - 1])
    ranges.push(Gap { candidate: candidate.number, points: highest - lowest })
    if totals.is_split(station, marks) { split.push(candidate.number) }
  }

  StationAgreement {
    station: station.name,
    marked_candidates: sheet.candidates.count(
      candidate => not candidate.marks[position].is_empty()
    ),
    shared_candidates: ranges.size,
    mean_gap: scoring.mean_percent(raw_gaps),
    mean_adjusted_gap: scoring.mean_percent(adjusted_gaps),
    widest_gap: ranges.min_by(gap => (-gap.points, gap.candidate)),
    split_on_pass_mark: split,
  }
}

fn mean_pair_gap(values: [F64]) -> F64 {
  require values.size >= 2

  var sum = 0.0
  for i, value in values {
    for earlier in values[..i] { sum += (value - earlier).abs() }
  }

  sum / F64(values.size * (values.size - 1) / 2)
}
