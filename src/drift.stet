// How marking changes through the day. A panel's days are pooled by the local time of day.
//
// It's measured in two ways, since each misses something. An assessor is compared with colleagues
// who saw the same candidates, which misses everyone tiring together. A station's mean mark shows
// that, but also moves if the afternoon's candidates are weaker.
import json { Json }
import time { Date }
import zone { Zone }
import ./scoring { Percent }
import ./sheet { Mark, Sheet }
import ./strictness

// `mean` is over the marks that were given in the hour which starts at `hour` o'clock.
pub data Hour is Json { hour: Int, marks: Int, mean: Percent }

// `change_per_hour` is the slope of the line that best fits the marks.
pub data Trend { name: Text, change_per_hour: Percent?, hours: List<Hour> }
pub Trend is Json { writes_null = true }

// A rise means that an assessor grew stricter, or that a station's adjusted marks went up.
pub data Drift is Json { assessor_strictness: List<Trend>, station_marks: List<Trend> }

// `time` is in milliseconds since the midnight before the working day began, so it goes on rising
// past the next midnight.
data Sample { time: Int, percent: F64 }

const ms_per_hour = 3_600_000
const ms_per_day = 24 * ms_per_hour

fn time_of_day(mark: Mark, local: Zone) -> Int {
  local.to_local(mark.marked_at).time.ms_since_midnight()
}

// If every mark is from one date, the working day begins with the earliest. Otherwise it begins
// with the mark that ends the longest stretch of the clock without one.
fn start_of_day(sheet: Sheet, local: Zone) -> Int {
  var times = List<Int>(), first_date: Date? = none, is_one_date = true
  for sitting in sheet.sittings() {
    for mark in sitting.marks {
      at = local.to_local(mark.marked_at)
      times.push(at.time.ms_since_midnight())
      if first_date is none { first_date = at.date }
      if first_date != at.date { is_one_date = false }
    }
  }

  times.sort()
  last = times.last() else return 0
  if is_one_date { return times[0] }

  var previous = last - ms_per_day, start = 0, longest = 0
  for time in times {
    if time - previous > longest { (start, longest) = (time, time - previous) }
    previous = time
  }

  start
}

pub fn report(sheet: Sheet, local: Zone) -> Drift {
  by_assessor = strictness.estimate(sheet).strictness
  start = start_of_day(sheet, local)
  var of_assessors = List.filled(sheet.assessor_names.size, List<Sample>())
  var of_stations = List.filled(sheet.stations.size, List<Sample>())
  for candidate in sheet.candidates {
    for position, marks in candidate.marks {
      station = sheet.stations[position]
      adjusted = marks.map(mark => strictness.adjusted_percent(station, mark, by_assessor))
      sum = adjusted.sum()
      for i, mark in marks {
        time = start + (time_of_day(mark, local) - start).floor_mod(ms_per_day)
        of_stations[position].push(Sample { time, percent: adjusted[i] })
        if marks.size == 1 { continue }

        // The colleagues' marks are adjusted, so that a change of partner doesn't look like drift.
        colleagues = (sum - adjusted[i]) / F64(marks.size - 1)
        percent = colleagues - station.percent(mark.score)
        of_assessors[mark.assessor].push(Sample { time, percent })
      }
    }
  }

  Drift {
    assessor_strictness: List.filled_by(
      of_assessors.size,
      i => trend(sheet.assessor_names[i], of_assessors[i], start),
    ),
    station_marks: List.filled_by(
      of_stations.size,
      i => trend(sheet.stations[i].name, of_stations[i], start),
    ),
  }
}

fn trend(name: Str, samples: [Sample], start: Int) -> Trend {
  var by_hour = List.filled(24, List<F64>()), hours = List<Hour>()
  for sample in samples { by_hour[sample.time / ms_per_hour % 24].push(sample.percent) }

  for later in 0..24 {
    hour = (start / ms_per_hour + later) % 24
    values = by_hour[hour]
    mean = scoring.mean_percent(values) else continue
    hours.push(Hour { hour, marks: values.size, mean })
  }

  Trend { name, change_per_hour: change_per_hour(samples), hours }
}

// Returns none unless there are three marks that span an hour. Marks that were posted in one batch
// would otherwise give a huge slope.
fn change_per_hour(samples: [Sample]) -> Percent? {
  times = samples.map(sample => sample.time)
  if samples.size < 3 or (try times.max()) - (try times.min()) < ms_per_hour { return none }

  mean_time = F64(times.sum()) / F64(samples.size)
  var covariance = 0.0, variance = 0.0
  for sample in samples {
    hours = (F64(sample.time) - mean_time) / F64(ms_per_hour)
    covariance += hours * sample.percent
    variance += hours * hours
  }

  scoring.to_percent(covariance / variance)
}
