import random
import time
import tzdata
import ./model
import ./samples { Drawn, blank_sheet, drawn_sheet, give }

// Each row is one candidate at the ladder: the hour, and the marks as (assessor, score).
fn drift_of(rows: [(Int, List<(Size, scoring.Score)>)]) -> Drift {
  var sheet = blank_sheet(3, rows.size)
  for candidate, (hour, marks) in rows {
    give(edit sheet, candidate, 1, marks, Moment.epoch() + 1h * hour)
  }

  report(sheet, Zone.new_utc())
}

test "an assessor who grows stricter than a colleague is shown" {
  found = drift_of([(11, [(0, 5), (1, 6)]), (9, [(0, 9), (1, 8)]), (10, [(0, 3), (1, 3)])])
  expect found.assessor_strictness[0] == Trend {
    name: "assessor 0",
    change_per_hour: 10,
    hours: [
      Hour { hour: 9, marks: 1, mean: -10 },
      Hour { hour: 10, marks: 1, mean: 0 },
      Hour { hour: 11, marks: 1, mean: 10 },
    ],
  }

  expect found.assessor_strictness[2]
    == Trend { name: "assessor 2", change_per_hour: none, hours: [] }
}

test "marks that all fall together show on the station, and not on an assessor" {
  found = drift_of([(9, [(0, 8), (1, 9)]), (11, [(0, 7), (1, 8)]), (13, [(0, 6), (1, 7)])])
  expect found.assessor_strictness[0].change_per_hour == 0
  expect found.station_marks[1].change_per_hour == -5
  expect found.station_marks[1].hours[0] == Hour { hour: 9, marks: 2, mean: 85 }
}

test "a change of partner isn't drift" {
  found = drift_of([(9, [(0, 6), (1, 4)]), (10, [(0, 6), (1, 4)]), (14, [(0, 6), (2, 9)])])
  expect found.assessor_strictness[0].change_per_hour == 0
  expect found.station_marks[1].change_per_hour == 0
}

test "there's no slope from too few marks, or from one time of day" {
  expect drift_of([(9, [(0, 1)]), (15, [(0, 9)])]).station_marks[1].change_per_hour is none

  three_mornings = drift_of([(9, [(0, 1)]), (33, [(0, 2)]), (57, [(0, 9)])]).station_marks[1]
  expect three_mornings.change_per_hour is none
  expect three_mornings.hours == [Hour { hour: 9, marks: 3, mean: 40 }]
}

test "three marks that span exactly an hour are enough for a slope" {
  span = each(1h - 1ms, 1h)
  var sheet = blank_sheet(1, 3)
  give(edit sheet, 0, 1, [(0, 5)])
  give(edit sheet, 1, 1, [(0, 5)])
  give(edit sheet, 2, 1, [(0, 6)], Moment.epoch() + span)
  slope = report(sheet, Zone.new_utc()).station_marks[1].change_per_hour
  expect if span == 1h { slope == 10 } else { slope is none }
}

test "drift is what the plain model finds" (drawn: List<Drawn>) {
  sheet = drawn_sheet(drawn)
  plain = model.of_sheet(sheet)
  plain.expect_drift(report(sheet, Zone.new_utc()), plain.best_fit(), _ => 0s)
}

// A candidate's ability in points, which assessors mark them, and when.
data Visit { ability: Size, is_marked_by: [Bool; 4], half_hours: u8 } where 3 <= ability <= 7

test "an assessor who is always as strict isn't accused of drift" (visits: List<Visit>) {
  var sheet = blank_sheet(4, visits.size)
  for candidate, visit in visits {
    marks = [0, 1, 2, 3].filter(assessor => visit.is_marked_by[assessor]).map(assessor => {
      (Size(assessor), scoring.Score(visit.ability + [-3, 0, 1, 3][assessor]))
    })

    give(edit sheet, candidate, 1, marks, Moment.epoch() + 30m * Int(visit.half_hours))
  }

  for found in report(sheet, Zone.new_utc()).assessor_strictness {
    expect found.change_per_hour is none or found.change_per_hour == 0
  }
}

test "a session that runs past midnight keeps its order" {
  found = drift_of([(23, [(0, 7), (1, 7)]), (24, [(0, 6), (1, 7)]), (25, [(0, 5), (1, 7)])])
  expect found.assessor_strictness[0].change_per_hour == 10
  expect found.assessor_strictness[0].hours.map(row => row.hour) == [23, 0, 1]
}

test "three marks in the minutes around midnight don't span an hour" {
  var sheet = blank_sheet(1, 3)
  for i in 0..3 {
    give(edit sheet, i, 1, [(0, 5)], Moment.epoch() + 24h + 1m * (i - 1))
  }

  expect report(sheet, Zone.new_utc()).station_marks[1].change_per_hour is none
}

// The same random marks for each `hour`, on three working days that last under twelve hours.
fn days_starting_at(hour: Int, seed: u64) -> Sheet {
  var sheet = blank_sheet(3, 4), rng = random.new(seed)
  for candidate in 0..4 {
    for assessor in 0..3 {
      if rng.below(3) == 0 { continue }
      marked_at = Moment.epoch() + 24h * rng.below(3) + 1h * hour + 1m * rng.below(12 * 60)
      give(edit sheet, candidate, 1, [(assessor, scoring.Score(rng.below(11)))], marked_at)
    }
  }

  sheet
}

fn all_trends(sheet: Sheet) -> List<Trend> {
  found = report(sheet, Zone.new_utc())
  found.assessor_strictness + found.station_marks
}

fn date_count(sheet: Sheet) -> Int {
  marks = sheet.candidates.flat_map(candidate => candidate.marks[1])
  Set.of(marks.map(mark => mark.marked_at.ms() / ms_per_day)).size
}

test "the hour at which work starts changes nothing but the hours' names" (seed: u64) {
  from_midnight = days_starting_at(0, seed)
  for start in 1..24 {
    sheet = days_starting_at(start, seed)

    // The end of one night and the start of the next are on one date, so they count as one day.
    if date_count(sheet) == 1 and date_count(from_midnight) > 1 { continue }
    expect all_trends(sheet) == all_trends(from_midnight).map(was => {
      Trend { ..was, hours: was.hours.map(row => Hour { ..row, hour: (row.hour + start) % 24 }) }
    })
  }
}

// The offsets are from UTC, before and after the change.
data ClockChange { zone_name: Text, at: Text, was: Duration, now: Duration }

const clock_changes: List<ClockChange> = [
  ClockChange { zone_name: "Europe/London", at: "2026-03-29T01:00:00Z", was: 0s, now: 1h },
  ClockChange { zone_name: "Europe/London", at: "2026-10-25T01:00:00Z", was: 1h, now: 0s },
  ClockChange { zone_name: "Australia/Lord_Howe", at: "2026-10-03T15:30:00Z", was: 630m, now: 11h },
]

// Marks fall in the hours or the days on either side of the change, and on its very moment.
test "drift across a clock change is what the plain model finds" (seed: u64) {
  var rng = random.new(seed)
  for change in clock_changes {
    at = time.parse(change.at) else panic("it's a valid time")
    local = tzdata.load(change.zone_name) else panic("it's a known zone")
    reach = [4, 100][rng.below(2)]
    var sheet = blank_sheet(3, 4)
    for candidate in 0..4 {
      for assessor in 0..3 {
        if rng.below(3) == 0 { continue }
        marked_at = at + 30m * (rng.below(2 * reach) - reach)
        give(edit sheet, candidate, 1, [(assessor, scoring.Score(rng.below(11)))], marked_at)
      }
    }

    plain = model.of_sheet(sheet)
    plain.expect_drift(report(sheet, local), plain.best_fit(), moment => {
      if moment < at { change.was } else { change.now }
    })
  }
}

// The marks are at any times of one local date, which is two dates in UTC for all but the first
// zone.
test "marks that fall through one date are never shown as rising" (seed: u64) {
  var rng = random.new(seed)
  for (zone_name, offset) in [("UTC", 0s), ("Asia/Kolkata", 330m), ("America/Lima", -5h)] {
    local = tzdata.load(zone_name) else panic("it's a known zone")
    minutes = List.filled_by(3 + rng.below(4), _ => rng.below(24 * 60))
    var sheet = blank_sheet(1, minutes.size)
    for candidate, minute in minutes {
      marked_at = Moment.epoch() + 24h * 20_000 - offset + 1m * minute
      give(edit sheet, candidate, 0, [(0, scoring.Score.units(2_000 - minute))], marked_at)
    }

    // A hundredth a minute is 3% of the interview's 20 points an hour.
    found = report(sheet, local).station_marks[0]
    spans_an_hour = minutes.any(early => minutes.any(late => late - early >= 60))
    expect if spans_an_hour { found.change_per_hour == -3 } else { found.change_per_hour is none }
    expect found.hours.map(row => row.hour).is_sorted()
  }
}
