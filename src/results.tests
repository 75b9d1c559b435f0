import random
import ./model
import ./scoring { Score }
import ./samples { alike, blank_sheet, give }

test "a total that just rounds up to the cutoff isn't adjusted below it for nothing" {
  var sheet = Sheet { ..blank_sheet(4, 1, alike(1, 30)), cutoff: 15 }
  give(edit sheet, 0, 0, [(0, 15), (1, 15), (2, 15), (3, 14.98)])
  found = report(sheet)
  expect found.candidates[0].adjusted_total == 15 and found.depends_on_adjustment.is_empty()
}

test "strictnesses that cancel out still do over many large stations" {
  var sheet = Sheet { ..blank_sheet(3, 1, alike(30, 1_000)), cutoff: 15_000 }
  give(edit sheet, 0, 0, [(0, 499), (1, 499), (2, 502)])
  for station in 1..30 { give(edit sheet, 0, station, [(0, 500), (1, 500), (2, 500)]) }
  found = report(sheet)
  expect found.candidates[0].adjusted_total == 15_000 and found.depends_on_adjustment.is_empty()
}

test "split stations are in the panel's order, and go by raw marks at mandatory ones" {
  var sheet = blank_sheet(3, 1, alike(5, 10))
  for position, pass_mark in [Score(5), 0, 10, 5] { sheet.stations[position].pass_mark = pass_mark }
  give(edit sheet, 0, 0, [(0, 9), (1, 4), (2, 9)])
  give(edit sheet, 0, 1, [(0, 10), (1, 0)])
  give(edit sheet, 0, 2, [(0, 10), (1, 9.99)])
  give(edit sheet, 0, 3, [(0, 5), (1, 5)])
  give(edit sheet, 0, 4, [(0, 10), (1, 0)])
  expect report(sheet).candidates[0].split_stations == ["station 0", "station 2"]
}

// The chain runs from 0 through 3 to 1, at the second station, where 4 joins it too.
test "an unlinked station lists just those who marked there, in the order of their chain" {
  var sheet = blank_sheet(5, 4, alike(2, 10))
  for candidate, (one, other) in [(0, 3), (3, 1), (1, 4)] {
    give(edit sheet, candidate, 1, [(Size(one), 5), (Size(other), 5)])
  }

  for candidate, assessor in [2, 1, 2, 3] { give(edit sheet, candidate, 0, [(Size(assessor), 5)]) }
  expect report(sheet).unlinked_stations == [
    UnlinkedStation {
      station: "station 0",
      groups: [
        unlinked.GroupAtStation { assessors: ["assessor 2"], candidates: [1, 3] },
        unlinked.GroupAtStation { assessors: ["assessor 3", "assessor 1"], candidates: [2, 4] },
      ],
    },
  ]
}

// Each assessor gives each mark that they could, with a chance of `percent` in a hundred.
fn mark_at_random(edit sheet: Sheet, edit rng: random.Rng, percent: Int) {
  for candidate in 0..sheet.candidates.size {
    for station in 0..sheet.stations.size {
      for assessor in 0..sheet.assessor_names.size {
        if rng.below(100) >= percent { continue }
        score = Score.units(rng.below(sheet.stations[station].max_mark.units + 1))
        give(edit sheet, candidate, station, [(assessor, score)])
      }
    }
  }
}

fn expect_as_in_model(sheet: Sheet) {
  plain = model.of_sheet(sheet)
  listed = groups.linked_groups(sheet).flat_map(group => group.map(i => sheet.assessor_names[i]))
  found = report(sheet)
  exact = plain.best_fit()
  expect found == plain.results(exact, listed)
  for row in found.candidates {
    expect breakdown(sheet, row.candidate) == plain.breakdown(row.candidate, exact)
  }
}

const scales: List<scoring.MaxScore> = [1, 7.5, 30, 999.99, 1_000]

test "totals are those of the exact fit, on every scale" (seed: u64) {
  var rng = random.new(seed)
  stations = alike([1, 3, 12][rng.below(3)], 1_000)
  var sheet = blank_sheet(2 + rng.below(3), 3, stations)
  for edit station in sheet.stations {
    if rng.below(2) == 0 { station.max_mark = scales[rng.below(scales.size)] }
  }

  mark_at_random(edit sheet, edit rng, 75)
  expect_as_in_model(sheet)
}

test "a legacy panel takes every mean draw as 0" (seed: u64) {
  var rng = random.new(seed)
  var sheet = Sheet { ..blank_sheet(4, 3, alike(2, 20)), signoff: samples.legacy_signoff }
  mark_at_random(edit sheet, edit rng, 40)
  expect_as_in_model(sheet)
}

// With so few marks there are usually several groups, which often meet at a station.
test "a thinly marked panel gets the warnings that the plain model finds" (seed: u64) {
  var rng = random.new(seed)
  var sheet = blank_sheet(3 + rng.below(5), 5, alike(3, 10))
  for edit station in sheet.stations {
    if rng.below(3) > 0 { station.pass_mark = 5 }
  }

  mark_at_random(edit sheet, edit rng, 5 + rng.below(20))
  expect_as_in_model(sheet)
}

// An even number of assessors puts many totals on half a hundredth, where the least error shows.
test "nobody is adjusted if everyone drew the same assessors" (seed: u64) {
  var rng = random.new(seed)
  scale = scales[rng.below(scales.size)]
  stations = alike(1 + rng.below(30), scale)
  var sheet = blank_sheet(2 + rng.below(11), 1 + rng.below(66), stations)
  mark_at_random(edit sheet, edit rng, 100)
  for row in report(sheet).candidates { expect row.adjustment == 0 }
}

// Each station has its own scale. At about half of them, one team marks whoever turns up. The
// others are marked at random, so that the teams' members differ in strictness and in workload.
test "no score is adjusted at a station where everyone drew the same assessors" (seed: u64) {
  var rng = random.new(seed)
  stations = alike(1 + rng.below(5), 1)
  var sheet = blank_sheet(2 + rng.below(6), 1 + rng.below(6), stations)
  for edit station in sheet.stations { station.max_mark = scales[rng.below(scales.size)] }
  mark_at_random(edit sheet, edit rng, 40)

  everyone = List.filled_by(sheet.assessor_names.size, i => Size(i))
  with_one_team = List.filled_by(sheet.stations.size, i => i).filter(_ => rng.below(2) == 0)
  for station in with_one_team {
    (team, top) = (everyone.filter(_ => rng.below(3) > 0), sheet.stations[station].max_mark.units)
    for candidate in 0..sheet.candidates.size {
      sheet.candidates[candidate].marks[station].clear()
      if rng.below(5) == 0 { continue }
      give(edit sheet, candidate, station, team.map(one => (one, Score.units(rng.below(top + 1)))))
    }
  }

  for candidate in sheet.candidates {
    found = breakdown(sheet, candidate.number) else panic("they were entered")
    for station in with_one_team {
      expect found.stations[station].adjusted_score == found.stations[station].raw_score
    }

    if with_one_team.size == sheet.stations.size { expect (found.summary.adjustment else 0) == 0 }
  }
}

// Marks and pass marks are in quarters of the scale, so that a score often lands just on a pass
// mark, or off either end of the scale.
test "a row names just the stations where the adjustment crosses the pass mark" (seed: u64) {
  var rng = random.new(seed), sheet = blank_sheet(3, 4, alike(3, 1))
  for position in 0..3 {
    quarter = [25, 75, 175, 25_000][rng.below(4)]
    edit station = sheet.stations[position]
    station.max_mark = scoring.MaxScore.units(4 * quarter)
    if rng.below(6) > 0 { station.pass_mark = Score.units(quarter * rng.below(5)) }
    for candidate in 0..4 {
      for assessor in 0..3 {
        if rng.below(5) > 1 { continue }
        give(edit sheet, candidate, position, [(assessor, Score.units(quarter * rng.below(5)))])
      }
    }
  }

  expect_as_in_model(sheet)
}

// Assessor 0 is stricter by a hundredth in a thousand marks, and only the last candidate drew them
// alone. That takes about five billionths of a point from everyone else.
test "the least adjustment that crosses a pass mark is shown" {
  var sheet = blank_sheet(2, 1_001, alike(1, 20))
  sheet.stations[0].pass_mark = 10
  give(edit sheet, 0, 0, [(0, 15), (1, 15.01)])
  for candidate in 1..1_000 { give(edit sheet, candidate, 0, [(0, 10), (1, 10)]) }
  expect report(sheet).candidates.all(row => row.draw_dependent_stations.is_empty())

  give(edit sheet, 1_000, 0, [(0, 15)])
  row = report(sheet).candidates[1]
  expect row.draw_dependent_stations == ["station 0"] and row.adjusted_total == 10
}
