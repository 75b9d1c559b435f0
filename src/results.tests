import ./samples { give }

// Its stations are all alike, and it has no marks yet.
fn blank_sheet(
  stations: Size,
  max_mark: scoring.MaxScore,
  assessors: Size,
  candidates: Size,
) -> Sheet {
  Sheet {
    ..samples.blank_sheet(assessors, 0),
    stations: List.filled_by(stations, i => Station { name: "station {i}", max_mark }),
    candidates: List.filled_by(candidates, i => {
      Candidate { number: i + 1, marks: List.filled(stations, List<Mark>()) }
    }),
  }
}

test "a total that just rounds up to the cutoff isn't adjusted below it for nothing" {
  var sheet = Sheet { ..blank_sheet(1, 30, 4, 1), cutoff: 15 }
  give(edit sheet, 0, 0, [(0, 15), (1, 15), (2, 15), (3, 14.98)])
  found = report(sheet)
  expect found.candidates[0].adjusted_total == 15 and found.depends_on_adjustment.is_empty()
}

test "strictnesses that cancel out still do over many large stations" {
  var sheet = Sheet { ..blank_sheet(30, 1_000, 3, 1), cutoff: 15_000 }
  give(edit sheet, 0, 0, [(0, 499), (1, 499), (2, 502)])
  for station in 1..30 { give(edit sheet, 0, station, [(0, 500), (1, 500), (2, 500)]) }
  found = report(sheet)
  expect found.candidates[0].adjusted_total == 15_000 and found.depends_on_adjustment.is_empty()
}
