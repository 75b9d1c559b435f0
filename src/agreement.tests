import ./model
import ./samples { Drawn, blank_sheet, drawn_sheet, give }

test "a steady gap is all explained by strictness" {
  var sheet = blank_sheet(2, 3)
  give(edit sheet, 0, 1, [(0, 3), (1, 5)])
  give(edit sheet, 1, 1, [(0, 5), (1, 7)])
  give(edit sheet, 2, 1, [(0, 1)])
  expect report(sheet).stations[1] == StationAgreement {
    station: "ladder",
    marked_candidates: 3,
    shared_candidates: 2,
    mean_gap: 20,
    mean_adjusted_gap: 0,
    widest_gap: Gap { candidate: 1, points: 2 },
    split_on_pass_mark: [1],
  }
}

test "gaps that go both ways aren't explained by strictness" {
  var sheet = blank_sheet(3, 2)
  give(edit sheet, 0, 0, [(0, 10), (1, 12), (2, 16)])
  give(edit sheet, 1, 0, [(0, 16), (1, 14), (2, 10)])
  found = report(sheet).stations[0]
  expect found.mean_gap == 20 and found.mean_adjusted_gap == 20
  expect found.widest_gap?.points == 6 and found.split_on_pass_mark.is_empty()
}

test "a station that nobody shared isn't shown as perfect agreement" {
  var sheet = blank_sheet(2, 2)
  give(edit sheet, 0, 0, [(0, 10)])
  give(edit sheet, 1, 0, [(1, 10)])
  for found in report(sheet).stations {
    expect found.mean_gap is none and found.mean_adjusted_gap is none and found.widest_gap is none
  }
}

test "agreement is what the plain model finds" (drawn: List<Drawn>) {
  sheet = drawn_sheet(drawn)
  plain = model.of_sheet(sheet)
  plain.expect_agreement(report(sheet), plain.best_fit())
}
