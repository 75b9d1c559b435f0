import ./samples { interview, ladder }
import ./scoring { Score }

// One mark from each assessor in turn.
fn given(scores: [Score]) -> List<Mark> {
  List.filled_by(scores.size, assessor => Mark {
    assessor,
    score: scores[assessor],
    marked_at: Moment.epoch(),
  })
}

fn raw(at_interview: [Score], at_ladder: [Score]) -> Standing {
  assessed(at_interview, at_ladder, [0, 0, 0]).raw
}

fn assessed(at_interview: [Score], at_ladder: [Score], by_assessor: [Strictness]) -> Assessment {
  assess([interview, ladder], 18, [given(at_interview), given(at_ladder)], by_assessor, [0, 0])
}

test "a total adds each station's mean, and meets a cutoff that it equals" {
  expect raw([12, 13], [5, 6]) == Standing { total: 18, outcome: :meets_cutoff }
  expect raw([12.99], [5]) == Standing { total: 17.99, outcome: :below_cutoff }
  expect raw([12.99, 13], [5]) == Standing { total: 18, outcome: :meets_cutoff }
}

test "thirds add up to a whole" {
  thirds = given([6, 6, 7])
  found = assess([ladder, ladder, ladder], 19, [thirds, thirds, thirds], [0, 0, 0], [0, 0, 0])
  expect found.raw.total == 19 and found.adjusted == found.raw
}

test "a missing mark isn't a zero" {
  expect raw([], [9]) == Standing { total: none, outcome: :incomplete }
  expect raw([20], []) == Standing { total: none, outcome: :incomplete }
  expect raw([0], [9]) == Standing { total: 9, outcome: :below_cutoff }
}

test "nothing offsets a failed mandatory station, not even rounding" {
  expect raw([20], [4.99, 5, 5]) == Standing { total: 25, outcome: :failed_mandatory }
  expect raw([], [4]) == Standing { total: none, outcome: :failed_mandatory }
  expect raw([20], [4, 6]).outcome == :meets_cutoff
}

test "an adjustment can move a candidate across the cutoff either way" {
  lifted = assessed([11], [6], [10])
  expect lifted.adjusted == Standing { total: 20, outcome: :meets_cutoff }
  expect lifted.depends_on_adjustment() and lifted.adjustment() == 3

  lowered = assessed([12], [6], [-0.1])
  expect lowered.adjusted == Standing { total: 17.97, outcome: :below_cutoff }
  expect lowered.depends_on_adjustment() and lowered.adjustment() == -0.03

  expect not assessed([15], [8], [-10]).depends_on_adjustment()
}

test "an adjustment neither passes nor fails a mandatory station" {
  failed = assessed([20], [4.99], [50])
  expect failed.adjusted.outcome == :failed_mandatory and not failed.depends_on_adjustment()
  expect assessed([20], [5], [-10]).adjusted == Standing { total: 22, outcome: :meets_cutoff }
}

test "an adjustment doesn't fill in a missing mark" {
  found = assessed([20], [], [90])
  expect found.adjusted == Standing { total: none, outcome: :incomplete }
  expect found.adjustment() is none and not found.depends_on_adjustment()
}

test "an adjusted score stays within its station's scale" {
  expect assessed([19], [5], [20]).adjusted.total == 27
  expect assessed([1], [5], [-20]).adjusted.total == 3

  // It's the mean that's limited, so a strict and a generous assessor still cancel out.
  expect assessed([20, 20], [5, 5], [20, -20]).adjustment() == 0
}
