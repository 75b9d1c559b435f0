import ./samples { interview, ladder }
import ./scoring { Score }

// One mark from each assessor in turn.
fn given(scores: [Score]) -> List<Mark> {
  List.filled_by(scores.size, assessor => Mark { assessor, score: scores[assessor] })
}

fn raw(at_interview: [Score], at_ladder: [Score]) -> Standing {
  raw_standing([interview, ladder], 18, [given(at_interview), given(at_ladder)])
}

test "a total adds each station's mean, and meets a cutoff that it equals" {
  expect raw([12, 13], [5, 6]) == Standing { total: 18, outcome: :meets_cutoff }
  expect raw([12.99], [5]) == Standing { total: 17.99, outcome: :below_cutoff }
  expect raw([12.99, 13], [5]) == Standing { total: 18, outcome: :meets_cutoff }
}

test "thirds add up to a whole" {
  thirds = given([6, 6, 7])
  expect raw_standing([ladder, ladder, ladder], 19, [thirds, thirds, thirds]).total == 19
}

test "a missing mark isn't a zero" {
  expect raw([], [9]) == Standing { total: none, outcome: :incomplete }
  expect raw([20], []) == Standing { total: none, outcome: :incomplete }
  expect raw([0], [9]) == Standing { total: 9, outcome: :below_cutoff }
}

test "nothing offsets a failed mandatory station, not even rounding" {
  expect raw([20], [4.99, 5, 5]) == Standing { total: 25, outcome: :failed_mandatory }
  expect raw([], [4]) == Standing { total: none, outcome: :failed_mandatory }
  expect raw([20], [4, 6]).outcome == :meets_cutoff
}
