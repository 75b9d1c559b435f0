import random
import ./model
import ./samples { give }
import ./scoring { Score }
import ./sheet { Candidate, Sheet }

const candidate_count = 8

// Scores come from a few values, so that ties are common. Some candidates lack a mark, and some
// fail the ladder with a total that's over the cutoff.
fn crowded_sheet(edit rng: random.Rng) -> Sheet {
  var sheet = samples.blank_sheet(3, candidate_count)
  scores: List<List<Score>> = [[12, 14, 14.01, 16], [4, 5, 7, 7]]
  for candidate in 0..candidate_count {
    for station in 0..2 {
      first = rng.below(3)
      for i in 0..[0, 1, 1, 1, 1, 1, 1, 2, 2, 3][rng.below(10)] {
        give(edit sheet, candidate, station, [((first + i) % 3, scores[station][rng.below(4)])])
      }
    }
  }

  sheet
}

test "places are filled as in the plain model, whatever order the rows are in" (seed: u64) {
  var rng = random.new(seed)
  sheet = crowded_sheet(edit rng)
  var rows = results.report(sheet).candidates
  rng.shuffle(edit rows)

  plain = model.of_sheet(sheet)
  plain_rows = plain.results(plain.best_fit(), sheet.assessor_names).candidates
  for places in 1..=candidate_count + 1 {
    for basis in Basis.all {
      expect report(rows, places, basis) == plain.offers(plain_rows, places, basis)
    }
  }
}

fn place_in(found: Offers, number: Int) -> Str {
  if found.offers.any(entry => entry.candidate == number) { return "offered" }
  if found.tied.any(entry => entry.candidate == number) { "tied" } else { "out" }
}

test "the chair is told of just those whom the two replies treat differently" (seed: u64) {
  var rng = random.new(seed)
  rows = results.report(crowded_sheet(edit rng)).candidates
  for places in 1..=candidate_count {
    (raw, adjusted) = (report(rows, places, :raw), report(rows, places, :adjusted))
    moved = rows
      .map(row => row.candidate)
      .filter(number => place_in(raw, number) != place_in(adjusted, number))
    expect raw.depends_on_adjustment == moved and adjusted.depends_on_adjustment == moved
  }
}

// This starts from the marks, since the fit adds up floats in the order of the numbers.
test "the same people get the offers, however they're numbered" (seed: u64) {
  var rng = random.new(seed)
  sheet = crowded_sheet(edit rng)
  var shuffled = copy sheet.candidates
  rng.shuffle(edit shuffled)
  renumbered = List.filled_by(candidate_count, i => Candidate { ..shuffled[i], number: i + 1 })

  rows = results.report(sheet).candidates
  new_rows = results.report(Sheet { ..sheet, candidates: renumbered }).candidates
  for places in 1..=candidate_count {
    for basis in Basis.all {
      (before, after) = (report(rows, places, basis), report(new_rows, places, basis))
      expect after.offers.map(entry => shuffled[entry.candidate - 1].number).sorted()
        == before.offers.map(entry => entry.candidate).sorted()
    }
  }
}

test "a panel with no candidates has every place left" {
  found = report([], 3, each(Basis.all))
  expect (found.offers + found.tied + found.reserves).is_empty()
  expect found.places_left == 3 and found.depends_on_adjustment.is_empty()
}
