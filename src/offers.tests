import random
import ./model
import ./samples { give }
import ./scoring { Score }
import ./sheet { Candidate, Sheet }

const candidate_count = 8

// Scores come from a few values, so that ties are common. Some candidates lack a mark, and some
// fail the ladder with a total that's over the cutoff.
fn crowded_sheet(edit rng: random.Rng) -> Sheet {
  var sheet = samples.blank_sheet(3, candidate_count)
  scores: List<List<Score>> = [[12, 14, 14.01, 16], [4, 5, 7, 7]]
  for candidate in 0..candidate_count {
    for station in 0..2 {
      first = rng.below(3)
      for i in 0..[0, 1, 1, 1, 1, 1, 1, 2, 2, 3][rng.below(10)] {
        give(edit sheet, candidate, station, [((first + i) % 3, scores[station][rng.below(4)])])
      }
    }
  }

  sheet
}

test "places are filled as in the plain model, whatever order the rows are in" (seed: u64) {
  var rng = random.new(seed)
  sheet = crowded_sheet(edit rng)
  var rows = results.report(sheet).candidates
  rng.shuffle(edit rows)

  plain = model.of_sheet(sheet)
  plain_rows = plain.results(plain.best_fit(), sheet.assessor_names).candidates
  for places in 1..=candidate_count + 1 {
    for basis in Basis.all {
      expect report(rows, places, basis) == plain.offers(plain_rows, places, basis)
    }
  }
}

fn place_in(found: Offers, number: Int) -> Str {
  if found.offers.any(entry => entry.candidate == number) { return "offered" }
  if found.tied.any(entry => entry.candidate == number) { "tied" } else { "out" }
}

test "the chair is told of just those whom the two replies treat differently" (seed: u64) {
  var rng = random.new(seed)
  rows = results.report(crowded_sheet(edit rng)).candidates
  for places in 1..=candidate_count {
    (raw, adjusted) = (report(rows, places, :raw), report(rows, places, :adjusted))
    moved = rows
      .map(row => row.candidate)
      .filter(number => place_in(raw, number) != place_in(adjusted, number))
    expect raw.depends_on_adjustment == moved and adjusted.depends_on_adjustment == moved
  }
}

// This starts from the marks, so that it covers the fit as well as the order.
test "the same people get the offers, however they're numbered" (seed: u64) {
  var rng = random.new(seed)
  sheet = crowded_sheet(edit rng)
  var shuffled = copy sheet.candidates
  rng.shuffle(edit shuffled)
  renumbered = List.filled_by(candidate_count, i => Candidate { ..shuffled[i], number: i + 1 })

  rows = results.report(sheet).candidates
  new_rows = results.report(Sheet { ..sheet, candidates: renumbered }).candidates
  for places in 1..=candidate_count {
    for basis in Basis.all {
      (before, after) = (report(rows, places, basis), report(new_rows, places, basis))
      expect after.offers.map(entry => shuffled[entry.candidate - 1].number).sorted()
        == before.offers.map(entry => entry.candidate).sorted()
    }
  }
}

// Two teams of four, which only candidate 5 links. The exact fit is 10% for the first and -10% for
// the second, so candidates 1 and 2 both have 800.125. Each team also marks two runs of 950
// candidates, and `team_sizes` says how many of its members mark each.
fn two_large_teams(team_sizes: [Size; 2]) -> Sheet {
  var sheet = Sheet { ..samples.blank_sheet(8, 3_805, samples.alike(1, 1_000)), cutoff: 500 }
  give(edit sheet, 0, 0, [(0, 700), (1, 700.25)])
  give(edit sheet, 1, 0, [(4, 900), (5, 900.25)])
  give(edit sheet, 2, 0, [(0, 400.25), (1, 400)])
  give(edit sheet, 3, 0, [(4, 600.25), (5, 600)])
  give(edit sheet, 4, 0, [(0, 400), (4, 600)])
  for i in 0..3_800 {
    (team, size) = (i / 1_900, team_sizes[i / 950 % 2])
    marks = List.filled_by(size, member => (Size(4 * team + member), Score(400 + 200 * team)))
    give(edit sheet, 5 + i, 0, marks)
  }

  sheet
}

test "two exact halves tie on a large panel, however the others are numbered" {
  sheet = two_large_teams(if each(true, false) { [4, 3] } else { [3, 4] })
  found = report(results.report(sheet).candidates, 1, :adjusted)
  expect found.tied == [1, 2].map(candidate => Ranked { candidate, total: 800.13, rank: 1 })
  expect found.offers.is_empty() and found.depends_on_adjustment == [1, 2]
}

test "a legacy panel keeps the totals that it was signed off with, though one is a hundredth out" {
  sheet = Sheet { ..two_large_teams([4, 3]), signoff: samples.legacy_signoff }
  expect results.report(sheet).candidates[..2].map(row => row.adjusted_total) == [800.12, 800.13]
}

test "a panel with no candidates has every place left" {
  found = report([], 3, each(Basis.all))
  expect (found.offers + found.tied + found.reserves).is_empty()
  expect found.places_left == 3 and found.depends_on_adjustment.is_empty()
}
