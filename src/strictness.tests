import random
import ./samples { Drawn, blank_sheet, drawn_sheet, give }

test "strictness follows a chain across stations of different scales" {
  var sheet = blank_sheet(3, 2)
  give(edit sheet, 0, 0, [(0, 10), (1, 12)])
  give(edit sheet, 1, 1, [(1, 6), (2, 7)])
  expect estimate(sheet) == Estimate { groups: [[0, 1, 2]], strictness: [10, 0, -10] }
}

test "drawing weak candidates doesn't make an assessor strict" {
  var sheet = blank_sheet(2, 3)
  give(edit sheet, 0, 0, [(0, 12), (1, 12)])
  give(edit sheet, 1, 0, [(0, 2)])
  give(edit sheet, 2, 0, [(1, 19)])
  expect estimate(sheet).strictness == [0, 0]
}

test "marks at different stations don't link their assessors" {
  var sheet = blank_sheet(3, 1)
  give(edit sheet, 0, 0, [(0, 20)])
  give(edit sheet, 0, 1, [(1, 1)])
  expect estimate(sheet) == Estimate { groups: [[0], [1], [2]], strictness: [0, 0, 0] }
}

test "a low-marking group isn't adjusted against a high-marking one" {
  var sheet = blank_sheet(4, 2)
  give(edit sheet, 0, 1, [(0, 1), (2, 2)])
  give(edit sheet, 1, 1, [(1, 8), (3, 10)])
  expect estimate(sheet) == Estimate { groups: [[0, 2], [1, 3]], strictness: [5, 10, -5, -10] }
}

// Every other link has many shared candidates, and the rest have one.
test "the longest chain, with the widest gaps, is solved to the last place" {
  repeats = each(1, 500)
  links = List
    .filled_by(199, i => List.filled(if i % 2 == 0 { repeats } else { 1 }, i))
    .flat_map(link => link)
  var sheet = blank_sheet(200, links.size)
  for candidate, i in links { give(edit sheet, candidate, 1, [(i, 0), (i + 1, 10)]) }
  expect estimate(sheet).strictness == List.filled_by(200, i => Strictness(9_950 - 100 * i))
}

test "the floats' errors don't build up over a full quota of marks" {
  var sheet = blank_sheet(6, 2_000)
  planted = [-171, -113, -7, 29, 101, 161]
  for candidate in 0..2_000 {
    ability = 300 + candidate * 37 % 401
    marks = List.filled_by(6, i => (Size(i), scoring.Score.units(ability - planted[i])))
    give(edit sheet, candidate, 1, marks)
  }

  found = estimate(sheet).strictness
  for i in 0..6 {
    expect (F64(found[i]) - F64(planted[i]) / 10.0).abs() < 1e-11
  }
}

// Teams of four mark many candidates each, and one candidate joins each team to the next. Floats
// are at their worst on such a panel. Each mark is the candidate's ability less what's planted for
// its assessor, in hundredths, and less up to `noise`.
fn weakly_linked(edit rng: random.Rng, planted: [Int], noise: Int) -> Sheet {
  var visits =
    List.filled_by(planted.size / 4 - 1, team => [4 * team + 3, 4 * team + 4].map(i => i))
  for team in 0..planted.size / 4 {
    for _ in 0..rng.below(400) {
      visits.push(List.filled_by(1 + rng.below(4), member => 4 * team + member))
    }

    visits.push(List.filled_by(4, member => 4 * team + member))
  }

  var sheet = blank_sheet(planted.size, visits.size)
  sheet.stations[0].max_mark = 30
  for candidate, assessors in visits {
    ability = 2_500 + rng.below(500)
    give(edit sheet, candidate, 0, assessors.map(i => {
      (Size(i), scoring.Score.units(ability - planted[i] - rng.below(noise + 1)))
    }))
  }

  sheet
}

test "on a large panel, a strictness is right to its last place" (seed: u64) {
  var rng = random.new(seed)
  planted = List.filled_by(4 * (2 + rng.below(3)), _ => rng.below(2_000))
  sheet = weakly_linked(edit rng, planted, noise: 0)
  marks = sheet.candidates.flat_map(candidate => candidate.marks[0])
  center = marks.sum(mark => planted[mark.assessor])
  expect estimate(sheet).strictness == planted.map(hundredths => {
    Strictness.from_ratio(hundredths * marks.size - center, 30 * marks.size, :half_even)
      else panic("it's small")
  })
}

test "the candidates' numbers change no strictness, even in its last place" (seed: u64) {
  var rng = random.new(seed)
  planted = List.filled_by(4 * (2 + rng.below(3)), _ => rng.below(2_000))
  sheet = weakly_linked(edit rng, planted, noise: 500)
  var shuffled = copy sheet.candidates
  rng.shuffle(edit shuffled)
  renumbered = List.filled_by(shuffled.size, i => Candidate { ..shuffled[i], number: i + 1 })
  expect estimate(Sheet { ..sheet, candidates: renumbered }) == estimate(sheet)
}

// A slow, plain search for everyone whom a chain of shared candidates joins to `first`.
fn chained_to(first: Size, sheet: Sheet) -> Set<Size> {
  var reached = Set.of([first])
  for _ in sheet.assessor_names {
    for marks in sheet.candidates.flat_map(candidate => candidate.marks) {
      if marks.any(mark => reached.has(mark.assessor)) {
        for mark in marks { reached.add(mark.assessor) }
      }
    }
  }

  reached
}

test "the groups are exactly the chains" (drawn: List<Drawn>) {
  sheet = drawn_sheet(drawn)
  found = estimate(sheet).groups
  expect found.flat_map(group => group).sorted() == [0, 1, 2, 3, 4, 5]
  for group in found { expect Set.of(group) == chained_to(group[0], sheet) }
}

test "marks from outside an assessor's chain make no difference to them" (drawn: List<Drawn>) {
  sheet = drawn_sheet(drawn)
  for assessor in 0..6 {
    chain = chained_to(assessor, sheet)
    alone = drawn_sheet(drawn.filter(mark => chain.has(mark.assessor)))
    expect estimate(alone).strictness[assessor] == estimate(sheet).strictness[assessor]
  }
}

// These two conditions have only one solution, which is the least-squares fit. The tolerance
// allows one in the twelfth place of a strictness for each of up to 48 marks.
test "once adjusted, nobody marks high or low, and no group's mean moves" (drawn: List<Drawn>) {
  sheet = drawn_sheet(drawn)
  found = estimate(sheet)
  var lean = [0.0; 6], added = [0.0; 6]
  for candidate in sheet.candidates {
    for station, marks in candidate.marks {
      adjusted = marks.map(mark => {
        F64(mark.score) * [5.0, 10.0][station] + F64(found.strictness[mark.assessor])
      })

      for i, mark in marks {
        lean[mark.assessor] += adjusted[i] - adjusted.sum() / F64(marks.size)
        added[mark.assessor] += F64(found.strictness[mark.assessor])
      }
    }
  }

  expect lean.all(amount => amount.abs() < 48e-12)
  for group in found.groups { expect group.sum(assessor => added[assessor]).abs() < 48e-12 }
}
