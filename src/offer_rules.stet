// Who has to get an offer, and what must never happen. offers.stet is proved against this.
part of offers

// It's none for anyone who doesn't meet the cutoff on this basis.
pub spec fn passing_total(row: CandidateResult, basis: Basis) -> Points? {
  match basis {
    :raw => if row.raw_outcome == :meets_cutoff { row.raw_total } else { none }
    :adjusted => if row.adjusted_outcome == :meets_cutoff { row.adjusted_total } else { none }
  }
}

pub spec fn count_above(rows: [CandidateResult], basis: Basis, total: Points) -> Int {
  rows.count(row => passing_total(row, basis) is some(theirs) and theirs > total)
}

pub spec fn count_at_or_above(rows: [CandidateResult], basis: Basis, total: Points) -> Int {
  rows.count(row => passing_total(row, basis) is some(theirs) and theirs >= total)
}

pub spec fn shows(entry: Ranked, row: CandidateResult, basis: Basis) -> Bool {
  entry.candidate == row.candidate and passing_total(row, basis) == entry.total
}

pub spec fn lists_the_passing(order: [Ranked], rows: [CandidateResult], basis: Basis) -> Bool {
  order.size == rows.count(row => passing_total(row, basis) is not none)
    and (every entry in order {
      any row in rows { shows(entry, row, basis) }
    })
    and every row in rows {
      if passing_total(row, basis) is not none {
        any entry in order { shows(entry, row, basis) }
      }
    }
}

pub spec fn is_best_first(order: [Ranked]) -> Bool {
  every i in 0..order.size {
    every j in 0..i {
      order[j].total > order[i].total
        or (order[j].total == order[i].total and order[j].candidate <= order[i].candidate)
    }
  }
}

pub spec fn is_the_order(order: [Ranked], rows: [CandidateResult], basis: Basis) -> Bool {
  lists_the_passing(order, rows, basis)
    and is_best_first(order)
    and every entry in order { entry.rank == count_above(rows, basis, entry.total) + 1 }
}

// They have a place even if they lose every tie.
pub spec fn is_sure(
  row: CandidateResult,
  rows: [CandidateResult],
  places: Int,
  basis: Basis,
) -> Bool {
  passing_total(row, basis) is some(total) and count_at_or_above(rows, basis, total) <= places
}

pub spec fn is_due_an_offer(
  number: Int,
  rows: [CandidateResult],
  places: Int,
  basis: Basis,
) -> Bool {
  any row in rows {
    row.candidate == number and is_sure(row, rows, places, basis)
  }
}

// They have a place if they win every tie, but not if they lose every one.
pub spec fn is_tied(number: Int, rows: [CandidateResult], places: Int, basis: Basis) -> Bool {
  any row in rows {
    row.candidate == number
      and passing_total(row, basis) is some(total)
      and count_above(rows, basis, total) < places < count_at_or_above(rows, basis, total)
  }
}

pub spec fn lists_the_dependent(numbers: [Int], rows: [CandidateResult], places: Int) -> Bool {
  (every i in 1..numbers.size { numbers[i - 1] < numbers[i] }) and every number: Int {
    numbers.has(number)
      == (is_due_an_offer(number, rows, places, :raw)
          != is_due_an_offer(number, rows, places, :adjusted)
        or is_tied(number, rows, places, :raw) != is_tied(number, rows, places, :adjusted))
  }
}

// ## What must never happen

pub spec fn names(entries: [Ranked], number: Int) -> Bool {
  entries.any(entry => entry.candidate == number)
}

// Give the same results any other numbers, and the same people get the offers.
pub proof fn a_number_decides_nothing(
  rows: List<CandidateResult>,
  renumbered: List<CandidateResult>,
  places: Places,
  basis: Basis,
  person: Size,
) {
  require rows.size == renumbered.size, person < rows.size
  require rows.all_distinct(row => row.candidate), renumbered.all_distinct(row => row.candidate)
  require every i in 0..rows.size {
    passing_total(rows[i], basis) == passing_total(renumbered[i], basis)
  }

  claim if report(rows, places, basis) returns one
      and report(renumbered, places, basis) returns other {
    names(one.offers, rows[person].candidate) == names(other.offers, renumbered[person].candidate)
  }

  prove is_due_an_offer(rows[person].candidate, rows, places, basis)
    == is_sure(rows[person], rows, places, basis)
  prove is_due_an_offer(renumbered[person].candidate, renumbered, places, basis)
    == is_sure(renumbered[person], renumbered, places, basis)
}

// Nobody who meets the cutoff goes without an offer while someone who did no better has one.
pub proof fn nobody_is_passed_over(
  rows: List<CandidateResult>,
  places: Places,
  basis: Basis,
  person: Size,
) {
  require person < rows.size
  claim if report(rows, places, basis) returns found
      and passing_total(rows[person], basis) is some(total) {
    if found.offers.any(entry => entry.total <= total) {
      names(found.offers, rows[person].candidate)
    }
  }
}

// The chair is told of anyone who has an offer, or is tied for one, in just one of the two replies.
pub proof fn a_changed_place_is_shown(rows: List<CandidateResult>, places: Places, number: Int) {
  claim if report(rows, places, :raw) returns raw
      and report(rows, places, :adjusted) returns adjusted {
    is_moved = names(raw.offers, number) != names(adjusted.offers, number)
      or names(raw.tied, number) != names(adjusted.tied, number)
    raw.depends_on_adjustment.has(number) == is_moved
      and adjusted.depends_on_adjustment.has(number) == is_moved
  }
}

// Someone who failed a mandatory station, or who lacks a mark, is in no list, whatever else they
// got.
pub proof fn a_failure_or_a_gap_gets_no_place(
  sheet: Sheet,
  places: Places,
  basis: Basis,
  person: Size,
  position: Size,
) {
  require person < sheet.candidates.size, position < sheet.stations.size
  require sheet.candidates.all_distinct(candidate => candidate.number)
  require sheet.candidates[person].marks.get(position) is some(marks)
    and (marks.is_empty() or totals.misses_pass_mark(sheet.stations[position], marks))
  claim if results.report(sheet) returns shown
      and report(shown.candidates, places, basis) returns found {
    not names(found.offers + found.tied + found.reserves, sheet.candidates[person].number)
  }

  prove if results.report(sheet) returns shown {
    passing_total(shown.candidates[person], basis) is none
  }
}

// ## For the proofs

// The counts say just where each total's run starts and ends in the order.
spec fn is_counted(order: [Ranked], rows: [CandidateResult], basis: Basis) -> Bool {
  every entry in order {
    count_at_or_above(rows, basis, entry.total) <= order.size and every i in 0..order.size {
      (order[i].total > entry.total) == (i < count_above(rows, basis, entry.total))
        and (order[i].total >= entry.total) == (i < count_at_or_above(rows, basis, entry.total))
    }
  }
}

proof fn higher_come_first(order: [Contender], total: Points) {
  require every i in 0..order.size {
    every j in 0..i { order[j].total >= order[i].total }
  }

  claim every i in 0..order.size {
    (order[i].total > total) == (i < order.count(one => one.total > total))
      and (order[i].total >= total) == (i < order.count(one => one.total >= total))
  }

  if not order.is_empty() { higher_come_first(order[..order.size - 1], total) }
}
