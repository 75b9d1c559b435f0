// Fills a number of places from the results, best first.
import json { Json }
import ./results { CandidateResult }
import ./scoring { Basis, Points }

pub type Places = Int where 1 <= it <= 5_000

// `rank` is one more than the number of higher totals, so equal totals share it.
pub data Ranked is Json { candidate: Int, total: Points, rank: Int }

pub data Offers is Json {
  places: Places,
  basis: Basis,
  offers: List<Ranked>,
  tied: List<Ranked>,  // Places remain for some of these, but not for all.
  reserves: List<Ranked>,
  places_left: Int,
  depends_on_adjustment: List<Int>,  // those who have an offer on just one basis
}

pub fn report(rows: [CandidateResult], places: Places, basis: Basis) -> Offers {
  order = ranked(rows, basis)
  offered = offer_count(order, places)
  first_reserve = if offered < places < order.size {
    order.partition_point(entry => entry.total >= order[places].total)
  } else {
    offered
  }

  Offers {
    places,
    basis,
    offers: order[..offered],
    tied: order[offered..first_reserve],
    reserves: order[first_reserve..],
    places_left: places - offered,
    depends_on_adjustment: offered_on_one_basis(rows, places),
  }
}

fn offered_on_one_basis(rows: [CandidateResult], places: Places) -> List<Int> {
  (raw, adjusted) = (offered_numbers(rows, places, :raw), offered_numbers(rows, places, :adjusted))
  raw.union(adjusted).keys().filter(number => raw.has(number) != adjusted.has(number)).sorted()
}

fn offered_numbers(rows: [CandidateResult], places: Places, basis: Basis) -> Set<Int> {
  order = ranked(rows, basis)
  Set.of(order[..offer_count(order, places)].map(entry => entry.candidate))
}

// An offer goes to everyone who outranks the first candidate for whom there's no place.
fn offer_count(order: [Ranked], places: Places) -> Int {
  if order.get(places) is some(first_out) { first_out.rank - 1 } else { order.size }
}

data Contender { candidate: Int, total: Points }

fn ranked(rows: [CandidateResult], basis: Basis) -> List<Ranked> {
  contenders = rows.filter_map(row => contender(row, basis))
  order = contenders.sorted_by(one => (-one.total.units, one.candidate))
  order.map(one => Ranked {
    candidate: one.candidate,
    total: one.total,
    rank: order.partition_point(other => other.total > one.total) + 1,
  })
}

// This goes by the outcome, since a total can reach the cutoff despite a mandatory failure.
fn contender(row: CandidateResult, basis: Basis) -> Contender? {
  if row.outcome_on(basis) != :meets_cutoff { return none }
  total = row.total_on(basis) else panic("whoever meets the cutoff has a total")
  Contender { candidate: row.candidate, total }
}
