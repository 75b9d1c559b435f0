// Fills a number of places from the results, best first.
part offer_rules

import json { Json }
import ./results { CandidateResult }
import ./scoring { Basis, Points }
import ./sheet { Sheet }
import ./totals

pub type Places = Int where 1 <= it <= 5_000

// `rank` is one more than the number of higher totals, so equal totals share it.
pub data Ranked is Json { candidate: Int, total: Points, rank: Int }

pub data Offers is Json {
  places: Places,
  basis: Basis,
  offers: List<Ranked>,
  tied: List<Ranked>,  // Places remain for some of these, but not for all.
  reserves: List<Ranked>,
  places_left: Int,
  depends_on_adjustment: List<Int>,  // those who have an offer, or are tied, on just one basis
}

pub fn report(rows: [CandidateResult], places: Places, basis: Basis) -> Offers {
  claim result.places == places and result.basis == basis
  claim result.offers.size <= places and result.places_left == places - result.offers.size

  // Together, the three lists are the whole order.
  claim is_the_order(result.offers + result.tied + result.reserves, rows, basis)

  // Only the totals decide which list someone is in.
  claim every entry in result.offers { count_at_or_above(rows, basis, entry.total) <= places }
  claim every entry in result.tied {
    count_above(rows, basis, entry.total) < places < count_at_or_above(rows, basis, entry.total)
  }

  claim every entry in result.reserves { places <= count_above(rows, basis, entry.total) }
  claim every number: Int {
    result.offers.any(entry => entry.candidate == number)
      == is_due_an_offer(number, rows, places, basis)
  }

  claim every number: Int {
    result.tied.any(entry => entry.candidate == number) == is_tied(number, rows, places, basis)
  }

  claim lists_the_dependent(result.depends_on_adjustment, rows, places)

  (raw, adjusted) = (fill(rows, places, :raw), fill(rows, places, :adjusted))
  depends_on_adjustment = placed_differently(raw, adjusted)
  match basis {
    :raw => Offers { ..raw, depends_on_adjustment }
    :adjusted => Offers { ..adjusted, depends_on_adjustment }
  }
}

// Cuts the order on one basis into its three lists. `depends_on_adjustment` takes both bases, so
// it's left for `report`.
fn fill(rows: [CandidateResult], places: Places, basis: Basis) -> Offers {
  claim every number: Int {
    names(result.offers, number) == is_due_an_offer(number, rows, places, basis)
  }

  claim every number: Int {
    names(result.tied, number) == is_tied(number, rows, places, basis)
  }

  order = ranked(rows, basis)
  (offered, first_reserve) = (offer_count(order, places), reserves_start(order, places))
  Offers {
    places,
    basis,
    offers: order[..offered],
    tied: order[offered..first_reserve],
    reserves: order[first_reserve..],
    places_left: places - offered,
    depends_on_adjustment: [],
  }
}

fn placed_differently(raw: Offers, adjusted: Offers) -> List<Int> {
  claim every i in 1..result.size { result[i - 1] < result[i] }
  claim every number: Int {
    result.has(number)
      == (names(raw.offers, number) != names(adjusted.offers, number)
        or names(raw.tied, number) != names(adjusted.tied, number))
  }

  in_just_one(raw.offers, adjusted.offers)
    .union(in_just_one(raw.tied, adjusted.tied))
    .keys()
    .sorted()
}

// The numbers of the candidates who are in one list and not the other.
fn in_just_one(one: [Ranked], other: [Ranked]) -> Set<Int> {
  claim every number: Int {
    result.has(number) == (names(one, number) != names(other, number))
  }

  ours = Set.of(one.map(entry => entry.candidate))
  theirs = Set.of(other.map(entry => entry.candidate))
  ours.difference(theirs).union(theirs.difference(ours))
}

// An offer goes to everyone who outranks the first candidate for whom there's no place.
fn offer_count(order: [Ranked], places: Places) -> Int {
  if order.get(places) is some(first_out) { first_out.rank - 1 } else { order.size }
}

// If a place is left, everyone who equals that candidate is tied for it.
fn reserves_start(order: [Ranked], places: Places) -> Int {
  offered = offer_count(order, places)
  if offered < places < order.size {
    order.partition_point(entry => entry.total >= order[places].total)
  } else {
    offered
  }
}

fn ranked(rows: [CandidateResult], basis: Basis) -> List<Ranked> {
  claim is_the_order(result, rows, basis)
  claim is_counted(result, rows, basis)

  order = best_first(rows, basis)
  prove every one in order {
    every i in 0..order.size {
      (order[i].total > one.total) == (i < count_above(rows, basis, one.total))
        and (order[i].total >= one.total) == (i < count_at_or_above(rows, basis, one.total))
    }
  } by {
    higher_come_first(order, one.total)
  }

  order.map(one => Ranked {
    candidate: one.candidate,
    total: one.total,
    rank: order.partition_point(other => other.total > one.total) + 1,
  })
}

data Contender { candidate: Int, total: Points }

fn best_first(rows: [CandidateResult], basis: Basis) -> List<Contender> {
  claim every total: Points {
    result.count(one => one.total > total) == count_above(rows, basis, total)
      and result.count(one => one.total >= total) == count_at_or_above(rows, basis, total)
  }

  // This goes by the outcome, since a total can reach the cutoff despite a mandatory failure.
  passing = rows.filter(row => row.outcome_on(basis) == :meets_cutoff)
  contenders = passing.map(row => Contender {
    candidate: row.candidate,
    total: row.total_on(basis) else panic("whoever meets the cutoff has a total"),
  })

  contenders.sorted_by(one => (-one.total.units, one.candidate))
}
