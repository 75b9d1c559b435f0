// A slow, plain version of the chair's reports, written from SPEC.md, NOTES.md and README.md. It
// keeps one flat list of marks, and shares only types with the code that it checks.
import ./agreement { Agreement, Gap }
import ./drift { Drift, Trend }
import ./fraction { Fraction }
import ./offers { Offers, Places, Ranked }
import ./results { Breakdown, CandidateResult, MarkDetail, Results, StationDetail }
import ./scoring { Basis, Percent, Points, Score, Signoff, Station }
import ./sheet { Mark, Sheet }
import ./state { Status }
import ./strictness { ShownStrictness }
import ./totals { Outcome }
import ./unlinked { GroupAtStation, UnlinkedStation }

pub data Posted { assessor: Text, candidate: Int, station: Size, score: Score, marked_at: Moment }

// A correction of `mark`, which is as it was when that was asked for.
pub data Asked { id: Text, mark: Posted, new_score: Score?, status: Status = :pending }

pub data Model {
  stations: List<Station>,
  cutoff: Points,
  assessors: List<Text> = [],  // by name, including those who were removed
  candidates: List<Int> = [],
  marks: List<Posted> = [],  // as corrected
  corrections: List<Asked> = [],
  signoff: Signoff? = none,
}

pub fn Model.marks_at(self, candidate: Int, station: Size) -> List<Posted> {
  found = @marks.filter(mark => mark.candidate == candidate and mark.station == station)
  found.sorted_by(mark => mark.assessor[..])
}

// The marks for the same candidate at the same station, including this one.
fn Model.beside(self, mark: Posted) -> List<Posted> { @marks_at(mark.candidate, mark.station) }

pub fn Model.marks_by(self, assessor: Str) -> List<Posted> {
  @marks.filter(mark => mark.assessor == assessor)
}

pub fn Model.shared_marks_by(self, assessor: Str) -> List<Posted> {
  @marks_by(assessor).filter(mark => @beside(mark).size > 1)
}

fn Model.percent(self, mark: Posted) -> F64 {
  F64(mark.score) / F64(@stations[mark.station].max_mark) * 100.0
}

fn mean(values: [F64]) -> F64 { values.sum() / F64(values.size) }

// ## Strictness

// Everyone whom a chain of shared candidates joins to this assessor.
pub fn Model.chain_of(self, assessor: Str) -> Set<Text> {
  var reached = Set.of([Text(assessor)])
  for _ in @assessors {
    for mark in @marks {
      if @beside(mark).any(other => reached.has(other.assessor)) { reached.add(mark.assessor) }
    }
  }

  reached
}

// Strictnesses, in percent. An assessor who has no entry isn't adjusted.
pub type ByName = Map<Text, Fraction>

fn Model.exact_percent(self, mark: Posted) -> Fraction {
  Fraction(100 * mark.score.units, @stations[mark.station].max_mark.units)
}

// The least-squares fit, with no rounding. There's an equation for each assessor who shares anyone.
// The first of a chain keeps its mean mark still, and the others each mark neither high nor low.
pub fn Model.best_fit(self) -> ByName {
  names = @assessors.filter(name => not @shared_marks_by(name).is_empty())
  found = fraction.solve(names.map(name => {
    chain = @chain_of(name)
    if names.first_where(other => chain.has(other)) != name { return @level_equation(name, names) }
    names.map(other => Fraction(if chain.has(other) { @marks_by(other).size } else { 0 }))
      + [Fraction(0)]
  }))

  Map.of_pairs(List.filled_by(names.size, i => (names[i], found[i])))
}

// Says that this assessor's adjusted marks add up to the same as the means that they're part of.
fn Model.level_equation(self, assessor: Str, names: [Text]) -> List<Fraction> {
  var row = List.filled(names.size + 1, Fraction(0))
  for mark in @shared_marks_by(assessor) {
    beside = @beside(mark)
    share = Fraction(1, beside.size)
    for other in beside {
      for i, name in names {
        if name == assessor { row[i] = row[i].plus(share) }
        if name == other.assessor { row[i] = row[i].minus(share) }
      }

      gap = @exact_percent(other).minus(@exact_percent(mark))
      row[names.size] = row[names.size].plus(gap.times(share))
    }
  }

  row
}

pub fn shown(exact: Fraction) -> ShownStrictness {
  ShownStrictness.units(exact.times(Fraction(10_000)).to_int(:half_even))
}

// Expects the least-squares fit, which is the only one under which nobody marks high or low and no
// chain's mean mark moves. Rounding to four places can put each mark out by 0.0001 at most.
pub fn Model.expect_best_fit(self, reported: Map<Text, ShownStrictness>) {
  found = Map.of_pairs(reported.map((name, value) => (name, Fraction(value.units, 10_000))))
  for assessor in @assessors {
    shared = @shared_marks_by(assessor)
    expect found.has(assessor) == not shared.is_empty()
    if shared.is_empty() { continue }

    leans = shared.map(mark => {
      @adjusted(mark, found) - mean(@beside(mark).map(other => @adjusted(other, found)))
    })

    expect mean(leans).abs() <= 0.0001

    chain = @chain_of(assessor)
    in_chain = @marks.filter(mark => chain.has(mark.assessor))
    expect mean(in_chain.map(mark => added_to(mark, found).to_float())).abs() <= 0.0001
  }
}

fn added_to(mark: Posted, by_name: ByName) -> Fraction {
  by_name.get(mark.assessor) else Fraction(0)
}

fn Model.adjusted(self, mark: Posted, by_name: ByName) -> F64 {
  @percent(mark) + added_to(mark, by_name).to_float()
}

// ## Unlinked stations

fn Model.is_unlinked(self, station: Size) -> Bool {
  here = @marks.filter(mark => mark.station == station)
  chain = @chain_of((here.first() else return false).assessor)
  here.any(mark => not chain.has(mark.assessor))
}

// `listed` has the assessors in the order that the strictness report gives them.
fn Model.groups_at(self, station: Size, listed: [Text]) -> List<GroupAtStation> {
  var left = @marks.filter(mark => mark.station == station), found = List<GroupAtStation>()
  while left.min_by(mark => mark.candidate) is some(lowest) {
    chain = @chain_of(lowest.assessor)
    theirs = left.filter(mark => chain.has(mark.assessor))
    found.push(GroupAtStation {
      assessors: listed.filter(name => theirs.any(mark => mark.assessor == name)),
      candidates: Set.of(theirs.map(mark => mark.candidate)).keys().sorted(),
    })

    left.retain(mark => not chain.has(mark.assessor))
  }

  found
}

fn Model.unlinked_stations(self, listed: [Text]) -> List<UnlinkedStation> {
  var found = List<UnlinkedStation>()
  for position, station in @stations {
    if not @is_unlinked(position) { continue }
    found.push(UnlinkedStation { station: station.name, groups: @groups_at(position, listed) })
  }

  found
}

// ## Results

fn exact_mean(values: [Fraction]) -> Fraction {
  var sum = Fraction(0)
  for value in values { sum = sum.plus(value) }
  sum.over(Fraction(values.size))
}

fn draw_of(marks: [Posted], by_name: ByName) -> Fraction {
  exact_mean(marks.map(mark => added_to(mark, by_name)))
}

// It's none if there's no mark, or no strictness for its assessor.
fn Model.mean_draw(self, candidate: Int, station: Size, by_name: ByName) -> Fraction? {
  assessor = (try @marks_at(candidate, station).first()).assessor
  if not by_name.has(assessor) { return none }
  if @signoff is some(signed) and signed.is_legacy { return Fraction(0) }

  chain = @chain_of(assessor)
  given = @candidates.map(number => @marks_at(number, station))
  theirs = given.filter(marks => marks.any(mark => chain.has(mark.assessor)))
  exact_mean(theirs.map(marks => draw_of(marks, by_name)))
}

// In percent, and not yet held within the scale. There has to be a mark.
fn Model.exact_score(self, candidate: Int, station: Size, by_name: ByName) -> Fraction {
  marks = @marks_at(candidate, station)
  exact_mean(marks.map(mark => @exact_percent(mark)))
    .plus(draw_of(marks, by_name))
    .minus(@mean_draw(candidate, station, by_name) else Fraction(0))
}

// A score is worked out exactly, and is then rounded up to eight places.
const parts_per_hundredth = 1_000_000

fn Model.score_in_parts(self, candidate: Int, station: Size, by_name: ByName) -> Int? {
  if @marks_at(candidate, station).is_empty() { return none }

  top = @stations[station].max_mark.units * parts_per_hundredth
  percent = @exact_score(candidate, station, by_name)
  min(max(percent.times(Fraction(top, 100)).to_int(:ceiling), 0), top)
}

fn to_points(parts: Int) -> Points {
  is_half_or_more = parts % parts_per_hundredth * 2 >= parts_per_hundredth
  Points.units(parts / parts_per_hundredth + if is_half_or_more { 1 } else { 0 })
}

fn Model.total(self, candidate: Int, by_name: ByName) -> Points? {
  var sum = 0
  for station in 0..@stations.size { sum += try @score_in_parts(candidate, station, by_name) }
  to_points(sum)
}

fn Model.outcome(self, total: Points?, failed_stations: [Text]) -> Outcome {
  if not failed_stations.is_empty() { return :failed_mandatory }
  points = total else return :incomplete
  if points < @cutoff { :below_cutoff } else { :meets_cutoff }
}

// Some of the marks pass, but not all.
fn is_split(station: Station, marks: [Posted]) -> Bool {
  needed = station.pass_mark else return false
  0 < marks.count(mark => mark.score >= needed) < marks.size
}

// This compares the exact score, which is held within the scale, so it's never below 0.
fn Model.is_below_pass_mark(self, candidate: Int, position: Size, by_name: ByName) -> Bool {
  station = @stations[position]
  needed = Fraction(100 * (station.pass_mark else return false).units, station.max_mark.units)
  if needed == Fraction(0) or @marks_at(candidate, position).is_empty() { return false }
  @exact_score(candidate, position, by_name).minus(needed).top.negative
}

fn Model.draw_dependent_stations(self, candidate: Int, by_name: ByName) -> List<Text> {
  var names = List<Text>()
  for position, station in @stations {
    is_below = @is_below_pass_mark(candidate, position, Map())
    if is_below != @is_below_pass_mark(candidate, position, by_name) { names.push(station.name) }
  }

  names
}

fn Model.stations_with(self, candidate: Int, status: Status) -> List<Text> {
  theirs =
    @corrections.filter(asked => asked.mark.candidate == candidate and asked.status == status)
  positions = Set.of(theirs.map(asked => asked.mark.station)).keys().sorted()
  positions.map(position => @stations[position].name)
}

fn Model.result_of(self, candidate: Int, by_name: ByName) -> CandidateResult {
  var missing_stations = List<Text>(), failed_stations = List<Text>()
  var unchecked_stations = List<Text>(), split_stations = List<Text>()
  for position, station in @stations {
    marks = @marks_at(candidate, position)
    if marks.any(mark => @shared_marks_by(mark.assessor).is_empty() or @is_unlinked(position)) {
      unchecked_stations.push(station.name)
    }

    if is_split(station, marks) { split_stations.push(station.name) }

    match @score_in_parts(candidate, position, Map()) {
      none => missing_stations.push(station.name)
      some(parts) => if station.pass_mark is some(needed) {
        if parts < needed.units * parts_per_hundredth { failed_stations.push(station.name) }
      }
    }
  }

  (raw_total, adjusted_total) = (@total(candidate, Map()), @total(candidate, by_name))
  raw_outcome = @outcome(raw_total, failed_stations)
  adjusted_outcome = @outcome(adjusted_total, failed_stations)
  CandidateResult {
    candidate,
    raw_total,
    adjusted_total,
    adjustment: if (raw_total, adjusted_total) is (some(was), some(now)) {
      now - was
    } else {
      none
    },
    raw_outcome,
    adjusted_outcome,
    depends_on_adjustment: raw_outcome != adjusted_outcome,
    missing_stations,
    failed_stations,
    unchecked_stations,
    split_stations,
    draw_dependent_stations: @draw_dependent_stations(candidate, by_name),
    pending_stations: @stations_with(candidate, :pending),
    corrected_stations: @stations_with(candidate, :approved),
  }
}

pub fn Model.results(self, by_name: ByName, listed: [Text]) -> Results {
  candidates = @candidates.sorted().map(number => @result_of(number, by_name))
  moved = candidates.filter(row => row.raw_outcome != row.adjusted_outcome)
  Results {
    cutoff: @cutoff,
    signoff: @signoff,
    depends_on_adjustment: moved.map(row => row.candidate),
    unlinked_stations: @unlinked_stations(listed),
    candidates,
  }
}

// Those whom the chair may sign off, in rising order.
pub fn Model.passing(self, basis: Basis) -> List<Int> {
  by_name = if basis == :adjusted { @best_fit() } else { ByName() }
  @candidates.sorted()
    .filter(number => @result_of(number, by_name).adjusted_outcome == :meets_cutoff)
}

pub fn Model.breakdown(self, candidate: Int, by_name: ByName) -> Breakdown {
  stations = List.filled_by(@stations.size, position => StationDetail {
    station: @stations[position].name,
    raw_score: @score_in_parts(candidate, position, Map()).map(parts => to_points(parts)),
    adjusted_score: @score_in_parts(candidate, position, by_name).map(parts => to_points(parts)),
    mean_draw: @mean_draw(candidate, position, by_name).map(exact => shown(exact)),
    marks: @marks_at(candidate, position).map(mark => MarkDetail {
      assessor: mark.assessor,
      score: mark.score,
      strictness: by_name.get(mark.assessor).map(exact => shown(exact)),
    }),
  })

  Breakdown { summary: @result_of(candidate, by_name), stations }
}

// ## Offers

// Those whose total reaches the cutoff, and who have failed no station, best first.
fn Model.order(self, rows: [CandidateResult], basis: Basis) -> List<Ranked> {
  var left = List<(Int, Points)>(), order = List<Ranked>()
  for row in rows.sorted_by(row => row.candidate) {
    total = (if basis == :raw { row.raw_total } else { row.adjusted_total }) else continue
    if total >= @cutoff and row.failed_stations.is_empty() { left.push((row.candidate, total)) }
  }

  while left.find_where(one => left.all(other => other.1 <= one.1)) is some(best) {
    (candidate, total) = left.remove(best)
    order.push(Ranked { candidate, total, rank: 1 + order.count(other => other.total > total) })
  }

  order
}

// They have a place even if they lose every tie.
fn is_sure(entry: Ranked, order: [Ranked], places: Places) -> Bool {
  order.count(other => other.total >= entry.total) <= places
}

fn is_tied(entry: Ranked, order: [Ranked], places: Places) -> Bool {
  entry.rank <= places and not is_sure(entry, order, places)
}

// `rows` are the model's own results.
pub fn Model.offers(self, rows: [CandidateResult], places: Places, basis: Basis) -> Offers {
  order = @order(rows, basis)
  sure = order.filter(entry => is_sure(entry, order, places))
  both = [@order(rows, :raw), @order(rows, :adjusted)]
  with_offers = both.map(one => one.filter(entry => is_sure(entry, one, places)))
  with_ties = both.map(one => one.filter(entry => is_tied(entry, one, places)))
  Offers {
    places,
    basis,
    offers: sure,
    tied: order.filter(entry => is_tied(entry, order, places)),
    reserves: order.filter(entry => entry.rank > places),
    places_left: places - sure.size,
    depends_on_adjustment: @candidates.sorted().filter(number => {
      [with_offers, with_ties].any(
        lists => lists.count(one => one.any(entry => entry.candidate == number)) == 1
      )
    }),
  }
}

// ## Agreement

// A report's percentages are the exact ones, rounded to two places either way at a tie.
fn is_close(shown: Percent?, exact: F64?) -> Bool {
  match (shown, exact) {
    (some(rounded), some(value)) => (F64(rounded) - value).abs() <= 0.005_001
    else => shown is none and exact is none
  }
}

// Each candidate counts once, however many pairs of assessors marked them.
fn Model.mean_gap(self, shared: [List<Posted>], by_name: ByName) -> F64? {
  if shared.is_empty() { return none }
  mean(shared.map(marks => mean(marks.flat_map(one => {
    others = marks.filter(other => other.assessor != one.assessor)
    others.map(other => (@adjusted(one, by_name) - @adjusted(other, by_name)).abs())
  }))))
}

// A tie goes to the candidate who comes first.
fn widest_gap(shared: [List<Posted>]) -> Gap? {
  var widest: Gap? = none
  for marks in shared {
    for one in marks {
      for other in marks {
        points = one.score - other.score
        if widest is some(gap) and gap.points >= points { continue }
        widest = Gap { candidate: one.candidate, points }
      }
    }
  }

  widest
}

pub fn Model.expect_agreement(self, found: Agreement, by_name: ByName) {
  expect found.stations.map(row => row.station) == @stations.map(station => station.name)
  for position, row in found.stations {
    given = @candidates.sorted().map(number => @marks_at(number, position))
    shared = given.filter(marks => marks.size > 1)
    expect row.marked_candidates == given.count(marks => marks.size > 0)
    expect row.shared_candidates == shared.size
    expect is_close(row.mean_gap, @mean_gap(shared, Map()))
    expect is_close(row.mean_adjusted_gap, @mean_gap(shared, by_name))
    expect row.widest_gap == widest_gap(shared)

    split = shared.filter(marks => is_split(@stations[position], marks))
    expect row.split_on_pass_mark == split.map(marks => marks[0].candidate)
  }
}

// ## Drift

// `offset_at` says how far the local time is ahead of UTC at a given moment.
pub fn Model.expect_drift(self, found: Drift, by_name: ByName, offset_at: fn(Moment) -> Duration) {
  times = @marks.map(mark => time_of_day(mark, offset_at))
  dates =
    Set.of(@marks.map(mark => (mark.marked_at + offset_at(mark.marked_at)).ms().floor_div(day_ms)))
  start = if dates.size == 1 { times.min() else 0 } else { start_of_day(times) }
  expect found.assessor_strictness.map(trend => trend.name) == @assessors.sorted()
  for trend in found.assessor_strictness {
    expect_trend(trend, @shared_marks_by(trend.name), offset_at, start, mark => {
      colleagues = @beside(mark).filter(other => other.assessor != mark.assessor)
      mean(colleagues.map(other => @adjusted(other, by_name))) - @percent(mark)
    })
  }

  expect found.station_marks.map(trend => trend.name) == @stations.map(station => station.name)
  for position, trend in found.station_marks {
    marks = @marks.filter(mark => mark.station == position)
    expect_trend(trend, marks, offset_at, start, mark => @adjusted(mark, by_name))
  }
}

const day_ms = 86_400_000

fn time_of_day(mark: Posted, offset_at: fn(Moment) -> Duration) -> Int {
  (mark.marked_at + offset_at(mark.marked_at)).ms().floor_mod(day_ms)
}

// The start that makes the working day shortest, or the earliest of several.
fn start_of_day(times: [Int]) -> Int {
  times.min_by(start => {
    (times.map(time => (time - start).floor_mod(day_ms)).max() else 0, start)
  }) else 0
}

fn expect_trend(
  found: Trend,
  marks: [Posted],
  offset_at: fn(Moment) -> Duration,
  start: Int,
  value_of: fn(Posted) -> F64,
) {
  points = marks.map(mark => {
    time = time_of_day(mark, offset_at)
    (F64(if time < start { time + day_ms } else { time }) / 3_600_000.0, value_of(mark))
  })

  var hours = List<Int>()
  first_hour = start / 3_600_000
  for hour in first_hour..first_hour + 24 {
    in_hour = marks.filter(mark => time_of_day(mark, offset_at) / 3_600_000 == hour % 24)
    values = in_hour.map(mark => value_of(mark))
    if values.is_empty() { continue }
    row = found.hours[hours.size]
    expect row.marks == values.size and is_close(row.mean, mean(values))
    hours.push(hour % 24)
  }

  expect found.hours.map(row => row.hour) == hours
  expect is_close(found.change_per_hour, slope(points))
}

// The best line's slope is the mean of the slopes between all pairs of points, each weighted by the
// square of the time between them.
fn slope(points: [(F64, F64)]) -> F64? {
  var rise = 0.0, weight = 0.0, spans_an_hour = false
  for (time, value) in points {
    for (other_time, other_value) in points {
      gap = other_time - time
      rise += gap * (other_value - value)
      weight += gap * gap

      // Times are whole milliseconds, and this allows for the rounding of floats.
      if gap > 1.0 - 1e-9 { spans_an_hour = true }
    }
  }

  if points.size >= 3 and spans_an_hour { rise / weight } else { none }
}

// ## For tests without a server

pub fn of_sheet(sheet: Sheet) -> Model {
  var marks = List<Posted>()
  for candidate in sheet.candidates {
    for station, given in candidate.marks {
      for Mark { assessor, score, marked_at } in given {
        name = sheet.assessor_names[assessor]
        marks.push(Posted {
          assessor: name,
          candidate: candidate.number,
          station,
          score,
          marked_at,
        })
      }
    }
  }

  Model {
    stations: sheet.stations,
    cutoff: sheet.cutoff,
    assessors: sheet.assessor_names,
    candidates: sheet.candidates.map(candidate => candidate.number),
    marks,
    signoff: sheet.signoff,
  }
}
