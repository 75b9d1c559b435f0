// These tests run the real server on a simulated network, disk and clock.
import json { Json }
import random
import tasks
import server/access_test { Customer }
import server/request_search
import server/scenarios { Reply, TestClient, anonymous, wait }
import ./agreement { Agreement }
import ./drift { Drift }
import ./model { Asked, ByName, Model, Posted }
import ./offers { Offers }
import ./results { Breakdown, Results }
import ./samples
import ./scoring { Basis, Points, Score, Signoff, Station }
import ./state { Status }
import ./strictness { ShownStrictness }
import ./scenes/intake {
  Intake, crash_and_restart, interview_alone, new_panel, refusal_in, set_up_intake,
  set_up_marked_intake, sign_up, small_and_large, usual_stations,
}

pub fn with_server(scenario: fn()) { scenarios.run(main, scenario) }

// ## Signing off

test "the chair signs off just those who meet the cutoff, once nothing is pending" with scenarios {
  with_server(() => {
    intake = set_up_marked_intake()
    cat = intake.new_assessor("cat")
    expect refusal_in(intake.sign_off("adjusted", "[1,3]")) == "409 results_changed"
    intake.mark(cat, 4, "interview", "15")
    for passed in ["[1,2]", "[]", "[1,2,4,5]", "[1,2,4,99]"] {
      expect refusal_in(intake.sign_off("adjusted", passed)) == "409 results_changed"
    }

    id = intake.ask(cat, 4, "interview", "5")
    for passed in ["[1,2,4]", "[]"] {
      expect refusal_in(intake.sign_off("adjusted", passed)) == "409 correction_pending"
    }

    intake.decide(id, "declined")
    expect intake.sent_by(intake.ann).sign_off("adjusted", "[1,2,4]").status() == 403
    expect intake.sign_off("either", "[1,2,4]").status() == 400
    expect intake.chair.post("{intake.path}/signoff", `{"basis":"raw"}`).status() == 400
    expect intake.result("signoff") == "null"

    signed = intake.sign_off("adjusted", "[4,2,1,2]")
    expect signed.status() == 201 and signed.text_at("signed_at").starts_with("2027-03-01T09:0")
    expect signed.body
      == `{"basis":"adjusted","passed":[1,2,4],"signed_at":` + "{signed.json_at("signed_at")}}"
    expect intake.result("signoff") == signed.body
    expect intake.result("candidates.4.adjusted_outcome") == `"incomplete"`
  })
}

test "a sign-off can be repeated, but not changed" with scenarios {
  with_server(() => {
    intake = set_up_marked_intake()
    signed = intake.sign_off("raw", "[1,3]")
    expect signed.status() == 201
    wait(1m)
    again = intake.sign_off("raw", "[3,3,1]")
    expect again.status() == 200 and again.body == signed.body
    for (basis, passed) in [("adjusted", "[1,3]"), ("adjusted", "[1,2]"), ("raw", "[1]")] {
      expect refusal_in(intake.sign_off(basis, passed)) == "409 signed_off"
    }
  })
}

test "a high total isn't signed off over a mandatory failure, and nobody has to pass"
    with scenarios {
  with_server(() => {
    intake = set_up_intake()
    intake.mark(intake.ann, 1, "interview", "20")
    intake.mark(intake.ann, 1, "ladder", "4.99")
    expect refusal_in(intake.sign_off("raw", "[1]")) == "409 results_changed"
    expect intake.sign_off("raw", "[]").json_at("passed") == "[]"
  })
}

test "a signed-off panel refuses every change but a removal, and outlasts a crash" with scenarios {
  with_server(() => {
    intake = set_up_marked_intake()
    Intake { chair, ann, bob, .. } = copy intake
    cat = intake.new_assessor("cat")
    intake.mark(cat, 4, "interview", "15")
    id = intake.ask(cat, 4, "interview", "5")
    intake.decide(id, "declined")
    signed = intake.sign_off("adjusted", "[4,2,1,2]")
    expect signed.status() == 201
    (results, record) = (intake.report("results").body, intake.record_for(chair).body)

    wait(1m)
    for reply in [
      intake.post_mark(ann, 5, "interview", "12"),
      intake.post_correction(ann, 2, "interview", "12"),
      intake.post_candidates([5, 6]),
      intake.put_cutoff("11"),
      intake.post_seat(sign_up("dan").name),
      intake.sign_off("raw", "[1,3,4]"),
    ] {
      expect refusal_in(reply) == "409 signed_off"
    }

    // Repeats that change nothing, and other refusals, are as before.
    expect intake.post_mark(ann, 2, "interview", "11").status() == 200
    expect intake.put_cutoff("12").status() == 200
    intake.enter([5])
    again = intake.sign_off("adjusted", "[1,2,4]")
    expect again.status() == 200 and again.body == signed.body
    intake.decide(id, "declined")
    expect refusal_in(intake.put_decision(id, "approved")) == "409 already_decided"
    expect refusal_in(intake.post_mark(ann, 2, "interview", "12")) == "409 mark_is_final"
    expect refusal_in(intake.post_correction(ann, 2, "interview", "11")) == "422 same_score"
    expect refusal_in(intake.post_seat("chief")) == "409 is_chair"

    intake.remove(bob)
    expect refusal_in(intake.post_seat("bob")) == "409 signed_off"
    crash_and_restart()
    expect intake.report("results").body == results and intake.record_for(chair).body == record
    expect refusal_in(intake.post_mark(ann, 5, "interview", "12")) == "409 signed_off"

    other = set_up_intake(prefix: "rival_")
    other.seat(ann)
    other.mark(ann, 1, "ladder", "6")
  })
}

test "a write that's over a quota is refused just as it was before sign-off" with scenarios {
  with_server(() => {
    intake = set_up_intake()
    too_many = List.filled_by(5_001, i => i + 1)
    earlier = intake.post_candidates(too_many)
    expect earlier.status() == 409 and intake.sign_off("raw", "[]").status() == 201
    expect intake.post_candidates(too_many).body == earlier.body
  })
}

// Each of these writes spoils the chair's list, so just one of the two can succeed.
test "a write that races the sign-off either stops it or is refused" with scenarios {
  racer = each(0..3)
  with_server(() => {
    intake = set_up_marked_intake()
    replies = simulate(only: [], () => tasks.map_index(2, i => match (i, racer) {
      (0, _) => intake.sign_off("raw", "[1,3]")
      (_, 0) => intake.post_mark(intake.ann, 4, "interview", "15")
      (_, 1) => intake.put_cutoff("11")
      else => intake.post_correction(intake.ann, 2, "interview", "15")
    }))

    if replies[0].status() == 201 {
      expect refusal_in(replies[1]) == "409 signed_off"
      expect intake.result("signoff") == replies[0].body
      intake.expect_rows("raw_total", ["16.00", "11.00", "13.00", "null", "null"])
      intake.expect_rows("pending_stations", ["[]", "[]", "[]", "[]", "[]"])
      expect intake.result("cutoff") == "12.00"
    } else {
      expect refusal_in(replies[0])
        == if racer == 2 { "409 correction_pending" } else { "409 results_changed" }
      expect replies[1].status() == [201, 200, 201][racer] and intake.result("signoff") == "null"
    }
  })
}

test "whatever fails, an acknowledged sign-off is kept, and names those who meet the cutoff"
    with scenarios {
  with_server(() => {
    intake = set_up_marked_intake()
    replies = simulate(() => tasks.map_index(2, i => match i {
      0 => intake.sign_off("raw", "[1,3]")
      else => intake.post_mark(intake.ann, 4, "interview", "15")
    }))

    (record, late_total) = (intake.result("signoff"), intake.result("candidates.3.raw_total"))
    expect record == "null" or late_total == "null"
    if replies[0].end is :status(201) { expect record == replies[0].body }
    if replies[1].end is :status(201) { expect late_total == "15.00" }
  })
}

// ## Offers

test "places go to the best, and a tie for the last is left to the chair" with scenarios {
  with_server(() => {
    basis = each("raw", "adjusted")
    intake = set_up_intake(interview_alone, cutoff: "12", candidates: 7)
    _ = intake.new_assessor("cat")
    for i, score in ["15", "18", "15", "12", "11.99", "13"] {
      intake.mark(intake.ann, i + 1, "interview", score)
    }

    (best, pair) = ("2 (18.00, #1)", "1 (15.00, #2) 3 (15.00, #2)")
    rest = "6 (13.00, #4) 4 (12.00, #5)"
    expect intake.filled(3, basis) == "offers {best} {pair}; tied none; reserves {rest}; 0 left"
    expect intake.filled(2, basis) == "offers {best}; tied {pair}; reserves {rest}; 1 left"
    expect intake.filled(1, basis) == "offers {best}; tied none; reserves {pair} {rest}; 0 left"
    expect intake.filled(10, basis)
      == "offers {best} {pair} {rest}; tied none; reserves none; 5 left"
    for places in [1, 2, 3, 10] { expect intake.dependent_offers(places) == "[]" }

    expect intake.put_cutoff("0").status() == 200
    expect intake.filled(10, basis)
      == "offers {best} {pair} {rest} 5 (11.99, #6); tied none; reserves none; 4 left"
    expect intake.put_cutoff("19").status() == 200
    expect intake.filled(10, basis) == "offers none; tied none; reserves none; 10 left"
    expect intake.dependent_offers(10) == "[]"
  })
}

test "an offer can depend on the adjustment, though no outcome does" with scenarios {
  with_server(() => {
    intake = set_up_marked_intake(cutoff: "10", candidates: 3)
    _ = intake.new_assessor("cat")
    expect intake.get_offers(2, "raw").body
      == `{"places":2,"basis":"raw","offers":[{"candidate":1,"total":16.00,"rank":1},`
        + `{"candidate":3,"total":13.00,"rank":2}],"tied":[],`
        + `"reserves":[{"candidate":2,"total":11.00,"rank":3}],`
        + `"places_left":0,"depends_on_adjustment":[2,3]}`
    expect intake.filled(2, "adjusted")
      == "offers 1 (16.00, #1) 2 (13.00, #2); tied none; reserves 3 (11.00, #3); 0 left"
    expect intake.dependent_offers(2) == "[2,3]" and intake.result("depends_on_adjustment") == "[]"
    for places in [1, 3] { expect intake.dependent_offers(places) == "[]" }
  })
}

test "the chair is told when the adjustment changes who is tied for a place" with scenarios {
  with_server(() => {
    intake = set_up_intake(interview_alone, cutoff: "10", candidates: 5)
    intake.mark_each(intake.ann, "interview", ["10", "15", "15"])
    intake.mark_some(intake.bob, "interview", [(1, "14"), (4, "16"), (5, "16")])
    expect intake.filled(1, "raw").starts_with("offers none; tied 4 (16.00, #1) 5 (16.00, #1);")
    expect intake.filled(1, "adjusted")
      .starts_with("offers none; tied 2 (17.00, #1) 3 (17.00, #1);")
    for places in 1..=3 { expect intake.dependent_offers(places) == "[2,3,4,5]" }
    expect intake.dependent_offers(4) == "[]"
  })
}

// The replies for one to three places, on each basis.
fn Intake.all_offers(self) -> List<Text> {
  List.filled_by(6, i => @get_offers(1 + i / 2, Basis.all[i % 2].name).body)
}

test "the offers follow a correction once it's approved, and outlast the sign-off" with scenarios {
  with_server(() => {
    intake = set_up_marked_intake(cutoff: "10", candidates: 3)
    _ = intake.new_assessor("cat")
    uncorrected = intake.all_offers()
    id = intake.ask(intake.ann, 2, "interview", "14")
    expect intake.all_offers() == uncorrected

    intake.decide(id, "approved")
    expect intake.filled(1, "raw")
      == "offers 1 (16.00, #1); tied none; reserves 2 (14.00, #2) 3 (13.00, #3); 0 left"
    expect intake.filled(1, "adjusted")
      == "offers none; tied 1 (16.00, #1) 2 (16.00, #1); reserves 3 (11.00, #3); 1 left"
    expect intake.dependent_offers(1) == "[1,2]"

    corrected = intake.all_offers()
    expect intake.sign_off("raw", "[1,2,3]").status() == 201
    expect intake.all_offers() == corrected
  })
}

// Candidate 10 is a third of a hundredth ahead of 9, and 11 has had no interview.
fn set_up_close_intake() -> Intake {
  stations = `[{"name":"interview","max_mark":20},{"name":"written","max_mark":10}]`
  intake = set_up_intake(stations, cutoff: "20", candidates: 0)
  intake.enter([9, 10, 11])
  for candidate in 9..=11 { intake.mark(intake.ann, candidate, "written", "8") }
  intake.mark(intake.ann, 10, "interview", "15")
  intake.mark(intake.bob, 10, "interview", "15")
  intake.mark(intake.new_assessor("cat"), 10, "interview", "15.01")
  intake.mark(intake.ann, 9, "interview", "15")
  intake
}

test "totals that are shown as equal are tied" with scenarios {
  with_server(() => {
    intake = set_up_close_intake()
    for basis in ["raw", "adjusted"] {
      expect intake.filled(1, basis)
        == "offers none; tied 9 (23.00, #1) 10 (23.00, #1); reserves none; 1 left"
    }

    expect intake.dependent_offers(1) == "[]"
  })
}

test "only the chair sees the offers, and has to give the places and the basis" with scenarios {
  with_server(() => {
    intake = set_up_close_intake()
    for places in ["0", "5001", "1.5", "two", "", "-1", "1e1", "99999999999999999999"] {
      expect intake.report("offers?places={places}&basis=raw").status() == 400
    }

    for query in [
      "basis=raw", "places=1", "places=1&basis=best", "places=1&basis=", "places=1&basis=RAW",
    ] {
      expect intake.report("offers?{query}").status() == 400
    }

    expect intake.get_offers(5_000, "raw").int_at("places_left") == 4_998
    path = "{intake.path}/offers"
    for (client, status) in [(intake.ann, 403), (sign_up("dan"), 404), (anonymous(), 401)] {
      expect client.get("{path}?places=1&basis=raw").status() == status
      expect client.get(path).status() == if status == 401 { 401 } else { 400 }
    }
  })
}

test "a mandatory failure or a missing mark takes no place, however high the other marks"
    with scenarios {
  with_server(() => {
    intake = set_up_intake()
    for i, (interview, ladder) in [("20", "4.99"), ("15", "5"), ("14", "5")] {
      intake.mark(intake.ann, i + 1, "interview", interview)
      intake.mark(intake.ann, i + 1, "ladder", ladder)
    }

    intake.mark(intake.ann, 4, "interview", "20")
    expect intake.result("candidates.0.raw_total") == "24.99"
    for basis in ["raw", "adjusted"] {
      expect intake.filled(1, basis)
        == "offers 2 (20.00, #1); tied none; reserves 3 (19.00, #2); 0 left"
      expect intake.filled(4, basis)
        == "offers 2 (20.00, #1) 3 (19.00, #2); tied none; reserves none; 2 left"
    }
  })
}

// ## The draw

// Expects the mean draw at one station for each candidate in turn, from number 1.
fn Intake.expect_mean_draws(self, station: Int, expected: [Str]) {
  for i, value in expected {
    expect @report("results/{i + 1}").json_at("stations.{station}.mean_draw") == value
  }
}

test "candidates who all drew the same two teams keep their totals and their places"
    with scenarios {
  with_server(() => {
    intake = set_up_intake(small_and_large, cutoff: "70", candidates: 2)
    intake.mark_each(intake.ann, "interview", ["10", "14"])
    intake.mark_each(intake.bob, "interview", ["12", "16"])
    intake.mark_each(intake.bob, "ladder", ["55", "70"])
    intake.mark_each(intake.new_assessor("cat"), "ladder", ["65", "80"])
    intake.expect_totals(["71.00", "90.00"])
    expect intake.result("depends_on_adjustment") == "[]"
    intake.expect_mean_draws(0, ["5.0000", "5.0000"])
    intake.expect_mean_draws(1, ["-5.0000", "-5.0000"])
    expect intake.filled(2, "adjusted")
      == "offers 2 (90.00, #1) 1 (71.00, #2); tied none; reserves none; 0 left"

    report = intake.report("strictness")
    for i, expected in ["10.0000", "0.0000", "-10.0000"] {
      expect report.json_at("groups.0.assessors.{i}.strictness") == expected
    }

    rows = intake.result("candidates")
    expect intake.sign_off("adjusted", "[1,2]").status() == 201
    expect intake.result("candidates") == rows
    crash_and_restart()
    expect intake.result("candidates") == rows
  })
}

test "an assessor who helps with everyone at one station moves no total" with scenarios {
  with_server(() => {
    intake = set_up_intake(small_and_large, cutoff: "65", candidates: 2)
    intake.mark_each(intake.ann, "interview", ["10", "10"])
    intake.mark_each(intake.bob, "interview", ["14", "14"])
    intake.mark_each(intake.bob, "ladder", ["55", "70"])
    intake.expect_totals(["67.00", "82.00"])
  })
}

test "the top of the scale doesn't break a tie between two who had the same draw" with scenarios {
  with_server(() => {
    intake = set_up_intake(small_and_large.replace("100", "20"), cutoff: "30", candidates: 2)
    intake.mark_each(intake.ann, "interview", ["18", "13"])
    intake.mark_each(intake.bob, "interview", ["20", "15"])
    intake.mark_each(intake.bob, "ladder", ["9", "14"])
    intake.mark_each(intake.new_assessor("cat"), "ladder", ["13", "18"])
    intake.expect_totals(["30.00", "30.00"])
    for basis in ["raw", "adjusted"] {
      expect intake.filled(1, basis)
        == "offers none; tied 1 (30.00, #1) 2 (30.00, #1); reserves none; 1 left"
    }
  })
}

test "a mean draw counts each candidate once, and only those whom the same group marked"
    with scenarios {
  with_server(() => {
    intake = set_up_marked_intake()
    intake.mark(intake.ann, 4, "interview", "15")
    first_four = ["15.50", "12.50", "10.50", "16.50"]
    intake.expect_rows("adjusted_total", first_four + ["null"])
    intake.expect_mean_draws(0, ["0.5000", "0.5000", "0.5000", "0.5000", "null"])
    report = intake.report("strictness")
    for i, expected in ["8.0000", "-12.0000"] {
      expect report.json_at("groups.0.assessors.{i}.strictness") == expected
    }

    intake.enter([6, 7, 8])
    dan = intake.new_assessor("dan")
    intake.mark(intake.new_assessor("cat"), 5, "interview", "10")
    intake.mark(dan, 5, "interview", "12")
    intake.mark(dan, 6, "interview", "14")
    intake.mark(intake.new_assessor("eve"), 7, "interview", "13")
    intake.expect_rows("adjusted_total", first_four + ["11.50", "13.50", "13.00", "null"])
    intake.expect_mean_draws(0, [
      "0.5000", "0.5000", "0.5000", "0.5000", "-0.8333", "-0.8333", "null", "null",
    ])
  })
}

// ## Against a plain model

// One panel, and what should be on it.
data Tracked { intake: Intake, model: Model, seated: Set<Text> }

// Takes one random step on both the server and the model, and expects the exact status.
fn Tracked.take_step(edit self, edit rng: random.Rng, assessors: [TestClient]) {
  assessor = assessors[rng.below(assessors.size)]
  candidate = [1, 2, 3, 4, 30][rng.below(5)]
  match rng.below(16) {
    0 | 1 => {
      reply = @intake.post_seat(assessor.name)
      if @is_too_late(reply, is_change: not @seated.has(assessor.name)) { return }
      expect reply.status() == 200
      @model.assessors.push_unique(assessor.name)
      @seated.add(assessor.name)
      if rng.below(3) == 0 {
        @intake.remove(assessor)
        @seated.swap_remove(assessor.name)
      }
    }
    2 => {
      reply = @intake.post_candidates([candidate])
      if @is_too_late(reply, is_change: not @model.candidates.has(candidate)) { return }
      expect reply.status() == 204
      @model.candidates.push_unique(candidate)
    }
    3 => {
      cutoff = Points.units(1_400 + rng.below(800))
      reply = @intake.put_cutoff("{cutoff}")
      if @is_too_late(reply, is_change: cutoff != @model.cutoff) { return }
      expect reply.status() == 200
      @model.cutoff = cutoff
    }
    else => {
      station = rng.below(@model.stations.size)
      @try_mark(assessor, Posted {
        assessor: assessor.name,
        candidate,
        station,
        score: random_score(edit rng, @model.stations[station]),
        marked_at: Clock.now() - 1m * rng.below(3_000),
      })
    }
  }
}

// Expects a change to be refused if the panel is signed off, and returns whether that's so.
fn Tracked.is_too_late(self, reply: Reply, is_change: Bool) -> Bool {
  if not is_change or @model.signoff is none { return false }
  expect refusal_in(reply) == "409 signed_off"
  true
}

// Half of the scores are on an edge: the bottom, the pass mark, the top or just above that.
fn random_score(edit rng: random.Rng, station: Station) -> Score {
  top = station.max_mark.units
  edges = [0, station.pass_mark?.units else top, top, top + 1]
  Points.units(edges.get(rng.below(8)) else rng.below(top))
}

fn Tracked.try_mark(edit self, assessor: TestClient, mark: Posted) {
  given = @model.marks_at(mark.candidate, mark.station)
  is_valid =
    @model.candidates.has(mark.candidate) and mark.score <= @model.stations[mark.station].max_mark
  expected = match given.first_where(other => other.assessor == mark.assessor) {
    _ if not @seated.has(mark.assessor) => 404
    _ if not is_valid => 422
    some(first) => if first.score == mark.score { 200 } else { 409 }
    none => 201
  }

  station = @model.stations[mark.station].name
  reply = @intake.post_mark(assessor, mark.candidate, station, "{mark.score}", "{mark.marked_at}")
  if @is_too_late(reply, is_change: expected == 201) { return }
  expect reply.status() == expected
  if expected == 201 { @model.marks.push(mark) }
}

// Asks about a mark or decides on one. Half of the time, it's one that's been asked about before.
fn Tracked.take_correction_step(edit self, edit rng: random.Rng, assessors: [TestClient]) {
  earlier = if rng.below(2) == 0 { rng.choice(@model.corrections) } else { none }
  if earlier is some(asked) and rng.below(4) > 0 {
    return @try_decision(asked.id, if rng.below(3) == 0 { :declined } else { :approved })
  }

  mark = earlier?.mark else rng.choice(@model.marks) else return
  assessor = assessors.first_where(client => client.name == mark.assessor) else panic("who?")
  score = if rng.below(3) == 0 {
    none
  } else {
    some(random_score(edit rng, @model.stations[mark.station]))
  }

  @try_correction(assessor, mark, score)
}

fn is_same_mark(one: Posted, other: Posted) -> Bool {
  (one.assessor, one.candidate, one.station) == (other.assessor, other.candidate, other.station)
}

fn Tracked.try_correction(edit self, assessor: TestClient, about: Posted, new_score: Score?) {
  station = @model.stations[about.station]
  reply = @intake.post_correction(assessor, about.candidate, station.name, json.encode(new_score))
  if not @seated.has(assessor.name) { return expect_status(reply, 404) }
  if new_score is some(score) and score > station.max_mark { return expect_status(reply, 422) }
  mark = @model.marks.first_where(other => is_same_mark(other, about))
    else return expect_status(reply, 422)
  if new_score == mark.score { return expect_status(reply, 422) }
  for asked in @model.corrections {
    if asked.status == :pending and is_same_mark(asked.mark, mark) {
      return expect_status(reply, if asked.new_score == new_score { 200 } else { 409 })
    }
  }

  if @is_too_late(reply, is_change: true) { return }
  expect reply.status() == 201
  @model.corrections.push(Asked { id: reply.text_at("id"), mark, new_score })
}

fn expect_status(reply: Reply, status: Int) { expect reply.status() == status }

fn Tracked.try_decision(edit self, id: Str, status: Status) {
  reply = @intake.put_decision(id, status.name)
  edit asked = @model.corrections.first_where(other => other.id == id) else panic("no such id")
  expect reply.status()
    == if asked.status == :pending or asked.status == status { 200 } else { 409 }
  if asked.status != :pending { return }

  asked.status = status
  if status == :declined { return }
  Asked { mark, new_score, .. } = copy asked
  @model.marks.retain(other => other != mark)
  if new_score is some(score) { @model.marks.push(Posted { ..mark, score }) }
}

// Decides what's pending, and then signs off those whom the model passes.
fn Tracked.sign_off(edit self, basis: Basis) {
  for asked in @model.corrections.filter(other => other.status == :pending) {
    expect refusal_in(@intake.sign_off(basis.name, "[]")) == "409 correction_pending"
    @try_decision(asked.id, :approved)
  }

  passed = @model.passing(basis)
  for number in @model.candidates {
    wrong = if passed.has(number) {
      passed.filter(other => other != number)
    } else {
      passed + [number]
    }

    expect refusal_in(@intake.sign_off(basis.name, json.encode(wrong))) == "409 results_changed"
  }

  reply = @intake.sign_off(basis.name, json.encode(passed.reversed()))
  expect reply.status() == 201
  @model.signoff = Signoff { basis, passed, signed_at: json.decode<Signoff>(reply.body).signed_at }
}

fn Tracked.check_corrections(self, member: TestClient) {
  (reply, is_chair) = (@intake.record_for(member), member.name == @intake.chair.name)
  if not is_chair and not @seated.has(member.name) { return expect_status(reply, 404) }

  theirs = @model.corrections.filter(asked => is_chair or asked.mark.assessor == member.name)
  expect reply.int_at("corrections.size") == theirs.size
  for i, Asked { id, mark, new_score, status } in theirs {
    at = "corrections.{i}"
    expect ["id", "assessor", "station", "status"]
        .map(field => reply.text_at("{at}.{field}"))
        .join(" ")
      == "{id} {mark.assessor} {@model.stations[mark.station].name} {status.name}"
    expect ["candidate", "old_score", "new_score"]
        .map(field => reply.json_at("{at}.{field}"))
        .join(" ")
      == "{mark.candidate} {mark.score} {json.encode(new_score)}"
  }
}

data OwnMark is Json { candidate: Int, station: Text, score: Score, marked_at: Moment }
data OwnMarks is Json { marks: List<OwnMark> }

fn Tracked.check_own_marks(self, assessor: TestClient) {
  reply = @intake.own_marks(assessor)
  expect reply.status() == if @seated.has(assessor.name) { 200 } else { 404 }
  if reply.status() == 404 { return }

  own = @model.marks_by(assessor.name).sorted_by(mark => (mark.station, mark.candidate))
  expect json.decode<OwnMarks>(reply.body).marks == own.map(mark => {
    Posted { candidate, station, score, marked_at, .. } = mark
    OwnMark { candidate, station: @model.stations[station].name, score, marked_at }
  })
}

data ShownAssessor is Json {
  name: Text,
  marks: Int,
  shared_marks: Int,
  strictness: ShownStrictness?,
}

data ShownGroup is Json { assessors: List<ShownAssessor> }
data ShownGroups is Json { groups: List<ShownGroup> }

// Returns the assessors' names, in the report's order.
fn Tracked.check_strictness(self, exact: ByName) -> List<Text> {
  var by_name = Map<Text, ShownStrictness>(), listed = List<Text>()
  for group in json.decode<ShownGroups>(@intake.report("strictness").body).groups {
    for row in group.assessors {
      expect Set.of(group.assessors.map(other => other.name)) == @model.chain_of(row.name)
      expect row.marks == @model.marks_by(row.name).size
      expect row.shared_marks == @model.shared_marks_by(row.name).size
      expect row.strictness == exact.get(row.name).map(value => model.shown(value))
      if row.strictness is some(known) { by_name[row.name] = known }
      listed.push(row.name)
    }
  }

  expect listed.sorted() == @model.assessors.sorted()
  @model.expect_best_fit(by_name)
  listed
}

fn Tracked.check_reports(self) {
  by_name = @model.best_fit()
  listed = @check_strictness(by_name)
  expected = @model.results(by_name, listed)
  expect json.decode<Results>(@intake.report("results").body) == expected
  for places in 1..=2 {
    for basis in Basis.all {
      expect json.decode<Offers>(@intake.get_offers(places, basis.name).body)
        == @model.offers(expected.candidates, places, basis)
    }
  }

  for number in @model.candidates {
    expect json.decode<Breakdown>(@intake.report("results/{number}").body)
      == @model.breakdown(number, by_name)
  }

  @model.expect_agreement(json.decode<Agreement>(@intake.report("agreement").body), by_name)
  @model.expect_drift(
    json.decode<Drift>(@intake.report("drift?time_zone=Asia/Kolkata").body),
    by_name,
    _ => 330m,
  )
}

// The marks are checked while they're still sparse, when there are several groups and missing
// marks, and again as they fill up. Two panels share the assessors, who join out of name order.
// One is signed off before the last round.
test "every reply agrees with the marks that were posted, as corrected" (seed: u64) with scenarios {
  set_time_limit(120s)
  with_server(() => {
    var rng = random.new(seed)
    chair = sign_up("chief")
    assessors = ["dan", "ann", "eve", "cat", "bob"].map(name => sign_up(name))
    stations: List<Station> = [
      samples.interview,
      samples.ladder,
      Station { name: "hose", max_mark: 7.5, pass_mark: 1 },
    ]
    var panels = List.filled_by(2, _ => {
      path = new_panel(chair, json.encode(stations))
      intake = Intake { path, chair, ann: assessors[1], bob: assessors[4] }
      names = assessors[..4].map(assessor => assessor.name)
      for assessor in assessors[..4] { intake.seat(assessor) }
      intake.enter([30, 4, 2])
      model = Model { stations, cutoff: 18, assessors: names, candidates: [30, 4, 2] }
      Tracked { intake, model, seated: Set.of(names) }
    })

    for round, steps in [12, 16, 32, 16] {
      if round == 3 { panels[0].sign_off(Basis.all[rng.below(2)]) }
      for edit panel in panels {
        for _ in 0..steps {
          panel.take_step(edit rng, assessors)
          if rng.below(2) == 0 { panel.take_correction_step(edit rng, assessors) }
        }
      }

      if rng.below(3) == 0 { crash_and_restart() }

      for panel in panels {
        panel.check_reports()
        for assessor in assessors { panel.check_own_marks(assessor) }
        panel.check_corrections(chair)
        for assessor in assessors { panel.check_corrections(assessor) }
      }
    }
  })
}

// ## Every route

// A customer is one panel and its people. The next two tests find each route by themselves.
fn set_up_customer(name: Str) -> Customer {
  // A leak is known by the customer's name, so the reports and /assignments have to show it.
  stations = usual_stations.replace("interview", "{name}'s interview")
  intake = set_up_intake(stations, prefix: "{name}_")
  deputy = sign_up("{name}_deputy")
  Intake { ..intake, path: new_panel(deputy), chair: deputy }.seat(intake.chair)
  settled = Intake { ..intake, path: new_panel(intake.chair, interview_alone, "0") }
  settled.seat(intake.ann)

  // The offers have no text, so each customer has a candidate's number that's theirs alone.
  numbers: List<Int> = [1, 2, 987_650_000 + name.bytes.sum(byte => Int(byte))]
  settled.enter(numbers)
  for candidate in numbers { settled.mark(intake.ann, candidate, "interview", "12") }
  expect settled.sign_off("adjusted", json.encode(numbers)).status() == 201

  intake.mark(intake.ann, 1, "ladder", "4")
  intake.mark(intake.bob, 1, "ladder", "7")
  _ = intake.report("drift?time_zone=Europe/London")
  expect settled.get_offers(1, "raw").status() == 200
  intake.decide(intake.ask(intake.bob, 1, "ladder", "8"), "approved")
  intake.decide(intake.ask(intake.bob, 1, "ladder", "9"), "declined")
  _ = intake.ask(intake.ann, 1, "ladder", "5")
  bob_seat = intake.seat_path(intake.bob)
  Customer {
    people: [intake.chair, intake.ann],
    refused: [
      (
        intake.ann,
        "/panels/:panel/* except /panels/:panel /panels/:panel/candidates /panels/:panel/marks "
          + "/panels/:panel/corrections",
      ),
      (intake.ann, "POST /panels/:panel/candidates"),
    ],
    leavers: [(intake.bob, intake.chair.new_request("DELETE", bob_seat, ""))],
  }
}

test "each route keeps panels apart" with scenarios {
  set_time_limit(5m)

  // A chair may seat any member, including one who also sits on someone else's panel.
  access_test.run(with_server, set_up_customer, [
    :shared_input("POST /panels/:panel/assessors", "name"),
  ])
}

// This fails if a generated request breaks a rule in state.stet, causes a panic or gets a 500.
test "no sequence of requests breaks a rule" (seed: request_search.Seed) with scenarios {
  request_search.run(with_server, seed, set_up_customer)
}
