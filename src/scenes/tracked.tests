// Takes random steps on the server and on the plain model, and compares every reply.
import json { Json }
import random
import server/scenarios { Reply, TestClient }
import ../agreement { Agreement }
import ../drift { Drift }
import ../main { with_server }
import ../model { Asked, ByName, Model, Posted }
import ../offers { Offers }
import ../results { Breakdown }
import ../samples
import ../scoring { Basis, Points, Score, Signoff, Station }
import ../state { Status }
import ../strictness { ShownStrictness }
import ./intake { Intake, crash_and_restart, new_panel, refusal_in, sign_up }

with scenarios

// One panel, and what should be on it.
data Tracked { intake: Intake, model: Model, seated: Set<Text> }

// Takes one random step on both the server and the model, and expects the exact status.
fn Tracked.take_step(edit self, edit rng: random.Rng, assessors: [TestClient]) {
  assessor = assessors[rng.below(assessors.size)]
  candidate = [1, 2, 3, 4, 30][rng.below(5)]
  match rng.below(16) {
    0 | 1 => {
      reply = @intake.post_seat(assessor.name)
      if @is_too_late(reply, is_change: not @seated.has(assessor.name)) { return }
      expect reply.status() == 200
      @model.assessors.push_unique(assessor.name)
      @seated.add(assessor.name)
      if rng.below(3) == 0 {
        @intake.remove(assessor)
        @seated.swap_remove(assessor.name)
      }
    }
    2 => {
      reply = @intake.post_candidates([candidate])
      if @is_too_late(reply, is_change: not @model.candidates.has(candidate)) { return }
      expect reply.status() == 204
      @model.candidates.push_unique(candidate)
    }
    3 => {
      cutoff = Points.units(1_400 + rng.below(800))
      reply = @intake.put_cutoff("{cutoff}")
      if @is_too_late(reply, is_change: cutoff != @model.cutoff) { return }
      expect reply.status() == 200
      @model.cutoff = cutoff
    }
    else => {
      station = rng.below(@model.stations.size)
      @try_mark(assessor, Posted {
        assessor: assessor.name,
        candidate,
        station,
        score: random_score(edit rng, @model.stations[station]),
        marked_at: Clock.now() - 1m * rng.below(3_000),
      })
    }
  }
}

// Expects a change to be refused if the panel is signed off, and returns whether that's so.
fn Tracked.is_too_late(self, reply: Reply, is_change: Bool) -> Bool {
  if not is_change or @model.signoff is none { return false }
  expect refusal_in(reply) == "409 signed_off"
  true
}

// Half of the scores are on an edge: the bottom, the pass mark, the top or just above that.
fn random_score(edit rng: random.Rng, station: Station) -> Score {
  top = station.max_mark.units
  edges = [0, station.pass_mark?.units else top, top, top + 1]
  Points.units(edges.get(rng.below(8)) else rng.below(top))
}

fn Tracked.try_mark(edit self, assessor: TestClient, mark: Posted) {
  given = @model.marks_at(mark.candidate, mark.station)
  is_valid =
    @model.candidates.has(mark.candidate) and mark.score <= @model.stations[mark.station].max_mark
  expected = match given.first_where(other => other.assessor == mark.assessor) {
    _ if not @seated.has(mark.assessor) => 404
    _ if not is_valid => 422
    some(first) => if first.score == mark.score { 200 } else { 409 }
    none => 201
  }

  station = @model.stations[mark.station].name
  reply = @intake.post_mark(assessor, mark.candidate, station, "{mark.score}", "{mark.marked_at}")
  if @is_too_late(reply, is_change: expected == 201) { return }
  expect reply.status() == expected
  if expected == 201 { @model.marks.push(mark) }
}

// Asks about a mark or decides on one. Half of the time, it's one that's been asked about before.
fn Tracked.take_correction_step(edit self, edit rng: random.Rng, assessors: [TestClient]) {
  earlier = if rng.below(2) == 0 { rng.choice(@model.corrections) } else { none }
  if earlier is some(asked) and rng.below(4) > 0 {
    return @try_decision(asked.id, if rng.below(3) == 0 { :declined } else { :approved })
  }

  mark = earlier?.mark else rng.choice(@model.marks) else return
  assessor = assessors.first_where(client => client.name == mark.assessor) else panic("who?")
  score = if rng.below(3) == 0 {
    none
  } else {
    some(random_score(edit rng, @model.stations[mark.station]))
  }

  @try_correction(assessor, mark, score)
}

fn is_same_mark(one: Posted, other: Posted) -> Bool {
  (one.assessor, one.candidate, one.station) == (other.assessor, other.candidate, other.station)
}

fn Tracked.try_correction(edit self, assessor: TestClient, about: Posted, new_score: Score?) {
  station = @model.stations[about.station]
  reply = @intake.post_correction(assessor, about.candidate, station.name, json.encode(new_score))
  if not @seated.has(assessor.name) { return expect_status(reply, 404) }
  if new_score is some(score) and score > station.max_mark { return expect_status(reply, 422) }
  mark = @model.marks.first_where(other => is_same_mark(other, about))
    else return expect_status(reply, 422)
  if new_score == mark.score { return expect_status(reply, 422) }
  for asked in @model.corrections {
    if asked.status == :pending and is_same_mark(asked.mark, mark) {
      return expect_status(reply, if asked.new_score == new_score { 200 } else { 409 })
    }
  }

  if @is_too_late(reply, is_change: true) { return }
  expect reply.status() == 201
  @model.corrections.push(Asked { id: reply.text_at("id"), mark, new_score })
}

fn expect_status(reply: Reply, status: Int) { expect reply.status() == status }

fn Tracked.try_decision(edit self, id: Str, status: Status) {
  reply = @intake.put_decision(id, status.name)
  edit asked = @model.corrections.first_where(other => other.id == id) else panic("no such id")
  expect reply.status()
    == if asked.status == :pending or asked.status == status { 200 } else { 409 }
  if asked.status != :pending { return }

  asked.status = status
  if status == :declined { return }
  Asked { mark, new_score, .. } = copy asked
  @model.marks.retain(other => other != mark)
  if new_score is some(score) { @model.marks.push(Posted { ..mark, score }) }
}

// Decides what's pending, and then signs off those whom the model passes.
fn Tracked.sign_off(edit self, basis: Basis) {
  for asked in @model.corrections.filter(other => other.status == :pending) {
    expect refusal_in(@intake.sign_off(basis.name, "[]")) == "409 correction_pending"
    @try_decision(asked.id, :approved)
  }

  passed = @model.passing(basis)
  for number in @model.candidates {
    wrong = if passed.has(number) {
      passed.filter(other => other != number)
    } else {
      passed + [number]
    }

    expect refusal_in(@intake.sign_off(basis.name, json.encode(wrong))) == "409 results_changed"
  }

  reply = @intake.sign_off(basis.name, json.encode(passed.reversed()))
  expect reply.status() == 201
  signed_at = json.decode<Signoff>(reply.body).signed_at
  @model.signoff = Signoff { basis, passed, signed_at, is_legacy: false }
}

fn Tracked.check_corrections(self, member: TestClient) {
  (reply, is_chair) = (@intake.record_for(member), member.name == @intake.chair.name)
  if not is_chair and not @seated.has(member.name) { return expect_status(reply, 404) }

  theirs = @model.corrections.filter(asked => is_chair or asked.mark.assessor == member.name)
  expect reply.int_at("corrections.size") == theirs.size
  for i, Asked { id, mark, new_score, status } in theirs {
    at = "corrections.{i}"
    expect ["id", "assessor", "station", "status"]
        .map(field => reply.text_at("{at}.{field}"))
        .join(" ")
      == "{id} {mark.assessor} {@model.stations[mark.station].name} {status.name}"
    expect ["candidate", "old_score", "new_score"]
        .map(field => reply.json_at("{at}.{field}"))
        .join(" ")
      == "{mark.candidate} {mark.score} {json.encode(new_score)}"
  }
}

data OwnMark is Json { candidate: Int, station: Text, score: Score, marked_at: Moment }
data OwnMarks is Json { marks: List<OwnMark> }

fn Tracked.check_own_marks(self, assessor: TestClient) {
  reply = @intake.own_marks(assessor)
  expect reply.status() == if @seated.has(assessor.name) { 200 } else { 404 }
  if reply.status() == 404 { return }

  own = @model.marks_by(assessor.name).sorted_by(mark => (mark.station, mark.candidate))
  expect json.decode<OwnMarks>(reply.body).marks == own.map(mark => {
    Posted { candidate, station, score, marked_at, .. } = mark
    OwnMark { candidate, station: @model.stations[station].name, score, marked_at }
  })
}

data ShownAssessor is Json {
  name: Text,
  marks: Int,
  shared_marks: Int,
  strictness: ShownStrictness?,
}

data ShownGroup is Json { assessors: List<ShownAssessor> }
data ShownGroups is Json { groups: List<ShownGroup> }

// Returns the assessors' names, in the report's order.
fn Tracked.check_strictness(self, exact: ByName) -> List<Text> {
  var by_name = Map<Text, ShownStrictness>(), listed = List<Text>()
  for group in json.decode<ShownGroups>(@intake.report("strictness").body).groups {
    for row in group.assessors {
      expect Set.of(group.assessors.map(other => other.name)) == @model.chain_of(row.name)
      expect row.marks == @model.marks_by(row.name).size
      expect row.shared_marks == @model.shared_marks_by(row.name).size
      expect row.strictness == exact.get(row.name).map(value => model.shown(value))
      if row.strictness is some(known) { by_name[row.name] = known }
      listed.push(row.name)
    }
  }

  expect listed.sorted() == @model.assessors.sorted()
  @model.expect_best_fit(by_name)
  listed
}

fn Tracked.check_reports(self) {
  by_name = @model.best_fit()
  listed = @check_strictness(by_name)
  expected = @model.results(by_name, listed)

  // This compares the JSON, since `is_legacy` isn't sent, and so wouldn't be read back.
  expect @intake.report("results").body == json.encode(expected)
  for places in 1..=2 {
    for basis in Basis.all {
      expect json.decode<Offers>(@intake.get_offers(places, basis.name).body)
        == @model.offers(expected.candidates, places, basis)
    }
  }

  for number in @model.candidates {
    expect json.decode<Breakdown>(@intake.report("results/{number}").body)
      == @model.breakdown(number, by_name)
  }

  @model.expect_agreement(json.decode<Agreement>(@intake.report("agreement").body), by_name)
  @model.expect_drift(
    json.decode<Drift>(@intake.report("drift?time_zone=Asia/Kolkata").body),
    by_name,
    _ => 330m,
  )
}

// The marks are checked while they're still sparse, when there are several groups and missing
// marks, and again as they fill up. Two panels share the assessors, who join out of name order.
// One is signed off before the last round.
test "every reply agrees with the marks that were posted, as corrected" (seed: u64) {
  set_time_limit(120s)
  with_server(() => {
    var rng = random.new(seed)
    chair = sign_up("chief")
    assessors = ["dan", "ann", "eve", "cat", "bob"].map(name => sign_up(name))
    stations: List<Station> = [
      samples.interview,
      samples.ladder,
      Station { name: "hose", max_mark: 7.5, pass_mark: 1 },
    ]
    var panels = List.filled_by(2, _ => {
      path = new_panel(chair, json.encode(stations))
      intake = Intake { path, chair, ann: assessors[1], bob: assessors[4] }
      names = assessors[..4].map(assessor => assessor.name)
      for assessor in assessors[..4] { intake.seat(assessor) }
      intake.enter([30, 4, 2])
      model = Model { stations, cutoff: 18, assessors: names, candidates: [30, 4, 2] }
      Tracked { intake, model, seated: Set.of(names) }
    })

    for round, steps in [12, 16, 32, 16] {
      if round == 3 { panels[0].sign_off(Basis.all[rng.below(2)]) }
      for edit panel in panels {
        for _ in 0..steps {
          panel.take_step(edit rng, assessors)
          if rng.below(2) == 0 { panel.take_correction_step(edit rng, assessors) }
        }
      }

      if rng.below(3) == 0 { crash_and_restart() }

      for panel in panels {
        panel.check_reports()
        for assessor in assessors { panel.check_own_marks(assessor) }
        panel.check_corrections(chair)
        for assessor in assessors { panel.check_corrections(assessor) }
      }
    }
  })
}
