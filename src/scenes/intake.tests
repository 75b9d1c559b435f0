// What the scenes share: a panel with its people, and a helper for each request that they make.
import json { Json }
import server/scenarios { Reply, TestClient, anonymous, as_user, kill, start }
import ../offers { Offers, Ranked }

// `route` is /join or /login.
pub fn post_password(route: Str, name: Str, password: Str) -> Reply {
  anonymous().post(route, "name={name}&password={password}", :form)
}

pub fn sign_up(name: Str) -> TestClient {
  as_user(name).with_login(post_password("/join", name, "{name}+password"))
}

pub fn with_key(client: TestClient, key: Str) -> TestClient {
  client.with_header("idempotency-key", key)
}

pub fn crash_and_restart() {
  kill()
  start([])
}

pub fn refusal_in(reply: Reply) -> Text { "{reply.status()} {reply.text_at("error")}" }

// ## Setting up

pub const usual_stations =
  `[{"name":"interview","max_mark":20},{"name":"ladder","max_mark":10,"pass_mark":5}]`

pub const interview_alone = `[{"name":"interview","max_mark":20}]`
pub const ladder_alone = `[{"name":"ladder","max_mark":10,"pass_mark":5}]`
pub const small_and_large = `[{"name":"interview","max_mark":20},{"name":"ladder","max_mark":100}]`

pub fn post_panel(chair: TestClient, stations: Str = usual_stations, cutoff: Str = "18") -> Reply {
  chair.post(
    "/panels",
    "\{\"name\":\"{chair.name}'s intake\",\"stations\":{stations},\"cutoff\":{cutoff}}",
  )
}

// Returns its path.
pub fn new_panel(chair: TestClient, stations: Str = usual_stations, cutoff: Str = "18") -> Text {
  "/panels/{post_panel(chair, stations, cutoff).text_at("id")}"
}

// A panel, its chair and two assessors.
pub data Intake { path: Text, chair: TestClient, ann: TestClient, bob: TestClient }

// Signs up chief, ann and bob, seats the last two, and enters candidates who are numbered from 1. A
// second intake on one server needs a `prefix` for those names.
pub fn set_up_intake(
  stations: Str = usual_stations,
  cutoff: Str = "18",
  candidates: Size = 4,
  prefix: Str = "",
) -> Intake {
  chair = sign_up("{prefix}chief")
  path = new_panel(chair, stations, cutoff)
  intake = Intake { path, chair, ann: sign_up("{prefix}ann"), bob: sign_up("{prefix}bob") }
  for assessor in [intake.ann, intake.bob] { intake.seat(assessor) }
  intake.enter(List.filled_by(candidates, i => i + 1))
  intake
}

// Ann marks four points below Bob. Candidates 1 to 3 have 16, 11 and 13 raw, and 16, 13 and 11
// adjusted. Nobody has marked the others.
pub fn set_up_marked_intake(cutoff: Str = "12", candidates: Size = 5) -> Intake {
  intake = set_up_intake(interview_alone, cutoff, candidates)
  intake.mark(intake.ann, 1, "interview", "14")
  intake.mark(intake.ann, 2, "interview", "11")
  intake.mark(intake.bob, 1, "interview", "18")
  intake.mark(intake.bob, 3, "interview", "13")
  intake
}

// The same intake, but with the chair's requests sent by this client.
pub fn Intake.sent_by(self, client: TestClient) -> Intake { Intake { ..self, chair: client } }

pub fn Intake.put_cutoff(self, cutoff: Str) -> Reply {
  @chair.put("{@path}/cutoff", "\{\"cutoff\":{cutoff}}")
}

pub fn Intake.post_candidates(self, numbers: [Int]) -> Reply {
  @chair.post("{@path}/candidates", json.object().put("numbers", numbers).finish())
}

pub fn Intake.enter(self, numbers: [Int]) { expect @post_candidates(numbers).status() == 204 }

pub fn Intake.post_seat(self, name: Str) -> Reply {
  @chair.post("{@path}/assessors", json.object().put("name", name).finish())
}

pub fn Intake.seat(self, member: TestClient) { expect @post_seat(member.name).status() == 200 }

pub fn Intake.new_assessor(self, name: Str) -> TestClient {
  assessor = sign_up(name)
  @seat(assessor)
  assessor
}

// This learns their id by seating them again, which is refused once they've been removed from a
// panel that's signed off.
pub fn Intake.seat_path(self, assessor: TestClient) -> Text {
  "{@path}/assessors/{@post_seat(assessor.name).text_at("id")}"
}

pub fn Intake.remove(self, assessor: TestClient) {
  expect @chair.delete(@seat_path(assessor)).status() == 204
}

// ## Marks

// The score and the time are sent as they're written, so that a scene can send bad ones.
pub fn Intake.post_mark(
  self,
  assessor: TestClient,
  candidate: Int,
  station: Str,
  score: Str,
  marked_at: Str? = none,
) -> Reply {
  time = if marked_at is some(given) { ",\"marked_at\":\"{given}\"" } else { "" }
  assessor.post("{@path}/marks", "\{{mark_fields(candidate, station, score)}{time}}")
}

fn mark_fields(candidate: Int, station: Str, score: Str) -> Text {
  "\"candidate\":{candidate},\"station\":\"{station}\",\"score\":{score}"
}

pub fn Intake.mark(
  self,
  assessor: TestClient,
  candidate: Int,
  station: Str,
  score: Str,
  marked_at: Str? = none,
) {
  expect @post_mark(assessor, candidate, station, score, marked_at).status() == 201
}

// Gives a score to each candidate in turn, from number 1.
pub fn Intake.mark_each(self, assessor: TestClient, station: Str, scores: [Str]) {
  for i, score in scores { @mark(assessor, i + 1, station, score) }
}

// Each pair is a candidate's number and their score.
pub fn Intake.mark_some(self, assessor: TestClient, station: Str, scores: [(Int, Str)]) {
  for (candidate, score) in scores { @mark(assessor, candidate, station, score) }
}

pub fn Intake.own_marks(self, assessor: TestClient) -> Reply { assessor.get("{@path}/marks") }

// ## Corrections and sign-off

pub fn Intake.post_correction(
  self,
  assessor: TestClient,
  candidate: Int,
  station: Str,
  score: Str,
  reason: Str = "mistyped",
) -> Reply {
  fields = mark_fields(candidate, station, score)
  assessor.post("{@path}/corrections", "\{{fields},\"reason\":\"{reason}\"}")
}

// Returns the new correction's id.
pub fn Intake.ask(self, assessor: TestClient, candidate: Int, station: Str, score: Str) -> Text {
  reply = @post_correction(assessor, candidate, station, score)
  expect reply.status() == 201
  reply.text_at("id")
}

pub fn Intake.put_decision(self, id: Str, status: Str) -> Reply {
  @chair.put("{@path}/corrections/{id}", json.object().put("status", status).finish())
}

pub fn Intake.decide(self, id: Str, status: Str) {
  reply = @put_decision(id, status)
  expect reply.status() == 200 and reply.text_at("status") == status
}

pub fn Intake.record_for(self, member: TestClient) -> Reply { member.get("{@path}/corrections") }

pub fn Intake.sign_off(self, basis: Str, passed: Str) -> Reply {
  @chair.post("{@path}/signoff", "\{\"basis\":\"{basis}\",\"passed\":{passed}}")
}

// ## Reports

// `name` is what follows the panel's path, as in "results/2".
pub fn Intake.report(self, name: Str) -> Reply { @chair.get("{@path}/{name}") }

pub fn Intake.result(self, field: Str) -> Text { @report("results").json_at(field) }

// Outcomes, as `expect_rows` takes them.
pub const meets = `"meets_cutoff"`
pub const failed = `"failed_mandatory"`

// Expects a field of each candidate's row, and that their own summary is the same row.
pub fn Intake.expect_rows(self, field: Str, expected: [Str]) {
  report = @report("results")
  expect report.int_at("candidates.size") == expected.size
  for i, value in expected {
    expect report.json_at("candidates.{i}.{field}") == value
    expect @report("results/{i + 1}").json_at("summary") == report.json_at("candidates.{i}")
  }
}

pub fn Intake.expect_totals(self, expected: [Str]) {
  for total in ["raw_total", "adjusted_total"] { @expect_rows(total, expected) }
}

pub fn Intake.get_offers(self, places: Int, basis: Str) -> Reply {
  @report("offers?places={places}&basis={basis}")
}

fn in_brief(entries: [Ranked]) -> Text {
  if entries.is_empty() { return "none" }
  entries.map(entry => "{entry.candidate} ({entry.total}, #{entry.rank})").join(" ")
}

// The three lists and the places left, with each candidate as "number (total, #rank)".
pub fn Intake.filled(self, places: Int, basis: Str) -> Text {
  found = json.decode<Offers>(@get_offers(places, basis).body)
  expect found.places == places and found.basis.name == basis
  "offers {in_brief(found.offers)}; tied {in_brief(found.tied)}; "
    + "reserves {in_brief(found.reserves)}; {found.places_left} left"
}

// Expects the same `depends_on_adjustment` on both bases, and returns it.
pub fn Intake.dependent_offers(self, places: Int) -> Text {
  on_raw = @get_offers(places, "raw").json_at("depends_on_adjustment")
  expect @get_offers(places, "adjusted").json_at("depends_on_adjustment") == on_raw
  on_raw
}
