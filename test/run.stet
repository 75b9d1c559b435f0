// Fills two large panels, on real sockets and files, kills the server, and reads every report. On
// the first, each assessor has a planted strictness, which the service has to recover once the
// most corrections have been approved. The second has the most warnings: every station is unlinked,
// and every candidate's marks are split. Places are filled on both, and both are then signed off.
//
// It's run in an empty folder, with the program's path in PROGRAM, a free port in PORT, and its
// address in URL. The panels are a tenth of the largest that the quotas allow, unless TENTHS says
// more, as it does in slow/largest.sh.
import exec
import json { Json }
import settings
import tasks
import unix
import web
import ./program

const marks_each = 2_000
const corrections_each = 100
const stations = 30

data Scale { assessors: Size, candidates: Size }

data NewStation is Json { name: Text, max_mark: Int, pass_mark: Int }
data NewPanel is Json { name: Text, stations: List<NewStation>, cutoff: Int }
data NewCandidates is Json { numbers: List<Int> }
data NewMark is Json { candidate: Int, station: Text, score: Int }
data NewCorrection is Json { candidate: Int, station: Text, score: Int, reason: Text }
data NewSignoff is Json { basis: Text, passed: List<Int> }

fn post(client: web.Client, path: Url, body: json.Whole) -> json.Tree {
  client.post_json<json.Tree>(path, body)
}

fn sign_up(name: Str) -> web.Client { program.sign_in("/join", name, "a long password") }

// Returns the panel's id.
fn set_up_panel(chair: web.Client, candidates: Size) -> Text {
  all_stations =
    List.filled_by(stations, i => NewStation { name: "station {i}", max_mark: 100, pass_mark: 20 })
  new = NewPanel { name: "Spring", stations: all_stations, cutoff: 50 * stations }
  id = Text(post(chair, "/panels", json.encode(new)).at("id").text())
  numbers = json.encode(NewCandidates { numbers: List.filled_by(candidates, i => i + 1) })
  _ = chair.post("/panels/{id}/candidates", :bytes("application/json", copy numbers.bytes))
  id
}

fn true_score(candidate: Int) -> Int { 30 + candidate % 41 }

// These add up to 0, so the adjusted scores should be the true ones.
fn planted_strictness(assessor: Int) -> Int { assessor % 5 - 2 }

// Each assessor marks a run of sittings which overlaps the next assessor's, so all form one chain.
fn give_marks(client: web.Client, panel: Str, assessor: Int, scale: Scale) {
  Scale { assessors, candidates } = scale
  sittings = stations * candidates
  for step in 0..marks_each {
    sitting = (assessor * sittings / assessors + step) % sittings
    candidate = sitting % candidates + 1
    score = true_score(candidate) - planted_strictness(assessor)
    station = "station {sitting / candidates}"
    is_mistyped = step < corrections_each
    mark = NewMark { candidate, station, score: if is_mistyped { score / 10 } else { score } }
    _ = post(client, "/panels/{panel}/marks", json.encode(mark))
    if is_mistyped {
      asked = NewCorrection { candidate, station, score, reason: "🔥".repeat(200) }
      _ = post(client, "/panels/{panel}/corrections", json.encode(asked))
    }
  }
}

fn approve_all(chair: web.Client, panel: Str, scale: Scale) {
  listed = chair.request("/panels/{panel}/corrections", web.Request { max_body: 32 << 20 })
  record = json.decode<json.Tree>(listed.body).at("corrections")
  body = copy `{"status":"approved"}`.bytes
  approval = web.Request { method: "PUT", body: :bytes("application/json", body) }
  _ = tasks.map_index(
    scale.assessors,
    batch => for i in 0..corrections_each {
      id = record.item(batch * corrections_each + i).at("id").text()
      _ = chair.request("/panels/{panel}/corrections/{id}", approval)
    },
  )
}

// The numbers are repeated, so that the body is larger than any other route takes.
fn sign_off(chair: web.Client, panel: Str, passed: [Int]) {
  repeated = List.filled_by(30_000, i => passed[i % passed.size])
  _ = post(chair, "/panels/{panel}/signoff", json.encode(NewSignoff {
    basis: "adjusted",
    passed: repeated,
  }))

  signed = chair.get_json<json.Tree>("/panels/{panel}/results").at("signoff")
  if signed.at("passed").decode<List<Int>>() != passed { panic("the sign-off is wrong") }
}

fn check_reports(chair: web.Client, panel: Str, scale: Scale) {
  Scale { assessors, candidates } = scale
  results = chair.get_json<json.Tree>("/panels/{panel}/results")
  for i in 0..candidates {
    total = results.at("candidates").item(i).at("adjusted_total").float()
    if total != F64(true_score(i + 1) * stations) { panic("an adjusted total is wrong") }
  }

  group = chair.get_json<json.Tree>("/panels/{panel}/strictness").at("groups").item(0)
  for i in 0..assessors {
    if group.at("assessors").item(i).at("marks").int() != marks_each { panic("a mark is lost") }
  }

  _ = chair.get("/panels/{panel}/results/{candidates}")
  _ = chair.get("/panels/{panel}/agreement")
  _ = chair.get("/panels/{panel}/drift")
}

// Each fixed pair marks its own candidates at every station, and one of the two always fails them.
// The later pairs have the lower numbers.
fn give_divided_marks(client: web.Client, panel: Str, assessor: Int, scale: Scale) {
  (pairs, candidates) = (scale.assessors / 2, scale.candidates)
  for candidate in 1..=candidates {
    if (candidates - candidate) % pairs != assessor / 2 { continue }
    for station in 0..stations {
      mark = NewMark { candidate, station: "station {station}", score: 100 * (assessor % 2) }
      _ = post(client, "/panels/{panel}/marks", json.encode(mark))
    }
  }
}

fn check_warnings(chair: web.Client, panel: Str, scale: Scale) {
  (pairs, candidates) = (scale.assessors / 2, scale.candidates)
  results = chair.get_json<json.Tree>("/panels/{panel}/results")
  names = List.filled_by(stations, i => "station {i}")
  for i in 0..candidates {
    for field in ["unchecked_stations", "split_stations"] {
      found = results.at("candidates").item(i).at(field).decode<List<Text>>()
      if found != names { panic("a row lacks a warning") }
    }
  }

  for station in 0..stations {
    for i in 0..pairs {
      group = results.at("unlinked_stations").item(station).at("groups").item(i)
      expected = List.filled_by(candidates / pairs, round => round * pairs + i + 1)
      if group.at("candidates").decode<List<Int>>() != expected { panic("a group is wrong") }
    }
  }

  _ = chair.get("/panels/{panel}/results/{candidates}")
}

data Ranked is Json { candidate: Int }
data Offers is Json { offers: List<Ranked>, tied: List<Ranked>, reserves: List<Ranked> }

// `order` is everyone who meets the cutoff, and the last `tied_last` of them have equal totals.
fn check_offers(chair: web.Client, panel: Str, order: [Int], tied_last: Size) {
  for (places, offered) in [(5_000, order.size), (order.size - 1, order.size - tied_last)] {
    found = chair.get_json<Offers>("/panels/{panel}/offers?places={places}&basis=adjusted")
    if found.offers.map(entry => entry.candidate) != order[..offered] { panic("an offer is wrong") }
    if found.tied.map(entry => entry.candidate) != order[offered..] { panic("the tie is wrong") }
    if not found.reserves.is_empty() { panic("nobody should be in reserve") }
  }
}

fn main() {
  tenths = settings.int("TENTHS", 1, 10) else 1
  scale = Scale { assessors: 20 * tenths, candidates: 500 * tenths }
  var server = program.start()
  chair = sign_up("chief")
  (panel, divided) = (set_up_panel(chair, scale.candidates), set_up_panel(chair, scale.candidates))
  clients = List.filled_by(scale.assessors, i => {
    name = "assessor{i}"
    client = sign_up(name)
    for id in [panel, divided] {
      _ = post(chair, "/panels/{id}/assessors", json.object().put("name", name).finish())
    }

    client
  })

  _ = tasks.map_index(scale.assessors, i => give_marks(clients[i], panel, i, scale))
  _ = tasks.map_index(scale.assessors, i => give_divided_marks(clients[i], divided, i, scale))
  approve_all(chair, panel, scale)
  _ = exec.stop(server, :kill, 0s)
  server = program.start()
  check_reports(chair, panel, scale)
  check_warnings(chair, divided, scale)
  everyone = List.filled_by(scale.candidates, i => i + 1)
  passed = everyone.filter(candidate => true_score(candidate) >= 50)
  best_first = passed.sorted_by(candidate => -true_score(candidate))
  check_offers(chair, panel, best_first, passed.count(candidate => true_score(candidate) == 50))
  check_offers(chair, divided, everyone, everyone.size)
  sign_off(chair, panel, passed)
  sign_off(chair, divided, everyone)

  // On Windows, :term is a kill.
  stopped = exec.stop(server, :term, 10s)
  if stopped is not :exited(0) and Process.system() is not :windows {
    panic("the server didn't stop cleanly")
  }
}
