// The routes that set up a panel.
import error
import json { Json }
import unicode
import server/http { Created, Reply, Request, Response, SignedIn }
import server/verbs { Verbs }
import ./access
import ./scoring { CandidateNumber, Name, Station }
import ./state { database, Candidate, Cutoff, Panel, Stations }

pub fn add_routes(edit router: http.Router<Text>) {
  router.write("POST /panels", create)
  router.read("GET /panels", list)
  router.read("GET /panels/:panel", show)
  router.write("PUT /panels/:panel/cutoff", set_cutoff)
  router.write("POST /panels/:panel/candidates", enter_candidates)
  router.read("GET /panels/:panel/candidates", list_candidates)
}

data NewPanel is Json { name: Name, stations: Stations, cutoff: Cutoff }
data PanelView is Json { id: Text, name: Text, stations: List<Station>, cutoff: Cutoff }
data PanelList is Json { panels: List<PanelView> }

fn view(id: Str, panel: Panel) -> PanelView {
  PanelView { id, name: panel.name, stations: panel.stations, cutoff: panel.cutoff }
}

fn create(caller: SignedIn<Text>, request: Request, new: NewPanel) -> Response {
  check_stations(new.stations)
  check_cutoff(new.cutoff, new.stations)
  database.write(request, caller, (state, tx) => {
    id = tx.new_id()
    panel = Panel { name: new.name, chair: tx.user_id, stations: new.stations, cutoff: new.cutoff }
    state.panels.insert(id, panel)
    Created(view(id, panel)).respond()
  })
}

fn check_stations(stations: [Station]) {
  var names = Set<Text>()
  for station in stations {
    error.check(names.add(unicode.name_key(station.name)), "two stations have the same name")
    if station.pass_mark is some(pass_mark) {
      error.check(pass_mark <= station.max_mark, "a pass mark is above its station's max_mark")
    }
  }
}

fn check_cutoff(cutoff: Cutoff, stations: [Station]) {
  highest_total = stations.sum(station => station.max_mark)
  error.check(cutoff <= highest_total, "the cutoff is above the highest possible total")
}

// Lists the panels that the caller chairs.
fn list(caller: SignedIn<Text>, request: Request) -> PanelList {
  database.read(request, state => {
    rows = state.panels.all_with_key(it => it.chair, caller.id).to_list()
    PanelList { panels: rows.map(((id, panel)) => view(id, panel)) }
  })
}

fn show(caller: SignedIn<Text>, request: Request, panel: Str) -> PanelView {
  database.read(request, state => view(panel, access.viewer(state, caller, panel).panel))
}

data NewCutoff is Json { cutoff: Cutoff }

fn set_cutoff(caller: SignedIn<Text>, request: Request, panel: Str, new: NewCutoff) -> Response {
  database.write(request, caller, (state, tx) => {
    chair = access.writer(state, tx, panel)
    chair.must_be(:chair)
    changed = Panel { ..chair.panel, cutoff: new.cutoff }
    check_cutoff(changed.cutoff, changed.stations)
    state.panels.put(panel, changed)
    http.json_of(200, view(panel, changed))
  })
}

data NewCandidates is Json { numbers: List<CandidateNumber> }
data CandidateList is Json { numbers: List<Int> }

// Entering candidates first means that a mistyped number is refused, and that someone whom nobody
// has marked still appears in the results.
fn enter_candidates(
  caller: SignedIn<Text>,
  request: Request,
  panel: Str,
  new: NewCandidates,
) -> Response {
  database.write(request, caller, (state, tx) => {
    access.writer(state, tx, panel).must_be(:chair)
    for number in new.numbers { state.candidates.put((panel, number), Candidate {}) }
    http.empty(204)
  })
}

fn list_candidates(caller: SignedIn<Text>, request: Request, panel: Str) -> CandidateList {
  database.read(request, state => {
    _ = access.viewer(state, caller, panel)
    CandidateList { numbers: state.candidate_numbers(panel) }
  })
}
