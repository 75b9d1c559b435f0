// The routes that set up a panel.
import error
import json { Json }
import unicode
import server/http { Created, Reply, Request, Response, SignedIn }
import server/verbs { Verbs }
import ./access
import ./scoring { Name, Station }
import ./state { database, Cutoff, Panel, Stations }

pub fn add_routes(edit router: http.Router<Text>) {
  router.write("POST /panels", create)
  router.read("GET /panels", list)
  router.read("GET /panels/:panel", show)
}

data NewPanel is Json { name: Name, stations: Stations, cutoff: Cutoff }
data PanelView is Json { id: Text, name: Text, stations: List<Station>, cutoff: Cutoff }
data PanelList is Json { panels: List<PanelView> }

fn view(id: Str, panel: Panel) -> PanelView {
  PanelView { id, name: panel.name, stations: panel.stations, cutoff: panel.cutoff }
}

fn create(caller: SignedIn<Text>, request: Request, new: NewPanel) -> Response {
  check_stations(new.stations)
  check_cutoff(new.cutoff, new.stations)
  database.write(request, caller, (state, tx) => {
    id = tx.new_id()
    panel = Panel { name: new.name, chair: tx.user_id, stations: new.stations, cutoff: new.cutoff }
    state.panels.insert(id, panel)
    Created(view(id, panel)).respond()
  })
}

fn check_stations(stations: [Station]) {
  var names = Set<Text>()
  for station in stations {
    error.check(names.add(unicode.name_key(station.name)), "two stations have the same name")
    if station.pass_mark is some(pass_mark) {
      error.check(pass_mark <= station.max_mark, "a pass mark is above its station's max_mark")
    }
  }
}

fn check_cutoff(cutoff: Cutoff, stations: [Station]) {
  highest_total = stations.sum(station => station.max_mark)
  error.check(cutoff <= highest_total, "the cutoff is above the highest possible total")
}

// Lists the panels that the caller chairs.
fn list(caller: SignedIn<Text>, request: Request) -> PanelList {
  database.read(request, state => {
    rows = state.panels.all_with_key(it => it.chair, caller.id).to_list()
    PanelList { panels: rows.map(((id, panel)) => view(id, panel)) }
  })
}

fn show(caller: SignedIn<Text>, request: Request, panel: Str) -> PanelView {
  database.read(request, state => view(panel, access.viewer(state, caller, panel).panel))
}
