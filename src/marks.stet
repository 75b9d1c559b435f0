// The routes by which assessors post their marks and read them back.
import error
import json { Json }
import server/http { Request, Response, SignedIn }
import server/private_rows { Private }
import server/verbs { Verbs }
import ./access
import ./scoring { CandidateNumber, Score }
import ./state { database, Mark }

pub fn add_routes(edit router: http.Router<Text>) {
  router.write("POST /panels/:panel/marks", post)
  router.read("GET /panels/:panel/marks", list_own)
}

// `marked_at` is for a mark that was given on paper and is posted later.
data NewMark is Json { candidate: CandidateNumber, station: Text, score: Score, marked_at: Moment? }

data MarkView is Json { candidate: Int, station: Text, score: Score, marked_at: Moment }
data MarkList is Json { marks: List<MarkView> }

fn view(candidate: Int, station: Str, mark: Mark) -> MarkView {
  MarkView { candidate, station, score: mark.score, marked_at: mark.marked_at }
}

// How far an assessor's clock may be ahead of the server's.
const clock_allowance = 5m

fn post(caller: SignedIn<Text>, request: Request, panel: Str, new: NewMark) -> Response {
  database.write(request, caller, (state, tx) => {
    viewer = access.writer(state, tx, panel)
    viewer.must_be(:assessor)
    position = viewer.panel.stations.find_where(station => station.name == new.station)
      else fail error.new(422, "the panel has no such station", code: "unknown_station")
    if not state.candidates.has((panel, new.candidate)) {
      fail error.new(422, "the panel has no such candidate", code: "unknown_candidate")
    }

    if new.score > viewer.panel.stations[position].max_mark {
      fail error.new(422, "the score is above the station's max_mark", code: "score_too_high")
    }

    marked_at = new.marked_at else tx.now
    if not (Moment.epoch() <= marked_at <= tx.now + clock_allowance) {
      fail error.new(422, "marked_at is in the future, or before 1970", code: "bad_time")
    }

    key = (Text(panel), tx.user_id, position, new.candidate)
    if state.marks.get(key) is some(stored) {
      // The same score again is a retry, and changes nothing.
      if viewer.read_mark(stored) is some(first) and first.score == new.score {
        return http.json_of(200, view(new.candidate, new.station, first))
      }

      fail error.conflict("you've already given this mark, and it's final", code: "mark_is_final")
    }

    mark = Mark { assessor: tx.user_id, score: new.score, marked_at }
    state.marks.insert(key, Private(panel, mark))
    http.json_of(201, view(new.candidate, new.station, mark))
  })
}

fn list_own(caller: SignedIn<Text>, request: Request, panel: Str) -> MarkList {
  database.read(request, state => {
    viewer = access.viewer(state, caller, panel)
    viewer.must_be(:assessor)
    rows = state.marks.all().under((panel, caller.id)).to_list()
    marks = rows.map((((_, _, position, candidate), stored)) => {
      mark = viewer.read_mark(stored) else panic("a mark's key names its panel and its assessor")
      view(candidate, viewer.panel.stations[position].name, mark)
    })

    MarkList { marks }
  })
}
