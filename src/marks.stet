// The routes by which assessors post their marks and read them back.
part privacy

import error
import json { Json }
import server/http { Request, Response, SignedIn }
import server/private_rows { Private }
import server/saved_state { Tx }
import server/verbs { Verbs }
import ./access { Viewer }
import ./scoring { CandidateNumber, Score }
import ./state { database, Mark, MarkKey, State }

pub fn add_routes(edit router: http.Router<Text>) {
  router.write("POST /panels/:panel/marks", post)
  router.read("GET /panels/:panel/marks", list_own)
}

// `marked_at` is for a mark that was given on paper and is posted later.
data NewMark is Json { candidate: CandidateNumber, station: Text, score: Score, marked_at: Moment? }

data MarkView is Json { candidate: Int, station: Text, score: Score, marked_at: Moment }
data MarkList is Json { marks: List<MarkView> }

fn view(candidate: Int, station: Str, mark: Mark) -> MarkView {
  MarkView { candidate, station, score: mark.score, marked_at: mark.marked_at }
}

// How far an assessor's clock may be ahead of the server's.
const clock_allowance = 5m

fn post(caller: SignedIn<Text>, request: Request, panel: Str, new: NewMark) -> Response {
  // A repeated idempotency key skips the write, and so the check that's inside it.
  _ = access.viewer(database.state(), caller, panel)
  database.write(request, caller, (state, tx) => {
    given = give_mark(edit state, tx, panel, new)
    http.json_of(if given.is_new { 201 } else { 200 }, given.mark)
  })
}

data Given { mark: MarkView, is_new: Bool }

fn give_mark(edit state: State, tx: Tx, panel: Str, new: NewMark) -> Given {
  // A mark that fits the panel is accepted, unless its assessor has already given it.
  claim if key_for(old state, tx, panel, new) is some(key) and (old state).marks.row(key) is none {
    succeeds and result.is_new and state.saved_mark(key)?.marked_at == (new.marked_at else tx.now)
  }

  // What's acknowledged is what was posted, and is saved under its own station and candidate.
  claim if succeeds {
    key_for(old state, tx, panel, new) is some(key)
      and state.saved_mark(key)?.score == new.score
      and result.mark.score == new.score
      and state.marks.differs_only_at(old state.marks, key)
  }

  claim if fails or not result.is_new { identical(state, old state) }

  viewer = access.writer(state, tx, panel)
  viewer.must_be(:assessor)
  position = check_fit(state, viewer, panel, new.candidate, new.station, new.score)
  marked_at = new.marked_at else tx.now
  if not (Moment.epoch() <= marked_at <= tx.now + clock_allowance) {
    fail error.new(422, "marked_at is in the future, or before 1970", code: "bad_time")
  }

  key = (Text(panel), tx.user_id, position, new.candidate)
  if state.marks.get(key) is some(stored) {
    // The same score again is a retry, and changes nothing.
    if viewer.read_mark(stored) is some(first) and first.score == new.score {
      return Given { mark: view(new.candidate, new.station, first), is_new: false }
    }

    fail error.conflict(
      "you've already given this mark, so ask for a correction",
      code: "mark_is_final",
    )
  }

  mark = Mark { assessor: tx.user_id, score: new.score, marked_at }
  state.marks.insert(key, Private(panel, mark))
  Given { mark: view(new.candidate, new.station, mark), is_new: true }
}

// Refuses a mark or a correction that doesn't fit the panel. Returns the station's position.
pub fn check_fit(
  state: State,
  viewer: Viewer,
  panel: Str,
  candidate: Int,
  station_name: Str,
  score: Score?,
) -> Int {
  position = viewer.panel.stations.find_where(station => station.name == station_name)
    else fail error.new(422, "the panel has no such station", code: "unknown_station")
  if not state.candidates.has((panel, candidate)) {
    fail error.new(422, "the panel has no such candidate", code: "unknown_candidate")
  }

  if score is some(points) and points > viewer.panel.stations[position].max_mark {
    fail error.new(422, "the score is above the station's max_mark", code: "score_too_high")
  }

  position
}

// Where this mark belongs, or none if its sender can't give it.
spec fn key_for(state: State, tx: Tx, panel_id: Str, new: NewMark) -> MarkKey? {
  stations = (try state.panels.row(panel_id)).stations
  position = try stations.find_where(station => station.name == new.station)
  is_valid = state.is_assessor(panel_id, tx.user_id)
    and not state.is_chair(panel_id, tx.user_id)
    and state.candidates.row((panel_id, new.candidate)) is not none
    and new.score <= stations[position].max_mark
    and Moment.epoch() <= (new.marked_at else tx.now) <= tx.now + 5m
  if is_valid { (panel_id, tx.user_id, position, new.candidate) } else { none }
}

fn list_own(caller: SignedIn<Text>, request: Request, panel: Str) -> MarkList {
  database.read(request, state => own_marks(state, caller, panel))
}

fn own_marks(state: State, caller: SignedIn<Text>, panel: Str) -> MarkList {
  claim succeeds
    == (access.sits_on(state, caller.id, panel) and not state.is_chair(panel, caller.id))

  // It lists the caller's marks, and nobody else's.
  claim if succeeds {
    every shown in result.marks {
      any position: Int {
        shows(shown, state, (panel, caller.id, position, shown.candidate))
      }
    }
  }

  claim every position: Int {
    every candidate: Int {
      if succeeds and state.marks.row((panel, caller.id, position, candidate)) is not none {
        any shown in result.marks { shows(shown, state, (panel, caller.id, position, candidate)) }
      }
    }
  }

  viewer = access.viewer(state, caller, panel)
  viewer.must_be(:assessor)
  rows = state.marks.all().under((panel, caller.id)).to_list()
  marks = rows.map((((_, _, position, candidate), stored)) => {
    mark = viewer.read_mark(stored) else panic("a mark's key names its panel and its assessor")
    view(candidate, viewer.panel.stations[position].name, mark)
  })

  prove every i in 0..rows.size {
    shows(marks[i], state, rows[i].0)
      and rows[i].0 == (panel, caller.id, rows[i].0.2, marks[i].candidate)
  }

  MarkList { marks }
}

spec fn shows(shown: MarkView, state: State, key: MarkKey) -> Bool {
  (panel_id, _, position, candidate) = key
  state.saved_mark(key) is some(saved)
    and shown.score == saved.score
    and shown.marked_at == saved.marked_at
    and shown.candidate == candidate
    and state.panels.row(panel_id)?.stations.get(position)?.name == shown.station
}
