// The routes by which an assessor asks to change or withdraw a mark, and the chair decides.
import error
import json { Json }
import server/http { Request, Response, SignedIn }
import server/private_rows { Private }
import server/saved_state { Tx }
import server/verbs { Verbs }
import ./access { Viewer }
import ./marks
import ./scoring { CandidateNumber, Score }
import ./state { database, Correction, CorrectionKey, Mark, Reason, State, Status }

pub fn add_routes(edit router: http.Router<Text>) {
  router.write("POST /panels/:panel/corrections", post)
  router.write("PUT /panels/:panel/corrections/:id", put_decision)

  // The chair's list can be as large as any report.
  router.with(
    http.Options { cpu: 10s },
    group => group.read("GET /panels/:panel/corrections", list),
  )
}

data CorrectionView {
  id: Text,
  assessor: Text,  // their name
  candidate: Int,
  station: Text,
  old_score: Score,
  new_score: Score?,
  reason: Text,
  status: Status,
  requested_at: Moment,
  decided_at: Moment?,
}

CorrectionView is Json { writes_null = true }

fn view(
  state: State,
  viewer: Viewer,
  key: CorrectionKey,
  correction: Correction,
) -> CorrectionView {
  (panel_id, id) = key
  seat = state.seats.get((panel_id, correction.assessor)) else panic("a seat is never removed")
  CorrectionView {
    id,
    assessor: seat.name,
    candidate: correction.candidate,
    station: viewer.panel.stations[correction.station].name,
    old_score: correction.old_score,
    new_score: correction.new_score,
    reason: correction.reason,
    status: correction.status,
    requested_at: correction.requested_at,
    decided_at: correction.decided_at,
  }
}

// ## Asking

// `score` has to be sent, so that leaving it out by mistake doesn't withdraw a mark as null does.
data NewCorrection is Json {
  candidate: CandidateNumber,
  station: Text,
  score: Score??,
  reason: Reason,
}

fn post(caller: SignedIn<Text>, request: Request, panel: Str, new: NewCorrection) -> Response {
  score = error.check_field("score", new.score, "is needed, and null withdraws the mark")

  // A repeated idempotency key skips the write, and so the check that's inside it.
  _ = access.viewer(database.state(), caller, panel)
  database.write(request, caller, (state, tx) => {
    id = tx.new_id()
    asked = ask(edit state, tx, panel, id, new, score)
    http.json_of(if asked.is_new { 201 } else { 200 }, asked.correction)
  })
}

data Asked { correction: CorrectionView, is_new: Bool }

fn ask(edit state: State, tx: Tx, panel: Str, id: Str, new: NewCorrection, score: Score?) -> Asked {
  // What's saved is what was sent, and no mark changes.
  claim if succeeds and result.is_new {
    state.saved_correction((panel, id)) is some(saved)
      and saved.candidate == new.candidate
      and state.panels.row(panel)?.stations.get(saved.station)?.name == new.station
      and saved.new_score == score
      and saved.reason == new.reason
  }

  claim identical(state.marks, old state.marks)
  claim if fails or not result.is_new { identical(state, old state) }

  viewer = access.writer(state, tx, panel)
  viewer.must_be(:assessor)
  station = marks.check_fit(state, viewer, panel, new.candidate, new.station, score)
  mark_key = (Text(panel), tx.user_id, station, new.candidate)
  stored = state.marks.get(mark_key)
    else fail error.new(422, "you have no mark there", code: "no_such_mark")
  mark = viewer.read_mark(stored) else panic("a mark's key names its panel and its assessor")
  if score == mark.score {
    fail error.new(422, "the mark has that score", code: "same_score")
  }

  if state.corrections.find(it => it.pending_mark, mark_key) is some((first_key, waiting)) {
    // The same score again is a retry, and changes nothing.
    if viewer.read_correction(waiting) is some(first) and first.new_score == score {
      return Asked { correction: view(state, viewer, first_key, first), is_new: false }
    }

    fail error.conflict("the chair has yet to decide on this mark", code: "correction_pending")
  }

  correction = Correction {
    assessor: tx.user_id,
    station,
    candidate: new.candidate,
    old_score: mark.score,
    new_score: score,
    reason: new.reason,
    status: :pending,
    requested_at: tx.now,
    decided_at: none,
  }

  key = (Text(panel), Text(id))
  state.corrections.insert(key, Private(panel, correction))
  Asked { correction: view(state, viewer, key, correction), is_new: true }
}

// ## Deciding

type Decision = approved | declined
data NewDecision is Json { status: Decision }

table status_after(decision: Decision) -> Status {
  :approved => :approved
  :declined => :declined
}

fn put_decision(
  caller: SignedIn<Text>,
  request: Request,
  panel: Str,
  id: Str,
  new: NewDecision,
) -> Response {
  database.write(request, caller, (state, tx) => {
    http.json_of(200, decide(edit state, tx, panel, id, new.status))
  })
}

fn decide(edit state: State, tx: Tx, panel: Str, id: Str, decision: Decision) -> CorrectionView {
  // The chair can decide any pending correction, whether or not its assessor is still seated.
  claim if (old state).is_chair(panel, tx.user_id)
      and (old state).saved_correction((panel, id))?.status == :pending {
    succeeds
  }

  claim if succeeds {
    state.saved_correction((panel, id)) is some(saved) and match decision {
      :approved => saved.status == :approved
      :declined => saved.status == :declined and identical(state.marks, old state.marks)
    }
  }

  claim if (old state).saved_correction((panel, id))?.status != :pending {
    identical(state, old state)
  }

  chair = access.writer(state, tx, panel)
  chair.must_be(:chair)
  key = (Text(panel), Text(id))
  stored = error.found(state.corrections.get(key))
  asked = chair.read_correction(stored) else panic("the chair may read the panel's corrections")
  status = status_after(decision)

  // The same decision again is a retry. The mark may have changed since, so it's left alone.
  if asked.status == status { return view(state, chair, key, asked) }
  if asked.status != :pending {
    fail error.conflict("this correction was decided the other way", code: "already_decided")
  }

  if decision == :approved { change_mark(edit state, chair, panel, asked) }
  decided = Correction { ..asked, status, decided_at: tx.now }
  state.corrections.put(key, Private(panel, decided))
  view(state, chair, key, decided)
}

fn change_mark(edit state: State, chair: Viewer, panel: Str, asked: Correction) {
  key = asked.mark_key(panel)
  stored = state.marks.get(key) else panic("a mark stays while its correction is pending")
  mark = chair.read_mark(stored) else panic("the chair may read the panel's marks")
  match asked.new_score {
    some(score) => state.marks.put(key, Private(panel, Mark { ..mark, score }))
    none => state.marks.remove(key)
  }
}

// ## The record

data CorrectionList is Json { corrections: List<CorrectionView> }

fn list(caller: SignedIn<Text>, request: Request, panel: Str) -> CorrectionList {
  database.read(request, state => record_for(state, caller, panel))
}

fn record_for(state: State, caller: SignedIn<Text>, panel: Str) -> CorrectionList {
  claim succeeds == access.sits_on(state, caller.id, panel)

  // An assessor is shown only their own.
  claim if succeeds {
    every shown in result.corrections {
      state.saved_correction((panel, shown.id)) is some(saved)
        and (state.is_chair(panel, caller.id) or saved.assessor == caller.id)
    }
  }

  claim every id: Text {
    if succeeds
        and state.saved_correction((panel, id)) is some(saved)
        and (state.is_chair(panel, caller.id) or saved.assessor == caller.id) {
      any shown in result.corrections { shown.id == id }
    }
  }

  viewer = access.viewer(state, caller, panel)
  rows = state.corrections.all().under(panel).to_list()
  corrections = rows.filter_map(((key, stored)) => {
    view(state, viewer, key, try viewer.read_correction(stored))
  })

  prove every (key, _) in rows {
    if state.saved_correction(key) is some(saved)
        and (state.is_chair(panel, caller.id) or saved.assessor == caller.id) {
      any shown in corrections { shown.id == key.1 }
    }
  }

  CorrectionList { corrections }
}
