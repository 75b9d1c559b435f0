// Lays out a panel's saved marks as a Sheet, for the reports.
import server/http { SignedIn }
import ./access { Viewer }
import ./sheet { Candidate, Mark, Sheet, SittingKey }
import ./state { MarkKey, State, Status }

// Every report starts here, so every report is for the chair alone.
pub fn sheet_for_chair(state: State, caller: SignedIn<Text>, panel_id: Str) -> Sheet {
  claim succeeds == state.is_chair(panel_id, caller.id)
  claim if succeeds {
    state.panels.row(panel_id) is some(panel)
      and result.stations == panel.stations
      and result.cutoff == panel.cutoff
      and result.signoff == state.signoffs.row(panel_id)
  }

  // It has each entered candidate once, with just the marks that were saved for them.
  claim if succeeds {
    result.candidates.map(candidate => candidate.number) == state.candidate_numbers(panel_id)
  }

  claim if succeeds {
    if assessors_of(state, panel_id) returns assessors {
      result.assessor_names == assessors.map(assessor => assessor.name)
        and every candidate in result.candidates {
          has_saved_marks(candidate, state, panel_id, assessors, result.stations.size)
        }
    }
  }

  claim if succeeds {
    are_sittings_with(result.pending, state, panel_id, :pending)
      and are_sittings_with(result.corrected, state, panel_id, :approved)
  }

  chair = access.viewer(state, caller, panel_id)
  chair.must_be(:chair)
  no_marks = List.filled(chair.panel.stations.size, List<Mark>())
  numbers = state.candidate_numbers(panel_id)
  var candidates = Map.of(numbers, number => (number, Candidate { number, marks: no_marks }))

  assessors = assessors_of(state, panel_id)
  for position, assessor in assessors {
    invariant candidates.keys() == numbers
    invariant every number, candidate in candidates {
      candidate.number == number
        and has_saved_marks(candidate, state, panel_id, assessors[..position], no_marks.size)
    }

    add_marks(edit candidates, state, chair, panel_id, assessor.member_id, position)
  }

  Sheet {
    stations: chair.panel.stations,
    cutoff: chair.panel.cutoff,
    assessor_names: assessors.map(assessor => assessor.name),
    candidates: candidates.values(),
    pending: sittings_with(state, chair, panel_id, :pending),
    corrected: sittings_with(state, chair, panel_id, :approved),
    signoff: state.signoffs.get(panel_id),
  }
}

// The sittings at which the panel has a correction with this status.
fn sittings_with(state: State, chair: Viewer, panel_id: Str, status: Status) -> Set<SittingKey> {
  proved require chair.is_chair_of(panel_id)
  claim are_sittings_with(result, state, panel_id, status)

  rows = state.corrections.all().under(panel_id).to_list()
  saved = rows.map(((_, stored)) => {
    chair.read_correction(stored) else panic("the chair may read the panel's corrections")
  })

  prove every i in 0..rows.size { state.saved_correction((panel_id, rows[i].0.1)) == saved[i] }
  prove every id: Text {
    if state.saved_correction((panel_id, id)) is some(one) {
      any i in 0..rows.size { rows[i].0 == (panel_id, id) and saved[i] == one }
    }
  }

  Set.of(saved.filter(one => one.status == status).map(one => (one.candidate, one.station)))
}

pub spec fn are_sittings_with(
  sittings: Set<SittingKey>,
  state: State,
  panel_id: Str,
  status: Status,
) -> Bool {
  opaque

  (every id: Text {
    if state.saved_correction((panel_id, id)) is some(saved) and saved.status == status {
      sittings.has((saved.candidate, saved.station))
    }
  })
    and every key in sittings {
      any id: Text {
        state.saved_correction((panel_id, id)) is some(saved)
          and saved.status == status
          and key == (saved.candidate, saved.station)
      }
    }
}

pub data Assessor { member_id: Text, name: Text }

// Everyone who has had a seat on the panel, once each, in the order of their names.
pub fn assessors_of(state: State, panel_id: Str) -> List<Assessor> {
  claim every assessor in result {
    state.seats.row((panel_id, assessor.member_id))?.name == assessor.name
  }

  claim every member_id: Text {
    if state.seats.row((panel_id, member_id)) is not none {
      result.any(assessor => assessor.member_id == member_id)
    }
  }

  claim result.all_distinct(assessor => assessor.member_id)

  seats = state.seats.all().under(panel_id).to_list()
  assessors = seats.map((((_, member_id), seat)) => Assessor { member_id, name: seat.name })
  assessors.sorted_by(assessor => assessor.name[..])
}

// Adds each mark that one member gave, under their position in the sheet.
fn add_marks(
  edit candidates: Map<Int, Candidate>,
  state: State,
  chair: Viewer,
  panel_id: Str,
  member_id: Str,
  assessor: Size,
) {
  proved require chair.is_chair_of(panel_id)
  claim candidates.keys() == (old candidates).keys()
  claim every number, now in candidates {
    (old candidates).get(number) is some(was)
      and is_extended(
        was,
        now,
        station => mark_if_any(state, (panel_id, member_id, station, number), assessor),
      )
  }

  for row in state.marks.all().under((panel_id, member_id)) {
    invariant candidates.keys() == (old candidates).keys()
    invariant every number, now in candidates {
      (old candidates).get(number) is some(was) and is_extended(was, now, station => {
        key = (panel_id, member_id, station, number)
        if _rest.rows_left().has(key) { [] } else { mark_if_any(state, key, assessor) }
      })
    }

    (_, _, station, number) = row.key()
    saved = chair.read_mark(row.value()) else panic("the chair may read the panel's marks")
    edit candidate = candidates.get(number) else panic("a candidate is never removed")
    candidate.marks[station].push(Mark { assessor, score: saved.score, marked_at: saved.marked_at })
  }
}

spec fn is_extended(was: Candidate, now: Candidate, added_at: fn(Size) -> [Mark]) -> Bool {
  now.number == was.number
    and now.marks.size == was.marks.size
    and every station in 0..now.marks.size {
      now.marks[station] == was.marks[station] + added_at(station)
    }
}

pub spec fn has_saved_marks(
  candidate: Candidate,
  state: State,
  panel_id: Str,
  assessors: [Assessor],
  station_count: Int,
) -> Bool {
  candidate.marks.size == station_count and every station in 0..station_count {
    candidate.marks[station] == saved_marks(state, panel_id, assessors, station, candidate.number)
  }
}

// Looks up each assessor's mark for one candidate at one station.
pub spec fn saved_marks(
  state: State,
  panel_id: Str,
  assessors: [Assessor],
  station: Size,
  number: Int,
) -> [Mark] {
  last = assessors.last() else return []
  saved_marks(state, panel_id, assessors[..assessors.size - 1], station, number)
    + mark_if_any(state, (panel_id, last.member_id, station, number), assessors.size - 1)
}

pub spec fn mark_if_any(state: State, key: MarkKey, assessor: Size) -> [Mark] {
  saved = state.saved_mark(key) else return []
  [Mark { assessor, score: saved.score, marked_at: saved.marked_at }]
}
