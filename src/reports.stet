// The routes by which the chair reads what's worked out from the marks. Nothing here is saved, so a
// report always reflects every mark so far.
import json { Json }
import server/http { Request, SignedIn }
import server/verbs { Verbs }
import ./access
import ./scoring { Points }
import ./sheet { Candidate, Mark, Sheet }
import ./state { database, State }
import ./strictness { Strictness }
import ./totals { Outcome }

pub fn add_routes(edit router: http.Router<Text>) {
  router.with(http.Options { cpu: 10s }, group => {
    group.read("GET /panels/:panel/results", show_results)
    group.read("GET /panels/:panel/strictness", show_strictness)
  })
}

// Every report starts here, so every report is for the chair alone.
fn sheet_for_chair(state: State, caller: SignedIn<Text>, panel_id: Str) -> Sheet {
  chair = access.chair(state, caller, panel_id)
  no_marks = List.filled(chair.panel.stations.size, List<Mark>())
  var candidates = Map.of(state.candidate_numbers(panel_id), number => {
    (number, Candidate { number, marks: no_marks })
  })

  seats = state.seats.all().under(panel_id).to_list().sorted_by(((_, seat)) => seat.name[..])
  for assessor, ((_, member_id), _) in seats {
    for row in state.marks.all().under((panel_id, member_id)) {
      (_, _, station, number) = row.key()
      saved = chair.read_mark(row.value()) else panic("the chair may read the panel's marks")
      edit candidate = candidates.get(number) else panic("a candidate is never removed")
      candidate.marks[station].push(Mark { assessor, score: saved.score })
    }
  }

  Sheet {
    stations: chair.panel.stations,
    cutoff: chair.panel.cutoff,
    assessor_names: seats.map(((_, seat)) => seat.name),
    candidates: candidates.values(),
  }
}

// ## Results

data CandidateResult {
  candidate: Int,
  raw_total: Points?,
  raw_outcome: Outcome,
  missing_stations: List<Text>,
  failed_stations: List<Text>,
}

CandidateResult is Json { writes_null = true }

data Results is Json { cutoff: Points, candidates: List<CandidateResult> }

fn show_results(caller: SignedIn<Text>, request: Request, panel: Str) -> Results {
  database.read(request, state => {
    sheet = sheet_for_chair(state, caller, panel)
    candidates = sheet.candidates.map(candidate => result_of(sheet, candidate))
    Results { cutoff: sheet.cutoff, candidates }
  })
}

fn result_of(sheet: Sheet, candidate: Candidate) -> CandidateResult {
  raw = totals.raw_standing(sheet.stations, sheet.cutoff, candidate.marks)
  var missing_stations = List<Text>(), failed_stations = List<Text>()
  for position, station in sheet.stations {
    marks = candidate.marks[position]
    if marks.is_empty() { missing_stations.push(station.name) }
    if totals.is_failed(station, marks) { failed_stations.push(station.name) }
  }

  CandidateResult {
    candidate: candidate.number,
    raw_total: raw.total,
    raw_outcome: raw.outcome,
    missing_stations,
    failed_stations,
  }
}

// ## Strictness

// `strictness` is none for an assessor who shares no candidate, since nothing is known of it.
data AssessorStrictness { name: Text, marks: Int, shared_marks: Int, strictness: Strictness? }
AssessorStrictness is Json { writes_null = true }

// Strictness can only be compared within a group.
data Group is Json { assessors: List<AssessorStrictness> }
data StrictnessReport is Json { groups: List<Group> }

fn show_strictness(caller: SignedIn<Text>, request: Request, panel: Str) -> StrictnessReport {
  database.read(request, state => strictness_report(sheet_for_chair(state, caller, panel)))
}

fn strictness_report(sheet: Sheet) -> StrictnessReport {
  estimate = strictness.estimate(sheet)
  var rows = sheet.assessor_names.map(name => {
    AssessorStrictness { name, marks: 0, shared_marks: 0, strictness: none }
  })

  for candidate in sheet.candidates {
    for marks in candidate.marks {
      for mark in marks {
        edit row = rows[mark.assessor]
        row.marks += 1
        if marks.size > 1 {
          row.shared_marks += 1
          row.strictness = estimate.strictness[mark.assessor]
        }
      }
    }
  }

  groups = estimate.groups.map(group => Group { assessors: group.map(assessor => rows[assessor]) })
  StrictnessReport { groups }
}
