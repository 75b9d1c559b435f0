// The routes by which the chair reads what's worked out from the marks. Nothing here is saved, so a
// report always reflects every mark so far.
import error
import json { Json }
import tzdata
import server/http { Request, SignedIn }
import server/verbs { Verbs }
import ./agreement
import ./drift
import ./gathering { sheet_for_chair }
import ./offers { Offers, Places }
import ./results
import ./scoring { Basis }
import ./sheet { Sheet }
import ./state { database }
import ./strictness { ShownStrictness }

pub fn add_routes(edit router: http.Router<Text>) {
  router.with(http.Options { cpu: 10s }, group => {
    group.read("GET /panels/:panel/results", show_results)
    group.read("GET /panels/:panel/results/:candidate", show_breakdown)
    group.read("GET /panels/:panel/offers", show_offers)
    group.read("GET /panels/:panel/strictness", show_strictness)
    group.read("GET /panels/:panel/agreement", show_agreement)
    group.read("GET /panels/:panel/drift", show_drift)
  })
}

fn show_results(caller: SignedIn<Text>, request: Request, panel: Str) -> results.Results {
  database.read(request, state => results.report(sheet_for_chair(state, caller, panel)))
}

fn show_breakdown(
  caller: SignedIn<Text>,
  request: Request,
  panel: Str,
  candidate: Int,
) -> results.Breakdown {
  database.read(request, state => {
    error.found(results.breakdown(sheet_for_chair(state, caller, panel), candidate))
  })
}

data OffersQuery is http.Query { places: Places, basis: Basis }

fn show_offers(caller: SignedIn<Text>, request: Request, panel: Str, query: OffersQuery) -> Offers {
  database.read(request, state => {
    rows = results.report(sheet_for_chair(state, caller, panel)).candidates
    offers.report(rows, query.places, query.basis)
  })
}

fn show_agreement(caller: SignedIn<Text>, request: Request, panel: Str) -> agreement.Agreement {
  database.read(request, state => agreement.report(sheet_for_chair(state, caller, panel)))
}

data DriftQuery is http.Query { time_zone: Text = "UTC" }

fn show_drift(
  caller: SignedIn<Text>,
  request: Request,
  panel: Str,
  query: DriftQuery,
) -> drift.Drift {
  local = error.check_field(
    "time_zone",
    tzdata.load(query.time_zone),
    "must be a name such as Europe/London",
  )
  database.read(request, state => drift.report(sheet_for_chair(state, caller, panel), local))
}

// ## Strictness

// `strictness` is none for an assessor who shares no candidate, since nothing is known of it.
data AssessorStrictness { name: Text, marks: Int, shared_marks: Int, strictness: ShownStrictness? }
AssessorStrictness is Json { writes_null = true }

// Strictness can only be compared within a group.
data Group is Json { assessors: List<AssessorStrictness> }
data StrictnessReport is Json { groups: List<Group> }

fn show_strictness(caller: SignedIn<Text>, request: Request, panel: Str) -> StrictnessReport {
  database.read(request, state => strictness_report(sheet_for_chair(state, caller, panel)))
}

fn strictness_report(sheet: Sheet) -> StrictnessReport {
  estimate = strictness.estimate(sheet)
  var rows = sheet.assessor_names.map(name => {
    AssessorStrictness { name, marks: 0, shared_marks: 0, strictness: none }
  })

  for candidate in sheet.candidates {
    for marks in candidate.marks {
      for mark in marks {
        edit row = rows[mark.assessor]
        row.marks += 1
        if marks.size > 1 {
          row.shared_marks += 1
          row.strictness = strictness.shown(estimate.strictness[mark.assessor])
        }
      }
    }
  }

  groups = estimate.groups.map(group => Group { assessors: group.map(assessor => rows[assessor]) })
  StrictnessReport { groups }
}
