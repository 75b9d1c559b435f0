// The route by which the chair settles a panel's results.
import error
import json { Json }
import server/http { Request, Response, SignedIn }
import server/saved_state { Tx }
import server/verbs { Verbs }
import ./access
import ./gathering { sheet_for_chair }
import ./results
import ./scoring { Basis, CandidateNumber, Signoff }
import ./state { database, signed_off_message, State }

pub fn add_routes(edit router: http.Router<Text>) {
  // This works out the results, and its list can't be sent in parts.
  router.with(http.Options { cpu: 10s, max_body: 1 << 20 }, group => {
    group.write("POST /panels/:panel/signoff", post)
  })
}

data NewSignoff is Json { basis: Basis, passed: List<CandidateNumber> }

fn post(caller: SignedIn<Text>, request: Request, panel: Str, new: NewSignoff) -> Response {
  database.write(request, caller, (state, tx) => {
    signed = sign_off(edit state, tx, caller, panel, new)
    http.json_of(if signed.is_new { 201 } else { 200 }, signed.record)
  })
}

data Signed { record: Signoff, is_new: Bool }

// The results are checked in the change that signs them, so that no write can come in between.
fn sign_off(
  edit state: State,
  tx: Tx,
  caller: SignedIn<Text>,
  panel: Str,
  new: NewSignoff,
) -> Signed {
  // The record has just the numbers that were sent, and they're just those who meet the cutoff.
  claim if succeeds {
    state.signoffs.row(panel) == result.record
      and result.record.basis == new.basis
      and every number: Int {
        result.record.passed.has(number) == new.passed.any(sent => sent == number)
      }
  }

  claim if succeeds and result.is_new {
    if sheet_for_chair(old state, caller, panel) returns sheet
        and results.report(sheet) returns shown {
      every number: Int {
        result.record.passed.has(number) == shown.candidates.any(row => {
          row.candidate == number
            and (if new.basis == :raw { row.raw_outcome } else { row.adjusted_outcome })
              == :meets_cutoff
        })
      }
    }
  }

  claim if fails or not result.is_new { identical(state, old state) }

  access.writer(state, tx, panel).must_be(:chair)
  passed = Set.of(new.passed.map(number => Int(number))).keys().sorted()
  if state.signoffs.get(panel) is some(first) {
    if first.basis == new.basis and first.passed == passed {
      return Signed { record: first, is_new: false }
    }

    fail signed_off()
  }

  if state.has_pending_correction(panel) {
    fail error.conflict("decide every correction first", code: "correction_pending")
  }

  rows = results.report(sheet_for_chair(state, caller, panel)).candidates
  meeting = rows.filter(row => row.outcome_on(new.basis) == :meets_cutoff)
  if meeting.map(row => row.candidate).sorted() != passed {
    fail error.conflict("those aren't the candidates who meet the cutoff", code: "results_changed")
  }

  record = Signoff { basis: new.basis, passed, signed_at: tx.now, is_legacy: false }
  state.signoffs.insert(panel, record)
  Signed { record, is_new: true }
}

fn signed_off() -> error.Error {
  error.conflict("the panel has been signed off", code: "signed_off")
}

// `State.rules` refuses any change to a panel that's signed off, but a rule can't name a code.
pub fn with_own_code(refusal: error.Error) -> error.Error {
  if refusal.public_message() == signed_off_message { signed_off() } else { refusal }
}
