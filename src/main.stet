// A service that totals firefighter candidates' marks, and shows how much each result depended on
// drawing strict or generous assessors. NOTES.md lists the rules that must always hold.

import cores
import error
import settings
import system
import server/auth
import server/config
import server/http
import server/members
import server/private_rows
import server/saved_state
import ./access
import ./accounts
import ./assessors
import ./corrections
import ./marks
import ./panels
import ./reports
import ./signoff
import ./state { database }

// A saved score can only be read by its assessor or its panel's chair. That takes this claim and
// those in access.stet. It doesn't hide a mark's key, or follow a score once that's been read.
claim never uses private_rows.read_as except [access.viewer, access.writer, state.State.rules]

fn add_routes(edit router: http.Router<Text>) {
  accounts.add_routes(edit router)
  panels.add_routes(edit router)
  assessors.add_routes(edit router)
  marks.add_routes(edit router)
  corrections.add_routes(edit router)
  reports.add_routes(edit router)
  signoff.add_routes(edit router)
  router.health("/healthz", () => true)
}

fn sign_in(request: http.SignInRequest) -> auth.SignIn<Text> {
  members.identify_caller(request, database.members())
}

fn error_response(request: http.Request, failure: error.Error) -> http.Response {
  http.coded_errors(request, signoff.with_own_code(failure))
}

// HOSTS lists the names that the server answers to, and DATA is the folder for its data.
fn main() {
  system.private_file_modes()  // so that this machine's other users can't read what it saves
  host = settings.host("HOST") else "127.0.0.1"
  port = settings.port("PORT") else 8080
  http_config = http.Config { max_body: 65_536, logged_params: ["panel"] }

  // Check the settings first, since opening the data may upgrade it, and that can't be undone.
  http_config.validate(host)
  with saved_state.Store = database.open() {
    cores.each(config.core_count(port), _ => {
      http.serve(
        host,
        port,
        http_config,
        sign_in,
        error_response,
        add_routes,
        store: database.upkeep(),
      )
    })
  }
}
