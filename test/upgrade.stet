// Opens data that was saved by the build of commit 8eb0381. It has two panels with the same marks.
// The first was signed off `adjusted` with [1,2,4], so it's a legacy panel.
//
// This is a script because a scene can't check a password that was hashed outside it.
import exec
import io
import json
import web
import ./program

const old_files = embed "old_data/"

fn check_results(chair: web.Client, panel: Str, totals: [F64], mean_draw: F64) {
  for i, total in totals {
    found = chair.get_json<json.Tree>("/panels/{panel}/results/{i + 1}")
    if found.at("summary").at("adjusted_total").float() != total { panic("a total is wrong") }
    if found.at("stations").item(0).at("mean_draw").float() != mean_draw {
      panic("a mean draw is wrong")
    }
  }
}

// Returns the reply's status.
fn sign_off(chair: web.Client, panel: Str) -> Int {
  body = copy `{"basis":"adjusted","passed":[1,2,4]}`.bytes
  request = web.Request { method: "POST", body: :bytes("application/json", body) }
  chair.request("/panels/{panel}/signoff", request).status
}

fn main() {
  io.make_folders("data")
  for (name, bytes) in old_files { io.save("data/{name}", bytes) }

  // The open panel is signed off before the restart, and keeps the totals that it had then.
  for status in [201, 200] {
    server = program.start()
    chair = program.sign_in("/login", "chief", "chief password")
    listed = chair.get_json<json.Tree>("/panels").at("panels")
    (signed, open) = (listed.item(0).at("id").text(), listed.item(1).at("id").text())
    if sign_off(chair, signed) != 200 { panic("the old sign-off wasn't repeated") }
    check_results(chair, signed, [15.60, 12.60, 10.60, 16.60], mean_draw: 0.0)
    check_results(chair, open, [15.50, 12.50, 10.50, 16.50], mean_draw: 0.5)
    if sign_off(chair, open) != status { panic("the open panel wasn't signed off") }
    _ = exec.stop(server, :kill, 0s)
  }
}
