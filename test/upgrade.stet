// Opens data that was saved before mean draws came in, by the build of commit 8eb0381. It has two
// panels with the same marks, of which the first was signed off `adjusted` with [1,2,4].
//
// This is a script because a scene can't check a password that was hashed outside it.
import exec
import io
import json { Json }
import web
import ./program

const old_files = embed "old_data/"

type Total = Decimal(2)

data Row is Json { adjusted_total: Total }
data Results is Json { candidates: List<Row> }

fn check_totals(chair: web.Client, panel: Str, expected: [Total]) {
  rows = chair.get_json<Results>("/panels/{panel}/results").candidates
  if rows.map(row => row.adjusted_total) != expected { panic("an adjusted total is wrong") }
}

// Returns the reply's status.
fn sign_off(chair: web.Client, panel: Str) -> Int {
  body = copy `{"basis":"adjusted","passed":[1,2,4]}`.bytes
  request = web.Request { method: "POST", body: :bytes("application/json", body) }
  chair.request("/panels/{panel}/signoff", request).status
}

fn main() {
  io.make_folders("data")
  for (name, bytes) in old_files { io.save("data/{name}", bytes) }

  running = program.start()
  chair = program.sign_in("/login", "chief", "chief password")
  listed = chair.get_json<json.Tree>("/panels").at("panels")
  (signed, open) = (listed.item(0).at("id").text(), listed.item(1).at("id").text())
  if sign_off(chair, signed) != 200 { panic("the old sign-off wasn't repeated") }
  check_totals(chair, signed, [15.60, 12.60, 10.60, 16.60])
  if sign_off(chair, open) != 201 { panic("the open panel wasn't signed off") }
  _ = exec.stop(running, :kill, 0s)
}
