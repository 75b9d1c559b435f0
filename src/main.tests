// Runs the real server on a simulated network, disk and clock, and sweeps all of its routes. The
// tests of each subject are in scenes/.
import json
import server/access_test { Customer }
import server/request_search
import server/scenarios
import ./scenes/intake {
  Intake, interview_alone, new_panel, set_up_intake, sign_up, usual_stations,
}

pub fn with_server(scenario: fn()) { scenarios.run(main, scenario) }

// A customer is one panel and its people. The next two tests find each route by themselves.
fn set_up_customer(name: Str) -> Customer {
  // A leak is known by the customer's name, so the reports and /assignments have to show it.
  stations = usual_stations.replace("interview", "{name}'s interview")
  intake = set_up_intake(stations, prefix: "{name}_")
  deputy = sign_up("{name}_deputy")
  Intake { ..intake, path: new_panel(deputy), chair: deputy }.seat(intake.chair)
  settled = Intake { ..intake, path: new_panel(intake.chair, interview_alone, "0") }
  settled.seat(intake.ann)

  // The offers have no text, so each customer has a candidate's number that's theirs alone.
  numbers: List<Int> = [1, 2, 987_650_000 + name.bytes.sum(byte => Int(byte))]
  settled.enter(numbers)
  for candidate in numbers { settled.mark(intake.ann, candidate, "interview", "12") }
  expect settled.sign_off("adjusted", json.encode(numbers)).status() == 201

  intake.mark(intake.ann, 1, "ladder", "4")
  intake.mark(intake.bob, 1, "ladder", "7")
  _ = intake.report("drift?time_zone=Europe/London")
  expect settled.get_offers(1, "raw").status() == 200
  intake.decide(intake.ask(intake.bob, 1, "ladder", "8"), "approved")
  intake.decide(intake.ask(intake.bob, 1, "ladder", "9"), "declined")
  _ = intake.ask(intake.ann, 1, "ladder", "5")
  bob_seat = intake.seat_path(intake.bob)
  Customer {
    people: [intake.chair, intake.ann],
    refused: [
      (
        intake.ann,
        "/panels/:panel/* except /panels/:panel /panels/:panel/candidates /panels/:panel/marks "
          + "/panels/:panel/corrections",
      ),
      (intake.ann, "POST /panels/:panel/candidates"),
    ],
    leavers: [(intake.bob, intake.chair.new_request("DELETE", bob_seat, ""))],
  }
}

test "each route keeps panels apart" with scenarios {
  set_time_limit(5m)

  // A chair may seat any member, including one who also sits on someone else's panel.
  access_test.run(with_server, set_up_customer, [
    :shared_input("POST /panels/:panel/assessors", "name"),
  ])
}

// This fails if a generated request breaks a rule in state.stet, causes a panic or gets a 500.
test "no sequence of requests breaks a rule" (seed: request_search.Seed) with scenarios {
  request_search.run(with_server, seed, set_up_customer)
}
