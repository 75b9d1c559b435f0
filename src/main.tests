// These tests run the real server on a simulated network, disk and clock.
import server/access_test { Customer }
import server/request_search
import server/scenarios { Reply, TestClient, anonymous, as_user, kill, start }

fn with_server(scenario: fn()) { scenarios.run(main, scenario) }

fn sign_up(name: Str) -> TestClient {
  as_user(name).with_login(anonymous().post("/join", "name={name}&password={name}+password", :form))
}

fn log_in(name: Str) -> TestClient {
  as_user(name)
    .with_login(anonymous().post("/login", "name={name}&password={name}+password", :form))
}

const usual_stations =
  `[{"name":"interview","max_mark":20},{"name":"ladder","max_mark":10,"pass_mark":5}]`

fn post_panel(chair: TestClient, stations: Str = usual_stations, cutoff: Str = "18") -> Reply {
  chair.post(
    "/panels",
    "\{\"name\":\"{chair.name}'s intake\",\"stations\":{stations},\"cutoff\":{cutoff}}",
  )
}

// ## Setting up

test "a panel is made with its stations" with scenarios {
  with_server(() => {
    expect post_panel(anonymous()).status() == 401
    made = post_panel(sign_up("chief"))
    expect made.status() == 201
    expect made.json_at("stations.0") == `{"name":"interview","max_mark":20.00,"pass_mark":null}`
    expect made.json_at("stations.1.pass_mark") == "5.00"
  })
}

test "a panel that makes no sense is refused" with scenarios {
  with_server(() => {
    chair = sign_up("chief")
    for stations in [
      `[]`,
      `[{"name":" ","max_mark":20}]`,
      `[{"name":"hose","max_mark":0}]`,
      `[{"name":"hose","max_mark":20,"pass_mark":20.01}]`,
      `[{"name":"hose","max_mark":20,"passmark":5}]`,
      `[{"name":"hose","max_mark":20},{"name":"Hose ","max_mark":20}]`,
    ] {
      expect post_panel(chair, stations, "0").status() == 400
    }

    expect post_panel(chair, cutoff: "30.01").status() == 400
    expect post_panel(chair, cutoff: "30").status() == 201
  })
}

// ## Every route

// A customer is one panel, with its chair. The next two tests find each route by themselves.
fn set_up_customer(name: Str) -> Customer {
  (chair, spare) = (sign_up(name), log_in(name))
  _ = post_panel(chair)
  Customer { people: [chair], leavers: [(spare, spare.new_request("POST", "/logout", ""))] }
}

test "each route keeps panels apart" with scenarios {
  set_time_limit(5m)
  access_test.run(with_server, set_up_customer)
}

// This fails if a generated request breaks a rule in state.stet, causes a panic or gets a 500.
test "no sequence of requests breaks a rule" (seed: request_search.Seed) with scenarios {
  request_search.run(with_server, seed, set_up_customer)
}
