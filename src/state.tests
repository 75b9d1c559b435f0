// These tests break each rule in `State.rules` on purpose. The routes never do, so nothing else
// would notice if a rule were weakened or removed.

fn panel_of(chair: Str) -> Panel {
  ladder = Station { name: "ladder", max_mark: 10, pass_mark: 5 }
  Panel { name: "Spring", chair, stations: [ladder], cutoff: 6 }
}

const active_seat = Seat { name: "someone", is_active: true }

// Returns whether the rules let `user_id` make this edit, starting from a State in which "chief"
// chairs the panel "p", on which Ann sits and Bo once sat. It has the candidates 1 and 2.
fn is_allowed(user_id: Str, make_edit: fn(edit State)) -> Bool {
  var before = State {}
  before.panels.put("p", panel_of("chief"))
  before.seats.put(("p", "ann"), active_seat)
  before.seats.put(("p", "bo"), Seat { name: "Bo", is_active: false })
  for number in [1, 2] { before.candidates.put(("p", number), Candidate {}) }
  var after = copy before, tx = saved_state.fake_tx(user_id, Moment.epoch())
  make_edit(edit after)
  saved_state.run_rules(before, after, edit tx)
  tx.broken_rule is none
}

test "only its chair changes a panel, and never its stations" {
  raised = Panel { ..panel_of("chief"), cutoff: 7 }
  eased = Panel { ..panel_of("chief"), stations: [Station { name: "ladder", max_mark: 10 }] }
  expect is_allowed("chief", state => state.panels.put("p", raised))
  expect not is_allowed("ann", state => state.panels.put("p", raised))
  expect not is_allowed("ann", state => state.panels.put("q", raised))
  expect not is_allowed("ann", state => state.panels.put("p", panel_of("ann")))
  expect not is_allowed("chief", state => state.panels.put("p", panel_of("ann")))
  expect not is_allowed("chief", state => state.panels.put("p", eased))
  expect not is_allowed("chief", state => state.panels.remove("p"))
}

test "a member chairs at most 200 panels" {
  count = each(200, 201)
  expect (count == 200)
    == is_allowed("ann", state => for i in 0..count { state.panels.put("{i}", panel_of("ann")) })
}

test "only the chair seats assessors, and can't be one" {
  expect is_allowed("chief", state => state.seats.put(("p", "cy"), active_seat))
  expect not is_allowed("ann", state => state.seats.put(("p", "cy"), active_seat))
  expect not is_allowed("chief", state => state.seats.put(("p", "chief"), active_seat))
  expect not is_allowed("chief", state => state.seats.remove(("p", "ann")))
}

test "a panel has at most 200 assessors" {
  count = each(200, 201)
  expect (count == 200) == is_allowed(
    "chief",
    state => for i in 2..count { state.seats.put(("p", "{i}"), active_seat) },
  )
}

test "only the chair enters candidates, and none is removed" {
  expect is_allowed("chief", state => state.candidates.put(("p", 3), Candidate {}))
  expect not is_allowed("ann", state => state.candidates.put(("p", 3), Candidate {}))
  expect not is_allowed("chief", state => state.candidates.remove(("p", 1)))
}

test "a panel has at most 5,000 candidates" {
  count = each(5_000, 5_001)
  expect (count == 5_000) == is_allowed(
    "chief",
    state => for i in 1..=count { state.candidates.put(("p", i), Candidate {}) },
  )
}
