// These tests break each rule in `State.rules` on purpose. The routes never do, so nothing else
// would notice if a rule were weakened or removed.

fn panel_of(chair: Str) -> Panel {
  ladder = Station { name: "ladder", max_mark: 10, pass_mark: 5 }
  Panel { name: "Spring", chair, stations: [ladder], cutoff: 6 }
}

const active_seat = Seat { name: "someone", is_active: true }

fn mark_by(assessor: Str, score: Score, panel_id: Str = "p") -> Private<Mark> {
  Private(panel_id, Mark { assessor, score, marked_at: Moment.epoch() })
}

// "chief" chairs the panel "p", on which Ann sits and Bo once sat. It has the candidates 1 and 2,
// and Ann has marked the first.
fn usual_state() -> State {
  var state = State {}
  state.panels.put("p", panel_of("chief"))
  state.seats.put(("p", "ann"), active_seat)
  state.seats.put(("p", "bo"), Seat { name: "Bo", is_active: false })
  for number in [1, 2] { state.candidates.put(("p", number), Candidate {}) }
  state.marks.put(("p", "ann", 0, 1), mark_by("ann", 4))
  state
}

// Returns whether the rules let `user_id` make this edit.
fn State.allows(self, user_id: Str, make_edit: fn(edit State)) -> Bool {
  var after = copy self, tx = saved_state.fake_tx(user_id, Moment.epoch())
  make_edit(edit after)
  saved_state.run_rules(self, after, edit tx)
  tx.broken_rule is none
}

fn is_allowed(user_id: Str, make_edit: fn(edit State)) -> Bool {
  usual_state().allows(user_id, make_edit)
}

test "only its chair changes a panel, and never its stations" {
  raised = Panel { ..panel_of("chief"), cutoff: 7 }
  eased = Panel { ..panel_of("chief"), stations: [Station { name: "ladder", max_mark: 10 }] }
  expect is_allowed("chief", state => state.panels.put("p", raised))
  expect not is_allowed("ann", state => state.panels.put("p", raised))
  expect not is_allowed("ann", state => state.panels.put("q", raised))
  expect not is_allowed("ann", state => state.panels.put("p", panel_of("ann")))
  expect not is_allowed("chief", state => state.panels.put("p", panel_of("ann")))
  expect not is_allowed("chief", state => state.panels.put("p", eased))
  expect not is_allowed("chief", state => state.panels.remove("p"))
}

test "a member chairs at most 200 panels" {
  count = each(200, 201)
  expect (count == 200)
    == is_allowed("ann", state => for i in 0..count { state.panels.put("{i}", panel_of("ann")) })
}

test "only the chair seats assessors, and can't be one" {
  expect is_allowed("chief", state => state.seats.put(("p", "cy"), active_seat))
  expect not is_allowed("ann", state => state.seats.put(("p", "cy"), active_seat))
  expect not is_allowed("chief", state => state.seats.put(("p", "chief"), active_seat))
  expect not is_allowed("chief", state => state.seats.remove(("p", "ann")))
}

test "a panel has at most 200 assessors" {
  count = each(200, 201)
  expect (count == 200) == is_allowed(
    "chief",
    state => for i in 2..count { state.seats.put(("p", "{i}"), active_seat) },
  )
}

test "only the chair enters candidates, and none is removed" {
  expect is_allowed("chief", state => state.candidates.put(("p", 3), Candidate {}))
  expect not is_allowed("ann", state => state.candidates.put(("p", 3), Candidate {}))
  expect not is_allowed("chief", state => state.candidates.remove(("p", 1)))
}

test "a panel has at most 5,000 candidates" {
  count = each(5_000, 5_001)
  expect (count == 5_000) == is_allowed(
    "chief",
    state => for i in 1..=count { state.candidates.put(("p", i), Candidate {}) },
  )
}

test "a mark is never changed or removed without a correction" {
  user_id = each("ann", "chief")
  expect not is_allowed(user_id, state => state.marks.put(("p", "ann", 0, 1), mark_by("ann", 5)))
  expect not is_allowed(user_id, state => state.marks.remove(("p", "ann", 0, 1)))
}

fn may_add(user_id: Str, key: MarkKey, mark: Private<Mark>) -> Bool {
  is_allowed(user_id, state => state.marks.put(key, mark))
}

test "a seated assessor marks in their own name, within the scale" {
  expect may_add("ann", ("p", "ann", 0, 2), mark_by("ann", 10))
  expect not may_add("ann", ("p", "ann", 0, 2), mark_by("ann", 10.01))
  expect not may_add("ann", ("p", "ann", 1, 2), mark_by("ann", 5))
  expect not may_add("ann", ("p", "ann", 0, 3), mark_by("ann", 5))
  expect not may_add("ann", ("p", "ann", 0, 2), mark_by("bo", 5))
  expect not may_add("ann", ("p", "ann", 0, 2), mark_by("ann", 5, "q"))
  expect not may_add("chief", ("p", "ann", 0, 2), mark_by("ann", 5))
  expect not may_add("bo", ("p", "bo", 0, 2), mark_by("bo", 5))
}

test "an assessor gives at most 2,000 marks on a panel" {
  count = each(2_000, 2_001)
  var before = State {}, tx = saved_state.fake_tx("ann", Moment.epoch())
  before.panels.put("p", panel_of("chief"))
  before.seats.put(("p", "ann"), active_seat)
  for number in 1..=count { before.candidates.put(("p", number), Candidate {}) }

  // Bo's mark mustn't count, or Ann could learn of it by when she's refused.
  before.marks.put(("p", "bo", 0, 1), mark_by("bo", 5))
  var after = copy before
  for number in 1..=count { after.marks.put(("p", "ann", 0, number), mark_by("ann", 5)) }
  saved_state.run_rules(before, after, edit tx)
  expect (tx.broken_rule is none) == (count == 2_000)
}

// ## Corrections

// Ann asks for 6 in place of her 4.
const asked = Correction {
  assessor: "ann",
  station: 0,
  candidate: 1,
  old_score: 4,
  new_score: 6,
  reason: "mistyped",
  status: :pending,
  requested_at: Moment.epoch(),
  decided_at: none,
}

fn State.record(edit self, correction: Correction, id: Str = "c") {
  @corrections.put(("p", id), Private("p", correction))
}

fn may_ask(user_id: Str, correction: Correction) -> Bool {
  var before = usual_state()
  before.marks.put(("p", "bo", 0, 1), mark_by("bo", 4))
  before.allows(user_id, state => state.record(correction))
}

test "a seated assessor asks about their own mark, within the scale" {
  expect may_ask("ann", Correction { ..asked, new_score: 10 })
  expect may_ask("ann", Correction { ..asked, new_score: none })
  expect not may_ask("ann", Correction { ..asked, new_score: 10.01 })
  expect not may_ask("ann", Correction { ..asked, old_score: 5 })
  expect not may_ask("ann", Correction { ..asked, candidate: 2 })
  expect not may_ask("ann", Correction { ..asked, status: :approved })
  expect not may_ask("ann", Correction { ..asked, decided_at: Moment.epoch() })
  expect not may_ask("chief", asked)
  expect not may_ask("bo", Correction { ..asked, assessor: "bo" })
  expect not is_allowed("ann", state => state.corrections.put(("p", "c"), Private("q", asked)))
}

fn Correction.decided(self, status: Status) -> Correction {
  Correction { ..self, status, decided_at: Moment.epoch() }
}

// Returns whether `user_id` may rewrite Ann's correction, and leave her mark as `mark`.
fn may_decide(user_id: Str, was: Correction, now: Correction, mark: Private<Mark>?) -> Bool {
  var before = usual_state()
  before.record(was)
  before.allows(user_id, state => {
    state.record(now)
    key: MarkKey = ("p", "ann", 0, 1)
    if mark is some(stored) { state.marks.put(key, stored) } else { state.marks.remove(key) }
  })
}

test "a mark changes only when its correction is approved, and just as was asked" {
  (approved, declined) = (asked.decided(:approved), asked.decided(:declined))
  expect may_decide("chief", asked, approved, mark_by("ann", 6))
  retimed = Private("p", Mark { assessor: "ann", score: 6, marked_at: Moment.epoch() + 1h })
  for wrong in [mark_by("ann", 4), mark_by("ann", 7), mark_by("bo", 6), retimed] {
    expect not may_decide("chief", asked, approved, wrong)
  }

  expect not may_decide("chief", asked, approved, none)
  expect not may_decide("chief", asked, asked, mark_by("ann", 6))
  expect not may_decide("chief", asked, declined, mark_by("ann", 6))
  expect not may_decide("chief", approved, approved, mark_by("ann", 6))

  withdrawal = Correction { ..asked, new_score: none }
  expect may_decide("chief", withdrawal, withdrawal.decided(:approved), none)
  expect not may_decide("chief", withdrawal, withdrawal.decided(:approved), mark_by("ann", 0))
  expect not may_decide("chief", withdrawal, withdrawal.decided(:declined), none)
}

test "approving one mark's correction lets no other mark change" {
  var before = usual_state()
  before.record(asked)
  before.marks.put(("p", "bo", 0, 1), mark_by("bo", 4))
  expect not before.allows("chief", state => {
    state.record(asked.decided(:approved))
    for name in ["ann", "bo"] { state.marks.put(("p", name, 0, 1), mark_by(name, 6)) }
  })
}

test "a correction is kept as it was asked, and the chair decides it once" {
  (declined, mark) = (asked.decided(:declined), mark_by("ann", 4))
  expect may_decide("chief", asked, declined, mark)
  expect not may_decide("ann", asked, declined, mark)
  expect not may_decide("ann", asked, asked.decided(:approved), mark_by("ann", 6))
  expect not may_decide("chief", declined, asked.decided(:approved), mark_by("ann", 6))
  expect not may_decide("chief", declined, asked, mark)
  for rewritten in [
    asked.decided(:pending),
    Correction { ..declined, reason: "something else" },
    Correction { ..declined, new_score: 7 },
    Correction { ..declined, decided_at: none },
  ] {
    expect not may_decide("chief", asked, rewritten, mark)
  }

  var before = usual_state()
  before.record(each(asked, declined))
  expect not before.allows(each("ann", "chief"), state => state.corrections.remove(("p", "c")))
}

test "an assessor asks for at most 100 corrections on a panel" {
  count = each(100, 101)
  var before = usual_state()
  for i in 1..count {
    before.record(Correction { ..asked, status: :declined }, "{i}")
  }

  // Neither Bo's nor those on another panel count.
  before.record(Correction { ..asked, assessor: "bo" }, "bo's")
  before.corrections.put(("q", "c"), Private("q", asked))
  expect before.allows("ann", state => state.record(asked)) == (count == 100)
}

// ## Signing off

const signed = Signoff { basis: :raw, passed: [], signed_at: Moment.epoch(), is_legacy: false }

test "only the chair signs off, once, and with no correction pending" {
  var before = usual_state()
  before.record(asked.decided(:declined), "earlier")
  before.corrections.put(("q", "c"), Private("q", asked))
  expect before.allows("chief", state => state.signoffs.put("p", signed))
  expect not before.allows("ann", state => state.signoffs.put("p", signed))

  var waiting = copy before
  waiting.record(asked)
  expect not waiting.allows("chief", state => state.signoffs.put("p", signed))

  before.signoffs.put("p", signed)
  expect not before.allows("chief", state => state.signoffs.put("p", Signoff {
    ..signed,
    passed: [1],
  }))

  expect not before.allows("chief", state => state.signoffs.remove("p"))
}

test "a new sign-off isn't a legacy one" {
  expect not is_allowed("chief", state => state.signoffs.put("p", Signoff {
    ..signed,
    is_legacy: true,
  }))
}

test "after sign-off, a panel changes only by an assessor's removal" {
  var before = usual_state()
  before.signoffs.put(each("p", "q"), signed)
  is_open = not before.signoffs.has("p")
  raised = Panel { ..panel_of("chief"), cutoff: 7 }
  renamed = Seat { name: "another", is_active: false }
  expect is_open == before.allows("chief", state => state.panels.put("p", raised))
  expect is_open == before.allows("chief", state => state.candidates.put(("p", 3), Candidate {}))
  expect is_open == before.allows("chief", state => state.seats.put(("p", "cy"), renamed))
  expect is_open == before.allows("chief", state => state.seats.put(("p", "bo"), active_seat))
  expect is_open == before.allows("chief", state => state.seats.put(("p", "ann"), renamed))
  expect is_open
    == before.allows("ann", state => state.marks.put(("p", "ann", 0, 2), mark_by("ann", 5)))
  expect is_open == before.allows("ann", state => state.record(asked))
  expect before.allows("chief", state => state.seats.put(("p", "ann"), Seat {
    ..active_seat,
    is_active: false,
  }))
}
