// Asking for a correction to a mark, and deciding it.
import tasks
import server/scenarios { wait }
import ../main { with_server }
import ./intake {
  Intake, crash_and_restart, failed, interview_alone, meets, new_panel, refusal_in, set_up_intake,
  set_up_marked_intake, sign_up,
}

with scenarios

test "a correction is shown to its own assessor and the chair, and changes no mark" {
  with_server(() => {
    intake = set_up_intake(candidates: 2)
    for assessor in [intake.ann, intake.bob] { intake.mark(assessor, 2, "ladder", "6") }
    bobs = intake.post_correction(intake.bob, 2, "ladder", "null", "wrong candidate")
    anns = intake.post_correction(intake.ann, 2, "ladder", "0")
    expect bobs.status() == 201 and anns.status() == 201
    expect bobs.body
      == "\{\"id\":{bobs.json_at("id")},"
        + `"assessor":"bob","candidate":2,"station":"ladder","old_score":6.00,"new_score":null,`
        + `"reason":"wrong candidate","status":"pending",`
        + "\"requested_at\":{bobs.json_at("requested_at")},\"decided_at\":null}"
    expect bobs.text_at("requested_at").starts_with("2027-03-01T09:0")

    crash_and_restart()
    expect intake.record_for(intake.chair).json_at("corrections") == "[{bobs.body},{anns.body}]"
    expect intake.record_for(intake.ann).json_at("corrections") == "[{anns.body}]"
    expect intake.record_for(sign_up("cat")).status() == 404
    expect intake.own_marks(intake.ann).json_at("marks.0.score") == "6.00"
  })
}

test "a correction is checked as a mark is, before its mark is looked for" {
  with_server(() => {
    intake = set_up_intake()
    ann = intake.ann
    expect refusal_in(intake.post_correction(ann, 5, "hose", "11")) == "422 unknown_station"
    expect refusal_in(intake.post_correction(ann, 5, "ladder", "11")) == "422 unknown_candidate"
    expect refusal_in(intake.post_correction(ann, 1, "ladder", "10.01")) == "422 score_too_high"
    expect refusal_in(intake.post_correction(ann, 1, "ladder", "null")) == "422 no_such_mark"

    intake.mark(ann, 1, "ladder", "6")
    for score in ["-1", "4.999"] {
      expect intake.post_correction(ann, 1, "ladder", score).status() == 400
    }

    expect intake.post_correction(ann, 1, "ladder", "10", "é".repeat(201)).status() == 400
    expect intake.post_correction(ann, 1, "ladder", "10", "é".repeat(200)).status() == 201
    expect refusal_in(intake.post_correction(ann, 1, "ladder", "6")) == "422 same_score"
  })
}

// Ann has typed 1.4 for 14, on a candidate whom she shares with Bob.
fn set_up_mistyped_intake() -> Intake {
  intake = set_up_intake(interview_alone, cutoff: "12", candidates: 3)
  intake.mark(intake.ann, 1, "interview", "1.4", marked_at: "2026-03-02T09:00:00Z")
  intake.mark(intake.ann, 2, "interview", "10")
  intake.mark(intake.bob, 1, "interview", "14")
  intake.mark(intake.bob, 3, "interview", "15")
  intake
}

test "approving a correction puts right the mark, and every total that it had moved" {
  with_server(() => {
    intake = set_up_mistyped_intake()
    ann = intake.ann
    intake.expect_rows("adjusted_total", ["7.70", "16.30", "8.70"])
    expect intake.result("depends_on_adjustment") == "[2,3]"
    expect intake.result("signoff") == "null"

    asked = intake.post_correction(ann, 1, "interview", "14", "typed 1.4 for 14")
    expect asked.status() == 201
    expect asked.json_at("old_score") == "1.40" and asked.json_at("new_score") == "14.00"
    intake.expect_rows("adjusted_total", ["7.70", "16.30", "8.70"])
    intake.expect_rows("pending_stations", [`["interview"]`, "[]", "[]"])
    intake.expect_rows("corrected_stations", ["[]", "[]", "[]"])

    intake.decide(asked.text_at("id"), "approved")
    intake.expect_rows("pending_stations", ["[]", "[]", "[]"])
    intake.expect_rows("corrected_stations", [`["interview"]`, "[]", "[]"])
    intake.expect_totals(["14.00", "10.00", "15.00"])
    expect intake.result("depends_on_adjustment") == "[]"

    own = intake.own_marks(ann)
    expect own.json_at("marks.0.score") == "14.00"
    expect own.text_at("marks.0.marked_at") == "2026-03-02T09:00:00.000Z"
    expect intake.post_mark(ann, 1, "interview", "14").status() == 200
    expect refusal_in(intake.post_mark(ann, 1, "interview", "1.4")) == "409 mark_is_final"
  })
}

test "a correction is asked once and decided once, and declining it changes no mark" {
  with_server(() => {
    intake = set_up_mistyped_intake()
    (ann, cat) = (intake.ann, intake.new_assessor("cat"))
    approved = intake.put_decision(intake.ask(ann, 1, "interview", "14"), "approved")
    expect refusal_in(intake.post_correction(ann, 3, "interview", "12")) == "422 no_such_mark"
    expect refusal_in(intake.post_correction(cat, 1, "interview", "12")) == "422 no_such_mark"
    expect refusal_in(intake.post_correction(ann, 2, "interview", "21")) == "422 score_too_high"
    expect refusal_in(intake.post_correction(ann, 2, "interview", "10")) == "422 same_score"
    no_score = `{"candidate":2,"station":"interview","reason":"mistyped"}`
    expect ann.post("{intake.path}/corrections", no_score).status() == 400
    expect intake.post_correction(ann, 2, "interview", "12", "").status() == 400

    first = intake.post_correction(ann, 2, "interview", "12")
    wait(1m)
    again = intake.post_correction(ann, 2, "interview", "12", "another reason")
    expect first.status() == 201 and again.status() == 200 and again.body == first.body
    expect refusal_in(intake.post_correction(ann, 2, "interview", "null"))
      == "409 correction_pending"

    id = first.text_at("id")
    expect intake.sent_by(ann).put_decision(id, "approved").status() == 403
    expect intake.post_correction(intake.chair, 2, "interview", "12").status() == 403
    expect intake.put_decision(id, "pending").status() == 400
    declined = intake.put_decision(id, "declined")
    expect declined.status() == 200 and declined.text_at("status") == "declined"
    expect declined.text_at("decided_at") > declined.text_at("requested_at")
    wait(1m)
    repeated = intake.put_decision(id, "declined")
    expect repeated.status() == 200 and repeated.body == declined.body
    expect refusal_in(intake.put_decision(id, "approved")) == "409 already_decided"

    intake.expect_totals(["14.00", "10.00", "15.00"])
    intake.expect_rows("pending_stations", ["[]", "[]", "[]"])
    intake.expect_rows("corrected_stations", [`["interview"]`, "[]", "[]"])
    for member in [ann, intake.chair] {
      expect intake.record_for(member).json_at("corrections") == "[{approved.body},{declined.body}]"
    }

    expect intake.record_for(intake.bob).json_at("corrections") == "[]"
  })
}

test "a withdrawn mark is as if never given" {
  with_server(() => {
    intake = set_up_marked_intake(candidates: 4)
    bob = intake.bob
    intake.mark(bob, 4, "interview", "9")
    intake.expect_rows("adjusted_total", ["16.50", "13.50", "11.50", "7.50"])
    ids = [1, 4].map(candidate => intake.ask(bob, candidate, "interview", "null"))
    for id in ids { intake.decide(id, "approved") }
    intake.expect_totals(["14.00", "11.00", "13.00", "null"])
    corrected = [`["interview"]`, "[]", "[]", `["interview"]`]
    intake.expect_rows("corrected_stations", corrected)
    expect intake.result("candidates.3.raw_outcome") == `"incomplete"`
    expect intake.result("unlinked_stations.0.station") == `"interview"`
    report = intake.report("strictness")
    for group in 0..2 {
      expect report.json_at("groups.{group}.assessors.0.strictness") == "null"
    }

    own = intake.own_marks(bob)
    expect own.int_at("marks.size") == 1 and own.int_at("marks.0.candidate") == 3

    // A late repeat of the approval mustn't withdraw the new mark.
    intake.mark(bob, 4, "interview", "12")
    intake.decide(ids[1], "approved")
    intake.expect_totals(["14.00", "11.00", "13.00", "12.00"])
    intake.expect_rows("corrected_stations", corrected)
  })
}

test "a removed assessor's corrections can still fail or pass someone at a mandatory station" {
  with_server(() => {
    intake = set_up_intake(candidates: 2)
    (ann, cat) = (intake.ann, intake.new_assessor("cat"))
    for i, ann_gives in ["6", "2"] {
      intake.mark(cat, i + 1, "interview", "20")
      intake.mark(ann, i + 1, "ladder", ann_gives)
      intake.mark(intake.bob, i + 1, "ladder", "6")
    }

    intake.expect_rows("raw_outcome", [meets, failed])
    intake.expect_rows("split_stations", ["[]", `["ladder"]`])

    ids = [intake.ask(ann, 1, "ladder", "3"), intake.ask(ann, 2, "ladder", "7")]
    intake.remove(ann)
    for id in ids { intake.decide(id, "approved") }
    for outcome in ["raw_outcome", "adjusted_outcome"] {
      intake.expect_rows(outcome, [failed, meets])
    }

    intake.expect_totals(["24.50", "26.50"])
    intake.expect_rows("split_stations", [`["ladder"]`, "[]"])
    expect intake.record_for(ann).status() == 404
  })
}

test "a row names each pending or corrected station once, in the panel's order" {
  with_server(() => {
    intake = set_up_intake(candidates: 1)
    var ids = List<Text>()
    for assessor in [intake.ann, intake.bob] {
      for station in ["ladder", "interview"] {
        intake.mark(assessor, 1, station, "6")
        ids.push(intake.ask(assessor, 1, station, "7"))
      }
    }

    both = `["interview","ladder"]`
    intake.expect_rows("pending_stations", [both])
    for id in ids[..3] { intake.decide(id, "approved") }
    intake.expect_rows("pending_stations", [`["interview"]`])
    intake.expect_rows("corrected_stations", [both])
  })
}

test "a correction can only be decided on its own panel" {
  with_server(() => {
    intake = set_up_intake()
    intake.mark(intake.ann, 1, "ladder", "6")
    id = intake.ask(intake.ann, 1, "ladder", "7")
    other = Intake { ..intake, path: new_panel(intake.chair) }
    expect other.put_decision(id, "approved").status() == 404
    expect other.record_for(other.chair).json_at("corrections") == "[]"
    expect intake.put_decision("nothing", "approved").status() == 404
  })
}

test "each assessor may have 100 corrections, whatever became of them" {
  with_server(() => {
    intake = set_up_intake(interview_alone, cutoff: "12", candidates: 1)
    for assessor in [intake.ann, intake.bob] { intake.mark(assessor, 1, "interview", "10") }
    var ids = List.filled_by(100, _ => {
      id = intake.ask(intake.ann, 1, "interview", "11")
      intake.decide(id, "declined")
      id
    })

    expect intake.post_correction(intake.ann, 1, "interview", "11").status() == 409
    ids.push(intake.ask(intake.bob, 1, "interview", "11"))
    record = intake.record_for(intake.chair)
    expect record.int_at("corrections.size") == 101
    for i, id in ids { expect record.text_at("corrections.{i}.id") == id }
  })
}

test "of two corrections or two decisions that are sent at once, only one is kept" {
  with_server(() => {
    intake = set_up_intake()
    intake.mark(intake.ann, 1, "ladder", "6")
    (scores, statuses) = (["7.00", "8.00"], ["approved", "declined"])
    (asks, decisions) = simulate(only: [], () => {
      asked = tasks.map_index(2, i => intake.post_correction(intake.ann, 1, "ladder", scores[i]))
      id = intake.record_for(intake.chair).text_at("corrections.0.id")
      (asked, tasks.map_index(2, i => intake.put_decision(id, statuses[i])))
    })

    ask = asks.find_where(reply => reply.status() == 201) else panic("neither was kept")
    decision = decisions.find_where(reply => reply.status() == 200) else panic("neither was kept")
    expect refusal_in(asks[1 - ask]) == "409 correction_pending"
    expect refusal_in(decisions[1 - decision]) == "409 already_decided"
    expect intake.record_for(intake.ann).json_at("corrections") == "[{decisions[decision].body}]"
    expect intake.own_marks(intake.ann).json_at("marks.0.score")
      == if decision == 0 { scores[ask] } else { "6.00" }
  })
}

test "whatever fails, a mark changes just when its approval is on record" {
  with_server(() => {
    intake = set_up_intake()
    for assessor in [intake.ann, intake.bob] { intake.mark(assessor, 1, "ladder", "6") }
    id = intake.ask(intake.ann, 1, "ladder", "7")
    replies = simulate(() => tasks.map_index(2, i => match i {
      0 => intake.put_decision(id, "approved")
      else => intake.post_correction(intake.bob, 1, "ladder", "null")
    }))

    is_approved = intake.record_for(intake.ann).text_at("corrections.0.status") == "approved"
    expect is_approved or replies[0].end is not :status(200)
    expect intake.own_marks(intake.ann).json_at("marks.0.score")
      == if is_approved { "7.00" } else { "6.00" }

    retried = intake.post_correction(intake.bob, 1, "ladder", "null").status()
    expect retried == 200 or (retried == 201 and replies[1].end is not :status(201))
    expect intake.record_for(intake.chair).int_at("corrections.size") == 2
  })
}
