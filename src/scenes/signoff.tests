// Signing off a panel, and what can still change afterward.
import tasks
import server/scenarios { wait }
import ../main { with_server }
import ./intake {
  Intake, crash_and_restart, interview_alone, refusal_in, set_up_intake, set_up_marked_intake,
  sign_up,
}

with scenarios

test "the chair signs off just those who meet the cutoff, once nothing is pending" {
  with_server(() => {
    intake = set_up_marked_intake()
    cat = intake.new_assessor("cat")
    expect refusal_in(intake.sign_off("adjusted", "[1,3]")) == "409 results_changed"
    intake.mark(cat, 4, "interview", "15")
    for passed in ["[1,2]", "[]", "[1,2,4,5]", "[1,2,4,99]"] {
      expect refusal_in(intake.sign_off("adjusted", passed)) == "409 results_changed"
    }

    id = intake.ask(cat, 4, "interview", "5")
    for passed in ["[1,2,4]", "[]"] {
      expect refusal_in(intake.sign_off("adjusted", passed)) == "409 correction_pending"
    }

    intake.decide(id, "declined")
    expect intake.sent_by(intake.ann).sign_off("adjusted", "[1,2,4]").status() == 403
    expect intake.sign_off("either", "[1,2,4]").status() == 400
    expect intake.chair.post("{intake.path}/signoff", `{"basis":"raw"}`).status() == 400
    expect intake.result("signoff") == "null"

    signed = intake.sign_off("adjusted", "[4,2,1,2]")
    expect signed.status() == 201 and signed.text_at("signed_at").starts_with("2027-03-01T09:0")
    expect signed.body
      == `{"basis":"adjusted","passed":[1,2,4],"signed_at":` + "{signed.json_at("signed_at")}}"
    expect intake.result("signoff") == signed.body
    expect intake.result("candidates.4.adjusted_outcome") == `"incomplete"`
  })
}

test "a sign-off can be repeated, but not changed" {
  with_server(() => {
    intake = set_up_marked_intake()
    signed = intake.sign_off("raw", "[1,3]")
    expect signed.status() == 201
    wait(1m)
    again = intake.sign_off("raw", "[3,3,1]")
    expect again.status() == 200 and again.body == signed.body
    for (basis, passed) in [("adjusted", "[1,3]"), ("adjusted", "[1,2]"), ("raw", "[1]")] {
      expect refusal_in(intake.sign_off(basis, passed)) == "409 signed_off"
    }
  })
}

test "a high total isn't signed off over a mandatory failure, and nobody has to pass" {
  with_server(() => {
    intake = set_up_intake()
    intake.mark(intake.ann, 1, "interview", "20")
    intake.mark(intake.ann, 1, "ladder", "4.99")
    expect refusal_in(intake.sign_off("raw", "[1]")) == "409 results_changed"
    expect intake.sign_off("raw", "[]").json_at("passed") == "[]"
  })
}

test "a signed-off panel refuses every change but a removal, and outlasts a crash" {
  with_server(() => {
    intake = set_up_marked_intake()
    Intake { chair, ann, bob, .. } = copy intake
    cat = intake.new_assessor("cat")
    intake.mark(cat, 4, "interview", "15")
    id = intake.ask(cat, 4, "interview", "5")
    intake.decide(id, "declined")
    signed = intake.sign_off("adjusted", "[4,2,1,2]")
    expect signed.status() == 201
    (results, record) = (intake.report("results").body, intake.record_for(chair).body)

    wait(1m)
    for reply in [
      intake.post_mark(ann, 5, "interview", "12"),
      intake.post_correction(ann, 2, "interview", "12"),
      intake.post_candidates([5, 6]),
      intake.put_cutoff("11"),
      intake.post_seat(sign_up("dan").name),
      intake.sign_off("raw", "[1,3,4]"),
    ] {
      expect refusal_in(reply) == "409 signed_off"
    }

    // Repeats that change nothing, and other refusals, are as before.
    expect intake.post_mark(ann, 2, "interview", "11").status() == 200
    expect intake.put_cutoff("12").status() == 200
    intake.enter([5])
    again = intake.sign_off("adjusted", "[1,2,4]")
    expect again.status() == 200 and again.body == signed.body
    intake.decide(id, "declined")
    expect refusal_in(intake.put_decision(id, "approved")) == "409 already_decided"
    expect refusal_in(intake.post_mark(ann, 2, "interview", "12")) == "409 mark_is_final"
    expect refusal_in(intake.post_correction(ann, 2, "interview", "11")) == "422 same_score"
    expect refusal_in(intake.post_seat("chief")) == "409 is_chair"

    intake.remove(bob)
    expect refusal_in(intake.post_seat("bob")) == "409 signed_off"
    crash_and_restart()
    expect intake.report("results").body == results and intake.record_for(chair).body == record
    expect refusal_in(intake.post_mark(ann, 5, "interview", "12")) == "409 signed_off"

    other = set_up_intake(prefix: "rival_")
    other.seat(ann)
    other.mark(ann, 1, "ladder", "6")
  })
}

test "a write that's over a quota is refused just as it was before sign-off" {
  with_server(() => {
    intake = set_up_intake()
    too_many = List.filled_by(5_001, i => i + 1)
    earlier = intake.post_candidates(too_many)
    expect earlier.status() == 409 and intake.sign_off("raw", "[]").status() == 201
    expect intake.post_candidates(too_many).body == earlier.body
  })
}

// Each of these writes spoils the chair's list, so just one of the two can succeed.
test "a write that races the sign-off either stops it or is refused" {
  racer = each(0..3)
  with_server(() => {
    intake = set_up_marked_intake()
    replies = simulate(only: [], () => tasks.map_index(2, i => match (i, racer) {
      (0, _) => intake.sign_off("raw", "[1,3]")
      (_, 0) => intake.post_mark(intake.ann, 4, "interview", "15")
      (_, 1) => intake.put_cutoff("11")
      else => intake.post_correction(intake.ann, 2, "interview", "15")
    }))

    if replies[0].status() == 201 {
      expect refusal_in(replies[1]) == "409 signed_off"
      expect intake.result("signoff") == replies[0].body
      intake.expect_rows("raw_total", ["16.00", "11.00", "13.00", "null", "null"])
      intake.expect_rows("pending_stations", ["[]", "[]", "[]", "[]", "[]"])
      expect intake.result("cutoff") == "12.00"
    } else {
      expect refusal_in(replies[0])
        == if racer == 2 { "409 correction_pending" } else { "409 results_changed" }
      expect replies[1].status() == [201, 200, 201][racer] and intake.result("signoff") == "null"
    }
  })
}

test "whatever fails, an acknowledged sign-off is kept, and names those who meet the cutoff" {
  with_server(() => {
    intake = set_up_marked_intake()
    replies = simulate(() => tasks.map_index(2, i => match i {
      0 => intake.sign_off("raw", "[1,3]")
      else => intake.post_mark(intake.ann, 4, "interview", "15")
    }))

    (record, late_total) = (intake.result("signoff"), intake.result("candidates.3.raw_total"))
    expect record == "null" or late_total == "null"
    if replies[0].end is :status(201) { expect record == replies[0].body }
    if replies[1].end is :status(201) { expect late_total == "15.00" }
  })
}

test "a sign-off checks who passes, and not their order" {
  with_server(() => {
    intake = set_up_intake(interview_alone, cutoff: "10", candidates: 2)
    intake.mark_each(intake.ann, "interview", ["14", "15"])
    expect intake.filled(1, "raw")
      == "offers 2 (15.00, #1); tied none; reserves 1 (14.00, #2); 0 left"

    intake.mark(intake.bob, 1, "interview", "20")
    expect intake.sign_off("raw", "[1,2]").status() == 201
    intake.expect_rows("raw_total", ["17.00", "15.00"])
    expect intake.filled(1, "raw")
      == "offers 1 (17.00, #1); tied none; reserves 2 (15.00, #2); 0 left"
  })
}
