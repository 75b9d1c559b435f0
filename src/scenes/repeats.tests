// Writes that are sent again, with and without an idempotency key.
import server/scenarios { Reply }
import ../main { with_server }
import ./intake { Intake, interview_alone, post_panel, set_up_intake, with_key }

with scenarios

test "a stranger who seats and removes Ann doesn't spoil her retry on another panel" {
  with_server(() => {
    (ours, theirs) = (set_up_intake(), set_up_intake(prefix: "rival_"))
    ann = with_key(ours.ann, "first mark")
    ours.mark(ann, 1, "ladder", "6")
    theirs.seat(ann)
    theirs.remove(ann)
    expect ours.post_mark(ann, 1, "ladder", "6").status() == 201
  })
}

// Makes each kind of write on one panel. A second call repeats them, with the same keys.
fn Intake.write_with_keys(self, bob_seat: Str) -> List<Reply> {
  chair = List.filled_by(7, i => with_key(@chair, "{i}"))
  marked = @post_mark(with_key(@ann, "0"), 1, "ladder", "6")
  asked = @post_correction(with_key(@ann, "1"), 1, "ladder", "7")
  [
    marked,
    asked,
    post_panel(chair[0]),
    @sent_by(chair[1]).put_cutoff("17"),
    @sent_by(chair[2]).post_candidates([5]),
    @sent_by(chair[3]).post_seat(@bob.name),
    chair[4].delete(bob_seat),
    @sent_by(chair[5]).put_decision(asked.text_at("id"), "approved"),
    @sent_by(chair[6]).sign_off("raw", "[]"),
  ]
}

test "a repeated write gets its first reply, whatever was done on another panel" {
  with_server(() => {
    (ours, theirs) = (set_up_intake(), set_up_intake(prefix: "rival_"))
    bob_seat = ours.seat_path(ours.bob)
    first = ours.write_with_keys(bob_seat)
    expect first.map(reply => reply.status()) == [201, 201, 201, 200, 204, 200, 204, 200, 201]

    for member in [ours.chair, ours.ann, ours.bob] {
      theirs.seat(member)
      theirs.mark(member, 1, "ladder", "2")
      theirs.remove(member)
    }

    _ = theirs.write_with_keys(theirs.seat_path(theirs.bob))
    for i, again in ours.write_with_keys(bob_seat) {
      expect again.status() == first[i].status() and again.body == first[i].body
    }
  })
}

test "a removed assessor can't get a stored reply by repeating a mark" {
  with_server(() => {
    intake = set_up_intake()
    ann = with_key(intake.ann, "first mark")
    intake.mark(ann, 1, "ladder", "6")
    intake.remove(ann)
    expect intake.post_mark(ann, 1, "ladder", "6").status() == 404
  })
}

test "a removed assessor can't get a stored reply by repeating a correction" {
  with_server(() => {
    intake = set_up_intake()
    intake.mark(intake.ann, 1, "ladder", "6")
    ann = with_key(intake.ann, "first correction")
    expect intake.ask(ann, 1, "ladder", "7") == intake.ask(ann, 1, "ladder", "7")
    intake.remove(ann)
    expect intake.post_correction(ann, 1, "ladder", "7").status() == 404
  })
}

test "a repeated mark keeps its first time, and only a key keeps a withdrawn one from coming back" {
  with_server(() => {
    intake = set_up_intake(interview_alone, cutoff: "10", candidates: 1)
    (ann, with_her_key) = (intake.ann, with_key(intake.ann, "first mark"))
    (at_nine, at_ten) = ("2026-01-01T09:00:00.000Z", "2026-01-01T10:00:00.000Z")
    first = intake.post_mark(with_her_key, 1, "interview", "9", at_nine)
    later = intake.post_mark(ann, 1, "interview", "9", at_ten)
    expect first.status() == 201 and later.status() == 200 and later.text_at("marked_at") == at_nine

    intake.decide(intake.ask(ann, 1, "interview", "null"), "approved")
    again = intake.post_mark(with_her_key, 1, "interview", "9", at_nine)
    expect again.status() == 201 and again.body == first.body
    intake.expect_rows("raw_outcome", [`"incomplete"`])

    intake.mark(ann, 1, "interview", "9", at_nine)
    intake.expect_rows("raw_total", ["9.00"])
  })
}
