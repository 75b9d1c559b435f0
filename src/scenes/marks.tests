// Giving marks, through races and faults.
import tasks
import server/scenarios
import ../main { with_server }
import ./intake { crash_and_restart, set_up_intake }

with scenarios

test "posting again can't change a mark, which survives a crash" {
  with_server(() => {
    intake = set_up_intake()
    intake.mark(intake.ann, 1, "ladder", "6.5")
    crash_and_restart()
    expect intake.post_mark(intake.ann, 1, "ladder", "6.50").status() == 200
    expect intake.post_mark(intake.ann, 1, "ladder", "7").text_at("error") == "mark_is_final"

    own = intake.own_marks(intake.ann)
    expect own.int_at("marks.size") == 1 and own.json_at("marks.0.score") == "6.50"
    expect intake.own_marks(intake.bob).int_at("marks.size") == 0
  })
}

test "a mark that doesn't fit the panel is refused" {
  with_server(() => {
    intake = set_up_intake()
    ann = intake.ann
    expect intake.post_mark(intake.chair, 1, "ladder", "5").status() == 403
    expect intake.post_mark(ann, 5, "ladder", "5").text_at("error") == "unknown_candidate"
    expect intake.post_mark(ann, 1, "hose", "5").text_at("error") == "unknown_station"
    expect intake.post_mark(ann, 1, "ladder", "10.01").text_at("error") == "score_too_high"
    for score in ["-1", "4.999", "null"] {
      expect intake.post_mark(ann, 1, "ladder", score).status() == 400
    }

    expect ann.post("{intake.path}/marks", `{"candidate":1,"station":"ladder"}`).status() == 400
    for marked_at in ["2027-03-02T09:00:00Z", "0000-03-02T09:00:00Z"] {
      expect intake.post_mark(ann, 1, "ladder", "5", marked_at).text_at("error") == "bad_time"
    }

    expect intake.own_marks(ann).int_at("marks.size") == 0
  })
}

test "of two different scores that are sent at once, only one is kept" {
  with_server(() => {
    intake = set_up_intake()
    statuses = simulate(only: [], () => {
      tasks.map_index(2, score => intake.post_mark(intake.ann, 1, "ladder", "{score}").status())
    })

    expect statuses.has(409)
    winner = statuses.find(201) else panic("neither was kept")
    expect intake.own_marks(intake.ann).json_at("marks.0.score") == "{winner}.00"
  })
}

test "marks that race with a removal and a report count exactly if they were accepted" {
  with_server(() => {
    intake = set_up_intake()
    bob_seat = intake.seat_path(intake.bob)
    replies = simulate(only: [], () => tasks.map_index(4, i => match i {
      0 => intake.post_mark(intake.ann, 1, "ladder", "8")
      1 => intake.post_mark(intake.bob, 1, "ladder", "1")
      2 => intake.chair.delete(bob_seat)
      else => intake.report("results/1")
    }))

    expect replies[0].status() == 201 and replies[2].status() == 204
    has_both = replies[1].status() == 201
    expect has_both or replies[1].status() == 404

    // The report that raced is of one moment, so its outcome goes with the score that it shows.
    score = replies[3].json_at("stations.1.raw_score")
    expect score is "null" | "8.00" or (has_both and score is "1.00" | "4.50")
    expect (replies[3].text_at("summary.raw_outcome") == "failed_mandatory")
      == (score is "1.00" | "4.50")

    settled = intake.report("results/1").json_at("stations.1.raw_score")
    expect settled == if has_both { "4.50" } else { "8.00" }
  })
}

test "whatever fails, an acknowledged mark is kept and a retry doesn't save it twice" {
  with_server(() => {
    intake = set_up_intake()
    replies =
      simulate(() => tasks.map_index(3, i => intake.post_mark(intake.ann, i + 1, "ladder", "5")))

    for i, reply in replies {
      retried = intake.post_mark(intake.ann, i + 1, "ladder", "5").status()
      expect retried == 200 or (retried == 201 and reply.end is not :status(201))
    }

    expect intake.own_marks(intake.ann).int_at("marks.size") == 3
  })
}
