// What one assessor or one panel may never learn of another.
import server/scenarios
import server/two_worlds
import ../main { with_server }
import ./intake { set_up_intake, sign_up }

with scenarios

// This runs in two worlds, and Ann gives her mark in only one. Then Bob and a stranger try every
// route, and the test fails if they're sent anything different.
test "another assessor can't even tell that Ann has given a mark" {
  set_time_limit(120s)
  two_worlds.run(with_server, worlds => {
    intake = set_up_intake()
    intake.mark(intake.bob, 1, "ladder", "7")
    cat = sign_up("cat")
    _ = worlds.secretly(
      owner: intake.ann,
      outsiders: [intake.bob, cat],
      () => intake.post_mark(intake.ann, 1, "ladder", "4"),
    )

    for outsider in [intake.bob, cat] { _ = outsider.get("{intake.path}/drift?time_zone=UTC") }
  })
}

test "another assessor can't even tell that Ann has asked for a correction" {
  set_time_limit(120s)
  two_worlds.run(with_server, worlds => {
    (intake, cat) = (set_up_intake(), sign_up("cat"))
    for assessor in [intake.ann, intake.bob] { intake.mark(assessor, 1, "ladder", "7") }
    _ = worlds.secretly(
      owner: intake.ann,
      outsiders: [intake.bob, cat],
      () => intake.post_correction(intake.ann, 1, "ladder", "4"),
    )

    for score in ["4", "5"] { _ = intake.post_correction(intake.bob, 1, "ladder", score) }
    for outsider in [intake.bob, cat] { _ = outsider.get("{intake.path}/drift?time_zone=UTC") }
  })
}

test "two panels that share an assessor don't share marks or reports" {
  with_server(() => {
    (ours, theirs) = (set_up_intake(), set_up_intake(prefix: "rival_"))
    theirs.seat(ours.ann)
    ours.mark(ours.ann, 1, "ladder", "6")
    reports =
      ["results", "results/1", "strictness", "agreement", "drift"].map(name => "{ours.path}/{name}")
    earlier = reports.map(path => ours.chair.get(path).body)

    theirs.mark(ours.ann, 1, "ladder", "2")
    theirs.mark(theirs.bob, 1, "ladder", "9")
    expect reports.map(path => ours.chair.get(path).body) == earlier
    expect ours.own_marks(ours.ann).int_at("marks.size") == 1
    expect theirs.chair.get("/assignments").int_at("panels.size") == 0
    for path in reports {
      expect theirs.chair.get(path).status() == 404 and ours.ann.get(path).status() == 403
    }
  })
}
