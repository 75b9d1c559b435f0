// The chair's reports on results, strictness and agreement.
import server/scenarios
import ../main { with_server }
import ./intake { set_up_intake }

with scenarios

test "the results say who has a total, who lacks a mark and who has failed" {
  with_server(() => {
    intake = set_up_intake()
    intake.mark(intake.ann, 1, "interview", "14")
    intake.mark(intake.ann, 1, "ladder", "6")
    intake.mark(intake.bob, 2, "interview", "20")
    intake.mark(intake.bob, 2, "ladder", "4")
    intake.mark(intake.bob, 3, "interview", "20")

    results = intake.report("results")
    expect results.json_at("candidates.0.raw_total") == "20.00"
    expect results.text_at("candidates.0.raw_outcome") == "meets_cutoff"
    expect results.text_at("candidates.1.raw_outcome") == "failed_mandatory"
    expect results.json_at("candidates.1.failed_stations") == `["ladder"]`
    expect results.json_at("candidates.2.raw_total") == "null"
    expect results.text_at("candidates.2.raw_outcome") == "incomplete"
    expect results.json_at("candidates.3.missing_stations") == `["interview","ladder"]`
    expect intake.ann.get("{intake.path}/results").status() == 403
  })
}

test "strictness is shown by linked group, and outlasts an assessor's removal" {
  with_server(() => {
    intake = set_up_intake()
    cat = intake.new_assessor("cat")
    intake.mark(intake.ann, 1, "ladder", "5")
    intake.mark(intake.bob, 1, "ladder", "8")
    intake.mark(intake.bob, 2, "ladder", "3")
    intake.mark(cat, 3, "ladder", "10")
    intake.remove(intake.bob)
    expect intake.post_mark(intake.bob, 3, "ladder", "5").status() == 404

    report = intake.report("strictness")
    expect report.json_at("groups.0.assessors.0")
      == `{"name":"ann","marks":1,"shared_marks":1,"strictness":20.0000}`
    expect report.json_at("groups.0.assessors.1")
      == `{"name":"bob","marks":2,"shared_marks":1,"strictness":-10.0000}`
    expect report.json_at("groups.1.assessors")
      == `[{"name":"cat","marks":1,"shared_marks":0,"strictness":null}]`
  })
}

test "the chair is shown whose place depends on the adjustment, and why" {
  with_server(() => {
    intake = set_up_intake()
    cat = intake.new_assessor("cat")

    // Ann marks four points below Bob. Candidate 2 drew her, and candidate 3 drew him.
    intake.mark(intake.ann, 1, "interview", "14")
    intake.mark(intake.bob, 1, "interview", "18")
    intake.mark(intake.ann, 2, "interview", "11")
    intake.mark(intake.bob, 3, "interview", "13")
    intake.mark(cat, 4, "interview", "12")
    for candidate in 1..=4 { intake.mark(cat, candidate, "ladder", "6") }

    report = intake.report("results")
    expect report.json_at("depends_on_adjustment") == "[2,3]"
    for i, adjustment in ["0.00", "2.00", "-2.00", "0.00"] {
      expect report.json_at("candidates.{i}.adjustment") == adjustment
    }

    expect report.text_at("candidates.1.raw_outcome") == "below_cutoff"
    expect report.text_at("candidates.1.adjusted_outcome") == "meets_cutoff"
    expect report.json_at("candidates.1.adjusted_total") == "19.00"

    // Cat shares nobody. That leaves the ladder unchecked, and makes the interview unlinked.
    expect report.json_at("candidates.1.unchecked_stations") == `["interview","ladder"]`

    detail = intake.report("results/2")
    expect detail.json_at("summary") == report.json_at("candidates.1")
    expect detail.json_at("stations.0.raw_score") == "11.00"
    expect detail.json_at("stations.0.adjusted_score") == "13.00"
    expect detail.json_at("stations.0.marks")
      == `[{"assessor":"ann","score":11.00,"strictness":10.0000}]`
    expect detail.json_at("stations.1.marks.0.strictness") == "null"
    expect intake.report("results/5").status() == 404
  })
}

test "the chair sees agreement by station" {
  with_server(() => {
    intake = set_up_intake()
    intake.mark(intake.ann, 3, "ladder", "4")
    intake.mark(intake.bob, 3, "ladder", "7")

    report = intake.report("agreement")
    expect report.json_at("stations.0.mean_gap") == "null"
    expect report.json_at("stations.1.mean_gap") == "30.00"
    expect report.json_at("stations.1.split_on_pass_mark") == "[3]"
  })
}
