// The warnings in the results: split marks, pass marks that the draw decides, and unlinked groups.
import json
import server/scenarios
import ../main { with_server }
import ../offers { Offers }
import ./intake { failed, interview_alone, ladder_alone, meets, set_up_intake }

with scenarios

test "a row says when one assessor passed a candidate and another failed them" {
  with_server(() => {
    intake = set_up_intake(ladder_alone, cutoff: "5", candidates: 5)
    for i, (ann_gives, bob_gives) in [("0", "10"), ("4.99", "5"), ("5", "9"), ("3", "4")] {
      intake.mark(intake.ann, i + 1, "ladder", ann_gives)
      intake.mark(intake.bob, i + 1, "ladder", bob_gives)
    }

    intake.mark(intake.ann, 5, "ladder", "4")
    intake.expect_rows("split_stations", [`["ladder"]`, `["ladder"]`, "[]", "[]", "[]"])
    intake.expect_rows("raw_outcome", [meets, failed, meets, failed, failed])

    agreement = intake.report("agreement")
    expect agreement.json_at("stations.0.split_on_pass_mark") == "[1,2]"
  })
}

// Ann marks four points below Bob. Adjusted, the ladder scores are 14, 11, 8, 10, 10, 9.99 and
// 9.99.
test "a row says when the adjustment would carry a score across a pass mark" {
  with_server(() => {
    stations = `[{"name":"interview","max_mark":20},{"name":"ladder","max_mark":20,"pass_mark":10}]`
    intake = set_up_intake(stations, cutoff: "20", candidates: 7)
    intake.mark_some(intake.ann, "ladder", [(1, "12"), (2, "9"), (4, "8"), (6, "7.99")])
    intake.mark_some(intake.bob, "ladder", [(1, "16"), (3, "10"), (5, "12"), (7, "11.99")])
    warned = `["ladder"]`
    warnings = ["[]", warned, warned, warned, "[]", "[]", warned]
    intake.expect_rows("draw_dependent_stations", warnings)
    for name in ["cat", "dan"] {
      intake.mark_each(intake.new_assessor(name), "interview", ["15"; 7])
    }

    intake.expect_rows("draw_dependent_stations", warnings)
    intake.expect_rows("adjusted_total", [
      "29.00", "26.00", "23.00", "25.00", "25.00", "24.99", "24.99",
    ])

    for basis in ["raw", "adjusted"] {
      intake.expect_rows("{basis}_outcome", [meets, failed, meets, failed, meets, failed, meets])
      found = json.decode<Offers>(intake.get_offers(7, basis).body)
      expect (found.offers + found.tied + found.reserves).map(entry => entry.candidate)
        == [1, 5, 7, 3]
    }

    expect intake.result("depends_on_adjustment") == "[]"
  })
}

test "two pairs who share nobody are warned of, until one candidate links them" {
  with_server(() => {
    intake = set_up_intake(interview_alone, cutoff: "12", candidates: 5)
    (cat, dan) = (intake.new_assessor("cat"), intake.new_assessor("dan"))
    for i, score in ["9", "10", "15", "16"] {
      pair = if i < 2 { [intake.ann, intake.bob] } else { [cat, dan] }
      for assessor in pair { intake.mark(assessor, i + 1, "interview", score) }
    }

    intake.remove(dan)
    expect intake.result("unlinked_stations")
      == `[{"station":"interview","groups":[{"assessors":["ann","bob"],"candidates":[1,2]},`
        + `{"assessors":["cat","dan"],"candidates":[3,4]}]}]`
    intake.expect_rows("adjustment", ["0.00", "0.00", "0.00", "0.00", "null"])
    warned = `["interview"]`
    intake.expect_rows("unchecked_stations", [warned, warned, warned, warned, "[]"])
    expect intake.result("candidates.4.raw_outcome") == `"incomplete"`
    expect intake.result("depends_on_adjustment") == "[]"

    intake.mark(cat, 2, "interview", "16")
    expect intake.result("unlinked_stations") == "[]"
    intake.expect_rows("unchecked_stations", ["[]", "[]", "[]", "[]", "[]"])
    intake.expect_rows("raw_total", ["9.00", "12.00", "15.00", "16.00", "null"])
    intake.expect_rows("adjusted_total", ["12.50", "13.50", "12.50", "13.50", "null"])
    expect intake.result("depends_on_adjustment") == "[1]"
  })
}

test "different groups at different stations are no cause for a warning" {
  with_server(() => {
    intake = set_up_intake(candidates: 2)
    (cat, dan) = (intake.new_assessor("cat"), intake.new_assessor("dan"))
    for candidate in 1..=2 {
      for one in [intake.ann, intake.bob] { intake.mark(one, candidate, "interview", "12") }
      for one in [cat, dan] { intake.mark(one, candidate, "ladder", "7") }
    }

    expect intake.report("strictness").int_at("groups.size") == 2
    expect intake.result("unlinked_stations") == "[]"
    intake.expect_rows("unchecked_stations", ["[]", "[]"])
  })
}

test "someone who shares nobody is a group of one, and a chain through any station links them" {
  with_server(() => {
    intake = set_up_intake(candidates: 2)
    cat = intake.new_assessor("cat")
    _ = intake.new_assessor("dan")
    intake.mark(cat, 1, "interview", "14")
    intake.mark(intake.ann, 2, "interview", "10")
    for assessor in [intake.ann, intake.bob] { intake.mark(assessor, 1, "ladder", "6") }
    intake.mark(intake.bob, 2, "ladder", "8")
    expect intake.result("unlinked_stations")
      == `[{"station":"interview","groups":[{"assessors":["cat"],"candidates":[1]},`
        + `{"assessors":["ann"],"candidates":[2]}]}]`
    intake.expect_rows("unchecked_stations", [`["interview"]`, `["interview"]`])
    intake.expect_totals(["20.00", "18.00"])

    intake.mark(cat, 2, "ladder", "8")
    expect intake.result("unlinked_stations") == "[]"
    intake.expect_rows("unchecked_stations", ["[]", "[]"])
    intake.expect_totals(["20.00", "18.00"])
  })
}

test "a station that one assessor marked alone isn't unlinked" {
  with_server(() => {
    intake = set_up_intake(interview_alone, cutoff: "12", candidates: 2)
    for name in ["cat", "dan"] { _ = intake.new_assessor(name) }
    intake.mark(intake.ann, 1, "interview", "10")
    intake.mark(intake.ann, 2, "interview", "14")
    expect intake.result("unlinked_stations") == "[]"
    intake.expect_rows("unchecked_stations", [`["interview"]`, `["interview"]`])
    intake.expect_rows("split_stations", ["[]", "[]"])
  })
}
