// Adjusting a score by how far its draw was from the mean draw.
import server/scenarios
import ../main { with_server }
import ./intake { Intake, crash_and_restart, set_up_intake, set_up_marked_intake, small_and_large }

with scenarios

// Expects the mean draw at one station for each candidate in turn, from number 1.
fn Intake.expect_mean_draws(self, station: Int, expected: [Str]) {
  for i, value in expected {
    expect @report("results/{i + 1}").json_at("stations.{station}.mean_draw") == value
  }
}

test "candidates who all drew the same two teams keep their totals and their places" {
  with_server(() => {
    intake = set_up_intake(small_and_large, cutoff: "70", candidates: 2)
    intake.mark_each(intake.ann, "interview", ["10", "14"])
    intake.mark_each(intake.bob, "interview", ["12", "16"])
    intake.mark_each(intake.bob, "ladder", ["55", "70"])
    intake.mark_each(intake.new_assessor("cat"), "ladder", ["65", "80"])
    intake.expect_totals(["71.00", "90.00"])
    expect intake.result("depends_on_adjustment") == "[]"
    intake.expect_mean_draws(0, ["5.0000", "5.0000"])
    intake.expect_mean_draws(1, ["-5.0000", "-5.0000"])
    expect intake.filled(2, "adjusted")
      == "offers 2 (90.00, #1) 1 (71.00, #2); tied none; reserves none; 0 left"

    report = intake.report("strictness")
    for i, expected in ["10.0000", "0.0000", "-10.0000"] {
      expect report.json_at("groups.0.assessors.{i}.strictness") == expected
    }

    rows = intake.result("candidates")
    expect intake.sign_off("adjusted", "[1,2]").status() == 201
    expect intake.result("candidates") == rows
    crash_and_restart()
    expect intake.result("candidates") == rows
  })
}

test "an assessor who helps with everyone at one station moves no total" {
  with_server(() => {
    intake = set_up_intake(small_and_large, cutoff: "65", candidates: 2)
    intake.mark_each(intake.ann, "interview", ["10", "10"])
    intake.mark_each(intake.bob, "interview", ["14", "14"])
    intake.mark_each(intake.bob, "ladder", ["55", "70"])
    intake.expect_totals(["67.00", "82.00"])
  })
}

test "the top of the scale doesn't break a tie between two who had the same draw" {
  with_server(() => {
    intake = set_up_intake(small_and_large.replace("100", "20"), cutoff: "30", candidates: 2)
    intake.mark_each(intake.ann, "interview", ["18", "13"])
    intake.mark_each(intake.bob, "interview", ["20", "15"])
    intake.mark_each(intake.bob, "ladder", ["9", "14"])
    intake.mark_each(intake.new_assessor("cat"), "ladder", ["13", "18"])
    intake.expect_totals(["30.00", "30.00"])
    for basis in ["raw", "adjusted"] {
      expect intake.filled(1, basis)
        == "offers none; tied 1 (30.00, #1) 2 (30.00, #1); reserves none; 1 left"
    }
  })
}

test "a mean draw counts each candidate once, and only those whom the same group marked" {
  with_server(() => {
    intake = set_up_marked_intake()
    intake.mark(intake.ann, 4, "interview", "15")
    first_four = ["15.50", "12.50", "10.50", "16.50"]
    intake.expect_rows("adjusted_total", first_four + ["null"])
    intake.expect_mean_draws(0, ["0.5000", "0.5000", "0.5000", "0.5000", "null"])
    report = intake.report("strictness")
    for i, expected in ["8.0000", "-12.0000"] {
      expect report.json_at("groups.0.assessors.{i}.strictness") == expected
    }

    intake.enter([6, 7, 8])
    dan = intake.new_assessor("dan")
    intake.mark(intake.new_assessor("cat"), 5, "interview", "10")
    intake.mark(dan, 5, "interview", "12")
    intake.mark(dan, 6, "interview", "14")
    intake.mark(intake.new_assessor("eve"), 7, "interview", "13")
    intake.expect_rows("adjusted_total", first_four + ["11.50", "13.50", "13.00", "null"])
    intake.expect_mean_draws(0, [
      "0.5000", "0.5000", "0.5000", "0.5000", "-0.8333", "-0.8333", "null", "null",
    ])
  })
}

test "zeros for those who dropped out count as agreement, until they're withdrawn" {
  with_server(() => {
    intake = set_up_marked_intake()
    both = [intake.ann, intake.bob]
    for assessor in both {
      intake.mark_some(assessor, "interview", [(4, "0"), (5, "0")])
    }

    intake.expect_rows("adjusted_total", ["16.00", "11.67", "12.33", "0.00", "0.00"])
    expect intake.result("depends_on_adjustment") == "[]"

    for assessor in both {
      for candidate in [4, 5] {
        intake.decide(intake.ask(assessor, candidate, "interview", "null"), "approved")
      }
    }

    intake.expect_rows("raw_total", ["16.00", "11.00", "13.00", "null", "null"])
    intake.expect_rows("adjusted_total", ["16.00", "13.00", "11.00", "null", "null"])
    expect intake.result("depends_on_adjustment") == "[2,3]"
  })
}

test "raising a mark can lower an adjusted total, and the chair is told" {
  with_server(() => {
    intake = set_up_intake(small_and_large, cutoff: "75", candidates: 2)
    for one in [intake.ann, intake.bob] { intake.mark_each(one, "interview", ["15", "15"]) }
    intake.mark(intake.ann, 1, "ladder", "60")
    intake.mark(intake.bob, 2, "ladder", "58")
    intake.expect_totals(["75.00", "73.00"])

    intake.decide(intake.ask(intake.ann, 1, "interview", "17"), "approved")
    intake.expect_rows("raw_total", ["76.00", "73.00"])
    intake.expect_rows("adjusted_total", ["73.50", "75.50"])
    expect intake.result("depends_on_adjustment") == "[1,2]"
  })
}
