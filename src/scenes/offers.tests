// Filling a number of places, best first.
import server/scenarios { anonymous }
import ../main { with_server }
import ../scoring { Basis }
import ./intake { Intake, interview_alone, set_up_intake, set_up_marked_intake, sign_up }

with scenarios

test "places go to the best, and a tie for the last is left to the chair" {
  with_server(() => {
    basis = each("raw", "adjusted")
    intake = set_up_intake(interview_alone, cutoff: "12", candidates: 7)
    _ = intake.new_assessor("cat")
    for i, score in ["15", "18", "15", "12", "11.99", "13"] {
      intake.mark(intake.ann, i + 1, "interview", score)
    }

    (best, pair) = ("2 (18.00, #1)", "1 (15.00, #2) 3 (15.00, #2)")
    rest = "6 (13.00, #4) 4 (12.00, #5)"
    expect intake.filled(3, basis) == "offers {best} {pair}; tied none; reserves {rest}; 0 left"
    expect intake.filled(2, basis) == "offers {best}; tied {pair}; reserves {rest}; 1 left"
    expect intake.filled(1, basis) == "offers {best}; tied none; reserves {pair} {rest}; 0 left"
    expect intake.filled(10, basis)
      == "offers {best} {pair} {rest}; tied none; reserves none; 5 left"
    for places in [1, 2, 3, 10] { expect intake.dependent_offers(places) == "[]" }

    expect intake.put_cutoff("0").status() == 200
    expect intake.filled(10, basis)
      == "offers {best} {pair} {rest} 5 (11.99, #6); tied none; reserves none; 4 left"
    expect intake.put_cutoff("19").status() == 200
    expect intake.filled(10, basis) == "offers none; tied none; reserves none; 10 left"
    expect intake.dependent_offers(10) == "[]"
  })
}

test "an offer can depend on the adjustment, though no outcome does" {
  with_server(() => {
    intake = set_up_marked_intake(cutoff: "10", candidates: 3)
    _ = intake.new_assessor("cat")
    expect intake.get_offers(2, "raw").body
      == `{"places":2,"basis":"raw","offers":[{"candidate":1,"total":16.00,"rank":1},`
        + `{"candidate":3,"total":13.00,"rank":2}],"tied":[],`
        + `"reserves":[{"candidate":2,"total":11.00,"rank":3}],`
        + `"places_left":0,"depends_on_adjustment":[2,3]}`
    expect intake.filled(2, "adjusted")
      == "offers 1 (16.00, #1) 2 (13.00, #2); tied none; reserves 3 (11.00, #3); 0 left"
    expect intake.dependent_offers(2) == "[2,3]" and intake.result("depends_on_adjustment") == "[]"
    for places in [1, 3] { expect intake.dependent_offers(places) == "[]" }
  })
}

test "the chair is told when the adjustment changes who is tied for a place" {
  with_server(() => {
    intake = set_up_intake(interview_alone, cutoff: "10", candidates: 5)
    intake.mark_each(intake.ann, "interview", ["10", "15", "15"])
    intake.mark_some(intake.bob, "interview", [(1, "14"), (4, "16"), (5, "16")])
    expect intake.filled(1, "raw").starts_with("offers none; tied 4 (16.00, #1) 5 (16.00, #1);")
    expect intake.filled(1, "adjusted")
      .starts_with("offers none; tied 2 (17.00, #1) 3 (17.00, #1);")
    for places in 1..=3 { expect intake.dependent_offers(places) == "[2,3,4,5]" }
    expect intake.dependent_offers(4) == "[]"
  })
}

// The replies for one to three places, on each basis.
fn Intake.all_offers(self) -> List<Text> {
  List.filled_by(6, i => @get_offers(1 + i / 2, Basis.all[i % 2].name).body)
}

test "the offers follow a correction once it's approved, and outlast the sign-off" {
  with_server(() => {
    intake = set_up_marked_intake(cutoff: "10", candidates: 3)
    _ = intake.new_assessor("cat")
    uncorrected = intake.all_offers()
    id = intake.ask(intake.ann, 2, "interview", "14")
    expect intake.all_offers() == uncorrected

    intake.decide(id, "approved")
    expect intake.filled(1, "raw")
      == "offers 1 (16.00, #1); tied none; reserves 2 (14.00, #2) 3 (13.00, #3); 0 left"
    expect intake.filled(1, "adjusted")
      == "offers none; tied 1 (16.00, #1) 2 (16.00, #1); reserves 3 (11.00, #3); 1 left"
    expect intake.dependent_offers(1) == "[1,2]"

    corrected = intake.all_offers()
    expect intake.sign_off("raw", "[1,2,3]").status() == 201
    expect intake.all_offers() == corrected
  })
}

// Candidate 10 is a third of a hundredth ahead of 9, and 11 has had no interview.
fn set_up_close_intake() -> Intake {
  stations = `[{"name":"interview","max_mark":20},{"name":"written","max_mark":10}]`
  intake = set_up_intake(stations, cutoff: "20", candidates: 0)
  intake.enter([9, 10, 11])
  for candidate in 9..=11 { intake.mark(intake.ann, candidate, "written", "8") }
  intake.mark(intake.ann, 10, "interview", "15")
  intake.mark(intake.bob, 10, "interview", "15")
  intake.mark(intake.new_assessor("cat"), 10, "interview", "15.01")
  intake.mark(intake.ann, 9, "interview", "15")
  intake
}

test "totals that are shown as equal are tied" {
  with_server(() => {
    intake = set_up_close_intake()
    for basis in ["raw", "adjusted"] {
      expect intake.filled(1, basis)
        == "offers none; tied 9 (23.00, #1) 10 (23.00, #1); reserves none; 1 left"
    }

    expect intake.dependent_offers(1) == "[]"
  })
}

test "only the chair sees the offers, and has to give the places and the basis" {
  with_server(() => {
    intake = set_up_close_intake()
    for places in ["0", "5001", "1.5", "two", "", "-1", "1e1", "99999999999999999999"] {
      expect intake.report("offers?places={places}&basis=raw").status() == 400
    }

    for query in [
      "basis=raw", "places=1", "places=1&basis=best", "places=1&basis=", "places=1&basis=RAW",
    ] {
      expect intake.report("offers?{query}").status() == 400
    }

    expect intake.get_offers(5_000, "raw").int_at("places_left") == 4_998
    path = "{intake.path}/offers"
    for (client, status) in [(intake.ann, 403), (sign_up("dan"), 404), (anonymous(), 401)] {
      expect client.get("{path}?places=1&basis=raw").status() == status
      expect client.get(path).status() == if status == 401 { 401 } else { 400 }
    }
  })
}

test "a mandatory failure or a missing mark takes no place, however high the other marks" {
  with_server(() => {
    intake = set_up_intake()
    for i, (interview, ladder) in [("20", "4.99"), ("15", "5"), ("14", "5")] {
      intake.mark(intake.ann, i + 1, "interview", interview)
      intake.mark(intake.ann, i + 1, "ladder", ladder)
    }

    intake.mark(intake.ann, 4, "interview", "20")
    expect intake.result("candidates.0.raw_total") == "24.99"
    for basis in ["raw", "adjusted"] {
      expect intake.filled(1, basis)
        == "offers 2 (20.00, #1); tied none; reserves 3 (19.00, #2); 0 left"
      expect intake.filled(4, basis)
        == "offers 2 (20.00, #1) 3 (19.00, #2); tied none; reserves none; 2 left"
    }
  })
}

test "the top of the scale can turn a lead into a tie, and the chair is told" {
  with_server(() => {
    intake = set_up_intake(interview_alone, cutoff: "10", candidates: 5)
    intake.mark_each(intake.ann, "interview", ["14", "20", "18"])
    intake.mark_some(intake.bob, "interview", [(1, "18"), (4, "12"), (5, "12")])
    intake.expect_rows("adjusted_total", ["16.00", "20.00", "20.00", "10.00", "10.00"])
    expect intake.filled(1, "raw").starts_with("offers 2 (20.00, #1); tied none;")
    expect intake.filled(1, "adjusted")
      .starts_with("offers none; tied 2 (20.00, #1) 3 (20.00, #1);")
    expect intake.dependent_offers(1) == "[2,3]"
  })
}
