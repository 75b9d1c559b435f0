// Setting up a panel, with its stations, cutoff, assessors and candidates.
import server/scenarios { anonymous }
import ../main { with_server }
import ./intake { Intake, new_panel, post_panel, set_up_intake, sign_up }

with scenarios

test "a panel is made with its stations" {
  with_server(() => {
    expect post_panel(anonymous()).status() == 401
    made = post_panel(sign_up("chief"))
    expect made.status() == 201
    expect made.json_at("stations.0") == `{"name":"interview","max_mark":20.00,"pass_mark":null}`
    expect made.json_at("stations.1.pass_mark") == "5.00"
  })
}

test "a panel that makes no sense is refused" {
  with_server(() => {
    chair = sign_up("chief")
    for stations in [
      `[]`,
      `[{"name":" ","max_mark":20}]`,
      `[{"name":"hose","max_mark":0}]`,
      `[{"name":"hose","max_mark":20,"pass_mark":20.01}]`,
      `[{"name":"hose","max_mark":20,"passmark":5}]`,
      `[{"name":"hose","max_mark":20},{"name":"Hose ","max_mark":20}]`,
    ] {
      expect post_panel(chair, stations, "0").status() == 400
    }

    expect post_panel(chair, cutoff: "30.01").status() == 400
    expect post_panel(chair, cutoff: "30").status() == 201
  })
}

test "an assessor sees a panel only while they sit on it" {
  with_server(() => {
    (intake, cat) = (set_up_intake(), sign_up("cat"))
    expect cat.get(intake.path).status() == 404

    intake.seat(cat)
    expect cat.get(intake.path).text_at("stations.1.name") == "ladder"
    expect cat.get("/assignments").text_at("panels.0.name") == "chief's intake"
    expect cat.get("/panels").int_at("panels.size") == 0
    expect intake.chair.get("/panels").int_at("panels.size") == 1

    intake.remove(cat)
    expect cat.get(intake.path).status() == 404
    expect cat.get("/assignments").int_at("panels.size") == 0
    expect intake.chair.get("{intake.path}/assessors").int_at("assessors.size") == 3
  })
}

test "an assessor has an account, and isn't the chair" {
  with_server(() => {
    intake = set_up_intake()
    expect intake.post_seat("nobody").text_at("error") == "unknown_member"
    expect intake.post_seat("Chief").text_at("error") == "is_chair"
  })
}

test "a candidate is entered once, however often they're sent" {
  with_server(() => {
    intake = set_up_intake()
    intake.enter([10, 4, 10])
    expect intake.post_candidates([11, 0]).status() == 400
    expect intake.ann.get("{intake.path}/candidates").json_at("numbers") == "[1,2,3,4,10]"
  })
}

test "the chair can move the cutoff, up to the highest total" {
  with_server(() => {
    intake = set_up_intake()
    expect intake.put_cutoff("19.5").status() == 200
    expect intake.put_cutoff("31").status() == 400
    expect intake.chair.get(intake.path).json_at("cutoff") == "19.50"
  })
}

test "an assessor's panels are listed a hundred at a time" {
  with_server(() => {
    (intake, eve) = (set_up_intake(), sign_up("eve"))
    paths = List.filled_by(101, _ => new_panel(intake.chair))
    for path in paths { Intake { ..intake, path }.seat(eve) }

    first = eve.get("/assignments")
    last = eve.get("/assignments?from={first.text_at("next").percent_encode()}")
    expect first.int_at("panels.size") == 100 and last.int_at("panels.size") == 1
    expect last.json_at("next") == "null"

    ids = List.filled_by(100, i => first.text_at("panels.{i}.id")) + [last.text_at("panels.0.id")]
    expect ids.map(id => "/panels/{id}").sorted() == paths.sorted()
  })
}
