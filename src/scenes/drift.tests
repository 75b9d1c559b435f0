// Drift through the day, in the time zone that the chair asks for.
import json
import server/scenarios { wait }
import ../drift { Drift }
import ../main { with_server }
import ./intake { Intake, interview_alone, set_up_intake }

with scenarios

test "the chair sees drift by when marks were given, in local time" {
  with_server(() => {
    intake = set_up_intake()  // It's just after 09:00 UTC.
    for candidate in 1..=3 {
      intake.mark(intake.ann, candidate, "ladder", "{9 - candidate}")
      intake.mark(intake.bob, candidate, "ladder", "7")
      wait(1h)
    }

    intake.mark(intake.bob, 4, "interview", "5", marked_at: "2027-03-01T09:30:00+01:00")

    report = intake.report("drift")
    expect report.json_at("assessor_strictness.0.change_per_hour") == "10.00"
    expect report.json_at("station_marks.0.hours") == `[{"hour":8,"marks":1,"mean":25.00}]`

    in_sydney = intake.report("drift?time_zone=Australia/Sydney")
    expect in_sydney.int_at("station_marks.0.hours.0.hour") == 19
    expect intake.report("drift?time_zone=Mars").status() == 400
  })
}

test "each mark counts at its own local time, though the clocks changed between them" {
  with_server(() => {
    intake = set_up_intake(interview_alone, cutoff: "12", candidates: 3)
    intake.mark(intake.ann, 1, "interview", "10", marked_at: "2026-03-27T09:00:00Z")
    intake.mark(intake.ann, 2, "interview", "12", marked_at: "2026-03-30T08:00:00Z")
    intake.mark(intake.ann, 3, "interview", "14", marked_at: "2026-03-30T10:00:00Z")

    report = intake.report("drift?time_zone=Europe/London")
    expect report.json_at("station_marks.0.hours")
      == `[{"hour":9,"marks":2,"mean":55.00},{"hour":11,"marks":1,"mean":70.00}]`
    expect report.json_at("station_marks.0.change_per_hour") == "7.50"
  })
}

test "a morning and an evening on one date keep their order, unless it's a night's work" {
  with_server(() => {
    (morning, hours, slopes) = each(
      ("2026-01-01", [7, 8, 20, 21], ["1.53", "-1.53", "-0.76"]),
      ("2026-01-02", [20, 21, 7, 8], ["-1.80", "1.80", "0.90"]),
    )

    intake = set_up_intake(interview_alone, cutoff: "12", candidates: 4)
    for i, hour in ["{morning}T07", "{morning}T08", "2026-01-01T20", "2026-01-01T21"] {
      intake.mark(intake.ann, i + 1, "interview", if i < 2 { "14" } else { "10" }, "{hour}:00:00Z")
      intake.mark(intake.bob, i + 1, "interview", "14", "{hour}:00:00Z")
    }

    found = json.decode<Drift>(intake.report("drift").body)
    for i, trend in found.assessor_strictness + found.station_marks {
      expect json.encode(trend.change_per_hour) == slopes[i]
      expect trend.hours.map(row => row.hour) == hours
    }
  })
}

// When candidates 1 to 4 are marked.
const day: List<Text> = [
  "2026-01-01T09:00:00Z", "2026-01-01T10:00:00Z", "2026-01-01T14:00:00Z", "2026-01-01T15:00:00Z",
]

// Each assessor's `change_per_hour`, and then each station's.
fn changes_per_hour(intake: Intake) -> Text {
  found = json.decode<Drift>(intake.report("drift").body)
  trends = found.assessor_strictness + found.station_marks
  trends.map(trend => "{trend.name} {json.encode(trend.change_per_hour)}").join(", ")
}

test "a station seems to drift when one unlinked pair takes over from another" {
  with_server(() => {
    intake = set_up_intake(interview_alone, cutoff: "12")
    (cat, dan) = (intake.new_assessor("cat"), intake.new_assessor("dan"))
    for i, marked_at in day {
      (pair, score) = if i < 2 { ([intake.ann, intake.bob], "16") } else { ([cat, dan], "10") }
      for assessor in pair { intake.mark(assessor, i + 1, "interview", score, marked_at) }
    }

    expect changes_per_hour(intake) == "ann null, bob null, cat null, dan null, interview -5.77"
  })
}

test "a change of partner hides an assessor's drift" {
  with_server(() => {
    intake = set_up_intake(interview_alone, cutoff: "12")
    cat = intake.new_assessor("cat")
    for i, marked_at in day {
      (partner, ann_gives) = if i < 2 { (intake.bob, "14") } else { (cat, "10") }
      intake.mark(intake.ann, i + 1, "interview", ann_gives, marked_at)
      intake.mark(partner, i + 1, "interview", "14", marked_at)
    }

    expect changes_per_hour(intake) == "ann 0.00, bob null, cat null, interview -3.85"
  })
}
