// Small sheets for the tests of the reports.
import ./scoring { MaxScore, Score, Signoff, Station }
import ./sheet { Candidate, Mark, Sheet }

pub const interview = Station { name: "interview", max_mark: 20 }
pub const ladder = Station { name: "ladder", max_mark: 10, pass_mark: 5 }

pub const legacy_signoff = Signoff {
  basis: :adjusted,
  passed: [],
  signed_at: Moment.epoch(),
  is_legacy: true,
}

// Stations that differ only in their names. None is mandatory.
pub fn alike(count: Size, max_mark: MaxScore) -> List<Station> {
  List.filled_by(count, i => Station { name: "station {i}", max_mark })
}

// A sheet with a cutoff of 18 and no marks.
pub fn blank_sheet(
  assessors: Size,
  candidates: Size,
  stations: List<Station> = [interview, ladder],
) -> Sheet {
  no_marks = List.filled(stations.size, List<Mark>())
  Sheet {
    stations,
    cutoff: 18,
    assessor_names: List.filled_by(assessors, i => "assessor {i}"),
    candidates: List.filled_by(candidates, i => Candidate { number: i + 1, marks: no_marks }),
  }
}

// Adds marks for one candidate at one station, as pairs of an assessor and a score.
pub fn give(
  edit sheet: Sheet,
  candidate: Size,
  station: Size,
  marks: [(Size, Score)],
  marked_at: Moment = Moment.epoch(),
) {
  for (assessor, score) in marks {
    sheet.candidates[candidate].marks[station].push(Mark { assessor, score, marked_at })
  }
}

// A mark to generate. There are few of each thing, so that marks often overlap.
pub data Drawn { assessor: Size, candidate: Size, station: Size, tenths: Size, half_hours: u8 }
  where assessor < 6 and candidate < 4 and station < 2 and tenths <= 10

// As in the server, an assessor's second mark for a candidate at a station isn't kept.
pub fn drawn_sheet(drawn: [Drawn]) -> Sheet {
  var sheet = blank_sheet(6, 4)
  for Drawn { assessor, candidate, station, tenths, half_hours } in drawn {
    if sheet.candidates[candidate].marks[station].any(mark => mark.assessor == assessor) {
      continue
    }

    score = sheet.stations[station].max_mark.div(10, :down) * tenths
    give(
      edit sheet,
      candidate,
      station,
      [(assessor, score)],
      Moment.epoch() + 30m * Int(half_hours),
    )
  }

  sheet
}
