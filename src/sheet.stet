// All of one panel's marks, laid out for the reports. It holds no ids, so stations and assessors
// are known by their positions.
import ./scoring { Points, Score, Signoff, Station }

pub data Mark { assessor: Size, score: Score, marked_at: Moment }

// `marks` has a list for each station, in which an assessor appears at most once.
pub data Candidate { number: Int, marks: List<List<Mark>> }

pub spec fn marks_at(candidate: Candidate, position: Int) -> [Mark] {
  candidate.marks.get(position) else []
}

// Names a sitting by its candidate's number and its station's position.
pub type SittingKey = (Int, Int)

pub data Sheet {
  stations: List<Station>,
  cutoff: Points,
  assessor_names: List<Text>,
  candidates: List<Candidate>,         // with their marks as corrected
  pending: Set<SittingKey> = Set(),    // where a correction awaits the chair
  corrected: Set<SittingKey> = Set(),  // where one was approved
  signoff: Signoff? = none,
}

// Whether its results have to stay as an earlier release gave them. See `Signoff`.
pub fn Sheet.is_legacy(self) -> Bool { @signoff?.is_legacy == true }

// The marks that one candidate was given at one station.
pub data Sitting { station: read Station, marks: [Mark] }

pub spec fn sittings_of(candidate: Candidate, stations: [Station]) -> [Sitting] {
  range_list(0, min(candidate.marks.size, stations.size))
    .map(i => Sitting { station: stations[i], marks: candidate.marks[i] })
}

pub spec fn all_sittings(candidates: [Candidate], stations: [Station]) -> [Sitting] {
  candidates.flat_map(candidate => sittings_of(candidate, stations))
}

pub fn Sheet.sittings(self) -> List<Sitting> {
  claim result == all_sittings(@candidates, @stations)

  var found = List<Sitting>()
  for at, candidate in @candidates {
    for position, marks in candidate.marks {
      invariant position <= @stations.size
      invariant found
        == all_sittings(@candidates[..at], @stations)
          + sittings_of(candidate, @stations)[..position]

      found.push(Sitting { station: @stations[position], marks })
    }
  }

  found
}
