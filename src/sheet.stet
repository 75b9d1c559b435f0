// All of one panel's marks, laid out for the reports. It holds no ids, so stations and assessors
// are known by their positions.
import ./scoring { Points, Score, Station }

pub data Mark { assessor: Size, score: Score, marked_at: Moment }

// `marks` has a list for each station, in which an assessor appears at most once.
pub data Candidate { number: Int, marks: List<List<Mark>> }

pub data Sheet {
  stations: List<Station>,
  cutoff: Points,
  assessor_names: List<Text>,
  candidates: List<Candidate>,
}
