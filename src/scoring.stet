// Stations, the points that are given at them, and the sign-off that settles who passed.
import json { Json }
import server/store

pub type Points = Decimal(2)
pub type Score = Points where 0 <= it <= 1_000
pub type MaxScore = Points where 1 <= it <= 1_000
pub type CandidateNumber = Int where 1 <= it <= 999_999_999

pub type Name = Text
  where not it.is_blank() and it.char_count() <= 80, "must have 1 to 80 characters"

// An interview or a practical station. It's mandatory if it has a pass mark.
pub data Station { name: Name, max_mark: MaxScore, pass_mark: Score? = none }
pub Station is Json { writes_null = true }

// Puts stations of different scales on the same one.
pub fn Station.percent(self, points: Points) -> F64 { 100.0 * F64(points) / F64(@max_mark) }

// A share of a station's highest mark, as it's shown in a report.
pub type Percent = Decimal(2)

pub fn to_percent(value: F64) -> Percent {
  Percent.from_float(value, :half_even) else panic("marks and strictness are bounded")
}

pub fn mean_percent(values: [F64]) -> Percent? {
  if values.is_empty() { none } else { to_percent(values.sum() / F64(values.size)) }
}

pub type Basis = raw | adjusted

// `passed` has the numbers of those who met the cutoff on this basis, ascending and once each.
//
// A sign-off that was saved without `is_legacy` is from a release that had no mean draws, and makes
// its panel a legacy panel. Its results have to go on being worked out as they were then.
pub data Signoff { basis: Basis, passed: List<Int>, signed_at: Moment, is_legacy: Bool = true }
pub Signoff is Json { skip is_legacy }
pub Signoff is store.Row
