// Exact fractions, for the plain model.
import big { Integer }

// It's kept in its lowest terms, and `bottom` is positive.
pub data Fraction { top: Integer, bottom: Integer }

pub fn Fraction.new(top: Int, bottom: Int = 1) -> Fraction {
  reduced(Integer.from_int(top), Integer.from_int(bottom))
}

fn reduced(top: Integer, bottom: Integer) -> Fraction {
  require not bottom.is_zero()

  common = Integer.from_sign_and_magnitude(bottom.negative, top.magnitude.gcd(bottom.magnitude))
  Fraction { top: quotient(top, common, :down), bottom: quotient(bottom, common, :down) }
}

fn quotient(top: Integer, bottom: Integer, rounding: Round) -> Integer {
  top.div_rounded(bottom, rounding) else panic("it was divided by 0")
}

pub fn Fraction.plus(self, other: Fraction) -> Fraction {
  reduced(@top.mul(other.bottom).add(other.top.mul(@bottom)), @bottom.mul(other.bottom))
}

pub fn Fraction.minus(self, other: Fraction) -> Fraction { @plus(other.times(Fraction(-1))) }

pub fn Fraction.times(self, other: Fraction) -> Fraction {
  reduced(@top.mul(other.top), @bottom.mul(other.bottom))
}

pub fn Fraction.over(self, other: Fraction) -> Fraction {
  reduced(@top.mul(other.bottom), @bottom.mul(other.top))
}

pub fn Fraction.to_int(self, rounding: Round) -> Int {
  quotient(@top, @bottom, rounding).to_int() else panic("it's too large")
}

pub fn Fraction.to_float(self) -> F64 { @top.divide_to_float(@bottom) else panic("it's too large") }

// Each row has the coefficients of one equation, and then what they add up to.
pub fn solve(take rows: List<List<Fraction>>) -> List<Fraction> {
  for i in 0..rows.size {
    usable =
      rows[i..].find_where(row => not row[i].top.is_zero()) else panic("it has no one answer")
    rows.swap(i, i + usable)
    pivot = rows[i].map(value => value.over(rows[i][i]))
    rows = rows.map(row => List.filled_by(row.size, j => row[j].minus(row[i].times(pivot[j]))))
    rows[i] = pivot
  }

  rows.map(row => row[rows.size])
}
