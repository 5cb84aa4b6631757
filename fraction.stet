// Exact fractions, for the portions of a split item and the points that they bring.
import ./proofs/divisors { euclid, euclid_divides, euclid_of_difference, euclid_scales }

// It's always in lowest terms, so equal fractions are `==`. Its parts are wider than an Int because
// they are multiples of the entitlements, which can be any positive Int.
pub type Fraction { pub readonly numerator: i128, pub readonly denominator: i128 }
  where numerator >= 0 and denominator > 0
  claim euclid(@numerator, @denominator) == 1

pub Fraction is Equal

pub Fraction is Shown {
  fn text(self) -> Text {
    if @denominator == 1 { "{@numerator}" } else { "{@numerator}/{@denominator}" }
  }
}

pub fn reduced(numerator: i128, denominator: i128) -> Fraction {
  require numerator >= 0, denominator > 0
  claim result.numerator * denominator == numerator * result.denominator
  claim result.numerator <= numerator and result.denominator <= denominator

  divisor = greatest_common_divisor(numerator, denominator)
  proof euclid_scales(numerator / divisor, denominator / divisor, divisor)
  Fraction { numerator: numerator / divisor, denominator: denominator / divisor }
}

pub fn whole(number: Int) -> Fraction {
  require number >= 0

  Fraction { numerator: number, denominator: 1 }
}

// What's left of one whole.
pub fn complement(portion: Fraction) -> Fraction {
  require portion.numerator <= portion.denominator

  proof euclid_of_difference(portion.numerator, portion.denominator)
  Fraction { ..portion, numerator: portion.denominator - portion.numerator }
}

// An approximation, for display.
pub fn Fraction.to_float(self) -> F64 { F64(@numerator) / F64(@denominator) }

fn greatest_common_divisor(a: i128, b: i128) -> i128 {
  require a >= 0, b > 0
  claim result > 0 and a % result == 0 and b % result == 0
  claim result == euclid(a, b)

  var divisor = b, remainder = a % b
  while remainder > 0 {
    decreases remainder
    invariant divisor > 0 and remainder >= 0 and euclid(divisor, remainder) == euclid(a, b)

    (divisor, remainder) = (remainder, divisor % remainder)
  }

  proof euclid_divides(a, b)
  divisor
}
