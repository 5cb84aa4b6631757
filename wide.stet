// Exact arithmetic on fractions, for the results that don't fit in an i128.
import big { Integer, Nat }
import ./fraction { Fraction }
import ./proofs/divisors { euclid, euclid_divides, euclid_scales }
import ./proofs/scores
import ./rules { is_shortfall }

// A fraction whose parts can be of any size. It's always in lowest terms, so equal ones are `==`.
pub type WideFraction { pub readonly numerator: Nat, pub readonly denominator: Nat }
  claim @denominator.value() > 0 and euclid(@numerator.value(), @denominator.value()) == 1

pub WideFraction is Equal

pub WideFraction is Shown {
  fn text(self) -> Text {
    if @denominator == Nat.from_u64(1) { "{@numerator}" } else { "{@numerator}/{@denominator}" }
  }
}

// An approximation, for display.
pub fn WideFraction.to_float(self) -> F64 {
  // The denominator is never zero, so none means that the value is too large for an F64.
  @numerator.to_integer().divide_to_float(@denominator.to_integer()) else F64.infinity()
}

// How far `actual` is below `target`, or zero if it isn't. Each denominator can be a multiple of an
// entitlement, so the one that they have in common is too large for a Fraction.
pub fn shortfall(actual: Fraction, target: Fraction) -> WideFraction {
  claim is_shortfall(result, actual, target)

  wanted = product(target.numerator, actual.denominator)
  missing = wanted.checked_sub(product(actual.numerator, target.denominator)) else Nat.zero()
  reduced(missing, product(actual.denominator, target.denominator))
}

// Whether a * a_factor < b * b_factor.
pub fn is_less(a: Fraction, a_factor: i128, b: Fraction, b_factor: i128) -> Bool {
  require a_factor >= 0, b_factor >= 0
  claim result == scores.is_less(a, a_factor, b, b_factor)

  left = product(a.numerator, b.denominator).mul(natural(a_factor))
  right = product(b.numerator, a.denominator).mul(natural(b_factor))
  left.compare(right) < 0
}

fn product(a: i128, b: i128) -> Nat {
  require a >= 0, b >= 0
  claim result.value() == a * b

  natural(a).mul(natural(b))
}

fn natural(number: i128) -> Nat {
  require number >= 0
  claim result.value() == number

  Integer.from_i128(number).magnitude
}

fn reduced(numerator: Nat, denominator: Nat) -> WideFraction {
  proved require denominator.value() > 0
  claim result.numerator.value() * denominator.value()
    == numerator.value() * result.denominator.value()

  divisor = greatest_common_divisor(numerator, denominator)
  spec common = divisor.value()
  proof euclid_divides(numerator.value(), denominator.value())
  proof euclid_scales(numerator.value() / common, denominator.value() / common, common)
  WideFraction {
    numerator: quotient(numerator, divisor),
    denominator: quotient(denominator, divisor),
  }
}

fn quotient(number: Nat, divisor: Nat) -> Nat {
  proved require divisor.value() > 0
  claim result.value() == number.value() / divisor.value()

  division = number.long_div_rem(divisor) else panic("the divisor is zero")
  division.quotient
}

// `Nat.gcd` isn't proved, so it couldn't show that a fraction is in lowest terms.
fn greatest_common_divisor(a: Nat, b: Nat) -> Nat {
  claim result.value() == euclid(a.value(), b.value())

  var divisor = a, remainder = b
  while divisor.long_div_rem(remainder) is some(division) {
    decreases remainder.value()
    invariant euclid(divisor.value(), remainder.value()) == euclid(a.value(), b.value())

    (divisor, remainder) = (remainder, division.remainder)
  }

  divisor
}
