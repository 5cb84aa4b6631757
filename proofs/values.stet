// Why a fraction in lowest terms compares just as any other with its value does.
import ../fraction { Fraction }
import ../rules { has_value }
import ./divisors { euclid_scales }

// `points * factor` is on the same side of `bound` as `top / unit * factor` is.
pub proof fn bound_is_by_value(points: Fraction, top: Int, unit: Int, factor: Int, bound: Int) {
  require unit > 0, has_value(points, top, unit)
  claim (points.numerator * factor >= bound * points.denominator) == (top * factor >= bound * unit)
  claim (points.numerator * factor <= bound * points.denominator) == (top * factor <= bound * unit)
}

pub proof fn same_value_is_equal(
  a: Fraction,
  a_top: Int,
  a_bottom: Int,
  b: Fraction,
  b_top: Int,
  b_bottom: Int,
) {
  require a_bottom > 0, has_value(a, a_top, a_bottom), b_bottom > 0, has_value(b, b_top, b_bottom)
  require a_top * b_bottom == b_top * a_bottom
  claim a == b

  scaling_keeps_order(a.numerator * b_bottom, b_top * a.denominator, a_bottom)
  prove has_value(a, b_top, b_bottom)
  scaling_keeps_order(a.numerator * b.denominator, b.numerator * a.denominator, b_bottom)
  euclid_scales(a.numerator, a.denominator, b.denominator)
  euclid_scales(b.numerator, b.denominator, a.denominator)
}
