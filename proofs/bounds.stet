// Why nobody gets more than a hundred points, and how points compare with whole numbers.
import ../dispute { Item, total_points }
import ../fraction { Fraction }
import ../rules {
  adds_up, first_receives, first_total, hands_out, reports_its_points, second_receives,
  second_total, unit_of,
}
import ../settlement { Settlement }

pub spec fn is_within_total(points: Fraction) -> Bool {
  points.numerator <= total_points * points.denominator
}

pub proof fn points_are_within_total(settlement: Settlement, items: [Item]) {
  require adds_up(items), hands_out(settlement, items), reports_its_points(settlement)
  claim is_within_total(settlement.first_points)

  nobody_receives_more_than_total(settlement, items)
  mul_monotonic(
    first_receives(settlement),
    100 * unit_of(settlement),
    settlement.first_points.denominator,
  )
}

pub proof fn nobody_receives_more_than_total(settlement: Settlement, items: [Item]) {
  require adds_up(items), hands_out(settlement, items)
  claim first_receives(settlement) <= 100 * unit_of(settlement)
  claim second_receives(settlement) <= 100 * unit_of(settlement)

  if settlement.split is some(split) {
    nobody_gets_more_than_everything(settlement.first + [split.item], settlement.second, items)
    prove first_total(settlement.first) + split.item.first <= 100
    nobody_gets_more_than_everything(settlement.first, [split.item] + settlement.second, items)
  }
}

pub proof fn nobody_gets_more_than_everything(first: [Item], second: [Item], items: [Item]) {
  require is_permutation(first + second, items)
  claim first_total(first) <= first_total(items) and second_total(second) <= second_total(items)
}

// In lowest terms, only a whole number has no remainder.
pub proof fn rounding_keeps_order(points: Fraction, whole: Int) {
  spec down = points.numerator / points.denominator
  spec up = if points.denominator == 1 { down } else { down + 1 }
  claim (whole * points.denominator <= points.numerator) == (whole <= down)
  claim (points.numerator <= whole * points.denominator) == (up <= whole)
}
