// The floor is the least that the larger entitlement may get: its share of a hundred points, minus
// the other's.
import ./curve { Corner, Curve, moves_one_item }
import ./dispute { Entitlements, total_points }
import ./fraction
import ./proofs/crossing { cuts_are_consecutive, is_stretch }
import ./proofs/flooring { floor_is_by_value, is_all_on_one_side, stops_on_floor }
import ./rules { keeps_floor, reports_its_points, score_of }
import ./settlement { Settlement, at_corner, past_corner }
import ./wide

pub fn is_kept(settlement: Settlement, entitlements: Entitlements) -> Bool {
  claim if reports_its_points(settlement) {
    result == keeps_floor(score_of(settlement), entitlements)
  }

  proof if reports_its_points(settlement) { floor_is_by_value(settlement, entitlements) }
  Entitlements { first, second } = entitlements
  points = if first >= second { settlement.first_points } else { settlement.second_points }
  difference = (first - second).abs()
  not wide.is_less(points, i128(first) + second, fraction.whole(total_points), difference)
}

// Returns the point on a stretch of trades where the larger entitlement gets exactly the floor, or
// none if the whole stretch is above it or below it.
pub fn crossing(curve: Curve, entitlements: Entitlements) -> Settlement? {
  proved require is_stretch(curve)
  claim if result is some(settlement) { stops_on_floor(settlement, curve, entitlements) }
  claim if result is none { is_all_on_one_side(curve, entitlements) }

  Curve { ranking, corners } = curve
  proof cuts_are_consecutive(corners, corners.size - 1)
  reached = try corners.find_where(corner => overshoot(corner, entitlements) >= 0)
  after = corners[reached]
  proof cuts_are_consecutive(corners, reached)
  excess = overshoot(after, entitlements)
  if excess == 0 { return at_corner(ranking, after) }
  if reached == 0 { return none }

  before = corners[reached - 1]
  shortfall = -overshoot(before, entitlements)
  portion = fraction.reduced(shortfall, shortfall + excess)
  proof moves_one_item(ranking, before, after)
  past_corner(ranking, before, portion)
}

// How many points the corner is past the floor, going toward the first party's best, times the sum
// of the entitlements.
fn overshoot(corner: Corner, entitlements: Entitlements) -> i128 {
  (first, second) = (i128(entitlements.first), i128(entitlements.second))
  if first >= second {
    corner.first_points * (first + second) - total_points * (first - second)
  } else {
    total_points * (second - first) - corner.second_points * (first + second)
  }
}
