// The floor is the least that the larger entitlement may get: its share of a hundred points, minus
// the other's.
import ./curve { Curve }
import ./dispute { Entitlements, total_points }
import ./fraction
import ./proofs/flooring { floor_is_by_value, past_floor }
import ./proofs/walking { is_stretch, stops_on }
import ./rules { keeps_floor, reports_its_points, score_of }
import ./settlement { Settlement }
import ./walk { Stop, Target, walk }
import ./wide

pub fn is_kept(settlement: Settlement, entitlements: Entitlements) -> Bool {
  claim if reports_its_points(settlement) {
    result == keeps_floor(score_of(settlement), entitlements)
  }

  proof if reports_its_points(settlement) { floor_is_by_value(settlement, entitlements) }
  Entitlements { first, second } = entitlements
  points = if first >= second { settlement.first_points } else { settlement.second_points }
  difference = (first - second).abs()
  not wide.is_less(points, i128(first) + second, fraction.whole(total_points), difference)
}

// Where the larger entitlement gets exactly the floor on a stretch of trades. If the whole stretch
// is above the floor or below it, this is the end that's nearer.
pub fn crossing(curve: Curve, entitlements: Entitlements) -> Stop {
  proved require is_stretch(curve)
  claim stops_on(result.settlement, curve, past_floor(score_of(result.settlement), entitlements))
  claim result.is_on_target == (past_floor(score_of(result.settlement), entitlements) == 0)

  (first, second) = (i128(entitlements.first), i128(entitlements.second))
  level = total_points * (first - second)
  target = if first >= second {
    Target { first_weight: u64(first + second), second_weight: 0, level }
  } else {
    Target { first_weight: 0, second_weight: u64(first + second), level }
  }

  walk(curve, target)
}
