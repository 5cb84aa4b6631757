// Walks along a curve's corners, toward the first party's best, until the points reach a target.
import ./curve { Corner, Curve, moves_one_item }
import ./fraction
import ./proofs/walking { cuts_are_consecutive, is_stretch, past_target, stops_on }
import ./rules { score_of }
import ./settlement { Settlement, at_corner, past_corner }

const max_weight: i128 = 2 * i128(Int.max_value())

// The pairs of points where `first_points * first_weight - second_points * second_weight` is
// `level`. The weights come from the entitlements, so they add up to no more than two Ints.
pub data Target { first_weight: u64, second_weight: u64, level: i128 }
  where i128(first_weight) + second_weight <= max_weight
    and -100 * max_weight <= level <= 100 * max_weight

// If the curve never meets the target, the settlement is at whichever end is nearer to it.
pub data Stop { settlement: Settlement, is_on_target: Bool }

// The curve may be just a stretch of trades, as when some items have been allotted already. It may
// split any item on that stretch, even one that can't be divided.
pub fn walk(curve: Curve, target: Target) -> Stop {
  proved require is_stretch(curve)
  claim stops_on(result.settlement, curve, past_target(score_of(result.settlement), target))
  claim result.is_on_target == (past_target(score_of(result.settlement), target) == 0)

  Curve { ranking, corners } = curve
  proof cuts_are_consecutive(corners, corners.size - 1)
  reached = corners.find_where(corner => overshoot(corner, target) >= 0) else corners.size - 1
  after = corners[reached]
  proof cuts_are_consecutive(corners, reached)
  excess = overshoot(after, target)
  if excess <= 0 or reached == 0 {
    return Stop { settlement: at_corner(ranking, after), is_on_target: excess == 0 }
  }

  // The overshoot grows evenly between two corners, so this portion of the item brings it to zero.
  before = corners[reached - 1]
  shortfall = -overshoot(before, target)
  portion = fraction.reduced(shortfall, shortfall + excess)
  proof moves_one_item(ranking, before, after)
  Stop { settlement: past_corner(ranking, before, portion), is_on_target: true }
}

// How far the corner is past the target. It's negative if the corner is short of it.
fn overshoot(corner: Corner, target: Target) -> i128 {
  i128(corner.first_points) * target.first_weight
    - i128(corner.second_points) * target.second_weight
    - target.level
}
