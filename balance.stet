// Finds the point on the curve where the parties' points are in the ratio of their entitlements.
//
// The procedure gives each item to whoever values it more, which is a corner of the curve. Moving
// the most closely valued item across is a step to the next corner, so it ends at this same point.
import ./curve { Corner, Curve }
import ./dispute { Entitlements, Item }
import ./fraction
import ./settlement { Settlement, at_corner, past_corner }

pub type Resolution =
  // The parties' points are exactly in the ratio of their entitlements.
  | matched(Settlement)
  // One party has all of its points and is still short of its entitlement. Moving anything more
  // would hurt the other and help nobody. This never happens with equal entitlements.
  | unmatched(Settlement)
  // Matching the entitlements would mean splitting an item that can't be divided.
  | indivisible(Alternatives)

// The two whole-item settlements on either side of the ideal one. They differ only in who gets
// `item`, which is the one that `ideal` splits.
pub data Alternatives { item: Item, ideal: Settlement, to_first: Settlement, to_second: Settlement }

pub fn balance(curve: Curve, entitlements: Entitlements) -> Resolution {
  Curve { ranking, corners } = curve
  reached = corners.find_where(corner => lead(corner, entitlements) >= 0)
    else return :unmatched(at_corner(ranking, corners[corners.size - 1]))

  excess = lead(corners[reached], entitlements)
  if excess == 0 { return :matched(at_corner(ranking, corners[reached])) }
  if reached == 0 { return :unmatched(at_corner(ranking, corners[0])) }

  // The lead grows evenly between two corners, so this portion of the item brings it to zero.
  before = corners[reached - 1]
  shortfall = -lead(before, entitlements)
  ideal = past_corner(ranking, before, fraction.reduced(shortfall, shortfall + excess))
  item = ranking[before.cut]
  if item.is_divisible { return :matched(ideal) }

  :indivisible(Alternatives {
    item,
    ideal,
    to_first: at_corner(ranking, corners[reached]),
    to_second: at_corner(ranking, before),
  })
}

// How far the first party is ahead of its entitlement. It's negative if the second is ahead.
fn lead(corner: Corner, entitlements: Entitlements) -> i128 {
  i128(corner.first_points) * entitlements.second - i128(corner.second_points) * entitlements.first
}
