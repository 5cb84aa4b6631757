// Finds the point on the curve where the parties are equally satisfied.
//
// The procedure gives each item to whoever values it more, which is a corner of the curve. Moving
// the most closely valued item across is a step to the next corner, so it ends at this same point.
import ./curve { Corner, Curve }
import ./fraction
import ./settlement { Settlement, at_corner, past_corner }

pub fn balance(curve: Curve) -> Settlement {
  // At the last corner the first party has all of its points, so it can't be behind.
  reached = curve.corners.find_where(corner => lead(corner) >= 0) else panic("the curve ends early")
  after = curve.corners[reached]
  if lead(after) == 0 { return at_corner(curve.ranking, after) }

  // The lead grows evenly between two corners, and this is how far along it reaches zero.
  before = curve.corners[reached - 1]
  past_corner(curve.ranking, before, fraction.reduced(-lead(before), lead(after) - lead(before)))
}

// How far the first party is ahead of the second.
fn lead(corner: Corner) -> Int { corner.first_points - corner.second_points }
