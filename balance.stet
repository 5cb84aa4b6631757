// Finds the point on the curve where the parties' points are in the ratio of their entitlements.
//
// The procedure gives each item to whoever values it more, which is a corner of the curve. Moving
// the most closely valued item across is a step to the next corner, so it ends at this same point.
import ./curve { Corner, Curve, moves_one_item }
import ./dispute { Entitlements, Item }
import ./fraction
import ./proofs/crossing {
  cuts_are_consecutive, is_stretch, split_is_efficient, split_matches, stops_on,
}
import ./ranking { is_ranked }
import ./rules { are_neighbors, follows, ideal_of, is_frontier, resolves, spans }
import ./settlement { Settlement, at_corner, past_corner }

pub type Resolution =
  // The parties' points are exactly in the ratio of their entitlements.
  | matched(Settlement)
  // One party has all of its points and is still short of its entitlement. Moving anything more
  // would hurt the other and help nobody. This never happens with equal entitlements.
  | unmatched(Settlement)
  // An efficient match would mean splitting an item that can't be divided.
  | indivisible(Alternatives)

// The two whole-item settlements on either side of the ideal one. They differ only in who gets
// `item`, which is the one that `ideal` splits.
pub data Alternatives { item: Item, ideal: Settlement, to_first: Settlement, to_second: Settlement }

// The curve may be just a stretch of trades, as when some items have been allotted already.
// `items` is the list that the caller gave, which only the claims need.
pub fn balance(curve: Curve, entitlements: Entitlements, items: ProofOnly<[Item]>) -> Resolution {
  spec is_whole_curve =
    spans(curve, items) and is_frontier(curve, items) and is_ranked(curve.ranking)

  proved require is_stretch(curve)
  claim if result is :indivisible(choice) { are_neighbors(choice) }
  claim if is_whole_curve { resolves(result, items, entitlements) }
  claim stops_on(ideal_of(result), curve, entitlements)
  claim follows(ideal_of(result), curve.ranking)
  claim ideal_of(result).first.size >= curve.corners[0].cut
  claim if result is :indivisible(choice) { choice.item.first > 0 }

  Curve { ranking, corners } = curve
  proof cuts_are_consecutive(corners, corners.size - 1)
  reached = corners.find_where(corner => lead(corner, entitlements) >= 0)
    else return :unmatched(at_corner(ranking, corners[corners.size - 1]))

  after = corners[reached]
  proof cuts_are_consecutive(corners, reached)
  excess = lead(after, entitlements)
  if excess == 0 { return :matched(at_corner(ranking, after)) }
  if reached == 0 { return :unmatched(at_corner(ranking, after)) }

  // The lead grows evenly between two corners, so this portion of the item brings it to zero.
  before = corners[reached - 1]
  shortfall = -lead(before, entitlements)
  portion = fraction.reduced(shortfall, shortfall + excess)
  proof moves_one_item(ranking, before, after)

  // The point at that portion is in the right ratio, and is as efficient as the corners beside it.
  proof split_matches(before, after, entitlements, portion)
  proof if is_whole_curve { split_is_efficient(items, ranking, before, after, portion) }

  item = ranking[before.cut]
  ideal = past_corner(ranking, before, portion)
  if item.is_divisible { return :matched(ideal) }

  prove ranking[..after.cut] == ideal.first + [item] and ranking[after.cut..] == ideal.second
  :indivisible(Alternatives {
    item,
    ideal,
    to_first: at_corner(ranking, after),
    to_second: at_corner(ranking, before),
  })
}

// The settlement that's reached, or that would be if its item could be divided.
pub fn ideal_settlement(resolution: Resolution) -> Settlement {
  claim result == ideal_of(resolution)

  match resolution {
    :matched(settlement) | :unmatched(settlement) => settlement
    :indivisible(choice) => choice.ideal
  }
}

// How far the first party is ahead of its entitlement. It's negative if the second is ahead.
fn lead(corner: Corner, entitlements: Entitlements) -> i128 {
  i128(corner.first_points) * entitlements.second - i128(corner.second_points) * entitlements.first
}
