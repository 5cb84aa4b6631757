// Finds the point on the curve where the parties' points are in the ratio of their entitlements.
//
// The procedure gives each item to whoever values it more, which is a corner of the curve. Moving
// the most closely valued item across is a step to the next corner, so it ends at this same point.
import ./curve { Curve, moves_one_item }
import ./dispute { Entitlements, Item }
import ./proofs/resolving { neighbors_favor_each_party, stop_is_sound }
import ./proofs/walking { cuts_are_consecutive, is_stretch, lead_of, stops_on }
import ./rules {
  follows, ideal_of, is_frontier, is_in_ratio_order, matches, resolves, score_at, score_of, spans,
}
import ./settlement { Settlement, at_corner }
import ./walk { Stop, Target, walk }

pub type Resolution =
  // The parties' points are exactly in the ratio of their entitlements.
  | matched(Settlement)
  // One party has all of its points and is still short of its entitlement. Moving anything more
  // would hurt the other and help nobody. This never happens with equal entitlements.
  | unmatched(Settlement)
  // An efficient match would mean splitting an item that can't be divided.
  | indivisible(Alternatives)

// The two whole-item settlements on either side of the ideal one. They differ only in who gets
// `item`, which is the one that `ideal` splits.
pub data Alternatives { item: Item, ideal: Settlement, to_first: Settlement, to_second: Settlement }

// `items` is the list that the caller gave, which only the claims need.
pub fn balance(curve: Curve, entitlements: Entitlements, items: ProofOnly<[Item]>) -> Resolution {
  proved require spans(curve, items), is_frontier(curve, items), is_in_ratio_order(curve.ranking)
  claim resolves(result, items, entitlements)
  claim follows(ideal_of(result), curve.ranking)
  claim ideal_of(result).first.size >= curve.corners[0].cut
  claim if result is :indivisible(choice) { choice.item.first > 0 }

  Stop { settlement, is_on_target } = balanced_point(curve, entitlements)
  proof cuts_are_consecutive(curve.corners, curve.corners.size - 1)
  proof stop_is_sound(settlement, curve, lead_of(score_of(settlement), entitlements), items)
  if not is_on_target { return :unmatched(settlement) }
  split = settlement.split else return :matched(settlement)
  if split.item.is_divisible { return :matched(settlement) }

  Curve { ranking, corners } = curve
  at = settlement.first.size - corners[0].cut
  (before, after) = (corners[at], corners[at + 1])
  proof cuts_are_consecutive(corners, at)
  proof moves_one_item(ranking, before, after)
  proof neighbors_favor_each_party(
    score_of(settlement),
    score_at(before),
    score_at(after),
    entitlements,
  )
  prove ranking[..before.cut] == settlement.first and ranking[before.cut] == split.item
  prove ranking[..after.cut] == settlement.first + [split.item]
  prove ranking[after.cut..] == settlement.second
  :indivisible(Alternatives {
    item: split.item,
    to_first: at_corner(ranking, after),
    to_second: at_corner(ranking, before),
    ideal: settlement,
  })
}

// Where the standings are level on a stretch of trades, or else the end that's best for whoever is
// short.
pub fn balanced_point(curve: Curve, entitlements: Entitlements) -> Stop {
  proved require is_stretch(curve)
  claim stops_on(result.settlement, curve, lead_of(score_of(result.settlement), entitlements))
  claim result.is_on_target == matches(result.settlement, entitlements)

  Entitlements { first, second } = entitlements
  walk(curve, Target { first_weight: u64(second), second_weight: u64(first), level: 0 })
}

// The settlement that's reached, or that would be if its item could be divided.
pub fn ideal_settlement(resolution: Resolution) -> Settlement {
  claim result == ideal_of(resolution)

  match resolution {
    :matched(settlement) | :unmatched(settlement) => settlement
    :indivisible(choice) => choice.ideal
  }
}
