// Why the balanced point on the whole curve is efficient, and the corners beside it each favor a
// different party.
import ../curve { Curve, moves_one_item }
import ../dispute { Entitlements, Item }
import ../ranking { is_ranked }
import ../rules { Score, is_frontier, is_sound, score_at, score_of, spans }
import ../settlement { Settlement }
import ./efficiency { highest_is_efficient, split_is_highest }
import ./walking { cuts_are_consecutive, lead_of, stops_on }

pub proof fn stop_is_sound(settlement: Settlement, curve: Curve, past: Int, items: [Item]) {
  spec at = settlement.first.size - curve.corners[0].cut

  require spans(curve, items), is_frontier(curve, items), is_ranked(curve.ranking)
  require stops_on(settlement, curve, past)

  claim is_sound(settlement, items) and 0 <= at < curve.corners.size
  claim if settlement.split is none { score_of(settlement) == score_at(curve.corners[at]) }
  claim if settlement.split is some(split) { split.item.first > 0 and split.item.second > 0 }

  Curve { ranking, corners } = curve
  cuts_are_consecutive(corners, at)
  if settlement.split is some(split) {
    prove ranking[settlement.first.size] == split.item
    moves_one_item(ranking, corners[at], corners[at + 1])
    split_is_highest(settlement, split.item, ranking)
    highest_is_efficient(items, score_of(settlement), split.item.second, split.item.first)
  }
}

// The lead grows from one corner to the next, and is zero partway.
pub proof fn neighbors_favor_each_party(
  ideal: Score,
  before: Score,
  after: Score,
  due: Entitlements,
) {
  require ideal.unit > 0, before.unit == 1, after.unit == 1, lead_of(ideal, due) == 0
  require before.first * ideal.unit < ideal.first < after.first * ideal.unit
  require after.second * ideal.unit < ideal.second < before.second * ideal.unit
  claim lead_of(before, due) < 0 and lead_of(after, due) > 0
}
