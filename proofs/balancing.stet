// Why the balanced point on an allotment's stretch of trades is as fair as any division within its
// reach.
//
// Each point on the stretch has the highest weighted total, so another division can only help one
// party by hurting the other. That lowers the lower standing, unless whoever is behind has no more
// to gain.
import ../allotment { Allotment }
import ../dispute { Entitlements, Item }
import ../ranking { is_ranked }
import ../rules {
  Score, favors_first, favors_second, first_receives, first_total, follows, hands_out, improves,
  is_no_less_fair, score_of, second_receives, second_total, unit_of,
}
import ../settlement { Settlement }
import ../workable { may_be_split }
import ./completing { arranged, completes }
import ./efficiency { cut_is_highest, highest_is_unimproved }
import ./reach { highest_from, is_within, nothing_passes_the_ends, one_weight_takes_all }
import ./scores { no_gain_is_free }

// It's as fair as any division that keeps to the allotment, or to a worse one.
pub spec fn is_balanced(
  settlement: Settlement,
  allotment: Allotment,
  ranking: [Item],
  due: Entitlements,
) -> Bool {
  opaque
  every other: Score {
    if is_within(other, allotment, ranking) { is_no_less_fair(score_of(settlement), other, due) }
  }
}

// It keeps to the allotment, and divides the other items at some point along their ranking.
pub spec fn extends(settlement: Settlement, allotment: Allotment, ranking: [Item]) -> Bool {
  order = arranged(allotment, ranking)
  cut = settlement.first.size - allotment.first.size
  follows(settlement, order)
    and hands_out(settlement, order)
    and 0 <= cut <= ranking.size
    and (settlement.split is none or cut < ranking.size)
}

// The first party has the allotment's items and `ranking[..cut]`, and a split item comes next.
pub spec fn is_cut_at(
  settlement: Settlement,
  allotment: Allotment,
  ranking: [Item],
  cut: Int,
) -> Bool {
  if not (0 <= cut <= ranking.size) { return false }
  first = first_total(allotment.first) + first_total(ranking[..cut])
  second = second_total(allotment.second) + second_total(ranking[cut..])
  split = settlement.split
    else return first_receives(settlement) == first and second_receives(settlement) == second
  cut < ranking.size
    and first_receives(settlement)
      == first * unit_of(settlement) + ranking[cut].first * split.first.numerator
    and second_receives(settlement)
      == second * unit_of(settlement) - ranking[cut].second * split.first.numerator
}

pub proof fn following_is_cutting(
  settlement: Settlement,
  allotment: Allotment,
  ranking: [Item],
  cut: Int,
) {
  spec order = arranged(allotment, ranking)

  require follows(settlement, order), hands_out(settlement, order)
  require settlement.first.size == allotment.first.size + cut, 0 <= cut <= ranking.size
  require settlement.split is none or cut < ranking.size

  claim is_cut_at(settlement, allotment, ranking, cut)

  at = settlement.first.size
  prove settlement.first == order[..at] and order[..at] == allotment.first + ranking[..cut]
  prove order[at..] == ranking[cut..] + allotment.second
  prove first_total(settlement.first) == first_total(allotment.first) + first_total(ranking[..cut])
  prove second_total(order[at..]) == second_total(allotment.second) + second_total(ranking[cut..])
  if settlement.split is some(split) {
    prove order[at..] == [split.item] + settlement.second and split.item == ranking[cut]
    prove second_total(order[at..]) == split.item.second + second_total(settlement.second)
  }
}

pub proof fn allotted_is_received(settlement: Settlement, allotment: Allotment, ranking: [Item]) {
  require extends(settlement, allotment, ranking)
  claim first_receives(settlement) >= first_total(allotment.first) * unit_of(settlement)
  claim second_receives(settlement) >= second_total(allotment.second) * unit_of(settlement)

  cut = settlement.first.size - allotment.first.size
  following_is_cutting(settlement, allotment, ranking, cut)
  if settlement.split is some(split) {
    prove ranking[cut].second <= second_total(ranking[cut..])
    product_grows(
      ranking[cut].second,
      split.first.numerator,
      second_total(ranking[cut..]),
      unit_of(settlement),
    )
  }
}

pub proof fn cut_is_efficient(
  settlement: Settlement,
  allotment: Allotment,
  ranking: [Item],
  cut: Int,
  other: Score,
) {
  require is_ranked(ranking), every item in ranking { may_be_split(item) }
  require is_cut_at(settlement, allotment, ranking, cut), is_within(other, allotment, ranking)
  claim not improves(other, score_of(settlement))

  best = score_of(settlement)
  if cut == ranking.size {
    // With these weights, every item weighs most for the first party.
    one_weight_takes_all(ranking)
    highest_is_unimproved(best, other, 100, 1, highest_from(allotment, ranking, 100, 1))
  } else {
    (p, q) = (ranking[cut].second, ranking[cut].first)
    cut_is_highest(ranking, ranking, cut, p, q)
    highest_is_unimproved(best, other, p, q, highest_from(allotment, ranking, p, q))
  }
}

proof fn cut_is_fairest(
  settlement: Settlement,
  allotment: Allotment,
  ranking: [Item],
  cut: Int,
  other: Score,
  due: Entitlements,
) {
  require is_ranked(ranking), every item in ranking { may_be_split(item) }
  require is_cut_at(settlement, allotment, ranking, cut), is_within(other, allotment, ranking)
  require not favors_second(settlement, due) or (settlement.split is none and cut == ranking.size)
  require not favors_first(settlement, due) or (settlement.split is none and cut == 0)
  claim is_no_less_fair(score_of(settlement), other, due)

  cut_is_efficient(settlement, allotment, ranking, cut, other)
  nothing_passes_the_ends(other, allotment, ranking)
  no_gain_is_free(score_of(settlement), other, due)
}

pub proof fn stopping_balances(
  settlement: Settlement,
  allotment: Allotment,
  ranking: [Item],
  due: Entitlements,
) {
  spec cut = settlement.first.size - allotment.first.size

  require is_ranked(ranking), every item in ranking { may_be_split(item) }
  require extends(settlement, allotment, ranking)
  require not favors_second(settlement, due) or (settlement.split is none and cut == ranking.size)
  require not favors_first(settlement, due) or (settlement.split is none and cut == 0)

  claim is_balanced(settlement, allotment, ranking, due)
  claim completes(settlement, allotment, ranking, due)

  following_is_cutting(settlement, allotment, ranking, cut)
  prove every other: Score {
    if is_within(other, allotment, ranking) { is_no_less_fair(score_of(settlement), other, due) }
  } by {
    cut_is_fairest(settlement, allotment, ranking, cut, other, due)
  }
}
