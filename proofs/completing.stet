// Why completing each allotment finds a settlement that's as fair as any workable division that
// keeps the floor.
//
// A workable division hands out the whole items no better than some efficient allotment does. Give
// each party's points a weight, as in efficiency.stet. The completed allotment has the highest
// weighted total of any division that starts from it, so the other can only help one party by
// hurting the other. That lowers the lower standing, unless whoever is behind has no more to gain.
// flooring.stet has the case where that settlement is below the floor.
import ../allotment { Allotment }
import ../dispute { Entitlements, Item }
import ../ranking { is_ranked }
import ../rules {
  Division, Score, adds_up, favors_first, favors_second, first_gets, first_receives, first_total,
  follows, hands_out, has_as_fair, improves, is_in_ratio_order, is_no_less_fair, is_workable,
  keeps_floor, misses_nothing, score_from, score_of, second_gets, second_receives, second_total,
  unit_of,
}
import ../settlement { Settlement }
import ../workable { may_be_split, stays_whole }
import ./allotting { all_allot, allots, can_give, cover, offers_as_much }
import ./efficiency { cut_is_highest, highest, highest_is_unimproved, is_under }
import ./flooring { floor_is_fairest, one_side_is_below, past_floor }
import ./scores { fairness_is_transitive, lower_scales }

// These two are used in a `proved require`, so they mustn't call ordinary code. See AGENTS.md.
pub spec fn wanted(items: [Item]) -> [Item] {
  items.filter(item => item.first > 0 or item.second > 0)
}

pub spec fn is_ready_to_trade(ranking: [Item]) -> Bool {
  is_in_ratio_order(ranking)
    and every item in ranking { item.is_divisible and item.first > 0 and item.second > 0 }
}

pub spec fn arranged(allotment: Allotment, ranking: [Item]) -> [Item] {
  allotment.first + ranking + allotment.second
}

pub proof fn only_unwanted_are_left_out(allotment: Allotment, ranking: [Item], items: [Item]) {
  require adds_up(items),
    allots(allotment, items.filter(stays_whole)),
    is_permutation(ranking, items.filter(may_be_split))
  claim is_permutation(arranged(allotment, ranking), wanted(items))
  claim adds_up(arranged(allotment, ranking))
}

// An item that stays whole counts as the first party's if the first gets any points from it.
spec fn held_by_first(items: [Item], division: Division) -> Int {
  decreases items.size

  if items.size == 0 or division.shares.size == 0 { return 0 }
  held_by_first(items[1..], division.rest())
    + if stays_whole(items[0]) and division.shares[0] > 0 { items[0].first } else { 0 }
}

spec fn held_by_second(items: [Item], division: Division) -> Int {
  decreases items.size

  if items.size == 0 or division.shares.size == 0 { return 0 }
  held_by_second(items[1..], division.rest())
    + if stays_whole(items[0]) and (division.shares[0] <= 0 or items[0].first == 0) {
      items[0].second
    } else {
      0
    }
}

proof fn held_can_be_given(items: [Item], division: Division) {
  require division.shares.size == items.size
  decreases items.size
  claim can_give(
    items.filter(stays_whole),
    held_by_first(items, division),
    held_by_second(items, division),
  )

  if items.size > 0 { held_can_be_given(items[1..], division.rest()) }
}

spec fn highest_split(items: [Item], p: Int, q: Int) -> Int {
  highest(items.filter(may_be_split), p, q)
}

proof fn item_is_bounded(
  item: Item,
  share: Int,
  parts: Int,
  p: Int,
  q: Int,
  first: Int,
  second: Int,
  top: Int,
) {
  require 0 <= share <= parts, item.is_divisible or share == 0 or share == parts, p >= 0, q >= 0
  require first == if stays_whole(item) and share > 0 { item.first } else { 0 }
  require second
    == if stays_whole(item) and (share <= 0 or item.first == 0) { item.second } else { 0 }
  require top == if may_be_split(item) { max(p * item.first, q * item.second) } else { 0 }
  claim p * item.first * share + q * item.second * (parts - share)
    <= (p * first + q * second + top) * parts
}

proof fn workable_is_bounded(items: [Item], other: Division, p: Int, q: Int) {
  require other.spares(items), p >= 0, q >= 0
  decreases items.size
  claim p * first_gets(items, other) + q * second_gets(items, other)
    <= (
      p * held_by_first(items, other) + q * held_by_second(items, other)
        + highest_split(items, p, q)
    ) * other.parts

  if items.size > 0 {
    workable_is_bounded(items[1..], other.rest(), p, q)
    item_is_bounded(
      items[0],
      other.shares[0],
      other.parts,
      p,
      q,
      held_by_first(items, other) - held_by_first(items[1..], other.rest()),
      held_by_second(items, other) - held_by_second(items[1..], other.rest()),
      highest_split(items, p, q) - highest_split(items[1..], p, q),
    )
  }
}

// The highest weighted total of the divisions that keep to the allotment.
spec fn highest_from(allotment: Allotment, ranking: [Item], p: Int, q: Int) -> Int {
  p * first_total(allotment.first) + q * second_total(allotment.second) + highest(ranking, p, q)
}

spec fn is_within(score: Score, allotment: Allotment, ranking: [Item]) -> Bool {
  opaque
  score.unit > 0 and every p in 0..101 {
    every q in 0..101 {
      is_under(score, p, q, highest_from(allotment, ranking, p, q))
    }
  }
}

proof fn workable_is_within(items: [Item], other: Division, allotment: Allotment, ranking: [Item]) {
  require other.spares(items), is_permutation(ranking, items.filter(may_be_split))
  require first_total(allotment.first) >= held_by_first(items, other)
  require second_total(allotment.second) >= held_by_second(items, other)
  claim is_within(score_from(items, other), allotment, ranking)

  prove every p in 0..101 {
    every q in 0..101 {
      is_under(score_from(items, other), p, q, highest_from(allotment, ranking, p, q))
    }
  } by {
    workable_is_bounded(items, other, p, q)
    mul_monotonic(held_by_first(items, other), first_total(allotment.first), p)
    mul_monotonic(held_by_second(items, other), second_total(allotment.second), q)
  }
}

// It's as fair as any division that keeps to the allotment, or to a worse one.
pub spec fn is_balanced(
  settlement: Settlement,
  allotment: Allotment,
  ranking: [Item],
  due: Entitlements,
) -> Bool {
  opaque
  every other: Score {
    if is_within(other, allotment, ranking) { is_no_less_fair(score_of(settlement), other, due) }
  }
}

// The same, of the divisions that keep the floor. So it's only none if there aren't any.
pub spec fn completes(
  found: Settlement?,
  allotment: Allotment,
  ranking: [Item],
  due: Entitlements,
) -> Bool {
  opaque
  every other: Score {
    if is_within(other, allotment, ranking) and keeps_floor(other, due) {
      found is some(settlement) and is_no_less_fair(score_of(settlement), other, due)
    }
  }
}

// Where one party gains, the other loses, and the one who gains wasn't behind.
pub proof fn no_gain_is_free(best: Score, other: Score, due: Entitlements) {
  spec first_gain = other.first * best.unit - best.first * other.unit
  spec second_gain = other.second * best.unit - best.second * other.unit

  require best.unit > 0, other.unit > 0
  require first_gain <= 0
    or (second_gain < 0 and best.first * due.second >= best.second * due.first)
  require second_gain <= 0
    or (first_gain < 0 and best.first * due.second <= best.second * due.first)

  claim is_no_less_fair(best, other, due)

  lower_scales(best, due, other.unit)
  lower_scales(other, due, best.unit)
}

// The first party has the allotment's items and `ranking[..cut]`, and a split item comes next.
spec fn is_cut_at(settlement: Settlement, allotment: Allotment, ranking: [Item], cut: Int) -> Bool {
  if not (0 <= cut <= ranking.size) { return false }
  first = first_total(allotment.first) + first_total(ranking[..cut])
  second = second_total(allotment.second) + second_total(ranking[cut..])
  split = settlement.split
    else return first_receives(settlement) == first and second_receives(settlement) == second
  cut < ranking.size
    and first_receives(settlement)
      == first * unit_of(settlement) + ranking[cut].first * split.first.numerator
    and second_receives(settlement)
      == second * unit_of(settlement) - ranking[cut].second * split.first.numerator
}

proof fn following_is_cutting(
  settlement: Settlement,
  allotment: Allotment,
  ranking: [Item],
  cut: Int,
) {
  spec order = arranged(allotment, ranking)

  require follows(settlement, order), hands_out(settlement, order)
  require settlement.first.size == allotment.first.size + cut, 0 <= cut <= ranking.size
  require settlement.split is none or cut < ranking.size

  claim is_cut_at(settlement, allotment, ranking, cut)

  at = settlement.first.size
  prove settlement.first == order[..at] and order[..at] == allotment.first + ranking[..cut]
  prove order[at..] == ranking[cut..] + allotment.second
  prove first_total(settlement.first) == first_total(allotment.first) + first_total(ranking[..cut])
  prove second_total(order[at..]) == second_total(allotment.second) + second_total(ranking[cut..])
  if settlement.split is some(split) {
    prove order[at..] == [split.item] + settlement.second and split.item == ranking[cut]
    prove second_total(order[at..]) == split.item.second + second_total(settlement.second)
  }
}

proof fn one_weight_takes_all(ranking: [Item]) {
  require every item in ranking { may_be_split(item) }
  claim highest(ranking, 1, 0) == first_total(ranking)
    and highest(ranking, 0, 1) == second_total(ranking)
  claim highest(ranking, 100, 1) == 100 * first_total(ranking)
}

// It keeps to the allotment, and divides the other items at some point along their ranking.
pub spec fn extends(settlement: Settlement, allotment: Allotment, ranking: [Item]) -> Bool {
  order = arranged(allotment, ranking)
  cut = settlement.first.size - allotment.first.size
  follows(settlement, order)
    and hands_out(settlement, order)
    and 0 <= cut <= ranking.size
    and (settlement.split is none or cut < ranking.size)
}

proof fn cut_is_efficient(
  settlement: Settlement,
  allotment: Allotment,
  ranking: [Item],
  cut: Int,
  other: Score,
) {
  require is_ranked(ranking), every item in ranking { may_be_split(item) }
  require is_cut_at(settlement, allotment, ranking, cut), is_within(other, allotment, ranking)
  claim not improves(other, score_of(settlement))

  best = score_of(settlement)
  if cut == ranking.size {
    // With these weights, every item weighs most for the first party.
    one_weight_takes_all(ranking)
    highest_is_unimproved(best, other, 100, 1, highest_from(allotment, ranking, 100, 1))
  } else {
    (p, q) = (ranking[cut].second, ranking[cut].first)
    cut_is_highest(ranking, ranking, cut, p, q)
    highest_is_unimproved(best, other, p, q, highest_from(allotment, ranking, p, q))
  }
}

// The points at each end of the allotment's stretch of trades.
spec fn best_for_second(allotment: Allotment, ranking: [Item]) -> Score {
  Score {
    first: first_total(allotment.first),
    second: second_total(allotment.second) + second_total(ranking),
    unit: 1,
  }
}

spec fn best_for_first(allotment: Allotment, ranking: [Item]) -> Score {
  Score {
    first: first_total(allotment.first) + first_total(ranking),
    second: second_total(allotment.second),
    unit: 1,
  }
}

proof fn nothing_passes_the_ends(other: Score, allotment: Allotment, ranking: [Item]) {
  require is_within(other, allotment, ranking), every item in ranking { may_be_split(item) }
  claim other.unit > 0
  claim other.first <= best_for_first(allotment, ranking).first * other.unit
  claim other.second <= best_for_second(allotment, ranking).second * other.unit
}

proof fn cut_is_fairest(
  settlement: Settlement,
  allotment: Allotment,
  ranking: [Item],
  cut: Int,
  other: Score,
  due: Entitlements,
) {
  require is_ranked(ranking), every item in ranking { may_be_split(item) }
  require is_cut_at(settlement, allotment, ranking, cut), is_within(other, allotment, ranking)
  require not favors_second(settlement, due) or (settlement.split is none and cut == ranking.size)
  require not favors_first(settlement, due) or (settlement.split is none and cut == 0)
  claim is_no_less_fair(score_of(settlement), other, due)

  cut_is_efficient(settlement, allotment, ranking, cut, other)
  nothing_passes_the_ends(other, allotment, ranking)
  no_gain_is_free(score_of(settlement), other, due)
}

pub proof fn stopping_balances(
  settlement: Settlement,
  allotment: Allotment,
  ranking: [Item],
  due: Entitlements,
) {
  spec cut = settlement.first.size - allotment.first.size

  require is_ranked(ranking), every item in ranking { may_be_split(item) }
  require extends(settlement, allotment, ranking)
  require not favors_second(settlement, due) or (settlement.split is none and cut == ranking.size)
  require not favors_first(settlement, due) or (settlement.split is none and cut == 0)

  claim is_balanced(settlement, allotment, ranking, due)
  claim completes(settlement, allotment, ranking, due)

  following_is_cutting(settlement, allotment, ranking, cut)
  prove every other: Score {
    if is_within(other, allotment, ranking) { is_no_less_fair(score_of(settlement), other, due) }
  } by {
    cut_is_fairest(settlement, allotment, ranking, cut, other, due)
  }
}

pub proof fn crossing_completes(
  crossing: Settlement,
  balanced: Settlement,
  allotment: Allotment,
  ranking: [Item],
  due: Entitlements,
) {
  require is_ranked(ranking), every item in ranking { may_be_split(item) }
  require is_balanced(balanced, allotment, ranking, due), not keeps_floor(score_of(balanced), due)
  require extends(crossing, allotment, ranking), past_floor(score_of(crossing), due) == 0
  claim completes(crossing, allotment, ranking, due)

  cut = crossing.first.size - allotment.first.size
  following_is_cutting(crossing, allotment, ranking, cut)
  prove every other: Score {
    if is_within(other, allotment, ranking) and keeps_floor(other, due) {
      is_no_less_fair(score_of(crossing), other, due)
    }
  } by {
    cut_is_efficient(crossing, allotment, ranking, cut, other)
    floor_is_fairest(score_of(crossing), score_of(balanced), other, due)
  }
}

proof fn allotted_is_received(settlement: Settlement, allotment: Allotment, ranking: [Item]) {
  require extends(settlement, allotment, ranking)
  claim first_receives(settlement) >= first_total(allotment.first) * unit_of(settlement)
  claim second_receives(settlement) >= second_total(allotment.second) * unit_of(settlement)

  cut = settlement.first.size - allotment.first.size
  following_is_cutting(settlement, allotment, ranking, cut)
  if settlement.split is some(split) {
    prove ranking[cut].second <= second_total(ranking[cut..])
    product_grows(
      ranking[cut].second,
      split.first.numerator,
      second_total(ranking[cut..]),
      unit_of(settlement),
    )
  }
}

// The stretch is all on one side of the floor, and `balanced` shows that it's the wrong one.
pub proof fn floor_is_out_of_reach(
  nearest: Settlement,
  balanced: Settlement,
  allotment: Allotment,
  ranking: [Item],
  due: Entitlements,
) {
  spec cut = nearest.first.size - allotment.first.size
  spec past = past_floor(score_of(nearest), due)

  require every item in ranking { may_be_split(item) }
  require extends(nearest, allotment, ranking), nearest.split is none
  require (past > 0 and cut == 0) or (past < 0 and cut == ranking.size)
  require extends(balanced, allotment, ranking), not keeps_floor(score_of(balanced), due)

  claim completes(none, allotment, ranking, due)

  (start, end) = (best_for_second(allotment, ranking), best_for_first(allotment, ranking))
  following_is_cutting(nearest, allotment, ranking, cut)
  prove score_of(nearest) == if past > 0 { start } else { end }
  allotted_is_received(balanced, allotment, ranking)
  prove every other: Score {
    if is_within(other, allotment, ranking) { not keeps_floor(other, due) }
  } by {
    nothing_passes_the_ends(other, allotment, ranking)
    one_side_is_below(start, end, score_of(balanced), other, due)
  }
}

pub spec fn is_candidate(settlement: Settlement, items: [Item], due: Entitlements) -> Bool {
  is_workable(settlement, items) and keeps_floor(score_of(settlement), due)
}

pub spec fn is_completed(
  allotment: Allotment,
  candidates: [Settlement],
  ranking: [Item],
  due: Entitlements,
) -> Bool {
  completes(none, allotment, ranking, due)
    or any candidate in candidates { completes(candidate, allotment, ranking, due) }
}

pub proof fn candidates_miss_nothing(
  candidates: [Settlement],
  allotments: [Allotment],
  ranking: [Item],
  items: [Item],
  due: Entitlements,
) {
  spec whole = items.filter(stays_whole)

  require adds_up(items), is_permutation(ranking, items.filter(may_be_split))
  require all_allot(allotments, whole), cover(allotments, whole)
  require every allotment in allotments { is_completed(allotment, candidates, ranking, due) }

  claim misses_nothing(candidates, items, due)

  prove every other: Division {
    if other.spares(items) and keeps_floor(score_from(items, other), due) {
      has_as_fair(candidates, score_from(items, other), due)
    }
  } by {
    held_can_be_given(items, other)
    (first, second) = (held_by_first(items, other), held_by_second(items, other))
    prove offers_as_much(allotments, first, second)
    if allotments.find_where(
      allotment => allotment.first_points >= first and allotment.second_points >= second
    ) is some(at) {
      workable_is_within(items, other, allotments[at], ranking)
    }
  }
}

pub proof fn winners_miss_nothing(
  winners: [Settlement],
  candidates: [Settlement],
  items: [Item],
  due: Entitlements,
) {
  require misses_nothing(candidates, items, due)
  require every candidate in candidates { has_as_fair(winners, score_of(candidate), due) }
  claim misses_nothing(winners, items, due)

  prove every other: Division {
    if other.spares(items) and keeps_floor(score_from(items, other), due) {
      has_as_fair(winners, score_from(items, other), due)
    }
  } by {
    score = score_from(items, other)
    if candidates.first_where(candidate => is_no_less_fair(score_of(candidate), score, due))
        is some(candidate) {
      if winners.first_where(winner => is_no_less_fair(score_of(winner), score_of(candidate), due))
          is some(winner) {
        fairness_is_transitive(score_of(winner), score_of(candidate), score, due)
      }
    }
  }
}
