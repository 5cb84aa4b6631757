// Why completing each allotment finds a settlement that's as fair as any workable division that
// keeps the floor.
//
// reach.stet puts each such division within the reach of an allotment. balancing.stet shows that
// the allotment's balanced point is as fair, and flooring.stet has the case where that point is
// below the floor.
import ../allotment { Allotment }
import ../dispute { Entitlements, Item }
import ../rules {
  Division, Score, adds_up, has_as_fair, is_in_ratio_order, is_no_less_fair, is_workable,
  keeps_floor, misses_nothing, score_from, score_of,
}
import ../settlement { Settlement }
import ../workable { may_be_split, stays_whole }
import ./allotting { all_allot, allots, cover, offers_as_much }
import ./reach { held_by_first, held_by_second, held_can_be_given, is_within, workable_is_within }

// These two are used in a `proved require`, so they mustn't call ordinary code. See AGENTS.md.
pub spec fn wanted(items: [Item]) -> [Item] {
  items.filter(item => item.first > 0 or item.second > 0)
}

pub spec fn is_ready_to_trade(ranking: [Item]) -> Bool {
  is_in_ratio_order(ranking)
    and every item in ranking { item.is_divisible and item.first > 0 and item.second > 0 }
}

pub spec fn arranged(allotment: Allotment, ranking: [Item]) -> [Item] {
  allotment.first + ranking + allotment.second
}

pub proof fn only_unwanted_are_left_out(allotment: Allotment, ranking: [Item], items: [Item]) {
  require adds_up(items),
    allots(allotment, items.filter(stays_whole)),
    is_permutation(ranking, items.filter(may_be_split))
  claim is_permutation(arranged(allotment, ranking), wanted(items))
  claim adds_up(arranged(allotment, ranking))
}

// The same, of the divisions that keep the floor. So it's only none if there aren't any.
pub spec fn completes(
  found: Settlement?,
  allotment: Allotment,
  ranking: [Item],
  due: Entitlements,
) -> Bool {
  opaque
  every other: Score {
    if is_within(other, allotment, ranking) and keeps_floor(other, due) {
      found is some(settlement) and is_no_less_fair(score_of(settlement), other, due)
    }
  }
}

pub spec fn is_candidate(settlement: Settlement, items: [Item], due: Entitlements) -> Bool {
  is_workable(settlement, items) and keeps_floor(score_of(settlement), due)
}

pub spec fn is_completed(
  allotment: Allotment,
  candidates: [Settlement],
  ranking: [Item],
  due: Entitlements,
) -> Bool {
  completes(none, allotment, ranking, due)
    or any candidate in candidates { completes(candidate, allotment, ranking, due) }
}

pub proof fn candidates_miss_nothing(
  candidates: [Settlement],
  allotments: [Allotment],
  ranking: [Item],
  items: [Item],
  due: Entitlements,
) {
  spec whole = items.filter(stays_whole)

  require adds_up(items), is_permutation(ranking, items.filter(may_be_split))
  require all_allot(allotments, whole), cover(allotments, whole)
  require every allotment in allotments { is_completed(allotment, candidates, ranking, due) }

  claim misses_nothing(candidates, items, due)

  prove every other: Division {
    if other.spares(items) and keeps_floor(score_from(items, other), due) {
      has_as_fair(candidates, score_from(items, other), due)
    }
  } by {
    held_can_be_given(items, other)
    (first, second) = (held_by_first(items, other), held_by_second(items, other))
    prove offers_as_much(allotments, first, second)
    if allotments.find_where(
      allotment => allotment.first_points >= first and allotment.second_points >= second
    ) is some(at) {
      workable_is_within(items, other, allotments[at], ranking)
    }
  }
}
