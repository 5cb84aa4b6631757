// Finds the fairest divisions that split no indivisible item, and keep the floor.
//
// Once the items that are never split have been allotted, the others make a curve, and the usual
// procedure finds its fairest point. If that's below the floor, the point on the floor is next
// best. So this tries each allotment that's worth trying.
import ./allotment { Allotment, efficient_allotments }
import ./balance { balanced_point }
import ./curve { Curve, corner_at }
import ./dispute { Entitlements, Item, Party }
import ./floor
import ./proofs/balancing { stopping_balances }
import ./proofs/completing {
  arranged, candidates_miss_nothing, completes, is_candidate, is_completed, is_ready_to_trade,
  only_unwanted_are_left_out, wanted,
}
import ./proofs/flooring { crossing_completes, floor_can_be_kept, floor_is_out_of_reach }
import ./proofs/scores { are_rivals }
import ./proofs/winners { at_most_two_rivals, same_scores_are_the_fairest }
import ./ranking { rank }
import ./rules {
  adds_up, are_the_fairest, is_one_or_a_toss, is_workable, reports_its_points, score_of,
}
import ./settlement { Settlement }
import ./standing { fairest_of, who_is_behind }

// Returns one settlement, or two with a different party behind in each. The first of two puts the
// larger entitlement ahead, or the first party if they're equal.
pub fn fairest_workable(items: [Item], entitlements: Entitlements) -> List<Settlement> {
  proved require adds_up(items)
  claim are_the_fairest(result, items, entitlements)

  // At most 200 items have any points, so the search leaves out the rest, however many there are.
  ranking = rank(items.filter(may_be_split))
  allotments = efficient_allotments(items.filter(stays_whole))
  prove every allotment in allotments {
    adds_up(arranged(allotment, ranking))
      and is_permutation(arranged(allotment, ranking), wanted(items))
  } by {
    only_unwanted_are_left_out(allotment, ranking, items)
  }

  candidates = completions(allotments, ranking, entitlements, proof_only(items))
  proof candidates_miss_nothing(candidates, allotments, ranking, items, entitlements)
  proof floor_can_be_kept(candidates, items, entitlements)

  // Of candidates with the same points, this keeps the earliest, whose allotment is preferred.
  fairest = in_toss_order(fairest_of(candidates, entitlements), entitlements)
  settlements = fairest.map(settlement => with_unwanted(settlement, items))
  proof same_scores_are_the_fairest(settlements, fairest, candidates, items, entitlements)
  settlements
}

fn in_toss_order(rivals: [Settlement], entitlements: Entitlements) -> List<Settlement> {
  proved require rivals.size > 0, are_rivals(rivals, entitlements)
  proved require every rival in rivals { reports_its_points(rival) }
  claim is_one_or_a_toss(result, entitlements) and are_rivals(result, entitlements)
  claim every settlement in result { rivals.has(settlement) }
  claim every rival in rivals { result.has(rival) }

  proof at_most_two_rivals(rivals, entitlements)
  larger: Party = if entitlements.first >= entitlements.second { :first } else { :second }
  if who_is_behind(rivals[0], entitlements) == larger { rivals.reversed() } else { rivals }
}

fn with_unwanted(settlement: Settlement, items: [Item]) -> Settlement {
  proved require is_workable(settlement, wanted(items))
  claim is_workable(result, items) and score_of(result) == score_of(settlement)

  Settlement { ..settlement, first: settlement.first + items.filter(is_unwanted) }
}

pub fn is_unwanted(item: Item) -> Bool { item.first == 0 and item.second == 0 }

// Splitting an item that only one party wants would help nobody.
pub fn may_be_split(item: Item) -> Bool { item.is_divisible and item.first > 0 and item.second > 0 }

pub fn stays_whole(item: Item) -> Bool { not is_unwanted(item) and not may_be_split(item) }

// Completes each allotment that can keep the floor, in order.
fn completions(
  allotments: [Allotment],
  ranking: [Item],
  entitlements: Entitlements,
  items: ProofOnly<[Item]>,
) -> List<Settlement> {
  proved require is_ready_to_trade(ranking)
  proved require every allotment in allotments {
    adds_up(arranged(allotment, ranking))
      and is_permutation(arranged(allotment, ranking), wanted(items))
  }

  claim every settlement in result { is_candidate(settlement, wanted(items), entitlements) }
  claim every allotment in allotments { is_completed(allotment, result, ranking, entitlements) }

  var found = List<Settlement>()
  for at, allotment in allotments {
    invariant every done in allotments[..at] { is_completed(done, found, ranking, entitlements) }

    if completed(allotment, ranking, entitlements) is some(settlement) { found.push(settlement) }
  }

  found
}

// The fairest settlement that keeps the floor and the allotment, and divides the items of the
// ranking. Returns none if even all of those would leave the larger entitlement below the floor.
fn completed(allotment: Allotment, ranking: [Item], entitlements: Entitlements) -> Settlement? {
  proved require adds_up(arranged(allotment, ranking)), is_ready_to_trade(ranking)
  claim if result is some(settlement) {
    is_candidate(settlement, arranged(allotment, ranking), entitlements)
  }

  claim completes(result, allotment, ranking, entitlements)

  order = allotment.first + ranking + allotment.second
  corners = List.filled_by(ranking.size + 1, at => corner_at(order, allotment.first.size + at))
  curve = Curve { ranking: order, corners }
  balanced = balanced_point(curve, entitlements).settlement
  proof stopping_balances(balanced, allotment, ranking, entitlements)
  if floor.is_kept(balanced, entitlements) { return balanced }

  // The smaller entitlement is behind from here on, so it gives up no more than the floor needs.
  crossing = floor.crossing(curve, entitlements)
  if not crossing.is_on_target {
    proof floor_is_out_of_reach(crossing.settlement, balanced, allotment, ranking, entitlements)
    return none
  }

  proof crossing_completes(crossing.settlement, balanced, allotment, ranking, entitlements)
  crossing.settlement
}
