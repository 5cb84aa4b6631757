// Finds the fairest divisions that split no indivisible item.
//
// Once the items that are never split have been allotted, the others make a curve, and the usual
// procedure finds its fairest point. So this tries each allotment that's worth trying.
import ./allotment { Allotment, efficient_allotments }
import ./balance { balance, ideal_settlement }
import ./curve { Curve, corner_at }
import ./dispute { Entitlements, Item, Party }
import ./ranking { rank }
import ./settlement { Settlement }
import ./standing { is_as_fair, who_is_behind }
import ./unbeaten { unbeaten }

// Returns one settlement, or two with a different party behind in each. The first of two puts the
// larger entitlement ahead, or the first party if they're equal.
pub fn fairest_workable(items: [Item], entitlements: Entitlements) -> List<Settlement> {
  // At most 200 items have any points, so the search leaves out the rest, however many there are.
  unwanted = items.filter(is_unwanted)
  ranking = rank(items.filter(may_be_split))
  allotments = efficient_allotments(items.filter(stays_whole))
  candidates = allotments.map(allotment => completed(allotment, ranking, entitlements))

  // Of candidates with the same points, this keeps the earliest, whose allotment is preferred.
  var fairest = unbeaten(candidates, (a, b) => is_as_fair(a, b, entitlements))
  favored: Party = if entitlements.first >= entitlements.second { :first } else { :second }
  if who_is_behind(fairest[0], entitlements) == favored { fairest.reverse() }
  fairest.map(settlement => Settlement { ..settlement, first: settlement.first + unwanted })
}

fn is_unwanted(item: Item) -> Bool { item.first == 0 and item.second == 0 }

// Splitting an item that only one party wants would help nobody.
fn may_be_split(item: Item) -> Bool { item.is_divisible and item.first > 0 and item.second > 0 }

fn stays_whole(item: Item) -> Bool { not is_unwanted(item) and not may_be_split(item) }

// The fairest settlement that keeps to the allotment, and divides the items of the ranking.
fn completed(allotment: Allotment, ranking: [Item], entitlements: Entitlements) -> Settlement {
  order = allotment.first + ranking + allotment.second
  corners = List.filled_by(ranking.size + 1, at => corner_at(order, allotment.first.size + at))
  curve = Curve { ranking: order, corners }
  ideal_settlement(balance(curve, entitlements, proof_only(curve.ranking)))
}
