// Compares standings. A party's standing is its points divided by its entitlement.
import ./dispute { Entitlement, Entitlements, Party }
import ./fraction { Fraction }
import ./proofs/scores {
  are_rivals, fairness_is_by_value, lower_factor, lower_points, newcomer_takes_over, outlasting,
  standings_compare,
}
import ./rules { has_as_fair, is_behind, is_no_less_fair, reports_its_points, score_of }
import ./settlement { Settlement }
import ./wide

// Multiplying each party's points by the other's entitlement keeps the standings in the same order.
data Standing { points: Fraction, factor: Entitlement }

// Returns none if the standings are level.
pub fn who_is_behind(settlement: Settlement, entitlements: Entitlements) -> Party? {
  claim if reports_its_points(settlement) { is_behind(result, settlement, entitlements) }

  (first, second) = standings(settlement, entitlements)
  proof if reports_its_points(settlement) { standings_compare(settlement, entitlements) }
  if is_below(first, second) { :first } else if is_below(second, first) { :second } else { none }
}

// Drops each candidate that another is fairer than, or whose points an earlier one has.
pub fn fairest_of(candidates: [Settlement], entitlements: Entitlements) -> List<Settlement> {
  proved require every candidate in candidates { reports_its_points(candidate) }
  claim (result.size > 0) == (candidates.size > 0)
    and every winner in result { candidates.has(winner) }
  claim every candidate in candidates { has_as_fair(result, score_of(candidate), entitlements) }
  claim are_rivals(result, entitlements)

  var kept = List<Settlement>()
  for at, candidate in candidates {
    invariant min(at, 1) <= kept.size <= at
    invariant every winner in kept { candidates.has(winner) and reports_its_points(winner) }
    invariant every done in candidates[..at] { has_as_fair(kept, score_of(done), entitlements) }
    invariant are_rivals(kept, entitlements)

    if kept.any(earlier => is_as_fair(earlier, candidate, entitlements)) { continue }
    spec before = kept
    kept.retain(earlier => not is_as_fair(candidate, earlier, entitlements))
    prove kept == outlasting(before, candidate, entitlements)
    proof newcomer_takes_over(before, candidate, candidates[..at], entitlements)
    kept.push(candidate)
  }

  kept
}

// Whether `a` has the higher lower standing, or gives both parties at least as much as `b` does.
fn is_as_fair(a: Settlement, b: Settlement, entitlements: Entitlements) -> Bool {
  claim if reports_its_points(a) and reports_its_points(b) {
    result == is_no_less_fair(score_of(a), score_of(b), entitlements)
  }

  proof if reports_its_points(a) and reports_its_points(b) {
    fairness_is_by_value(a, b, entitlements)
  }

  is_below(lower_standing(b, entitlements), lower_standing(a, entitlements))
    or (not wide.is_less(a.first_points, 1, b.first_points, 1)
      and not wide.is_less(a.second_points, 1, b.second_points, 1))
}

fn lower_standing(settlement: Settlement, entitlements: Entitlements) -> Standing {
  claim if reports_its_points(settlement) {
    result.points == lower_points(settlement, entitlements)
      and result.factor == lower_factor(settlement, entitlements)
  }

  (first, second) = standings(settlement, entitlements)
  proof if reports_its_points(settlement) { standings_compare(settlement, entitlements) }
  if is_below(first, second) { first } else { second }
}

fn standings(settlement: Settlement, entitlements: Entitlements) -> (Standing, Standing) {
  (
    Standing { points: settlement.first_points, factor: entitlements.second },
    Standing { points: settlement.second_points, factor: entitlements.first },
  )
}

fn is_below(a: Standing, b: Standing) -> Bool {
  wide.is_less(a.points, a.factor, b.points, b.factor)
}
