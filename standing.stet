// Compares standings. A party's standing is its points divided by its entitlement.
import ./dispute { Entitlement, Entitlements, Party }
import ./fraction { Fraction }
import ./settlement { Settlement }
import ./wide

// Multiplying each party's points by the other's entitlement keeps the standings in the same order.
data Standing { points: Fraction, factor: Entitlement }

// Returns none if the standings are level.
pub fn who_is_behind(settlement: Settlement, entitlements: Entitlements) -> Party? {
  (first, second) = standings(settlement, entitlements)
  if is_below(first, second) { :first } else if is_below(second, first) { :second } else { none }
}

// Whether `a` has the higher lower standing, or gives both parties at least as much as `b` does.
pub fn is_as_fair(a: Settlement, b: Settlement, entitlements: Entitlements) -> Bool {
  is_below(lower_standing(b, entitlements), lower_standing(a, entitlements))
    or (not wide.is_less(a.first_points, 1, b.first_points, 1)
      and not wide.is_less(a.second_points, 1, b.second_points, 1))
}

fn lower_standing(settlement: Settlement, entitlements: Entitlements) -> Standing {
  (first, second) = standings(settlement, entitlements)
  if is_below(first, second) { first } else { second }
}

fn standings(settlement: Settlement, entitlements: Entitlements) -> (Standing, Standing) {
  (
    Standing { points: settlement.first_points, factor: entitlements.second },
    Standing { points: settlement.second_points, factor: entitlements.first },
  )
}

fn is_below(a: Standing, b: Standing) -> Bool {
  wide.is_less(a.points, a.factor, b.points, b.factor)
}
