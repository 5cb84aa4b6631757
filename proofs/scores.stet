// Why fairness puts pairs of points in an order, whatever units they're in.
import ../dispute { Entitlements }
import ../fraction { Fraction }
import ../rules {
  Score, favors_first, favors_second, has_as_fair, has_value, is_no_less_fair, lower_of,
  reports_its_points, score_of,
}
import ../settlement { Settlement }

// This is `lower_of(score, due) * factor`, worked out for each party.
pub proof fn lower_scales(score: Score, due: Entitlements, factor: Int) {
  require factor > 0
  claim lower_of(score, due) * factor
    == min(score.first * factor * due.second, score.second * factor * due.first)
}

pub proof fn fairer_is_no_lower(a: Score, b: Score, due: Entitlements) {
  require a.unit > 0, b.unit > 0, is_no_less_fair(a, b, due)
  claim lower_of(a, due) * b.unit >= lower_of(b, due) * a.unit

  // These put both scores in the same units.
  lower_scales(a, due, b.unit)
  lower_scales(b, due, a.unit)
}

pub proof fn fairness_is_transitive(a: Score, b: Score, c: Score, due: Entitlements) {
  require a.unit > 0, b.unit > 0, c.unit > 0
  claim if is_no_less_fair(a, b, due) and is_no_less_fair(b, c, due) { is_no_less_fair(a, c, due) }

  if is_no_less_fair(a, b, due) and is_no_less_fair(b, c, due) {
    // The lower standing never rises along the way. If it never falls, nor do either party's
    // points.
    fairer_is_no_lower(a, b, due)
    fairer_is_no_lower(b, c, due)
  }
}

// Where one party gains, the other loses, and the one who gains wasn't behind.
pub proof fn no_gain_is_free(best: Score, other: Score, due: Entitlements) {
  spec first_gain = other.first * best.unit - best.first * other.unit
  spec second_gain = other.second * best.unit - best.second * other.unit

  require best.unit > 0, other.unit > 0
  require first_gain <= 0
    or (second_gain < 0 and best.first * due.second >= best.second * due.first)
  require second_gain <= 0
    or (first_gain < 0 and best.first * due.second <= best.second * due.first)

  claim is_no_less_fair(best, other, due)

  lower_scales(best, due, other.unit)
  lower_scales(other, due, best.unit)
}

// Comparing two fractions is the same as comparing any others that have their values.
pub proof fn order_is_by_value(
  a: Fraction,
  a_factor: Int,
  a_top: Int,
  a_unit: Int,
  b: Fraction,
  b_factor: Int,
  b_top: Int,
  b_unit: Int,
) {
  require a_unit > 0, has_value(a, a_top, a_unit), b_unit > 0, has_value(b, b_top, b_unit)
  claim is_less(a, a_factor, b, b_factor) == (a_top * a_factor * b_unit < b_top * b_factor * a_unit)
}

pub spec fn is_less(a: Fraction, a_factor: Int, b: Fraction, b_factor: Int) -> Bool {
  opaque
  a.numerator * b.denominator * a_factor < b.numerator * a.denominator * b_factor
}

pub proof fn standings_compare(settlement: Settlement, due: Entitlements) {
  spec first = settlement.first_points
  spec second = settlement.second_points

  require reports_its_points(settlement)

  claim is_less(first, due.second, second, due.first) == favors_second(settlement, due)
  claim is_less(second, due.first, first, due.second) == favors_first(settlement, due)

  score = score_of(settlement)
  order_is_by_value(
    first, due.second, score.first, score.unit, second, due.first, score.second, score.unit,
  )
  order_is_by_value(
    second, due.first, score.second, score.unit, first, due.second, score.first, score.unit,
  )
}

// The points of whoever is behind, and the other party's entitlement.
pub spec fn lower_points(settlement: Settlement, due: Entitlements) -> Fraction {
  if favors_second(settlement, due) { settlement.first_points } else { settlement.second_points }
}

pub spec fn lower_factor(settlement: Settlement, due: Entitlements) -> Int {
  if favors_second(settlement, due) { due.second } else { due.first }
}

pub proof fn fairness_is_by_value(a: Settlement, b: Settlement, due: Entitlements) {
  require reports_its_points(a), reports_its_points(b)
  claim is_no_less_fair(score_of(a), score_of(b), due)
    == (is_less(
      lower_points(b, due),
      lower_factor(b, due),
      lower_points(a, due),
      lower_factor(a, due),
    )
      or (not is_less(a.first_points, 1, b.first_points, 1)
        and not is_less(a.second_points, 1, b.second_points, 1)))

  (x, y) = (score_of(a), score_of(b))
  a_low = if favors_second(a, due) { x.first } else { x.second }
  b_low = if favors_second(b, due) { y.first } else { y.second }
  order_is_by_value(
    lower_points(b, due),
    lower_factor(b, due),
    b_low,
    y.unit,
    lower_points(a, due),
    lower_factor(a, due),
    a_low,
    x.unit,
  )
  prove lower_of(x, due) == a_low * lower_factor(a, due)
  prove lower_of(y, due) == b_low * lower_factor(b, due)
  order_is_by_value(a.first_points, 1, x.first, x.unit, b.first_points, 1, y.first, y.unit)
  order_is_by_value(a.second_points, 1, x.second, x.unit, b.second_points, 1, y.second, y.unit)
}

// None is as fair as another.
pub spec fn are_rivals(settlements: [Settlement], due: Entitlements) -> Bool {
  every later in 0..settlements.size {
    every earlier in 0..later { are_apart(settlements[earlier], settlements[later], due) }
  }
}

spec fn are_apart(a: Settlement, b: Settlement, due: Entitlements) -> Bool {
  not is_no_less_fair(score_of(a), score_of(b), due)
    and not is_no_less_fair(score_of(b), score_of(a), due)
}

pub spec fn outlasting(
  kept: [Settlement],
  newcomer: Settlement,
  due: Entitlements,
) -> [Settlement] {
  kept.filter(earlier => not is_no_less_fair(score_of(newcomer), score_of(earlier), due))
}

pub proof fn newcomer_takes_over(
  kept: [Settlement],
  newcomer: Settlement,
  done: [Settlement],
  due: Entitlements,
) {
  spec next = outlasting(kept, newcomer, due) + [newcomer]

  require are_rivals(kept, due), not has_as_fair(kept, score_of(newcomer), due)
  require every other in done { has_as_fair(kept, score_of(other), due) }

  claim are_rivals(next, due) and has_as_fair(next, score_of(newcomer), due)
  claim every other in done { has_as_fair(next, score_of(other), due) }

  prove every other in done { has_as_fair(next, score_of(other), due) } by {
    if kept.first_where(winner => is_no_less_fair(score_of(winner), score_of(other), due))
        is some(winner) {
      fairness_is_transitive(score_of(newcomer), score_of(winner), score_of(other), due)
    }
  }
}
