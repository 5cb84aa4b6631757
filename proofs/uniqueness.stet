// Why the rules leave no choice about the points, whatever order the items are in.
import ../balance { Resolution }
import ../dispute { Entitlements, Item }
import ../rules {
  Division, Score, adds_up, first_receives, have_same_points, ideal_of, improves, is_sound, matches,
  resolves, score_from, score_of, second_receives, unit_of,
}
import ../settlement { Settlement }
import ./bounds { nobody_receives_more_than_total }
import ./divisions { division_of, relisted }
import ./values { same_value_is_equal }

pub proof fn soundness_ignores_order(settlement: Settlement, from: [Item], to: [Item]) {
  require is_sound(settlement, from), is_permutation(from, to)
  claim is_sound(settlement, to)

  score = score_of(settlement)
  prove every other: Division {
    if other.divides(to) { not improves(score_from(to, other), score) }
  } by {
    prove not improves(score_from(from, relisted(other, to, from)), score)
  }
}

proof fn is_no_better(a: Settlement, b: Settlement, items: [Item]) {
  require is_sound(a, items), is_sound(b, items)
  claim not improves(score_of(a), score_of(b))

  prove not improves(score_from(items, division_of(a, items)), score_of(b))
}

// The points are in the ratio of the entitlements, unless whoever is short has all of theirs.
spec fn is_closest(score: Score, due: Entitlements) -> Bool {
  Score { first, second, unit } = score
  unit > 0
    and first <= 100 * unit
    and second <= 100 * unit
    and (first * due.second >= second * due.first or first == 100 * unit)
    and (first * due.second <= second * due.first or second == 100 * unit)
}

spec fn is_ideal(settlement: Settlement, items: [Item], due: Entitlements) -> Bool {
  is_sound(settlement, items) and is_closest(score_of(settlement), due)
}

proof fn resolution_is_ideal(resolution: Resolution, items: [Item], due: Entitlements) {
  require adds_up(items), resolves(resolution, items, due)
  claim is_ideal(ideal_of(resolution), items, due)

  nobody_receives_more_than_total(ideal_of(resolution), items)
}

// From one such pair of points to another, the first party can't gain while the second loses.
proof fn closest_are_no_trade(a: Score, b: Score, due: Entitlements) {
  require is_closest(a, due), is_closest(b, due)
  claim a.first * b.unit <= b.first * a.unit or a.second * b.unit >= b.second * a.unit
}

proof fn ideal_is_unique(a: Settlement, b: Settlement, items: [Item], due: Entitlements) {
  require is_ideal(a, items, due), is_ideal(b, items, due)
  claim a.first_points == b.first_points and a.second_points == b.second_points
  claim matches(a, due) == matches(b, due)

  (x, y) = (score_of(a), score_of(b))
  prove x.first * y.unit == y.first * x.unit and x.second * y.unit == y.second * x.unit by {
    is_no_better(a, b, items)
    is_no_better(b, a, items)
    closest_are_no_trade(x, y, due)

    // Nor can the second party gain while the first loses.
    closest_are_no_trade(y, x, due)
  }

  same_points_match_alike(a, b, due)
  same_value_is_equal(a.first_points, x.first, x.unit, b.first_points, y.first, y.unit)
  same_value_is_equal(a.second_points, x.second, x.unit, b.second_points, y.second, y.unit)
}

proof fn same_points_match_alike(a: Settlement, b: Settlement, due: Entitlements) {
  require first_receives(a) * unit_of(b) == first_receives(b) * unit_of(a)
  require second_receives(a) * unit_of(b) == second_receives(b) * unit_of(a)
  claim if matches(a, due) { matches(b, due) }
}

pub proof fn resolutions_agree(
  a: Resolution,
  items: [Item],
  b: Resolution,
  other_order: [Item],
  due: Entitlements,
) {
  require adds_up(items), is_permutation(other_order, items)
  require resolves(a, items, due), resolves(b, other_order, due)
  claim have_same_points(a, b) and (a is :unmatched(_)) == (b is :unmatched(_))

  // Both are ideal for the same items, and there is only one ideal pair of points.
  resolution_is_ideal(a, items, due)
  resolution_is_ideal(b, other_order, due)
  soundness_ignores_order(ideal_of(b), other_order, items)
  ideal_is_unique(ideal_of(a), ideal_of(b), items, due)
}
