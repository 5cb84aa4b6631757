// What the claims on `settle` mean for the two parties. This file is only here for its proofs.
import ./dispute { Entitlements, Item }
import ./fraction { Fraction }
import ./proofs/bounds { nobody_gets_more_than_everything }
import ./proofs/divisors { euclid_is_greatest, euclid_scales }
import ./proofs/flooring { floor_is_by_value }
import ./proofs/shares { resolution_is_fair }
import ./proofs/unavoidable { same_points_are_in_reach }
import ./proofs/uniqueness { resolutions_agree }
import ./proofs/values { same_value_is_equal }
import ./proofs/winners { the_fairest_are_unique }
import ./rules {
  adds_up, are_the_fairest, first_receives, gives_fair_shares, have_same_points, ideal_of,
  is_out_of_reach, reports_its_points, resolves, second_receives, settlements_of, show_same_points,
  unit_of,
}
import ./settlement { Settlement, Split, Units }
import ./settling { Resolution, fairest, settle, trade_offs }
import ./wide { WideFraction }

// The claims on `settle` and `trade_offs` only cover calls that pass their `require`s. This shows
// that every call does, so that no list or entitlements can be turned away with a panic.
pub fn only_wrong_totals_are_refused(items: [Item], due: Entitlements) {
  claim never panics
  claim succeeds == adds_up(items)

  _ = trade_offs(items) catch _ {}
  _ = settle(items, due)
}

// The same goes for `fairest`. The recursion is in big's multiplication, and `must not panic` has a
// release check that it fits on the stack.
pub fn fairest_only_refuses_wrong_totals(items: [Item], due: Entitlements) {
  claim never panics except ["deep recursion"]
  claim succeeds == adds_up(items)

  _ = fairest(items, due)
}

// And for `in_units`, which takes any split and any number of units.
pub fn every_split_can_be_counted(split: Split, units: Units) {
  claim never panics

  _ = split.in_units(units)
}

pub proof fn nobody_is_shortchanged(items: [Item], due: Entitlements) {
  require adds_up(items)
  claim gives_fair_shares(ideal_of(settle(items, due).resolution), due)

  resolution_is_fair(settle(items, due).resolution, items, due)
}

pub proof fn equals_get_the_same_and_at_least_half(items: [Item], due: Entitlements) {
  require adds_up(items), due.first == due.second
  claim settle(items, due).resolution is not :unmatched(_)
  claim is_even(ideal_of(settle(items, due).resolution))
  claim shows_equal_points(ideal_of(settle(items, due).resolution))

  resolution_is_even(settle(items, due).resolution, items, due)
  even_points_are_equal(ideal_of(settle(items, due).resolution))
}

// This is about the settlement that's reached, or the ideal one. The order of tied items can change
// the alternatives.
pub proof fn order_never_changes_the_points(items: [Item], relisted: [Item], due: Entitlements) {
  require adds_up(items), is_permutation(relisted, items)
  claim have_same_points(settle(items, due).resolution, settle(relisted, due).resolution)

  resolutions_agree(
    settle(items, due).resolution,
    items,
    settle(relisted, due).resolution,
    relisted,
    due,
  )
}

// The offers are as many, and have the same points in the same order.
pub proof fn order_never_changes_the_fairest(items: [Item], relisted: [Item], due: Entitlements) {
  require adds_up(items), is_permutation(relisted, items)
  claim show_same_points(
    settlements_of(fairest(items, due)),
    settlements_of(fairest(relisted, due)),
  )

  the_fairest_are_unique(
    settlements_of(fairest(items, due)),
    items,
    settlements_of(fairest(relisted, due)),
    relisted,
    due,
  )
}

// Whatever counts as fairest, the major partner never leaves with nothing. With three times the
// other's entitlement, it gets at least half of its points.
spec fn protect_the_major_partner(settlements: [Settlement], due: Entitlements) -> Bool {
  every settlement in settlements {
    is_protected(settlement.first_points, due.first, due.second)
      and is_protected(settlement.second_points, due.second, due.first)
  }
}

spec fn is_protected(points: Fraction, own: Int, other: Int) -> Bool {
  (if own > other { points.numerator > 0 })
    and if own >= 3 * other { points.numerator >= 50 * points.denominator }
}

pub proof fn the_major_partner_is_protected(items: [Item], due: Entitlements) {
  require adds_up(items)
  claim protect_the_major_partner(settlements_of(fairest(items, due)), due)

  floor_protects(settlements_of(fairest(items, due)), items, due)
}

proof fn floor_protects(settlements: [Settlement], items: [Item], due: Entitlements) {
  require are_the_fairest(settlements, items, due)
  claim protect_the_major_partner(settlements, due)

  prove every settlement in settlements {
    is_protected(settlement.first_points, due.first, due.second)
      and is_protected(settlement.second_points, due.second, due.first)
  } by {
    floor_is_by_value(settlement, due)
  }
}

// If the parties are asked to choose, they would be however the items were listed.
pub proof fn no_order_avoids_the_choice(items: [Item], relisted: [Item], due: Entitlements) {
  require adds_up(items), is_permutation(relisted, items)
  claim still_asks(settle(items, due).resolution, settle(relisted, due).resolution)

  choice_remains(
    settle(items, due).resolution,
    items,
    settle(relisted, due).resolution,
    relisted,
    due,
  )
}

spec fn still_asks(listed: Resolution, other: Resolution) -> Bool {
  listed is not :indivisible(_) or other is :indivisible(_)
}

proof fn choice_remains(
  listed: Resolution,
  items: [Item],
  other: Resolution,
  relisted: [Item],
  due: Entitlements,
) {
  require adds_up(items), is_permutation(relisted, items)
  require resolves(listed, items, due), resolves(other, relisted, due)
  require if listed is :indivisible(choice) { is_out_of_reach(choice.ideal, items) }
  claim still_asks(listed, other)

  resolutions_agree(listed, items, other, relisted, due)
  if listed is :indivisible(choice) and other is :matched(settlement) {
    same_points_are_in_reach(choice.ideal, settlement, items)
  }
}

pub proof fn fractions_are_in_lowest_terms(fraction: Fraction, factor: Int) {
  require factor > 1
  claim fraction.numerator % factor != 0 or fraction.denominator % factor != 0

  if fraction.numerator % factor == 0 and fraction.denominator % factor == 0 {
    euclid_is_greatest(fraction.numerator, fraction.denominator, factor)
  }
}

pub proof fn fractions_compare_by_value(a: Fraction, b: Fraction) {
  claim (a == b) == (a.numerator * b.denominator == b.numerator * a.denominator)

  euclid_scales(a.numerator, a.denominator, b.denominator)
  euclid_scales(b.numerator, b.denominator, a.denominator)
}

pub proof fn wide_fractions_are_in_lowest_terms(fraction: WideFraction, factor: Int) {
  spec numerator = fraction.numerator.value()
  spec denominator = fraction.denominator.value()

  require factor > 1

  claim numerator % factor != 0 or denominator % factor != 0

  if numerator % factor == 0 and denominator % factor == 0 {
    euclid_is_greatest(numerator, denominator, factor)
  }
}

pub proof fn wide_fractions_compare_by_value(a: WideFraction, b: WideFraction) {
  claim (a == b)
    == (a.numerator.value() * b.denominator.value() == b.numerator.value() * a.denominator.value())

  euclid_scales(a.numerator.value(), a.denominator.value(), b.denominator.value())
  euclid_scales(b.numerator.value(), b.denominator.value(), a.denominator.value())
  a.numerator.equals_by_value(b.numerator)
  a.denominator.equals_by_value(b.denominator)
}

spec fn is_even(settlement: Settlement) -> Bool {
  first_receives(settlement) == second_receives(settlement)
    and first_receives(settlement) >= 50 * unit_of(settlement)
}

proof fn resolution_is_even(resolution: Resolution, items: [Item], due: Entitlements) {
  require adds_up(items), resolves(resolution, items, due), due.first == due.second
  claim resolution is not :unmatched(_) and is_even(ideal_of(resolution))

  settlement = ideal_of(resolution)
  resolution_is_fair(resolution, items, due)
  scaling_keeps_order(first_receives(settlement), 50 * unit_of(settlement), due.first)
  if settlement.split is none {
    nobody_gets_more_than_everything(settlement.first, settlement.second, items)
  }
}

spec fn shows_equal_points(settlement: Settlement) -> Bool {
  settlement.first_points == settlement.second_points
}

proof fn even_points_are_equal(settlement: Settlement) {
  require reports_its_points(settlement), is_even(settlement)
  claim shows_equal_points(settlement)

  (points, unit) = (first_receives(settlement), unit_of(settlement))
  same_value_is_equal(settlement.first_points, points, unit, settlement.second_points, points, unit)
}
