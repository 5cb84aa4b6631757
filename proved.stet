// The package's promises that go beyond the claims on `settle`, `trade_offs`, `fairest` and
// `in_units` themselves. rules.stet defines their terms, and their lemmas are in proofs/. Nothing
// calls this file.
import ./dispute { Entitlements, Item }
import ./fraction { Fraction }
import ./proofs/divisors { euclid_is_greatest, euclid_scales }
import ./proofs/flooring { floor_protects }
import ./proofs/shares { even_points_are_equal, resolution_is_even, resolution_is_fair }
import ./proofs/unavoidable { choice_remains }
import ./proofs/uniqueness { resolutions_agree }
import ./proofs/winners { the_fairest_are_unique }
import ./rules {
  adds_up, gives_fair_shares, have_same_points, ideal_of, is_even, protect_the_major_partner,
  settlements_of, show_same_points, shows_equal_points, still_asks,
}
import ./settlement { Split, Units }
import ./settling { fairest, settle, trade_offs }
import ./wide { WideFraction }

// The claims on `settle` and `trade_offs` only cover calls that pass their `require`s. This shows
// that every call does, so that no list or entitlements can be turned away with a panic.
pub fn only_wrong_totals_are_refused(items: [Item], due: Entitlements) {
  claim never panics
  claim succeeds == adds_up(items)

  _ = trade_offs(items) catch _ {}
  _ = settle(items, due)
}

// The same goes for `fairest`. The recursion is in big's multiplication, and `must not panic` has a
// release check that it fits on the stack.
pub fn fairest_only_refuses_wrong_totals(items: [Item], due: Entitlements) {
  claim never panics except ["deep recursion"]
  claim succeeds == adds_up(items)

  _ = fairest(items, due)
}

// And for `in_units`, which takes any split and any number of units.
pub fn every_split_can_be_counted(split: Split, units: Units) {
  claim never panics

  _ = split.in_units(units)
}

pub proof fn nobody_is_shortchanged(items: [Item], due: Entitlements) {
  require adds_up(items)
  claim gives_fair_shares(ideal_of(settle(items, due).resolution), due)

  resolution_is_fair(settle(items, due).resolution, items, due)
}

pub proof fn equals_get_the_same_and_at_least_half(items: [Item], due: Entitlements) {
  require adds_up(items), due.first == due.second
  claim settle(items, due).resolution is not :unmatched(_)
  claim is_even(ideal_of(settle(items, due).resolution))
  claim shows_equal_points(ideal_of(settle(items, due).resolution))

  resolution_is_even(settle(items, due).resolution, items, due)
  even_points_are_equal(ideal_of(settle(items, due).resolution))
}

// This is about the settlement that's reached, or the ideal one. The order of tied items can change
// the alternatives.
pub proof fn order_never_changes_the_points(items: [Item], relisted: [Item], due: Entitlements) {
  require adds_up(items), is_permutation(relisted, items)
  claim have_same_points(settle(items, due).resolution, settle(relisted, due).resolution)

  resolutions_agree(
    settle(items, due).resolution,
    items,
    settle(relisted, due).resolution,
    relisted,
    due,
  )
}

// The offers are as many, and have the same points in the same order.
pub proof fn order_never_changes_the_fairest(items: [Item], relisted: [Item], due: Entitlements) {
  require adds_up(items), is_permutation(relisted, items)
  claim show_same_points(
    settlements_of(fairest(items, due)),
    settlements_of(fairest(relisted, due)),
  )

  the_fairest_are_unique(
    settlements_of(fairest(items, due)),
    items,
    settlements_of(fairest(relisted, due)),
    relisted,
    due,
  )
}

// This is about the harm that the floor is there to prevent, and doesn't mention the floor.
pub proof fn the_major_partner_is_protected(items: [Item], due: Entitlements) {
  require adds_up(items)
  claim protect_the_major_partner(settlements_of(fairest(items, due)), due)

  floor_protects(settlements_of(fairest(items, due)), items, due)
}

// If the parties are asked to choose, they would be however the items were listed.
pub proof fn no_order_avoids_the_choice(items: [Item], relisted: [Item], due: Entitlements) {
  require adds_up(items), is_permutation(relisted, items)
  claim still_asks(settle(items, due).resolution, settle(relisted, due).resolution)

  choice_remains(
    settle(items, due).resolution,
    items,
    settle(relisted, due).resolution,
    relisted,
    due,
  )
}

pub proof fn fractions_are_in_lowest_terms(fraction: Fraction, factor: Int) {
  require factor > 1
  claim fraction.numerator % factor != 0 or fraction.denominator % factor != 0

  if fraction.numerator % factor == 0 and fraction.denominator % factor == 0 {
    euclid_is_greatest(fraction.numerator, fraction.denominator, factor)
  }
}

pub proof fn fractions_compare_by_value(a: Fraction, b: Fraction) {
  claim (a == b) == (a.numerator * b.denominator == b.numerator * a.denominator)

  euclid_scales(a.numerator, a.denominator, b.denominator)
  euclid_scales(b.numerator, b.denominator, a.denominator)
}

pub proof fn wide_fractions_are_in_lowest_terms(fraction: WideFraction, factor: Int) {
  spec numerator = fraction.numerator.value()
  spec denominator = fraction.denominator.value()

  require factor > 1

  claim numerator % factor != 0 or denominator % factor != 0

  if numerator % factor == 0 and denominator % factor == 0 {
    euclid_is_greatest(numerator, denominator, factor)
  }
}

pub proof fn wide_fractions_compare_by_value(a: WideFraction, b: WideFraction) {
  claim (a == b)
    == (a.numerator.value() * b.denominator.value() == b.numerator.value() * a.denominator.value())

  euclid_scales(a.numerator.value(), a.denominator.value(), b.denominator.value())
  euclid_scales(b.numerator.value(), b.denominator.value(), a.denominator.value())
  a.numerator.equals_by_value(b.numerator)
  a.denominator.equals_by_value(b.denominator)
}
