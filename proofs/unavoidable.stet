// Why no division spares the indivisible items, if the search among the tied ones finds nothing.
//
// Take the weights that make the split item a toss-up. A division that's as good as the ideal has
// the highest weighted total too, so it can only differ from the ideal in the tied items.
import ../balance { Resolution }
import ../dispute { Entitlements, Item, Points }
import ../fraction { Fraction }
import ../ranking { is_ranked }
import ../rules {
  Division, Score, adds_up, first_gets, follows, hands_out, has_same_ratio, is_as_good,
  is_out_of_reach, points_ahead, reports_its_points, resolves, score_from, score_of, still_asks,
}
import ../settlement { Settlement }
import ./bounds { is_within_total }
import ./divisions { division_of, relisted }
import ./efficiency { highest, is_highest, is_under, none_is_higher, split_is_highest }
import ./subsets { can_make, first_is_optional }
import ./uniqueness { resolutions_agree }
import ./values { bound_is_by_value }

// It ties with `like`, and has to go whole to one party.
pub spec fn is_whole_tie(item: Item, like: Item) -> Bool {
  has_same_ratio(item, like) and not item.is_divisible
}

pub spec fn whole_ties(items: [Item], like: Item) -> [Item] {
  items.filter(item => is_whole_tie(item, like))
}

pub spec fn amounts_of(items: [Item]) -> [Points] { items.map(item => item.first) }

pub spec fn adjustable_points(items: [Item], like: Item) -> Int {
  items.sum(item => if has_same_ratio(item, like) and item.is_divisible { item.first } else { 0 })
}

// If the first party gets `sum` from whole tied items, the divisible ones can make up the rest.
pub spec fn is_near(items: [Item], like: Item, sum: Int, numerator: Int, denominator: Int) -> Bool {
  least = points_ahead(items, like) + sum
  least * denominator <= numerator <= (least + adjustable_points(items, like)) * denominator
}

pub spec fn has_no_subset(items: [Item], like: Item, points: Fraction) -> Bool {
  every sum in 0..101 {
    if can_make(amounts_of(whole_ties(items, like)), sum) {
      not is_near(items, like, sum, points.numerator, points.denominator)
    }
  }
}

pub proof fn ideal_is_out_of_reach(ideal: Settlement, like: Item, ranking: [Item], items: [Item]) {
  require is_permutation(ranking, items), is_ranked(ranking), follows(ideal, ranking)
  require hands_out(ideal, items), reports_its_points(ideal), is_within_total(ideal.first_points)
  require ideal.split is some(split) and split.item == like, like.first > 0, like.second > 0
  require has_no_subset(ranking, like, ideal.first_points)
  claim is_out_of_reach(ideal, items)

  split_is_highest(ideal, like, ranking)
  prove every other: Division {
    if other.spares(items) { not is_as_good(score_from(items, other), score_of(ideal)) }
  } by {
    none_is_as_good(ranking, relisted(other, items, ranking), ideal, like)
  }
}

proof fn none_is_as_good(items: [Item], other: Division, ideal: Settlement, like: Item) {
  require other.spares(items), like.first > 0, like.second > 0
  require reports_its_points(ideal), is_within_total(ideal.first_points)
  require is_highest(items, like, score_of(ideal))
  require has_no_subset(items, like, ideal.first_points)
  claim not is_as_good(score_from(items, other), score_of(ideal))

  (best, score, points) = (score_of(ideal), score_from(items, other), ideal.first_points)
  if is_as_good(score, best) {
    none_is_higher(items, other, like.second, like.first)
    as_good_is_equal(items, like, best, score)
    highest_is_near(items, other, like)
    sum = whole_sum(items, other, like)
    whole_sum_can_be_made(items, other, like)
    least = points_ahead(items, like) + sum
    bound_is_by_value(points, best.first, best.unit, score.unit, score.first)
    bound_is_by_value(points, score.first, score.unit, 1, least)
    bound_is_by_value(points, score.first, score.unit, 1, least + adjustable_points(items, like))
    scaling_keeps_order(least, 100, points.denominator)
  }
}

proof fn as_good_is_equal(items: [Item], like: Item, best: Score, other: Score) {
  spec top = highest(items, like.second, like.first)

  require like.first > 0, like.second > 0, best.unit > 0, is_highest(items, like, best)
  require is_under(other, like.second, like.first, top), is_as_good(other, best)

  claim is_highest(items, like, other)
  claim other.first * best.unit == best.first * other.unit

  scaling_keeps_order(
    like.second * other.first + like.first * other.second,
    top * other.unit,
    best.unit,
  )
}

// What the first party gets from the tied items that can't be divided.
spec fn whole_sum(items: [Item], division: Division, like: Item) -> Int {
  decreases items.size

  if items.size == 0 or division.shares.size == 0 { return 0 }
  whole_sum(items[1..], division.rest(), like)
    + if division.shares[0] > 0 and is_whole_tie(items[0], like) { items[0].first } else { 0 }
}

proof fn whole_sum_can_be_made(items: [Item], division: Division, like: Item) {
  require division.shares.size == items.size
  decreases items.size
  claim can_make(amounts_of(whole_ties(items, like)), whole_sum(items, division, like))

  if items.size > 0 {
    whole_sum_can_be_made(items[1..], division.rest(), like)
    if is_whole_tie(items[0], like) {
      first_is_optional(
        amounts_of(whole_ties(items, like)),
        whole_sum(items[1..], division.rest(), like),
      )
    }
  }
}

proof fn highest_is_near(items: [Item], other: Division, like: Item) {
  require other.spares(items), like.first > 0, like.second > 0
  require is_highest(items, like, score_from(items, other))
  decreases items.size
  claim is_near(items, like, whole_sum(items, other, like), first_gets(items, other), other.parts)

  if items.size > 0 {
    (item, share, parts) = (items[0], other.shares[0], other.parts)
    (a, b) = (like.second * item.first, like.first * item.second)
    none_is_higher(items[1..], other.rest(), like.second, like.first)
    prove a * share + b * (parts - share) == max(a, b) * parts
    highest_is_near(items[1..], other.rest(), like)

    item_is_near(
      item,
      like,
      share,
      parts,
      points_ahead(items, like)
        - points_ahead(items[1..], like)
        + whole_sum(items, other, like)
        - whole_sum(items[1..], other.rest(), like),
      adjustable_points(items, like) - adjustable_points(items[1..], like),
    )
  }
}

// An item that isn't a toss-up goes whole to the party that it weighs more for.
proof fn item_is_near(item: Item, like: Item, share: Int, parts: Int, least: Int, adjustable: Int) {
  spec a = like.second * item.first
  spec b = like.first * item.second

  require 0 <= share <= parts, item.is_divisible or share == 0 or share == parts
  require like.first > 0, like.second > 0, a * share + b * (parts - share) == max(a, b) * parts
  require least
    == (if a > b { item.first } else { 0 })
      + if share > 0 and is_whole_tie(item, like) { item.first } else { 0 }
  require adjustable
    == if has_same_ratio(item, like) and item.is_divisible { item.first } else { 0 }

  claim least * parts <= item.first * share <= (least + adjustable) * parts
}

proof fn same_points_are_in_reach(ideal: Settlement, other: Settlement, items: [Item]) {
  require reports_its_points(ideal), reports_its_points(other), hands_out(other, items)
  require ideal.first_points == other.first_points, ideal.second_points == other.second_points
  require if other.split is some(split) { split.item.is_divisible }
  claim not is_out_of_reach(ideal, items)

  (a, b) = (score_of(ideal), score_of(other))
  bound_is_by_value(ideal.first_points, a.first, a.unit, b.unit, b.first)
  bound_is_by_value(ideal.second_points, a.second, a.unit, b.unit, b.second)
  division = division_of(other, items)
  prove division.spares(items) and is_as_good(score_from(items, division), score_of(ideal))
}

// Every order has the same ideal points, so none can reach them if this one can't.
pub proof fn choice_remains(
  listed: Resolution,
  items: [Item],
  other: Resolution,
  relisted: [Item],
  due: Entitlements,
) {
  require adds_up(items), is_permutation(relisted, items)
  require resolves(listed, items, due), resolves(other, relisted, due)
  require if listed is :indivisible(choice) { is_out_of_reach(choice.ideal, items) }
  claim still_asks(listed, other)

  resolutions_agree(listed, items, other, relisted, due)
  if listed is :indivisible(choice) and other is :matched(settlement) {
    same_points_are_in_reach(choice.ideal, settlement, items)
  }
}
