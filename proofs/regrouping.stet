// Why settling again, with the tied items regrouped, doesn't split one that can't be divided.
//
// The second settlement has the same points as the first, so it could only split an item of the
// same ratio. Ranking keeps those in their new order, which reaches the points among the divisible
// ones.
import ../balance { Alternatives }
import ../dispute { Entitlements, Item }
import ../fraction { Fraction }
import ../ranking { is_ranked, ranks_before }
import ../rules {
  adds_up, first_receives, first_total, follows, hands_out, has_same_ratio, is_partway,
  keeps_listed_order, points_ahead, reorders_only_to_spare, reports_its_points, resolves,
  splits_indivisible, tied_with, unit_of,
}
import ../settlement { Settlement }
import ../settling { Outcome }
import ./stability { ranking_is_transitive }
import ./unavoidable { adjustable_points, is_near, is_whole_tie, whole_ties }
import ./uniqueness { resolutions_agree }
import ./values { bound_is_by_value }

// It spares the items that tie with `like`, and leaves every other tie as it was.
pub spec fn is_regrouping(reordered: [Item], items: [Item], like: Item, points: Fraction) -> Bool {
  not splits_indivisible(reordered, like, points) and every other: Item {
    has_same_ratio(other, like) or tied_with(reordered, other) == tied_with(items, other)
  }
}

// The outcome breaks ties by `order`, and only asks for a choice where that order splits the item.
pub spec fn is_in_order(outcome: Outcome, order: [Item]) -> Bool {
  is_ranked(outcome.curve.ranking)
    and keeps_listed_order(outcome.curve.ranking, order)
    and if outcome.resolution is :indivisible(choice) {
      choice.item.first > 0 and splits_indivisible(order, choice.item, choice.ideal.first_points)
    }
}

pub proof fn second_try_matches(
  listed: Outcome,
  stuck: Alternatives,
  items: [Item],
  spared: Outcome,
  reordered: [Item],
  due: Entitlements,
) {
  require adds_up(items),
    resolves(listed.resolution, items, due),
    resolves(spared.resolution, items, due)
  require listed.resolution == :indivisible(stuck),
    is_in_order(listed, items),
    is_in_order(spared, reordered)
  require is_permutation(reordered, items)
  require is_regrouping(reordered, listed.curve.ranking, stuck.item, stuck.ideal.first_points)
  claim spared.resolution is :matched(_)
  claim reorders_only_to_spare(spared.resolution, spared.curve.ranking, items)

  points = stuck.ideal.first_points
  resolutions_agree(listed.resolution, items, spared.resolution, items, due)
  if spared.resolution is :indivisible(again) {
    splits_rank_alike(items, stuck.item, reordered, again.item, points)
    splits_rank_alike(reordered, again.item, items, stuck.item, points)
    ties_split_alike(reordered, again.item, stuck.item, points)
  }

  prove every like: Item {
    if has_same_ratio(like, stuck.item) { splits_indivisible(items, like, points) }
  } by {
    ties_split_alike(items, stuck.item, like, points)
  }
}

spec fn are_all_tied(items: [Item], like: Item) -> Bool {
  every item in items { has_same_ratio(item, like) }
}

pub spec fn unmoved(items: [Item], like: Item) -> [Item] {
  items.filter(item => not is_whole_tie(item, like))
}

pub proof fn regrouping_spares(
  front: [Item],
  back: [Item],
  items: [Item],
  like: Item,
  points: Fraction,
) {
  require is_permutation(front + back, whole_ties(items, like))
  require is_near(items, like, first_total(front), points.numerator, points.denominator)
  claim is_permutation(front + unmoved(items, like) + back, items)
  claim is_regrouping(front + unmoved(items, like) + back, items, like, points)

  middle = unmoved(items, like)
  reordered = front + middle + back
  prove is_permutation(reordered, items)
  prove are_all_tied(front, like) and are_all_tied(back, like)
  adjustable = tied_with(middle, like)
  tied = front + adjustable + back
  prove tied_with(reordered, like) == tied
  prove first_total(adjustable) == adjustable_points(items, like)
  ahead = points_ahead(items, like)
  prove points_ahead(reordered, like) == ahead
  prove every at, item in tied {
    item.is_divisible or not is_partway(points, ahead + first_total(tied[..at]), item.first)
  } by {
    stops_in_the_middle(front, adjustable, back, at, ahead, points)
  }

  prove every other: Item {
    if not has_same_ratio(other, like) { tied_with(reordered, other) == tied_with(items, other) }
  } by {
    other_ties_are_unmoved(items, like, other)
    none_tie_with_another(front, like, other)
    none_tie_with_another(back, like, other)
  }
}

proof fn stops_in_the_middle(
  front: [Item],
  middle: [Item],
  back: [Item],
  at: Int,
  ahead: Int,
  points: Fraction,
) {
  spec all = front + middle + back

  require 0 <= at < all.size
  require (ahead + first_total(front)) * points.denominator <= points.numerator
  require points.numerator
    <= (ahead + first_total(front) + first_total(middle)) * points.denominator

  claim if is_partway(points, ahead + first_total(all[..at]), all[at].first) { middle.has(all[at]) }
}

proof fn ties_rank_alike(a: Item, b: Item, item: Item) {
  claim if has_same_ratio(a, b) { has_same_ratio(item, a) == has_same_ratio(item, b) }
  claim if has_same_ratio(a, b) { ranks_before(item, a) == ranks_before(item, b) }
}

proof fn other_ties_are_unmoved(items: [Item], like: Item, other: Item) {
  require not has_same_ratio(other, like)
  decreases items.size
  claim tied_with(unmoved(items, like), other) == tied_with(items, other)

  if items.size > 0 { other_ties_are_unmoved(items[..items.size - 1], like, other) }
}

proof fn none_tie_with_another(items: [Item], like: Item, other: Item) {
  require are_all_tied(items, like), not has_same_ratio(other, like)
  claim tied_with(items, other).size == 0
}

spec fn points_if(counts: Bool, item: Item) -> Int {
  if counts { item.first } else { 0 }
}

proof fn totals_by_rank(items: [Item], like: Item) {
  claim points_ahead(items, like) == items.sum(item => points_if(ranks_before(item, like), item))
  claim points_ahead(items, like) + first_total(tied_with(items, like))
    == items.sum(item => points_if(not ranks_before(like, item), item))
}

proof fn total_before_item(front: [Item], like: Item, back: [Item]) {
  require every item in front { not ranks_before(like, item) }
  require every item in back { not ranks_before(item, like) }
  claim points_ahead(front + [like] + back, like) + first_total(tied_with(front, like))
    == first_total(front)

  prove points_ahead(front, like) + first_total(tied_with(front, like)) == first_total(front)
}

// The item that a settlement splits is the one that the listed order stops in.
pub proof fn split_is_partway(ideal: Settlement, like: Item, ranking: [Item], items: [Item]) {
  require is_ranked(ranking),
    follows(ideal, ranking),
    hands_out(ideal, items),
    reports_its_points(ideal)
  require tied_with(ranking, like) == tied_with(items, like)
  require ideal.split is some(split) and split.item == like, like.first > 0, not like.is_divisible
  claim splits_indivisible(items, like, ideal.first_points)

  (front, back, points) = (ideal.first, ideal.second, ideal.first_points)
  prove ranking == front + [like] + back and ranking[front.size] == like
  earlier = tied_with(front, like)
  prove points_ahead(items, like) + first_total(earlier) == first_total(front) by {
    total_before_item(front, like, back)
    prove points_ahead(items, like) == points_ahead(ranking, like)
  }

  prove is_partway(points, first_total(front), like.first) by {
    (received, unit) = (first_receives(ideal), unit_of(ideal))

    // The points are past the start of the item, and short of its end.
    bound_is_by_value(points, received, unit, 1, first_total(front))
    bound_is_by_value(points, received, unit, 1, first_total(front) + like.first)
  }

  tied = tied_with(items, like)
  prove tied[..earlier.size] == earlier and tied[earlier.size] == like
}

proof fn ties_split_alike(items: [Item], a: Item, b: Item, points: Fraction) {
  require has_same_ratio(a, b), splits_indivisible(items, a, points)
  claim splits_indivisible(items, b, points)

  prove every item in items {
    has_same_ratio(item, a) == has_same_ratio(item, b)
      and ranks_before(item, a) == ranks_before(item, b)
  } by {
    ties_rank_alike(a, b, item)
  }

  totals_by_rank(items, a)
  totals_by_rank(items, b)
  prove tied_with(items, a) == tied_with(items, b)
  prove points_ahead(items, a) == points_ahead(items, b)
}

proof fn split_is_among_ties(items: [Item], like: Item, points: Fraction) {
  require splits_indivisible(items, like, points)
  claim is_partway(points, points_ahead(items, like), first_total(tied_with(items, like)))
}

// The same points can't fall among the items of two ratios.
proof fn splits_rank_alike(items: [Item], a: Item, reordered: [Item], b: Item, points: Fraction) {
  require is_permutation(reordered, items)
  require splits_indivisible(items, a, points), splits_indivisible(reordered, b, points)
  claim not ranks_before(a, b)

  split_is_among_ties(items, a, points)
  split_is_among_ties(reordered, b, points)
  if ranks_before(a, b) {
    prove every item in items { ranks_before(a, item) or ranks_before(item, b) } by {
      ranking_is_transitive(a, item, b)
    }

    totals_by_rank(items, a)
    totals_by_rank(items, b)
    prove points_ahead(items, b) == points_ahead(reordered, b)
    end = points_ahead(items, a) + first_total(tied_with(items, a))
    mul_monotonic(end, points_ahead(reordered, b), points.denominator)
  }
}
