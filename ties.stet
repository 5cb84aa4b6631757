// Items with the same ratio can cross in any order without changing anybody's points. This looks
// for an order that doesn't stop in the middle of an item that can't be divided.
import ./balance { Alternatives }
import ./dispute { Item, Points, total_points }
import ./fraction { Fraction }
import ./proofs/bounds { is_within_total, rounding_keeps_order }
import ./proofs/regrouping { is_regrouping, regrouping_spares, unmoved }
import ./proofs/subsets { are_positions, can_make, makes, next_is_optional, picked }
import ./proofs/unavoidable {
  adjustable_points, amounts_of, has_no_subset, is_near, is_whole_tie, whole_ties,
}
import ./ranking { ranks_before }
import ./rules { first_total, has_same_ratio, points_ahead }

// How many of its points the first party has to get from the movable items.
data Needed { least: Int, most: Int }

// The movable items that each party is to get, in the order that they were ranked.
data Picks { first: List<Item>, second: List<Item> }

// Returns the same items, listed so that ranking them again spares every indivisible one. Returns
// none if no order does.
pub fn sparing_order(ranking: [Item], stuck: Alternatives) -> List<Item>? {
  proved require is_within_total(stuck.ideal.first_points)
  claim if result is some(reordered) { is_permutation(reordered, ranking) }
  claim if result is some(reordered) {
    is_regrouping(reordered, ranking, stuck.item, stuck.ideal.first_points)
  }

  claim if result is none { has_no_subset(ranking, stuck.item, stuck.ideal.first_points) }

  (like, ideal) = (stuck.item, stuck.ideal.first_points)
  needed = points_needed(ranking, like, ideal)
  picks = try pick(movable_items(ranking, like), needed)
  proof regrouping_spares(picks.first, picks.second, ranking, like, ideal)
  regrouped(ranking, like, picks)
}

fn is_tied(a: Item, b: Item) -> Bool {
  claim result == has_same_ratio(a, b)

  not ranks_before(a, b) and not ranks_before(b, a)
}

// Only the tied items that can't be divided are moved. Every other item is left where it is.
fn is_movable(item: Item, like: Item) -> Bool {
  claim result == is_whole_tie(item, like)

  is_tied(item, like) and not item.is_divisible
}

fn movable_items(ranking: [Item], like: Item) -> List<Item> {
  claim result == whole_ties(ranking, like)

  ranking.filter(item => is_movable(item, like))
}

// The first party has the items that rank before the tie, and the tie's divisible items can make up
// anything from none of their points to all. The movable ones have to bring the rest of `ideal`.
fn points_needed(ranking: [Item], like: Item, ideal: Fraction) -> Needed {
  proved require is_within_total(ideal)
  claim result.most <= total_points
  claim every sum in 0..101 {
    is_near(ranking, like, sum, ideal.numerator, ideal.denominator)
      == (result.least <= sum <= result.most)
  }

  secured = ranking.filter(item => ranks_before(item, like)).sum(item => item.first)
  adjustable =
    ranking.filter(item => is_tied(item, like) and item.is_divisible).sum(item => item.first)
  rounded_down = Int(ideal.numerator / ideal.denominator)
  rounded_up = if ideal.denominator == 1 { rounded_down } else { rounded_down + 1 }
  needed = Needed { least: rounded_up - secured - adjustable, most: rounded_down - secured }

  prove secured == points_ahead(ranking, like)
  prove adjustable == adjustable_points(ranking, like)
  prove every sum in 0..101 {
    is_near(ranking, like, sum, ideal.numerator, ideal.denominator)
      == (needed.least <= sum <= needed.most)
  } by {
    // There's one step for each end of the range.
    rounding_keeps_order(ideal, secured + sum)
    rounding_keeps_order(ideal, secured + sum + adjustable)
  }

  needed
}

// Returns none if no choice of these items gives the first party what it needs.
fn pick(movable: [Item], needed: Needed) -> Picks? {
  proved require needed.most <= total_points
  claim if result is some(picks) {
    is_permutation(picks.first + picks.second, movable)
      and needed.least <= first_total(picks.first) <= needed.most
  }

  claim if result is none {
    every sum in needed.least..needed.most + 1 { not can_make(amounts_of(movable), sum) }
  }

  amounts: List<Points> = movable.map(item => item.first)
  chosen = try subset_between(amounts, needed.least, needed.most)
  var first = List<Item>(), second = List<Item>()
  for at, item in movable {
    invariant is_permutation(first + second, movable[..at])
    invariant first_total(first) == picked(amounts[..at], chosen)

    if chosen.has(at) { first.push(item) } else { second.push(item) }
  }

  Picks { first, second }
}

// Ranking keeps tied items in their listed order, so the first party's picks come before the
// divisible ones, and the second's come after them.
fn regrouped(ranking: [Item], like: Item, take picks: Picks) -> List<Item> {
  claim result == (old picks).first + unmoved(ranking, like) + (old picks).second

  picks.first + ranking.filter(item => not is_movable(item, like)) + picks.second
}

// Returns the positions of some amounts whose sum is in the range. It keeps one subset for each
// sum, and there are only a hundred points to add up.
fn subset_between(amounts: [Points], least: Int, most: Int) -> List<Int>? {
  require most <= total_points
  claim if result is some(chosen) {
    are_positions(amounts, chosen) and least <= picked(amounts, chosen) <= most
  }

  claim if result is none {
    every sum in least..most + 1 { not can_make(amounts, sum) }
  }

  var subsets = Map<Points, List<Int>>.of_pairs([(0, [])])
  for at, amount in amounts {
    invariant every sum, positions in subsets { makes(amounts[..at], positions, sum) }
    invariant every sum in 0..most + 1 {
      if can_make(amounts[..at], sum) { subsets.has(sum) }
    }

    spec known = subsets
    entries = subsets.entry_list()
    for done, entry in entries {
      invariant every sum, positions in subsets { makes(amounts[..at + 1], positions, sum) }
      invariant every sum: Points {
        if known.has(sum) { subsets.has(sum) }
      }

      invariant every earlier in entries[..done] {
        if earlier.key + amount <= most { subsets.has(earlier.key + amount) }
      }

      proof next_is_optional(amounts, at, entry.value, entry.key)
      sum = entry.key + amount
      if sum <= most { _ = subsets.get_or_insert(sum, entry.value + [at]) }
    }
  }

  for sum, positions in subsets {
    if least <= sum <= most { return positions }
  }

  none
}
