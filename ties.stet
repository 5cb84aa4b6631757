// Items with the same ratio can cross in any order without changing anybody's points. This looks
// for an order that doesn't stop in the middle of an item that can't be divided.
import ./balance { Alternatives }
import ./dispute { Item, Points, total_points }
import ./proofs/bounds { is_within_total, rounding_keeps_order }
import ./proofs/regrouping { are_all_tied, is_regrouping, regrouping_spares, unmoved }
import ./proofs/subsets { are_nonzero, can_make, makes, next_is_optional, picked }
import ./proofs/unavoidable { adjustable_points, has_no_subset, is_near, whole_amounts }
import ./ranking { ranks_before }
import ./rules { first_total, has_same_ratio, points_ahead }

// Returns the same items, listed so that ranking them again spares every indivisible one. Returns
// none if no order does.
pub fn sparing_order(ranking: [Item], stuck: Alternatives) -> List<Item>? {
  proved require is_within_total(stuck.ideal.first_points)
  claim if result is some(reordered) { is_permutation(reordered, ranking) }
  claim if result is some(reordered) {
    is_regrouping(reordered, ranking, stuck.item, stuck.ideal.first_points)
  }

  claim if result is none { has_no_subset(ranking, stuck.item, stuck.ideal.first_points) }

  // Amounts are in the first party's points. It needs between `least` and `most` from tied items
  // that it gets whole, and the divisible ones make up the rest.
  ideal = stuck.ideal.first_points
  secured = ranking.filter(item => ranks_before(item, stuck.item)).sum(item => item.first)
  tied = ranking.filter(item => is_tied(item, stuck.item))
  adjustable = tied.filter(item => item.is_divisible).sum(item => item.first)
  rounded_down = Int(ideal.numerator / ideal.denominator)
  rounded_up = if ideal.denominator == 1 { rounded_down } else { rounded_down + 1 }
  (least, most) = (rounded_up - secured - adjustable, rounded_down - secured)

  amounts: List<Points> = ranking.map(item => {
    if is_tied(item, stuck.item) and not item.is_divisible { item.first } else { 0 }
  })

  prove secured == points_ahead(ranking, stuck.item)
  prove adjustable == adjustable_points(ranking, stuck.item)
  prove amounts == whole_amounts(ranking, stuck.item)
  prove every sum in 0..101 {
    is_near(ranking, stuck.item, sum, ideal.numerator, ideal.denominator) == (least <= sum <= most)
  } by {
    rounding_keeps_order(ideal, secured + sum)
    rounding_keeps_order(ideal, secured + sum + adjustable)
  }

  chosen = try subset_between(amounts, least, most)
  var front = List<Item>(), middle = List<Item>(), back = List<Item>()
  for at, item in ranking {
    invariant is_permutation(front + middle + back, ranking[..at])
    invariant are_all_tied(front, stuck.item) and are_all_tied(back, stuck.item)
    invariant first_total(front) == picked(amounts[..at], chosen)
    invariant middle == unmoved(ranking[..at], stuck.item)

    if chosen.has(at) {
      front.push(item)
    } else if amounts[at] == 0 {
      middle.push(item)
    } else {
      back.push(item)
    }
  }

  proof regrouping_spares(front, back, ranking, stuck.item, ideal)
  front + middle + back
}

fn is_tied(a: Item, b: Item) -> Bool {
  claim result == has_same_ratio(a, b)

  not ranks_before(a, b) and not ranks_before(b, a)
}

// Returns the positions of some amounts whose sum is in the range. It keeps one subset for each
// sum, and there are only a hundred points to add up.
fn subset_between(amounts: [Points], least: Int, most: Int) -> List<Int>? {
  require most <= total_points
  claim if result is some(chosen) {
    are_nonzero(amounts, chosen) and least <= picked(amounts, chosen) <= most
  }

  claim if result is none {
    every sum in least..most + 1 { not can_make(amounts, sum) }
  }

  var subsets = Map<Points, List<Int>>.of_pairs([(0, [])])
  for at, amount in amounts {
    invariant every sum, positions in subsets { makes(amounts[..at], positions, sum) }
    invariant every sum in 0..most + 1 {
      if can_make(amounts[..at], sum) { subsets.has(sum) }
    }

    if amount == 0 { continue }
    spec known = subsets
    entries = subsets.entry_list()
    for done, entry in entries {
      invariant every sum, positions in subsets { makes(amounts[..at + 1], positions, sum) }
      invariant every sum: Points {
        if known.has(sum) { subsets.has(sum) }
      }

      invariant every earlier in entries[..done] {
        if earlier.key + amount <= most { subsets.has(earlier.key + amount) }
      }

      proof next_is_optional(amounts, at, entry.value, entry.key)
      sum = entry.key + amount
      if sum <= most { _ = subsets.get_or_insert(sum, entry.value + [at]) }
    }
  }

  for sum, positions in subsets {
    if least <= sum <= most { return positions }
  }

  none
}
