// Ranks items by the ratio of the two valuations, from the one that most clearly belongs with the
// first party to the one that most clearly belongs with the second.
import ./dispute { Item }
import ./proofs/stability { stable_sort_keeps_listed_order }
import ./rules { keeps_listed_order }

// Items with the same ratio stay in the order that they were given.
pub fn rank(items: [Item]) -> List<Item> {
  claim is_permutation(result, items) and is_ranked(result)
  claim keeps_listed_order(result, items)

  var ranking = copy items
  ranking.sort_with(ranks_before)
  proof stable_sort_keeps_listed_order(ranking, items)
  ranking
}

// Whether a.first / a.second is more than b.first / b.second. An item that the second party doesn't
// want counts as infinite even if it's 0 / 0, which would otherwise tie with every item.
pub fn ranks_before(a: Item, b: Item) -> Bool {
  b.second > 0 and (a.second == 0 or a.first * b.second > b.first * a.second)
}

pub spec fn is_ranked(items: [Item]) -> Bool {
  every later in 0..items.size {
    every earlier in 0..later { not ranks_before(items[later], items[earlier]) }
  }
}
