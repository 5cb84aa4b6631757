// Why ranking keeps tied items in their listed order.
//
// std says that its sort is stable in terms of positions, and the rules say it in terms of lists.
// An insertion sort is stable in both senses, and there's only one stable order, so std's sort is
// too.
import ../dispute { Item }
import ../ranking { is_ranked, ranks_before }
import ../rules { has_same_ratio, keeps_listed_order, tied_with }

pub proof fn stable_sort_keeps_listed_order(ranking: [Item], items: [Item]) {
  require is_ranked(ranking), keeps_ties(ranking, items, ranks_before)
  claim keeps_listed_order(ranking, items)

  insertion_ranks(items)
  insertion_gathers(items)
  insertion_is_stable(items)
  keeps_ties_by_indexes(by_insertion(items), items, sources(items), ranks_before)
  stable_sorts_agree(ranking, by_insertion(items), items, ranks_before)
  prove every like: Item { tied_with(ranking, like) == tied_with(items, like) } by {
    insertion_keeps_ties(items, like)
  }
}

pub proof fn ranking_is_transitive(a: Item, b: Item, c: Item) {
  claim if ranks_before(a, c) { ranks_before(a, b) or ranks_before(b, c) }
}

// Where an item is inserted, which is after all those that it ties with.
spec fn slot(ranking: [Item], item: Item) -> Int {
  claim 0 <= result <= ranking.size
  claim every at in result..ranking.size { ranks_before(item, ranking[at]) }
  claim result == 0 or not ranks_before(item, ranking[result - 1])

  last = ranking.last() else return 0
  if ranks_before(item, last) { slot(ranking[..ranking.size - 1], item) } else { ranking.size }
}

spec fn by_insertion(items: [Item]) -> [Item] {
  claim result.size == items.size

  last = items.last() else return []
  ranking = by_insertion(items[..items.size - 1])
  at = slot(ranking, last)
  ranking[..at] + [last] + ranking[at..]
}

// Where each item of `by_insertion(items)` was listed.
spec fn sources(items: [Item]) -> [Int] {
  claim result.size == items.size and every source in result { 0 <= source < items.size }

  last = items.last() else return []
  earlier = items[..items.size - 1]
  at = slot(by_insertion(earlier), last)
  sources(earlier)[..at] + [earlier.size] + sources(earlier)[at..]
}

proof fn insertion_ranks(items: [Item]) {
  decreases items.size
  claim is_ranked(by_insertion(items))

  if items.size > 0 { insertion_ranks(items[..items.size - 1]) }
}

proof fn insertion_gathers(items: [Item]) {
  decreases items.size
  claim is_gathered(by_insertion(items), items, sources(items))

  if items.size > 0 { insertion_gathers(items[..items.size - 1]) }
}

proof fn insertion_is_stable(items: [Item]) {
  decreases items.size
  claim every later in 0..items.size {
    every earlier in 0..later {
      sources(items)[earlier] < sources(items)[later]
        or ranks_before(by_insertion(items)[earlier], by_insertion(items)[later])
    }
  }

  if items.size > 0 { insertion_is_stable(items[..items.size - 1]) }
}

proof fn insertion_keeps_ties(items: [Item], like: Item) {
  decreases items.size
  claim tied_with(by_insertion(items), like) == tied_with(items, like)

  if items.last() is some(last) {
    insertion_keeps_ties(items[..items.size - 1], like)
    ranking = by_insertion(items[..items.size - 1])
    at = slot(ranking, last)
    if has_same_ratio(last, like) {
      prove every item in ranking[at..] { not has_same_ratio(item, like) }

      prove tied_with(ranking[at..], like).size == 0
    }
  }
}
