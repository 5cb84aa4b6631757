// The ways to hand out the items that are never split.
import ./dispute { Item, Points }
import ./proofs/allotting {
  adds_to_first, adds_to_second, all_allot, cover, one_more_item, there_is_room,
}
import ./rules { first_total, second_total }

pub data Allotment {
  first: List<Item> = [],
  second: List<Item> = [],
  first_points: Points = 0,
  second_points: Points = 0,
}

// Returns an allotment for each pair of points that no other allotment improves on, so at most 101.
// Going down the list, one that gives an item to the first party is preferred. The result is in
// that order, and has the preferred allotment for each pair.
pub fn efficient_allotments(items: [Item]) -> List<Allotment> {
  proved require first_total(items) <= 100, second_total(items) <= 100
  claim result.size > 0 and all_allot(result, items) and cover(result, items)

  // Working from the end lets each item outweigh all those that are listed after it.
  var allotments: List<Allotment> = [Allotment {}]
  for at, item in reverse items {
    // Each way to hand out the later items is still matched by one that was kept.
    invariant all_allot(allotments, items[at..]) and cover(allotments, items[at..])

    proof there_is_room(allotments, items[at..])
    options = allotments.map(rest => with_first(item, rest))
      + allotments.map(rest => with_second(item, rest))
    spec before = allotments
    allotments = unbeaten(options)
    proof one_more_item(before, options, allotments, items[at..])
  }

  allotments
}

fn with_first(item: Item, rest: Allotment) -> Allotment {
  proved require item.first + rest.first_points <= 100
  claim adds_to_first(result, item, rest)

  Allotment { ..rest, first: [item] + rest.first, first_points: item.first + rest.first_points }
}

fn with_second(item: Item, rest: Allotment) -> Allotment {
  proved require item.second + rest.second_points <= 100
  claim adds_to_second(result, item, rest)

  Allotment {
    ..rest,
    second: [item] + rest.second,
    second_points: item.second + rest.second_points,
  }
}

// Drops each option that another improves on, or that an earlier one equals. The rest stay in
// order.
fn unbeaten(options: [Allotment]) -> List<Allotment> {
  claim every winner in result { options.has(winner) }
  claim every option in options {
    any winner in result { gives_as_much(winner, option) }
  }

  var kept = List<Allotment>()
  for option in options {
    if kept.any(earlier => gives_as_much(earlier, option)) { continue }
    kept.retain(earlier => not gives_as_much(option, earlier))
    kept.push(option)
  }

  kept
}

fn gives_as_much(a: Allotment, b: Allotment) -> Bool {
  a.first_points >= b.first_points and a.second_points >= b.second_points
}
