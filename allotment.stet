// The ways to hand out the items that are never split.
import ./dispute { Item, Points }
import ./unbeaten { unbeaten }

pub data Allotment {
  first: List<Item> = [],
  second: List<Item> = [],
  first_points: Points = 0,
  second_points: Points = 0,
}

// Returns an allotment for each pair of points that no other allotment improves on, so at most 101.
// Going down the list, one that gives an item to the first party is preferred. The result is in
// that order, and has the preferred allotment for each pair.
pub fn efficient_allotments(items: [Item]) -> List<Allotment> {
  // Working from the end lets each item outweigh all those that are listed after it.
  var allotments: List<Allotment> = [Allotment {}]
  for item in reverse items {
    to_first = allotments.map(rest => with_first(item, rest))
    to_second = allotments.map(rest => with_second(item, rest))
    allotments = unbeaten(to_first + to_second, gives_as_much)
  }

  allotments
}

fn with_first(item: Item, rest: Allotment) -> Allotment {
  Allotment { ..rest, first: [item] + rest.first, first_points: item.first + rest.first_points }
}

fn with_second(item: Item, rest: Allotment) -> Allotment {
  Allotment {
    ..rest,
    second: [item] + rest.second,
    second_points: item.second + rest.second_points,
  }
}

fn gives_as_much(a: Allotment, b: Allotment) -> Bool {
  a.first_points >= b.first_points and a.second_points >= b.second_points
}
