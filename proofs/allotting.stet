// Why no allotment that's worth trying is lost, as the items are added one at a time.
import ../allotment { Allotment }
import ../dispute { Item }
import ../rules { first_total, second_total }
import ./bounds { nobody_gets_more_than_everything }

pub spec fn allots(allotment: Allotment, items: [Item]) -> Bool {
  is_permutation(allotment.first + allotment.second, items)
    and allotment.first_points == first_total(allotment.first)
    and allotment.second_points == second_total(allotment.second)
}

// Some way of handing out the items whole gives exactly these points.
pub spec fn can_give(items: [Item], first: Int, second: Int) -> Bool {
  decreases items.size
  claim if result {
    0 <= first <= first_total(items) and 0 <= second <= second_total(items)
  }

  if items.size == 0 { return first == 0 and second == 0 }
  can_give(items[1..], first - items[0].first, second)
    or can_give(items[1..], first, second - items[0].second)
}

pub spec fn offers_as_much(allotments: [Allotment], first: Int, second: Int) -> Bool {
  any allotment in allotments {
    allotment.first_points >= first and allotment.second_points >= second
  }
}

pub spec fn all_allot(allotments: [Allotment], items: [Item]) -> Bool {
  opaque
  every allotment in allotments { allots(allotment, items) }
}

// However the items are handed out whole, one of the allotments gives both parties as much.
pub spec fn cover(allotments: [Allotment], items: [Item]) -> Bool {
  opaque
  every first in 0..101 {
    every second in 0..101 {
      if can_give(items, first, second) { offers_as_much(allotments, first, second) }
    }
  }
}

pub spec fn adds_to_first(next: Allotment, item: Item, rest: Allotment) -> Bool {
  next.first == [item] + rest.first
    and next.first_points == item.first + rest.first_points
    and next.second == rest.second
    and next.second_points == rest.second_points
}

pub spec fn adds_to_second(next: Allotment, item: Item, rest: Allotment) -> Bool {
  next.first == rest.first
    and next.first_points == rest.first_points
    and next.second == [item] + rest.second
    and next.second_points == item.second + rest.second_points
}

pub proof fn there_is_room(allotments: [Allotment], items: [Item]) {
  require items.size > 0,
    all_allot(allotments, items[1..]),
    first_total(items) <= 100,
    second_total(items) <= 100
  claim every rest in allotments {
    items[0].first + rest.first_points <= 100 and items[0].second + rest.second_points <= 100
  } by {
    nobody_gets_more_than_everything(rest.first, rest.second, items[1..])
  }
}

pub proof fn one_more_item(
  before: [Allotment],
  options: [Allotment],
  after: [Allotment],
  items: [Item],
) {
  require items.size > 0, before.size > 0, all_allot(before, items[1..]), cover(before, items[1..])
  require options.size == 2 * before.size
  require every at, rest in before { adds_to_first(options[at], items[0], rest) }
  require every at, rest in before { adds_to_second(options[before.size + at], items[0], rest) }
  require every winner in after { options.has(winner) }
  require every option in options {
    offers_as_much(after, option.first_points, option.second_points)
  }

  claim after.size > 0 and all_allot(after, items) and cover(after, items)

  prove every first in 0..101 {
    every second in 0..101 {
      if can_give(items, first, second) { offers_as_much(after, first, second) }
    }
  } by {
    prove if can_give(items[1..], first - items[0].first, second) {
      offers_as_much(before, first - items[0].first, second)
    }

    prove if can_give(items[1..], first, second - items[0].second) {
      offers_as_much(before, first, second - items[0].second)
    }
  }
}
