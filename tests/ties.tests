import settling { Entitlements, Item, settle }
import ./disputes { Draft, Drafts, dispute_of, indivisible, item, summary }

fn matched(items: [Item]) -> Text? {
  if settle(items).resolution is :matched(settlement) { summary(settlement) } else { none }
}

test "of tied items, those listed earlier go to the first party" {
  expect matched([item("van", 45, 45), item("kiln", 45, 45), item("cash", 10, 10)])
    == "van + 1/9 kiln = 50 | cash + 8/9 kiln = 50"
}

test "a tied item that can be divided is split in place of one that can't" {
  expect matched([indivisible("van", 45, 45), indivisible("kiln", 45, 45), item("cash", 10, 10)])
    == "van + 1/2 cash = 50 | kiln + 1/2 cash = 50"
}

test "tied items are regrouped if that avoids a split" {
  items = [30, 30, 20, 20].map(points => indivisible("lot {points}", points, points))
  expect matched(items) == "lot 30 + lot 20 = 50 | lot 30 + lot 20 = 50"
}

test "an item that isn't tied is never split instead, since that would cost both parties" {
  expect matched([indivisible("van", 46, 45), indivisible("kiln", 44, 45), item("cash", 10, 10)])
    == "van + 9/20 cash = 101/2 | kiln + 11/20 cash = 101/2"

  expect matched([item("sign", 30, 10), indivisible("van", 50, 40), item("kiln", 20, 50)]) is none
}

// Whether some division that splits at most one item, a divisible one, gives exactly these points.
// They are in units of 1 / parts.
fn is_reachable(items: [Item], first: i128, second: i128, parts: i128) -> Bool {
  for owners in 0..1 << items.size {
    var missing = first, surplus = -second, movable = List<Item>()
    for at, next in items {
      if (owners >> at) & 1 == 1 {
        missing -= next.first * parts
      } else {
        surplus += next.second * parts
        if next.is_divisible and next.first > 0 { movable.push(next) }
      }
    }

    if missing == 0 and surplus == 0 { return true }
    if movable.any(next => {
      0 <= missing <= next.first * parts and missing * next.second == surplus * next.first
    }) {
      return true
    }
  }

  false
}

type Due = Int where 1 <= it <= 4

// Parties who agree on every item make the most ties.
test "the parties only have to choose if nothing else reaches the ideal" (
  drafts: Drafts,
  first: Due,
  second: Due,
) {
  agreed = drafts.map(draft => Draft { ..draft, second: draft.first })
  items = dispute_of(each(copy drafts, agreed))
  if settle(items, Entitlements { first, second }).resolution is :indivisible(choice) {
    (a, b) = (choice.ideal.first_points, choice.ideal.second_points)
    parts = a.denominator * b.denominator
    expect not is_reachable(items, a.numerator * b.denominator, b.numerator * a.denominator, parts)
  }
}

test "the curve is in the same order as the settlement" (drafts: Drafts) {
  outcome = settle(dispute_of(drafts.map(draft => Draft { ..draft, second: draft.first })))
  settlement = match outcome.resolution {
    :matched(found) | :unmatched(found) => found
    :indivisible(choice) => choice.ideal
  }

  ranking = outcome.curve.ranking
  expect settlement.first == ranking.first_items(settlement.first.size)
  expect settlement.second == ranking.last_items(settlement.second.size)
}

test "the most items that can be contested, among many that nobody wants" {
  var items = List.filled_by(100, at => indivisible("lot {at}", 1, 1))
  items.append(List.filled(10_000, item("junk", 0, 0)))
  outcome = settle(items, Entitlements { first: 2, second: 1 })
  expect outcome.curve.corners.size == 101
  :indivisible(choice) = outcome.resolution else panic("a lot was divided")
  expect choice.item.name == "lot 66"
  expect "{choice.to_first.first_points} {choice.to_second.first_points}" == "67 66"

  items[0].is_divisible = true
  :matched(settlement) = settle(items, Entitlements { first: 2, second: 1 }).resolution
    else panic("the divisible lot wasn't used")

  expect settlement.split is some(split) and split.item.name == "lot 0"
  expect "{settlement.first_points} {settlement.second_points}" == "200/3 100/3"
}
