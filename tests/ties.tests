import settling { Entitlements, Item, settle, trade_offs }
import ./answers { ideal_in, names, offered, settled, summary }
import ./disputes { Draft, Drafts, dispute_of, indivisible, item, pottery }

test "of tied items, those listed earlier go to the first party" {
  expect settled([item("van", 45, 45), item("kiln", 45, 45), item("cash", 10, 10)])
    == "van + 1/9 kiln = 50 | cash + 8/9 kiln = 50"
}

test "the listed order of tied items can decide whether anything is split" {
  (cash, stock, tools) = (item("cash", 40, 40), item("stock", 50, 50), item("tools", 10, 10))
  (items, expected) = each(
    ([cash, stock, tools], "cash + 1/5 stock = 50 | tools + 4/5 stock = 50"),
    ([stock, cash, tools], "stock = 50 | cash + tools = 50"),
  )

  expect settled(items) == expected
  expect offered(items) == [expected]
}

test "a tied item that can be divided is split in place of one that can't" {
  expect settled([indivisible("van", 45, 45), indivisible("kiln", 45, 45), item("cash", 10, 10)])
    == "van + 1/2 cash = 50 | kiln + 1/2 cash = 50"
}

test "tied items are regrouped if that avoids a split" {
  items = [30, 30, 20, 20].map(points => indivisible("lot {points}", points, points))
  expect settled(items) == "lot 30 + lot 20 = 50 | lot 30 + lot 20 = 50"
}

test "an item that isn't tied is never split instead, since that would cost both parties" {
  expect settled([indivisible("van", 46, 45), indivisible("kiln", 44, 45), item("cash", 10, 10)])
    == "van + 9/20 cash = 101/2 | kiln + 11/20 cash = 101/2"

  expect settle(pottery()).resolution is :indivisible(_)
}

test "items that tie at a ratio other than 1 to 1 are reordered too" {
  expect settled([item("sign", 20, 10), indivisible("van", 40, 45), item("stock", 40, 45)])
    == "sign + 14/17 stock = 900/17 | van + 3/17 stock = 900/17"

  expect settled([item("stock", 30, 10), indivisible("van", 30, 10), item("kiln", 40, 80)], 2, 3)
    == "van + 9/11 stock = 600/11 | kiln + 2/11 stock = 900/11"

  whole = [indivisible("van", 40, 60), indivisible("kiln", 20, 30), indivisible("sign", 40, 10)]
  expect settled(whole) == "sign + kiln = 60 | van = 60"
}

test "a tied item that's a fraction of a point too large is passed over" {
  lots = [34, 30, 26].map(points => indivisible("lot {points}", points, points))
  expect settled(lots + [item("cash", 10, 10)], 1, 2)
    == "lot 30 + 1/3 cash = 100/3 | lot 34 + lot 26 + 2/3 cash = 200/3"
}

test "only the tie that's in the way is reordered, and only by settle" {
  items = [
    indivisible("sign", 10, 5),
    item("tools", 10, 5),
    indivisible("van", 40, 45),
    item("stock", 40, 45),
  ]

  expect names(settle(items).curve.ranking) == ["sign", "tools", "stock", "van"]
  expect names(trade_offs(items).ranking) == ["sign", "tools", "van", "stock"]
}

test "if every order would split a tied item, the alternatives follow the listed order" {
  items = [20, 45, 35].map(points => indivisible("lot {points}", points, points))
  outcome = settle(items)
  :indivisible(choice) = outcome.resolution else panic("a lot was divided")
  expect summary(choice.to_first) == "lot 20 + lot 45 = 65 | lot 35 = 35"
  expect summary(choice.to_second) == "lot 20 = 20 | lot 45 + lot 35 = 80"
  expect outcome.curve == trade_offs(items)
}

test "the listed order of tied items can decide which party might get nothing" {
  (van, sign) = (indivisible("van", 90, 90), indivisible("sign", 10, 10))
  expect settled([van, sign]) == "van = 90 | sign = 10, or  = 0 | van + sign = 100"
  expect settled([sign, van]) == "sign + van = 100 |  = 0, or sign = 10 | van = 90"
}

// Whether some division that splits at most one item, a divisible one, gives exactly these points.
// They are in units of 1 / parts.
fn is_reachable(items: [Item], first: i128, second: i128, parts: i128) -> Bool {
  for owners in 0..1 << items.size {
    var missing = first, surplus = -second, movable = List<Item>()
    for at, next in items {
      if (owners >> at) & 1 == 1 {
        missing -= next.first * parts
      } else {
        surplus += next.second * parts
        if next.is_divisible and next.first > 0 { movable.push(next) }
      }
    }

    if missing == 0 and surplus == 0 { return true }
    if movable.any(next => {
      0 <= missing <= next.first * parts and missing * next.second == surplus * next.first
    }) {
      return true
    }
  }

  false
}

fn asks_needlessly(items: [Item], entitlements: Entitlements) -> Bool {
  :indivisible(choice) = settle(items, entitlements).resolution else return false
  (a, b) = (choice.ideal.first_points, choice.ideal.second_points)
  parts = a.denominator * b.denominator
  is_reachable(items, a.numerator * b.denominator, b.numerator * a.denominator, parts)
}

// Entitlements this small often stop in a tie at a whole number of points.
type TinyEntitlement = Int where 1 <= it <= 4

// Parties who agree on every item make the most ties.
test "the parties only have to choose if nothing else reaches the ideal" (
  drafts: Drafts,
  first: TinyEntitlement,
  second: TinyEntitlement,
) {
  agreed = drafts.map(draft => Draft { ..draft, second: draft.first })
  items = dispute_of(each(copy drafts, agreed))
  expect not asks_needlessly(items, Entitlements { first, second })
}

// Lots that tie, between a sign that ranks before them and a kiln that ranks after.
// Each bit of `divisible` is for one lot.
fn tied_lots(ratio: (Int, Int), sizes: [Int], divisible: Int) -> List<Item> {
  lots = List.filled_by(sizes.size, at => Item {
    name: "lot {at}",
    first: ratio.0 * sizes[at],
    second: ratio.1 * sizes[at],
    is_divisible: (divisible >> at) & 1 == 1,
  })

  (first, second) = (ratio.0 * sizes.sum(), ratio.1 * sizes.sum())
  [item("kiln", 5, 97 - second)] + lots + [item("sign", 95 - first, 3)]
}

// Generated disputes seldom tie at any ratio but 1 to 1, so these are all tried on every run.
test "the parties only have to choose if they must, at whatever ratio the items tie" {
  for ratio in [(1, 1), (2, 1), (1, 2), (3, 2), (2, 3)] {
    for sizes in [[8, 8, 8], [12, 8, 4], [1, 14, 10], [15, 9, 1], [5, 15, 5]] {
      for divisible in 0..8 {
        items = tied_lots(ratio, sizes, divisible)
        for (first, second) in [(1, 1), (2, 1), (1, 2), (3, 2), (2, 3), (4, 3), (3, 4)] {
          expect not asks_needlessly(items, Entitlements { first, second })
        }
      }
    }
  }
}

test "the curve is in the same order as the settlement" (drafts: Drafts) {
  outcome = settle(dispute_of(drafts.map(draft => Draft { ..draft, second: draft.first })))
  settlement = ideal_in(outcome.resolution)
  ranking = outcome.curve.ranking
  expect settlement.first == ranking.first_items(settlement.first.size)
  expect settlement.second == ranking.last_items(settlement.second.size)
}

test "the most items that can be contested, among many that nobody wants" {
  var items = List.filled_by(100, at => indivisible("lot {at}", 1, 1))
  items.append(List.filled(10_000, item("junk", 0, 0)))
  outcome = settle(items, Entitlements { first: 2, second: 1 })
  expect outcome.curve.corners.size == 101
  :indivisible(choice) = outcome.resolution else panic("a lot was divided")
  expect choice.item.name == "lot 66"
  expect "{choice.to_first.first_points} {choice.to_second.first_points}" == "67 66"

  items[0].is_divisible = true
  :matched(settlement) = settle(items, Entitlements { first: 2, second: 1 }).resolution
    else panic("the divisible lot wasn't used")

  expect settlement.split is some(split) and split.item.name == "lot 0"
  expect "{settlement.first_points} {settlement.second_points}" == "200/3 100/3"
}
