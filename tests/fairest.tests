import settling { Counts, Entitlements, Item, Offer, WrongTotal, fairest, settle }
import ./answers { offered, summary }
import ./disputes { indivisible, item, pottery }

fn described(offer: Offer) -> Text {
  behind = offer.behind?.name else "nobody"
  below = "{offer.first_below_ideal} and {offer.second_below_ideal}"
  shares = "{offer.first_gets_share} and {offer.second_gets_share}"
  "{summary(offer.settlement)}; {behind} behind; below {below}; shares {shares}"
}

// Each offer's summary, and all that it says about the settlement.
fn reported(items: [Item], first: Int = 1, second: Int = 1) -> List<Text> {
  fairest(items, Entitlements { first, second }).map(described)
}

fn swapped(items: [Item]) -> List<Item> {
  items.map(lot => Item { ..lot, first: lot.second, second: lot.first })
}

test "another item is split in place of one that can't be" {
  expect reported(pottery()) == [
    "van + 1/4 sign = 115/2 | kiln + 3/4 sign = 115/2; nobody behind; below 35/6 and 35/6; shares true and true",
  ]

  expect fairest(pottery()) == fairest(pottery(), Entitlements { first: 7, second: 7 })
}

test "the entitlements can change who gets the indivisible item" {
  expect reported(pottery(), 2, 3) == [
    "sign + 9/16 kiln = 165/4 | van + 7/16 kiln = 495/8; nobody behind; below 765/92 and 2295/184; shares true and true",
  ]
}

test "an uneven settlement beats a level one that's worse for both" {
  items = [
    indivisible("brand", 35, 15),
    indivisible("van", 20, 45),
    indivisible("kiln", 20, 25),
    item("stock", 25, 15),
  ]

  expect reported(items) == [
    "brand + stock = 60 | van + kiln = 70; first behind; below 40/9 and 0; shares true and true",
  ]
}

test "if either party could be behind, there's a settlement for each" {
  (a, b, c) = (indivisible("A", 20, 20), indivisible("B", 45, 45), indivisible("C", 35, 35))
  items = each([a, b, c], [a, c, b], [b, a, c], [b, c, a], [c, a, b], [c, b, a])
  pair = items.filter(lot => lot != b).map(lot => lot.name).join(" + ")
  expect reported(items) == [
    "{pair} = 55 | B = 45; second behind; below 0 and 5; shares true and false",
    "B = 45 | {pair} = 55; first behind; below 5 and 0; shares false and true",
  ]
}

test "items that share a name are handed out separately" {
  items = [indivisible("van", 30, 30), indivisible("van", 30, 30), indivisible("kiln", 40, 40)]
  expect offered(items, 1, 1) == ["van + van = 60 | kiln = 40", "kiln = 40 | van + van = 60"]
}

test "the larger entitlement is ahead in the first of two settlements" {
  items = [indivisible("van", 40, 53), indivisible("brand", 46, 27), item("cash", 14, 20)]
  expect offered(items, 3, 1) == ["van + brand = 86 | cash = 20", "brand + cash = 60 | van = 53"]
  expect offered(swapped(items), 1, 3)
    == ["cash = 20 | van + brand = 86", "van = 53 | cash + brand = 60"]
}

fn estate(stock: Int) -> List<Item> {
  [
    indivisible("house", 70, 60),
    item("cash", 20, 25),
    item("stock", 10, stock),
    item("files", 0, 0),
  ]
}

test "the party that's behind gets all that can be divided, and may still miss its share" {
  expect reported(estate(15)) == [
    "house + files = 70 | cash + stock = 40; second behind; below 0 and 180/13; shares true and false",
  ]
}

test "wrong totals are refused, as settle refuses them" {
  expect fairest(estate(16)) fails WrongTotal { party: :second, total: 101 }
  expect fairest([]) fails WrongTotal { party: :first, total: 0 }
}

test "an unmatched settlement is returned as it is" {
  items = [indivisible("brand", 100, 40), indivisible("van", 0, 60)]
  expect reported(items, 9, 1)
    == ["brand = 100 | van = 60; first behind; below 0 and 0; shares true and true"]
}

test "a matched settlement is returned as it is, even if an earlier lot could go to the first" {
  items = [item("cash", 50, 50), indivisible("van", 50, 50)]
  :matched(settlement) = settle(items).resolution else panic("not matched")
  expect fairest(items).map(offer => offer.settlement) == [settlement]
  expect reported(items)
    == ["cash = 50 | van = 50; nobody behind; below 0 and 0; shares true and true"]
}

test "of a hundred equal lots, the first party gets those listed first" {
  lots = List.filled_by(100, at => indivisible("lot {at}", 1, 1))
  labels = lots.map(lot => lot.name)
  expect reported(lots, 2, 1) == [
    "{labels[..67].join(" + ")} = 67 | {labels[67..].join(" + ")} = 33; second behind; below 0 and 1/3; shares true and false",
    "{labels[..66].join(" + ")} = 66 | {labels[66..].join(" + ")} = 34; first behind; below 2/3 and 0; shares false and true",
  ]
}

// These were worked out separately, with Python's fractions. Each shortfall's parts outgrow an
// i128.
test "the largest entitlements are exact" {
  most = Int.max_value()
  [offer] = fairest(pottery(), Entitlements { first: most, second: most - 1 }) else panic("two")
  expect offer.behind is none and offer.first_gets_share and offer.second_gets_share
  expect "{offer.settlement.first_points}" == "424275113695319687122/7378697629483820645"
  expect "{offer.first_below_ideal}"
    == "1786482426334926932278826229405015081037/306254130228844617007279019450019558205"
  expect "{offer.second_below_ideal}"
    == "1786482426334926932085135416631064789146/306254130228844617007279019450019558205"
}

test "the smallest difference in entitlements decides who is behind, and who gets their share" {
  (lots, most) = ([indivisible("A", 50, 50), indivisible("B", 50, 50)], Int.max_value())
  expect reported(lots, most - 1, most) == [
    "A = 50 | B = 50; second behind; below 0 and 50/18446744073709551613; shares true and false",
  ]
}

test "the minor partner doesn't get the house" {
  items = [indivisible("house", 91, 98), item("cash", 5, 1), item("stock", 4, 1)]
  expect reported(items, 3, 1)
    == ["house = 91 | cash + stock = 2; second behind; below 0 and 258/11; shares true and false"]
}

test "the smaller entitlement may get nothing" {
  expect reported([indivisible("house", 99, 100), item("pen", 1, 0)], 99, 1)
    == ["house + pen = 100 |  = 0; second behind; below 0 and 10000/9999; shares true and false"]
}

test "only equals toss a coin for a lone house" {
  (house, most) = ([indivisible("house", 100, 100)], Int.max_value())
  (to_first, to_second) = ("house = 100 |  = 0", " = 0 | house = 100")
  expect offered(house, 99, 1) == [to_first]
  expect reported(house, 2, 3)
    == ["{to_second}; first behind; below 40 and 0; shares false and true"]
  expect offered(house, most, most - 1) == [to_first]
  expect offered(house, most - 1, most) == [to_second]
  expect offered(house, 1, 1) == [to_first, to_second]
  expect offered(house, most, most) == [to_first, to_second]
}

test "exactly the floor is enough" {
  lots = [indivisible("A", 60, 60), indivisible("B", 40, 40)]
  expect reported(lots, 4, 1)
    == ["A = 60 | B = 40; first behind; below 20 and 0; shares false and true"]
  expect offered(lots, 1, 4) == ["B = 40 | A = 60"]
  expect offered(lots, each(5, 1_000_000), 1) == ["A + B = 100 |  = 0"]
}

fn farm() -> List<Item> {
  [indivisible("house", 67, 89), item("stock", 24, 7), item("cash", 9, 4)]
}

test "an item is split to reach the floor" {
  expect reported(farm(), 9, 1) == [
    "house + 13/24 stock = 80 | cash + 11/24 stock = 173/24; second behind; below 2665/217 and 15859/5208; shares false and false",
  ]

  expect reported(swapped(farm()), 1, 9) == [
    "cash + 11/24 stock = 173/24 | house + 13/24 stock = 80; first behind; below 15859/5208 and 2665/217; shares false and false",
  ]
}

test "nothing is split if whole items reach the floor exactly" {
  items = [indivisible("house", 67, 89), item("stock", 13, 4), item("cash", 20, 7)]
  expect reported(items, 9, 1) == [
    "house + stock = 80 | cash = 7; second behind; below 2665/217 and 706/217; shares false and false",
  ]
}

test "tied items reach the floor in their listed order" {
  items = [
    indivisible("house", 67, 89),
    item("stock", 12, 3),
    item("tools", 12, 3),
    item("cash", 9, 5),
  ]

  expect offered(items, 9, 1) == ["house + stock + 1/12 tools = 80 | cash + 11/12 tools = 31/4"]
}

test "an item that's split to reach the second party's floor can be counted in units" {
  items = [
    indivisible("house", 89, 67),
    indivisible("files", 0, 0),
    item("stock", 7, 24),
    item("cash", 4, 9),
  ]

  [offer] = fairest(items, Entitlements { first: 10, second: 90 }) else panic("two")
  expect summary(offer.settlement)
    == "cash + files + 11/24 stock = 173/24 | house + 13/24 stock = 80"
  stock = offer.settlement.split else panic("nothing is split")
  expect stock.in_units() == Counts { first: 46, second: 54 }
  expect stock.in_units(12) == Counts { first: 6, second: 6 }
}

test "the floor is passed if nothing can be split to reach it" {
  items = farm().map(lot => Item { ..lot, is_divisible: false })
  expect reported(items, 9, 1) == [
    "house + stock = 91 | cash = 4; second behind; below 278/217 and 1357/217; shares true and false",
  ]
}

test "the floor is exact for the largest entitlements" {
  (larger, smaller) = (Int.max_value(), 1_024_819_115_206_086_200)
  [offer] = fairest(farm(), Entitlements { first: larger, second: smaller }) else panic("two")
  split = offer.settlement.split else panic("nothing is split")
  expect offer.settlement.first == [farm()[0]]
  expect "{split.first} {split.item.name}" == "19032354996684458033/35136655378494384024 stock"
  expect "{offer.settlement.first_points}" == "117122184594981280100/1464027307437266001"

  [mirror] =
    fairest(swapped(farm()), Entitlements { first: smaller, second: larger }) else panic("two")
  expect mirror.settlement.second_points == offer.settlement.first_points
  expect mirror.settlement.first_points == offer.settlement.second_points
}
