import settling { Entitlements, Item, Offer, WrongTotal, fairest, settle }
import ./disputes { indivisible, item, pottery, summary }

fn described(offer: Offer) -> Text {
  behind = offer.behind?.name else "nobody"
  below = "{offer.first_below_ideal} and {offer.second_below_ideal}"
  shares = "{offer.first_gets_share} and {offer.second_gets_share}"
  "{summary(offer.settlement)}; {behind} behind; below {below}; shares {shares}"
}

fn offered(items: [Item], first: Int = 1, second: Int = 1) -> List<Text> {
  fairest(items, Entitlements { first, second }).map(described)
}

test "another item is split in place of one that can't be" {
  expect offered(pottery()) == [
    "van + 1/4 sign = 115/2 | kiln + 3/4 sign = 115/2; nobody behind; below 35/6 and 35/6; shares true and true",
  ]

  expect fairest(pottery()) == fairest(pottery(), Entitlements { first: 7, second: 7 })
}

test "the entitlements can change who gets the indivisible item" {
  expect offered(pottery(), 2, 3) == [
    "sign + 9/16 kiln = 165/4 | van + 7/16 kiln = 495/8; nobody behind; below 765/92 and 2295/184; shares true and true",
  ]
}

test "an uneven settlement beats a level one that's worse for both" {
  items = [
    indivisible("brand", 35, 15),
    indivisible("van", 20, 45),
    indivisible("kiln", 20, 25),
    item("stock", 25, 15),
  ]

  expect offered(items) == [
    "brand + stock = 60 | van + kiln = 70; first behind; below 40/9 and 0; shares true and true",
  ]
}

test "if either party could be behind, there's a settlement for each" {
  (a, b, c) = (indivisible("A", 20, 20), indivisible("B", 45, 45), indivisible("C", 35, 35))
  items = each([a, b, c], [a, c, b], [b, a, c], [b, c, a], [c, a, b], [c, b, a])
  pair = items.filter(lot => lot != b).map(lot => lot.name).join(" + ")
  expect offered(items) == [
    "{pair} = 55 | B = 45; second behind; below 0 and 5; shares true and false",
    "B = 45 | {pair} = 55; first behind; below 5 and 0; shares false and true",
  ]
}

test "the larger entitlement is ahead in the first of two settlements" {
  expect offered([indivisible("house", 100, 100)], 2, 3) == [
    " = 0 | house = 100; first behind; below 40 and 0; shares false and true",
    "house = 100 |  = 0; second behind; below 0 and 60; shares true and false",
  ]
}

fn estate(stock: Int) -> List<Item> {
  [
    indivisible("house", 70, 60),
    item("cash", 20, 25),
    item("stock", 10, stock),
    item("files", 0, 0),
  ]
}

test "the party that's behind gets all that can be divided, and may still miss its share" {
  expect offered(estate(15)) == [
    "house + files = 70 | cash + stock = 40; second behind; below 0 and 180/13; shares true and false",
  ]
}

test "wrong totals are refused, as settle refuses them" {
  expect fairest(estate(16)) fails WrongTotal { party: :second, total: 101 }
  expect fairest([]) fails WrongTotal { party: :first, total: 0 }
}

test "an unmatched settlement is returned as it is" {
  items = [indivisible("brand", 100, 40), indivisible("van", 0, 60)]
  expect offered(items, 9, 1)
    == ["brand = 100 | van = 60; first behind; below 0 and 0; shares true and true"]
}

test "a matched settlement is returned as it is, even if an earlier lot could go to the first" {
  items = [item("cash", 50, 50), indivisible("van", 50, 50)]
  :matched(settlement) = settle(items).resolution else panic("not matched")
  expect fairest(items).map(offer => offer.settlement) == [settlement]
  expect offered(items)
    == ["cash = 50 | van = 50; nobody behind; below 0 and 0; shares true and true"]
}

test "of a hundred equal lots, the first party gets those listed first" {
  lots = List.filled_by(100, at => indivisible("lot {at}", 1, 1))
  labels = lots.map(lot => lot.name)
  expect offered(lots, 2, 1) == [
    "{labels[..67].join(" + ")} = 67 | {labels[67..].join(" + ")} = 33; second behind; below 0 and 1/3; shares true and false",
    "{labels[..66].join(" + ")} = 66 | {labels[66..].join(" + ")} = 34; first behind; below 2/3 and 0; shares false and true",
  ]
}

// These were worked out separately, with Python's fractions. Each shortfall's parts outgrow an
// i128.
test "the largest entitlements are exact" {
  most = Int.max_value()
  [offer] = fairest(pottery(), Entitlements { first: most, second: most - 1 }) else panic("two")
  expect offer.behind is none and offer.first_gets_share and offer.second_gets_share
  expect "{offer.settlement.first_points}" == "424275113695319687122/7378697629483820645"
  expect "{offer.first_below_ideal}"
    == "1786482426334926932278826229405015081037/306254130228844617007279019450019558205"
  expect "{offer.second_below_ideal}"
    == "1786482426334926932085135416631064789146/306254130228844617007279019450019558205"
}

test "the smallest difference in entitlements decides who is behind, and who gets their share" {
  (lots, most) = ([indivisible("A", 50, 50), indivisible("B", 50, 50)], Int.max_value())
  expect offered(lots, most - 1, most) == [
    "A = 50 | B = 50; second behind; below 0 and 50/18446744073709551613; shares true and false",
  ]
}
