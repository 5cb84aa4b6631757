import ./tests/answers { summary }
import ./tests/disputes { indivisible, item }

fn found(items: [Item], first: Int = 1, second: Int = 1) -> Text {
  fairest_workable(items, Entitlements { first, second }).map(summary).join(", or ")
}

test "the listed order doesn't decide which party might get nothing" {
  (van, sign) = (indivisible("van", 90, 90), indivisible("sign", 10, 10))
  expect found(each([van, sign], [sign, van])) == "van = 90 | sign = 10, or sign = 10 | van = 90"
}

test "of two settlements, the first puts the larger entitlement ahead" {
  house = [indivisible("house", 100, 100)]
  expect found(house, 2, 2) == "house = 100 |  = 0, or  = 0 | house = 100"

  lots = [indivisible("van", 57, 57), indivisible("kiln", 38, 38), indivisible("sign", 5, 5)]
  expect found(lots, 3, 2) == "van + sign = 62 | kiln = 38, or van = 57 | kiln + sign = 43"
  expect found(lots, 2, 3) == "kiln = 38 | van + sign = 62, or kiln + sign = 43 | van = 57"
}

test "both settlements are kept, even if whoever is ahead gets more in one of them" {
  items = [indivisible("van", 70, 70), indivisible("kiln", 30, 20), indivisible("sign", 0, 10)]
  expect found(items) == "van = 70 | kiln + sign = 30, or kiln = 30 | van + sign = 80"
}

test "divisible items follow the ranking, with ties in listed order" {
  items = [
    item("cash", 10, 20),
    item("stock", 15, 10),
    indivisible("van", 60, 60),
    item("tools", 15, 10),
  ]

  expect found(items, 2, 1) == "van + 4/7 stock = 480/7 | tools + cash + 3/7 stock = 240/7"
}

test "an item goes to the only party that wants it, or else to the first" {
  items = [
    Item { name: "junk", first: 0, second: 0, is_divisible: each(true, false) },
    Item { name: "tools", first: 0, second: 10, is_divisible: each(true, false) },
    Item { name: "sign", first: 20, second: 0, is_divisible: each(true, false) },
    indivisible("van", 80, 90),
  ]

  expect found(items) == "sign + junk = 20 | tools + van = 100"
}
