import settling { Entitlement, Entitlements, Item, Points, WrongTotal, fairest, settle, trade_offs }
import ./answers { settled, summary }
import ./disputes { divorce, indivisible, item, pottery }

test "the most closely valued item is the one that's split" {
  expect settled(divorce())
    == "cottage + 5/6 pension = 170/3 | portfolio + house + other + 1/6 pension = 170/3"
}

test "nothing is split if whole items balance" {
  expect settled([item("van", 70, 30), item("kiln", 30, 70)]) == "van = 70 | kiln = 70"
  expect settled([item("van", 100, 0), item("kiln", 0, 100)]) == "van = 100 | kiln = 100"
}

test "a single item is halved" {
  expect settled([item("van", 100, 100)]) == "1/2 van = 50 | 1/2 van = 50"
}

test "two items may have the same name and points" {
  expect settled([item("van", 50, 50), item("van", 50, 50)]) == "van = 50 | van = 50"
}

test "an item that nobody wants goes to the first party" {
  expect settled([item("van", 100, 100), item("junk", 0, 0)])
    == "junk + 1/2 van = 50 | 1/2 van = 50"
}

test "the points follow the entitlements" {
  items = [item("van", 70, 30), item("kiln", 30, 70)]
  expect settled(items, 3, 2) == "van + 7/27 kiln = 700/9 | 20/27 kiln = 1400/27"
  expect settled(items, 600, 400) == settled(items, 3, 2)
  expect settled(items, 2, 3) == "20/27 van = 1400/27 | kiln + 7/27 van = 700/9"
  expect settle(items) == settle(items, Entitlements { first: 50, second: 50 })
}

test "nobody is made to give up what the other doesn't want" {
  items = [item("sign", 40, 0), item("van", 60, 50), item("kiln", 0, 50)]
  expect settled(items, 2, 1) == "sign + van = 100 | kiln = 50"
  expect settled(items, 3, 1) == "unmatched: sign + van = 100 | kiln = 50"
  expect settled(items, 2, 5) == "sign = 40 | van + kiln = 100"
  expect settled(items, 1, 3) == "unmatched: sign = 40 | van + kiln = 100"
}

test "the largest entitlements are exact" {
  (van, most) = ([item("van", 100, 100)], Int.max_value())
  expect settled(van, most, most) == "1/2 van = 50 | 1/2 van = 50"
  :matched(settlement) =
    settle(van, Entitlements { first: most, second: most - 1 }).resolution else panic("not matched")

  expect "{settlement.first_points}" == "922337203685477580700/18446744073709551613"
}

test "an item that can't be divided gives the settlement on each side of it" {
  expect settled(pottery()) == "sign + van = 80 | kiln = 50, or sign = 30 | van + kiln = 90"
  :indivisible(choice) = settle(pottery()).resolution else panic("the van was divided")
  expect choice.item.name == "van"
  expect summary(choice.ideal) == "sign + 2/3 van = 190/3 | kiln + 1/3 van = 190/3"
}

test "one of the alternatives may leave a party with nothing" {
  expect settled([indivisible("van", 100, 100)]) == "van = 100 |  = 0, or  = 0 | van = 100"
}

test "it doesn't matter that an item can't be divided, if it needn't be" {
  items = [indivisible("van", 70, 30), indivisible("kiln", 30, 70)]
  expect settled(items) == "van = 70 | kiln = 70"
  expect settled([indivisible("sign", 40, 0), item("van", 60, 100)])
    == "sign + 3/8 van = 125/2 | 5/8 van = 125/2"
}

expect settle([item("van", 100, 99)]) fails WrongTotal { party: :second, total: 99 }

test "if both totals are wrong, every call names the first party's" {
  items = [item("van", 60, 70), item("kiln", 39, 31)]
  refusal = "the first party's points add up to 99, and must add up to 100"
  expect ("{settle(items)}" catch e { "{e}" }) == refusal
  expect ("{trade_offs(items)}" catch e { "{e}" }) == refusal
  expect ("{fairest(items)}" catch e { "{e}" }) == refusal
}

test "points run from 0 to 100, and entitlements are positive" {
  expect Points.of(each(0, 100)) is not none
  expect Points.of(each(-1, 101)) is none
  expect Entitlement.of(each(1, Int.max_value())) is not none
  expect Entitlement.of(each(0, -1)) is none
}
