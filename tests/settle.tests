import settling { Item, WrongTotal, settle }
import ./disputes { divorce, item, summary }

fn settled(items: [Item]) -> Text { summary(settle(items).settlement) }

test "the most closely valued item is the one that's split" {
  expect settled(divorce())
    == "cottage + 5/6 pension = 170/3 | portfolio + house + other + 1/6 pension = 170/3"
}

test "nothing is split if whole items balance" {
  expect settled([item("van", 70, 30), item("kiln", 30, 70)]) == "van = 70 | kiln = 70"
  expect settled([item("van", 100, 0), item("kiln", 0, 100)]) == "van = 100 | kiln = 100"
}

test "a single item is halved" {
  expect settled([item("van", 100, 100)]) == "1/2 van = 50 | 1/2 van = 50"
}

test "two items may have the same name and points" {
  expect settled([item("van", 50, 50), item("van", 50, 50)]) == "van = 50 | van = 50"
}

test "an item that nobody wants goes to the first party" {
  expect settled([item("van", 100, 100), item("junk", 0, 0)])
    == "junk + 1/2 van = 50 | 1/2 van = 50"
}

expect settle([item("van", 100, 99)]) fails WrongTotal { party: :second, total: 99 }
