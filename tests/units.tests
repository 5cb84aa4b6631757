import big { Integer }
import settling {
  Counts, Entitlement, Entitlements, Fraction, Item, Settlement, Split, Units, fairest, settle,
}
import ./answers { ideal_in }
import ./disputes { Drafts, dispute_of, indivisible, item, pottery }

fn fairest_settlement(items: [Item], first: Int, second: Int) -> Settlement {
  [offer] = fairest(items, Entitlements { first, second }) else panic("two offers")
  offer.settlement
}

fn split_of(items: [Item], first: Int = 1, second: Int = 1) -> Split {
  fairest_settlement(items, first, second).split else panic("nothing is split")
}

// A single item is split in the ratio of the entitlements.
fn cash_split(first: Int, second: Int) -> Split {
  split_of([item("cash", 100, 100)], first, second)
}

fn shop() -> List<Item> {
  [indivisible("brand", 35, 10), item("stock", 50, 40), indivisible("van", 15, 50)]
}

test "the counts are percentages if the number of units is left out" {
  expect split_of(pottery()).in_units() == Counts { first: 25, second: 75 }
  expect split_of(pottery(), 2, 3).in_units() == Counts { first: 56, second: 44 }
  expect split_of(shop(), 3, 2).in_units() == Counts { first: 91, second: 9 }
}

test "each count is the nearest whole number, and the points stay exact" {
  expect split_of(pottery()).in_units(9) == Counts { first: 2, second: 7 }

  settlement = fairest_settlement(shop(), 3, 2)
  stock = settlement.split else panic("nothing is split")
  expect stock.in_units(240) == Counts { first: 218, second: 22 }
  expect stock.in_units(1_234_567) == Counts { first: 1_122_334, second: 112_233 }
  expect "{settlement.first_points} and {settlement.second_points}" == "885/11 and 590/11"
}

test "a portion may be too small to earn a unit" {
  expect split_of(shop(), 3, 2).in_units(5) == Counts { first: 5, second: 0 }
  expect split_of(shop(), 3, 2).in_units(1) == Counts { first: 1, second: 0 }
  expect cash_split(1, 299).in_units() == Counts { first: 0, second: 100 }
  expect cash_split(1, 299).in_units(1000) == Counts { first: 3, second: 997 }
}

test "if both counts end in a half, only the first party's goes up" {
  expect cash_split(1, 1).in_units(5) == Counts { first: 3, second: 2 }
  expect cash_split(1, 1).in_units(1) == Counts { first: 1, second: 0 }
  expect cash_split(1, 7).in_units() == Counts { first: 13, second: 87 }
  expect cash_split(7, 1).in_units() == Counts { first: 88, second: 12 }
  expect cash_split(1, 1).in_units(Int.max_value())
    == Counts { first: 4_611_686_018_427_387_904, second: 4_611_686_018_427_387_903 }
}

test "the ideal's split can be counted, though its item can't be divided" {
  :indivisible(choice) = settle(pottery()).resolution else panic("the van was divided")
  van = choice.ideal.split else panic("nothing is split")
  expect "{van.item.name}: {van.first} to {van.second}" == "van: 2/3 to 1/3"
  expect van.in_units() == Counts { first: 67, second: 33 }
}

test "the largest entitlements and number of units are exact" {
  most = Int.max_value()
  sign = split_of(pottery(), most, most - 1)
  expect "{sign.first}" == "9223372036854775812/36893488147419103225"
  expect sign.in_units(most)
    == Counts { first: 2_305_843_009_213_693_953, second: 6_917_529_027_641_081_854 }

  // The first party is only just short of a half.
  expect cash_split(most - 1, most).in_units(1) == Counts { first: 0, second: 1 }
}

test "a number of units is positive" {
  expect Units.of(each(1, 240, Int.max_value())) is not none
  expect Units.of(each(0, -3)) is none
}

// Rounds one party's portion by itself, and says whether it ended in exactly a half.
fn rounded_alone(portion: Fraction, units: Units) -> (Int, Bool) {
  parts = Integer.from_i128(portion.denominator)
  doubled = Integer.from_i128(portion.numerator).mul_int(units).mul_int(2)
  division = doubled.add(parts).div_rem_floor(parts.mul_int(2)) else panic("no parts")
  (division.quotient.to_int() else panic("too many"), division.remainder.is_zero())
}

fn check(items: [Item], due: Entitlements, units: Units) {
  var splits = fairest(items, due).filter_map(offer => offer.settlement.split)
  if ideal_in(settle(items, due).resolution).split is some(split) { splits.push(split) }
  for split in splits {
    (first, _) = rounded_alone(split.first, units)
    (second, is_half) = rounded_alone(split.second, units)
    expect split.in_units(units)
      == Counts { first, second: if is_half { second - 1 } else { second } }
  }
}

test "the counts agree with rounding each portion in big integers" (
  drafts: Drafts,
  first: Entitlement,
  second: Entitlement,
  units: Units,
) {
  check(dispute_of(drafts), Entitlements { first, second }, units)
}

// Generated inputs seldom have a product that outgrows an i128.
test "so do the counts near the largest entitlements and number of units" {
  most = Int.max_value()
  due = Entitlements { first: most - each(0..6), second: most - each(0..6) }
  check(each(pottery(), shop()), due, most - each(0..6))
}
