// Makes every call and prints every kind of result, for numbers that aren't known until it runs.
// The arguments are both entitlements, the number of units, and each party's points for a van.

must not panic

import settling {
  Entitlement, Entitlements, Item, Offer, Points, Settlement, Units, fairest, settle, trade_offs,
}

data BadArguments {}

fn main() {
  [a, b, c, d, e] = Env.args().filter_map(arg => arg.to_int()) else fail BadArguments {}
  entitlements = Entitlements {
    first: Entitlement.of(a) else fail BadArguments {},
    second: Entitlement.of(b) else fail BadArguments {},
  }

  units = Units.of(c) else fail BadArguments {}
  first = Points.of(d) else fail BadArguments {}
  second = Points.of(e) else fail BadArguments {}
  items = [
    Item { name: "van", first, second, is_divisible: false },
    Item { name: "cash", first: 100 - first, second: 100 - second },
  ]

  print_all(items, entitlements, units)
}

// This is `pub`, so that it has to be proved for any list of items.
pub fn print_all(items: [Item], entitlements: Entitlements, units: Units) {
  Console.print("{trade_offs(items).corners.size} corners")
  match settle(items, entitlements).resolution {
    :matched(settlement) | :unmatched(settlement) => print_settlement(settlement, units)
    :indivisible(choice) => {
      print_settlement(choice.ideal, units)
      print_settlement(choice.to_first, units)
      print_settlement(choice.to_second, units)
    }
  }

  for offer in fairest(items, entitlements) { print_offer(offer, units) }
}

fn print_offer(offer: Offer, units: Units) {
  print_settlement(offer.settlement, units)
  Console.print("{offer.first_below_ideal} and {offer.second_below_ideal.to_float()} below")
}

fn print_settlement(settlement: Settlement, units: Units) {
  Console.print("{settlement.first_points} points to {settlement.second_points.to_float()}")
  if settlement.split is some(split) {
    counts = split.in_units(units)
    Console.print("{counts.first} units to {counts.second}")
  }
}
