// Only asks for the fairest settlement.

must not panic

import settling { Item, fairest }

fn main() {
  for offer in fairest([Item { name: "cash", first: 100, second: 100 }]) {
    Console.print("{offer.settlement.first_points} and {offer.settlement.second_points}")
  }
}
