// Prints the percentages of the fairest settlement's split item.

must not panic

import settling { Item, fairest }

fn main() {
  for offer in fairest([Item { name: "cash", first: 100, second: 100 }]) {
    if offer.settlement.split is some(split) {
      percent = split.in_units()
      Console.print("{percent.first} and {percent.second}")
    }
  }
}
