// Prints the percentages of the adjusted winner settlement's split item.

must not panic

import settling { Item, settle }

fn main() {
  outcome = settle([Item { name: "cash", first: 100, second: 100 }])
  if outcome.resolution is :matched(settlement) and settlement.split is some(split) {
    percent = split.in_units()
    Console.print("{percent.first} and {percent.second}")
  }
}
