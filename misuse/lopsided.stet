// Tries to count a split of 3/4 and 3/4, which has to panic.
import settling { Entitlements, Item, Split, fairest }

fn main() {
  cash = Item { name: "cash", first: 100, second: 100 }
  for offer in fairest([cash], Entitlements { first: 3, second: 1 }) {
    if offer.settlement.split is some(split) {
      percent = Split { ..split, second: split.first }.in_units()
      Console.print("{percent.first} and {percent.second}")
    }
  }
}
