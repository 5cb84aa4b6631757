// Ways for the other tests to read the package's answers.
import settling { Entitlements, Fraction, Item, Resolution, Settlement, fairest, settle }

pub fn names(items: [Item]) -> List<Text> { items.map(each_item => each_item.name) }

// As in "van + 1/3 kiln = 70 | sign + 2/3 kiln = 70", with the first party on the left.
pub fn summary(settlement: Settlement) -> Text {
  var first = names(settlement.first), second = names(settlement.second)
  if settlement.split is some(split) {
    first.push("{split.first} {split.item.name}")
    second.push("{split.second} {split.item.name}")
  }

  "{first.join(" + ")} = {settlement.first_points} | {second.join(" + ")} = {settlement.second_points}"
}

// What `settle` returns. A match is just its summary, and a choice is both alternatives.
pub fn settled(items: [Item], first: Int = 1, second: Int = 1) -> Text {
  match settle(items, Entitlements { first, second }).resolution {
    :matched(settlement) => summary(settlement)
    :unmatched(settlement) => "unmatched: {summary(settlement)}"
    :indivisible(choice) => "{summary(choice.to_first)}, or {summary(choice.to_second)}"
  }
}

// The summary of each offer from `fairest`.
pub fn offered(items: [Item], first: Int = 1, second: Int = 1) -> List<Text> {
  fairest(items, Entitlements { first, second }).map(offer => summary(offer.settlement))
}

// The settlement that's reached, or that would be if its item could be divided.
pub fn ideal_in(resolution: Resolution) -> Settlement {
  match resolution {
    :matched(settlement) | :unmatched(settlement) => settlement
    :indivisible(choice) => choice.ideal
  }
}

pub fn equals(points: Fraction, numerator: i128, denominator: i128) -> Bool {
  points.numerator * denominator == numerator * points.denominator
}
