// Ada and Ben are winding up their pottery. Ada is the first party, and Ben is the second.
import settling { Curve, Entitlements, Fraction, Item, Offer, Settlement, fairest, settle }

const items: List<Item> = [
  Item { name: "brand", first: 35, second: 10, is_divisible: false },
  Item { name: "kiln", first: 30, second: 30, is_divisible: false },
  Item { name: "stock", first: 20, second: 25 },
  Item { name: "van", first: 15, second: 35, is_divisible: false },
]

fn main() {
  print_curve(settling.trade_offs(items))
  print_resolution(Entitlements { first: 1, second: 1 })
  print_resolution(Entitlements { first: 3, second: 2 })
  print_fairest(Entitlements { first: 1, second: 1 })
}

fn print_curve(curve: Curve) {
  Console.print("Efficient trade-offs:")
  for corner in curve.corners {
    taken = listed(curve.ranking[..corner.cut].map(item => item.name))
    Console.print("  Ada {corner.first_points}, Ben {corner.second_points}, if Ada takes {taken}")
  }
}

fn print_resolution(entitlements: Entitlements) {
  Console.print("\nWith entitlements of {entitlements.first} to {entitlements.second}:")
  match settle(items, entitlements).resolution {
    :matched(settlement) => print_settlement(settlement)
    :unmatched(settlement) => {
      Console.print("One partner has all they want, so this is as close as it gets.")
      print_settlement(settlement)
    }
    :indivisible(choice) => {
      Console.print("The {choice.item.name} can't be divided. Either")
      print_settlement(choice.to_first)
      Console.print("or")
      print_settlement(choice.to_second)
    }
  }
}

fn print_fairest(entitlements: Entitlements) {
  Console.print(
    "\nThe fairest that can be signed, at {entitlements.first} to {entitlements.second}:"
  )
  for at, offer in fairest(items, entitlements) {
    if at > 0 { Console.print("or, on the toss of a coin") }
    print_offer(offer)
  }
}

fn print_offer(offer: Offer) {
  print_settlement(offer.settlement)
  behind = match offer.behind {
    some(:first) => "Ada"
    some(:second) => "Ben"
    none => "Nobody"
  }

  Console.print("  {behind} is behind.")
  Console.print(
    "  Points below the ideal: Ada {offer.first_below_ideal}, Ben {offer.second_below_ideal}"
  )
  if offer.first_gets_share and offer.second_gets_share {
    Console.print("  Both get their share.")
  } else {
    Console.print("  Someone misses their share, so think about selling something.")
  }
}

fn print_settlement(settlement: Settlement) {
  var ada = settlement.first.map(item => item.name), ben = settlement.second.map(item => item.name)
  if settlement.split is some(split) {
    percent = split.in_units()
    ada.push("{percent.first}% of the {split.item.name}")
    ben.push("{percent.second}% of the {split.item.name}")
  }

  print_share("Ada", ada, settlement.first_points)
  print_share("Ben", ben, settlement.second_points)
}

fn print_share(partner: Str, names: [Text], points: Fraction) {
  Console.print("  {partner} gets {points.to_float().to_fixed(1)} points: {listed(names)}")
}

fn listed(names: [Text]) -> Text {
  if names.is_empty() { "nothing" } else { names.join(", ") }
}
