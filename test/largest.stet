// Settles the largest dispute: a hundred contested items among half a million that nobody wants.
import settling { Entitlements, Item, fairest }

const unwanted = 500_000

fn lots_among_junk() -> List<Item> {
  var items = List<Item>()
  for lot in 0..100 {
    items.push(Item { name: "lot {lot}", first: 1, second: 1, is_divisible: false })
    for at in 0..unwanted / 100 {
      items.push(Item { name: "junk {lot} {at}", first: 0, second: 0, is_divisible: at % 2 == 0 })
    }
  }

  items
}

fn main() -> u8 {
  items = lots_among_junk()
  start = Clock.monotonic()
  offers = fairest(items, Entitlements { first: 2, second: 1 })
  elapsed = Clock.monotonic() - start
  sizes = offers.map(offer => (offer.settlement.first.size, offer.settlement.second.size))
  Console.print("{sizes} in {elapsed}")
  if sizes == [(unwanted + 67, 33), (unwanted + 66, 34)] and elapsed < 10s { 0 } else { 1 }
}
