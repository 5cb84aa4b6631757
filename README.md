# settling
A Stet package that divides disputed items between two parties by the adjusted winner procedure.
Each party spreads a hundred points over the items. Each item goes to whoever values it more, and
then the most closely valued ones move across until the parties' points match their entitlements.

Add it to your program with `stet add PATH/TO/THIS/FOLDER local/settling`.

```stet
import local/settling { Entitlements, Item, settle }

fn main() {
  items = [
    Item { name: "brand", first: 35, second: 10, is_divisible: false },
    Item { name: "stock", first: 50, second: 40 },
    Item { name: "van", first: 15, second: 50, is_divisible: false },
  ]

  // Leave the entitlements out if they're equal.
  match settle(items, Entitlements { first: 3, second: 2 }).resolution {
    :matched(settlement) | :unmatched(settlement) => {
      Console.print("{settlement.first_points} points to {settlement.second_points}")
      if settlement.split is some(split) {
        Console.print("{split.item.name}: {split.first} to {split.second}")
      }
    }
    :indivisible(choice) => Console.print("Decide who gets the {choice.item.name}")
  }
}
```
This prints `885/11 points to 590/11` and `stock: 10/11 to 1/11`. demo/main.stet is a longer example,
which `stet run demo/main.stet` runs.

When the item that `settle` would split can't be divided, `fairest` finds the fairest settlement that
can really be carried out. It takes the same arguments.

```stet
import local/settling { Item, fairest }

fn main() {
  items = [
    Item { name: "sign", first: 30, second: 10 },
    Item { name: "van", first: 50, second: 40, is_divisible: false },
    Item { name: "kiln", first: 20, second: 50 },
  ]

  offers = fairest(items)
  if offers.size == 2 { Console.print("Toss a coin between these") }
  for offer in offers {
    Console.print("{offer.settlement.first_points} points to {offer.settlement.second_points}")
    Console.print("{offer.first_below_ideal} and {offer.second_below_ideal} below the ideal")
  }
}
```
This prints `115/2 points to 115/2` and `35/6 and 35/6 below the ideal`. The first party has the van
and a quarter of the sign. `settle` only offers 80 points to 50, or 30 to 90.

## What goes in
- An `Item` has the whole number of points, from 0 to 100, that the `first` and the `second` party put
  on it. A number outside that range is your program's bug, and panics. So check one that a person
  typed with `Points.of(n)`, which returns none if it's out of range.
- Each party's points must add up to 100. Otherwise the call fails with `WrongTotal { party, total }`.
- `Entitlements` are two positive Ints, which `Entitlement.of(n)` checks. Only their ratio matters.

## What `settle` and `trade_offs` return
`settle` returns a `resolution` and a `curve`. `trade_offs(items)` returns just a curve.

| Resolution | Meaning |
|-|-|
| `:matched(settlement)` | The parties' points are exactly in the ratio of their entitlements. |
| `:unmatched(settlement)` | One party has all 100 of its points and is still short. Moving more would only hurt the other. |
| `:indivisible(choice)` | An efficient match would split `choice.item`, which can't be divided. `choice.to_first` and `choice.to_second` are the whole-item settlements on either side of `choice.ideal`. |

A `Settlement` has the items that `first` and `second` get whole, the `split` item if there is one,
and `first_points` and `second_points`. Portions and points are exact `Fraction`s, which print as
`10/11`, and have `numerator`, `denominator` and `to_float()`.

A `Curve` has the items in a `ranking`, and `corners` from the second party's best to the first's. At
a corner the first party has `ranking[..cut]` and the second has the rest, for `first_points` and
`second_points`. Splitting the item between two corners gives the straight line that joins them. The
curve treats every item as divisible, and shows only one order of items with the same ratio.

## What `fairest` returns
A division is *workable* if it splits no indivisible item. A party's *standing* is its points divided
by its entitlement, and the party with the lower standing is *behind*. A party's *share* is its
entitlement's share of 100 points, and the *floor* is the larger share minus the smaller: 50 points at
3 to 1, 98 at 99 to 1, and nothing between equals.

The larger entitlement always gets at least the floor, so it never misses its share by more than the
other's whole share. Exactly the floor is enough, and a divisible item may be split to reach it. Of the
workable divisions that keep the floor, the *fairest* are those whose lower standing is as high as it
can be, leaving out any that another improves for one party without hurting the other. So an uneven
settlement beats a level one that's worse for both.

That leaves one pair of points, or two with a different party behind in each. `fairest` returns a list
with an `Offer` for each, and with two, the parties can toss a coin. The first of two puts the larger
entitlement ahead, or the first party if they're equal. Where `settle` is `:matched` or `:unmatched`,
that settlement is the only offer.

| Field of an `Offer` | Meaning |
|-|-|
| `settlement` | Who gets what, as a `Settlement`. |
| `behind` | `:first`, `:second`, or none if the standings are level. |
| `first_below_ideal`, `second_below_ideal` | How many more points the party would get if every item could be divided, or zero if it gets that much already. |
| `first_gets_share`, `second_gets_share` | Whether the party gets at least its entitlement's share of 100 points. If not, a sale or a payment can make it up. |

The points below the ideal are exact `WideFraction`s. One prints like a `Fraction` and has
`to_float()`, but its `numerator` and `denominator` are `big.Nat`s, since large entitlements take them
past an i128.

Whole items can't always give equal points, or half to each party, or be as efficient as a division
that cuts them. So `fairest` doesn't promise those, and has its own promises below.

No rule can make every such dispute fair to both, and **the smaller entitlement may get nothing**. If
there's only an indivisible house, the larger entitlement gets it, even at 51 to 49. When a party
misses its share, a sale or a payment is the way to make it up.

NOTES.md says how ties are broken, and who gets an item that nobody wants.

## The split item in whole units
An agreement says 91%, or 218 of the 240 pots, and not 10/11 of the stock. `split.in_units(units)`
takes the split item of any settlement, and returns the `Counts` that `first` and `second` get.

```stet
import local/settling { Entitlements, Item, fairest }

fn main() {
  items = [
    Item { name: "brand", first: 35, second: 10, is_divisible: false },
    Item { name: "stock", first: 50, second: 40 },
    Item { name: "van", first: 15, second: 50, is_divisible: false },
  ]

  for offer in fairest(items, Entitlements { first: 3, second: 2 }) {
    if offer.settlement.split is some(split) {
      percent = split.in_units()  // There are 100 units if you leave the number out.
      pots = split.in_units(240)
      Console.print("{percent.first}% to {percent.second}%, or {pots.first} pots to {pots.second}")
    }
  }
}
```
This prints `91% to 9%, or 218 pots to 22`.

- A count is the party's portion times the number of units, rounded to the nearest whole number. It
  may be zero.
- The counts always add up to the number of units. So if both end in exactly a half, the first party's
  goes up and the second's goes down: half each of 5 pots is 3 and 2.
- The number of units is any positive Int. Any other number is your program's bug, and panics. So
  check one that a person typed with `Units.of(n)`, which returns none if it isn't positive.
- A `Split`'s portions always add up to one. Building or changing one so that they don't panics too,
  so it's never counted.
- The counts are only for writing up the agreement. The settlement keeps its exact portions and
  points, and rounding doesn't change who is behind.

## What's proved
These hold for any points, entitlements and number of units that are in range. A number that's out of
range panics as your program builds an `Item` or `Entitlements`, or calls `in_units`.

What's promised about points and fairness is true of the exact portions. Rounding to whole units can
leave a party with less: half each of one unit is 1 and 0.

rules.stet and proved.stet state the promises exactly.

Of `settle` and `trade_offs`:
- Every settlement, including each alternative, hands out every item exactly once. At most one item
  is split, its portions add up to exactly one, and the points shown are the points received.
- No other division, however many items it splits, helps one party without hurting the other.
- Each resolution means what the table says. A `:matched` or `:unmatched` settlement never splits an
  item that can't be divided, and the two alternatives differ only in who gets that item.
- With equal entitlements, both parties receive the same number of their own points, and at least 50.
  With any entitlements, each receives at least its entitlement's share of 100 points. When the split
  item can't be divided, both promises are about `choice.ideal`, and an alternative may give less.
- The curve runs from where the second party has 100 points to where the first has. Each corner shows
  the right points. No division improves on a corner, or on a point between two neighboring corners,
  for one party without hurting the other.
- The ranking runs from the highest ratio of the first party's points to the second's, to the lowest.
  The settlement follows the curve that comes with it: the first party has the start of the ranking,
  the second has its end, and a split item is between them.
- The second party gets no part of an item that it gave no points to, so one that nobody wants goes
  whole to the first.
- `:indivisible` comes back only when the ideal can't be reached. Every division that leaves the
  indivisible items whole gives one party less than `choice.ideal`, and every other order of the list
  is `:indivisible` too. Splitting another item may still match the entitlements, with less for both.
- Items with the same ratio keep their listed order in `trade_offs`. `settle` reorders them only if
  their listed order would split one of them that can't be divided, and then returns `:matched`.
- The order of the list never changes the points of a `:matched` or `:unmatched` settlement, or of
  `choice.ideal`. The alternatives, and their points, can depend on the order of tied items.
- Every `Fraction` is in lowest terms, and two are `==` exactly when they have the same value. So with
  equal entitlements, `first_points == second_points` in a `:matched` settlement or `choice.ideal`.
- `settle` and `trade_offs` always finish, never panic, and fail exactly when a total isn't 100.
  `WrongTotal` names a party whose total is wrong, and that total.

Of `fairest`:
- Every settlement hands out each item exactly once, and never splits an indivisible one. At most one
  item is split, its portions add up to exactly one, and the points shown are the points received.
- In every offer, the larger entitlement gets at least the floor. So it never gets nothing, and with
  three times the other's entitlement or more, it gets at least 50 points.
- No workable division that keeps the floor, however many divisible items it splits, raises the lower
  standing. No workable division at all helps one party without hurting the other.
- Every fairest division gives the same points as one of the offers. There's one offer, or two with a
  different party behind in each, in the order given above.
- The order of the list never changes the points, or whether there's one offer or two.
- Where `settle` is `:matched` or `:unmatched`, that very settlement is the only offer.
- Each field of an `Offer` means what the table says, taking the ideal from `settle`. Every
  `WideFraction` is in lowest terms, and two are `==` exactly when they have the same value.
- It always finishes, never panics, and fails exactly when a total isn't 100. `WrongTotal` names a
  party whose total is wrong, and that total.

Of `in_units`, for any positive number of units:
- The two counts add up to the number of units, and neither is negative.
- Neither count is more than half a unit away from its exact portion of the units. An exact half goes
  up for the first party, and down for the second.
- It always finishes, and never panics.

## What's only tested
- If your own program says `must not panic`, `stet release` accepts its calls to `settle`,
  `trade_offs`, `fairest` and `in_units`, with no proof from you. It only has to check numbers from
  outside with `Points.of`, `Entitlement.of` and `Units.of`. callers/ has such programs, and
  slow/release_callers.sh releases them.
- The points agree with a plain version that moves items across one at a time.
- Which order `settle` picks, when several would spare an item that can't be divided.
- Which division `fairest` picks, when `settle` reaches none and several give the same points, and
  that an item that nobody wants then goes to the first party. Its offers are compared with a search
  of every division of small disputes.
- `fairest` settles a hundred contested indivisible items, among 500,000 that nobody wants, in well
  under a second. test/largest.stet allows ten, for slow machines.
- Entitlements are equal if you leave them out, and an item can be divided unless you say otherwise.
- There are 100 units if you leave the number out.
- Which numbers are in range: `Points.of` accepts 0 to 100, and `Entitlement.of` and `Units.of` accept
  the positive Ints.
- How a `Fraction`, a `WideFraction` or a `WrongTotal` prints, and `to_float()`.
- If both totals are wrong, `WrongTotal` names the first party.
