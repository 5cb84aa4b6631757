# settling
A Stet package that divides disputed items between two parties by the adjusted winner procedure.
Each party spreads a hundred points over the items. Each item goes to whoever values it more, and
then the most closely valued ones move across until the parties' points match their entitlements.

Add it to your program with `stet add PATH/TO/THIS/FOLDER local/settling`.

```stet
import local/settling { Entitlements, Item, settle }

fn main() {
  items = [
    Item { name: "brand", first: 35, second: 10, is_divisible: false },
    Item { name: "stock", first: 50, second: 40 },
    Item { name: "van", first: 15, second: 50, is_divisible: false },
  ]

  // Leave the entitlements out if they're equal.
  match settle(items, Entitlements { first: 3, second: 2 }).resolution {
    :matched(settlement) | :unmatched(settlement) => {
      Console.print("{settlement.first_points} points to {settlement.second_points}")
      if settlement.split is some(split) {
        Console.print("{split.item.name}: {split.first} to {split.second}")
      }
    }
    :indivisible(choice) => Console.print("Decide who gets the {choice.item.name}")
  }
}
```
This prints `885/11 points to 590/11` and `stock: 10/11 to 1/11`. demo/main.stet is a longer example,
which `stet run demo/main.stet` runs.

## What goes in
- An `Item` has the whole number of points, from 0 to 100, that the `first` and the `second` party put
  on it. A number outside that range is your program's bug, and panics. So check one that a person
  typed with `Points.of(n)`, which returns none if it's out of range.
- Each party's points must add up to 100. Otherwise the call fails with `WrongTotal { party, total }`.
- `Entitlements` are two positive Ints, which `Entitlement.of(n)` checks. Only their ratio matters.

## What comes out
`settle` returns a `resolution` and a `curve`. `trade_offs(items)` returns just a curve.

| Resolution | Meaning |
|-|-|
| `:matched(settlement)` | The parties' points are exactly in the ratio of their entitlements. |
| `:unmatched(settlement)` | One party has all 100 of its points and is still short. Moving more would only hurt the other. |
| `:indivisible(choice)` | An efficient match would split `choice.item`, which can't be divided. `choice.to_first` and `choice.to_second` are the whole-item settlements on either side of `choice.ideal`. |

A `Settlement` has the items that `first` and `second` get whole, the `split` item if there is one,
and `first_points` and `second_points`. Portions and points are exact `Fraction`s, which print as
`10/11`, and have `numerator`, `denominator` and `to_float()`.

A `Curve` has the items in a `ranking`, and `corners` from the second party's best to the first's. At
a corner the first party has `ranking[..cut]` and the second has the rest, for `first_points` and
`second_points`. Splitting the item between two corners gives the straight line that joins them. The
curve treats every item as divisible, and shows only one order of items with the same ratio.

NOTES.md says how ties are broken, and who gets an item that nobody wants.

## What's proved
These hold for any items and entitlements. rules.stet and proved.stet state them exactly.
- Every settlement, including each alternative, hands out every item exactly once. At most one item
  is split, its portions add up to exactly one, and the points shown are the points received.
- No other division, however many items it splits, helps one party without hurting the other.
- Each resolution means what the table says. A `:matched` or `:unmatched` settlement never splits an
  item that can't be divided, and the two alternatives differ only in who gets that item.
- With equal entitlements, both parties receive the same number of their own points, and at least 50.
  With any entitlements, each receives at least its entitlement's share of 100 points. When the split
  item can't be divided, this is true of `choice.ideal`, and not of the alternatives.
- The curve runs from where the second party has 100 points to where the first has. Each corner is
  efficient and shows the right points, and no division lies beyond the line between two neighboring
  corners.
- The ranking runs from the highest ratio of the first party's points to the second's, to the lowest.
  The settlement follows the curve that comes with it: the first party has the start of the ranking,
  the second has its end, and a split item is between them.
- The second party gets no part of an item that it gave no points to, so one that nobody wants goes
  whole to the first.
- `:indivisible` comes back only when the ideal can't be reached. Every division that leaves the
  indivisible items whole gives one party less than `choice.ideal`, and every other order of the list
  is `:indivisible` too. There may still be a match that gives both parties less.
- Items with the same ratio keep their listed order in `trade_offs`. `settle` reorders them only if
  their listed order would split one of them that can't be divided, and then returns `:matched`.
- The order of the list never changes the points of a `:matched` or `:unmatched` settlement, or of
  `choice.ideal`. The alternatives, and their points, can depend on the order of tied items.
- Every `Fraction` is in lowest terms, and two are `==` exactly when they have the same value. So with
  equal entitlements, `first_points == second_points` in a `:matched` settlement or `choice.ideal`.
- `settle` and `trade_offs` always finish, never panic, and fail exactly when a total isn't 100.
  `WrongTotal` names a party whose total is wrong, and that total.

## What's only tested
- The points agree with a plain version that moves items across one at a time.
- Which order `settle` picks, when several would spare an item that can't be divided.
- Entitlements are equal if you leave them out, and an item can be divided unless you say otherwise.
- How a `Fraction` or a `WrongTotal` prints, and `to_float()`.
- If both totals are wrong, `WrongTotal` names the first party.

The ranges of points and entitlements are checked as your program builds an `Item` or `Entitlements`.
