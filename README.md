# settling
This Stet package helps two partners divide the things that they both want, as when they wind up a
venture. Each partner spreads a hundred points over the items, and the package says who gets what. It
splits at most one item, and the partners may be entitled to unequal shares.

It follows the adjusted winner procedure. Each item goes to whoever values it more, and then the most
closely valued ones move across until the partners' points match their entitlements.

## Which call to use
- **Use `fairest` to get a settlement that both can sign.** It never splits an item that can't be
  divided, such as a van. Most programs need only this call, and `in_units` to write up a split item.
- Use `settle` to see what the procedure itself gives. If that would split an item that can't be
  divided, it leaves the partners with a choice.
- Use `trade_offs` to show every efficient way to divide the items, whatever the entitlements are.

## From points to a settlement
Add the package to your program with `stet add PATH/TO/THIS/FOLDER local/settling`.

Ada and Ben are winding up their pottery, and are entitled to equal shares. The package calls Ada the
*first* party, and Ben the *second*.

```stet
import local/settling { Entitlements, Item, Settlement, fairest }

fn main() {
  // Each partner's points add up to 100.
  items = [
    Item { name: "stock", first: 30, second: 10 },
    Item { name: "van", first: 50, second: 40, is_divisible: false },
    Item { name: "cash", first: 20, second: 50 },
  ]

  offers = fairest(items, Entitlements { first: 1, second: 1 })
  if offers.size == 2 { Console.print("Toss a coin between these two.") }
  for offer in offers {
    print_agreement(offer.settlement)
    if not (offer.first_gets_share and offer.second_gets_share) {
      Console.print("Someone misses their share, so think about a sale or a payment.")
    }
  }
}

fn print_agreement(settlement: Settlement) {
  for item in settlement.first { Console.print("Ada gets the {item.name}.") }
  for item in settlement.second { Console.print("Ben gets the {item.name}.") }
  if settlement.split is some(split) {
    percent = split.in_units()
    Console.print("Ada gets {percent.first}% of the {split.item.name}, and Ben {percent.second}%.")
  }

  Console.print("Ada has {settlement.first_points} points, and Ben {settlement.second_points}.")
}
```

It prints this.

```text
Ada gets the van.
Ben gets the cash.
Ada gets 25% of the stock, and Ben 75%.
Ada has 115/2 points, and Ben 115/2.
```

So each gets 57.5 of their own hundred points. For a longer example, run `stet run demo/main.stet`.

No rule can make every dispute fair to both when items can't be divided, and **the smaller entitlement
may get nothing**. If there's only an indivisible house, the larger entitlement gets it, even at 51 to
49. When a party misses its share, a sale or a payment is the way to make it up.

## What you pass in
An `Item` has a name, and the whole number of points, from 0 to 100, that each party put on it. It can
be divided unless you say otherwise. Each party's points must add up to 100, or the call fails with
`WrongTotal { party, total }`.

`Entitlements` are two positive Ints, and only their ratio matters. They're equal if you leave them out.

A number that's out of range is your program's bug, and panics. So check one that a person typed with
`Points.of(n)`, `Entitlement.of(n)` or `Units.of(n)`, which return none if it's out of range.

Very long names make `fairest` slow and use a lot of memory, so limit any that come from strangers.

## What you get back
A `Settlement` has the items that `first` and `second` get whole, the `split` item if there is one, and
`first_points` and `second_points`. Portions and points are exact `Fraction`s, which print as `10/11`,
and have `numerator`, `denominator` and `to_float()`. NOTES.md says how ties between items are broken.

### From `fairest`
Whole items can't always give equal points, or half to each party, so `fairest` comes as close as they
allow. These words say what that means.

- A division is *workable* if it splits no indivisible item.
- A party's *standing* is its points divided by its entitlement. The one with the lower standing is
  *behind*.
- A party's *share* is its entitlement's share of 100 points.
- The *floor* is the larger share minus the smaller, which is 50 points at 3 to 1, and nothing between
  equals. A division *keeps* it if the larger entitlement gets at least that many points. A divisible
  item may be split to reach it.
- Of the workable divisions that keep the floor, the *fairest* are those whose lower standing is
  highest, leaving out any that another improves for one party without hurting the other. So an uneven
  settlement beats a level one that's worse for both.

`fairest` returns a list of one or two `Offer`s. Two have a different party behind in each, and the
parties can toss a coin. The first of two puts the larger entitlement ahead, or the first party if
they're equal.

| Field of an `Offer` | Meaning |
|-|-|
| `settlement` | It says who gets what. |
| `behind` | It's `:first` or `:second`, or none if the standings are level. |
| `first_below_ideal`, `second_below_ideal` | The party would get this many more points if every item could be divided. It's zero if the party gets that much already. |
| `first_gets_share`, `second_gets_share` | It's true if the party gets at least its share. |

The points below the ideal are exact `WideFraction`s. One prints like a `Fraction` and has `to_float()`,
but its `numerator` and `denominator` are `big.Nat`s, since large entitlements take them past an i128.

### From `in_units`
An agreement says 25%, or 60 of the 240 pots, and not 1/4 of the stock. `split.in_units(240)` returns
the `Counts` of units that `first` and `second` get. The number of units is any positive Int, and is 100
if you leave it out.

Each count is rounded to the nearest whole number, which may be zero. If both end in exactly a half, the
first party gets the odd unit, so half each of 5 pots is 3 and 2. The counts are only for writing up the
agreement. The settlement keeps its exact portions and points, so rounding doesn't change who is behind.

### From `settle` and `trade_offs`
`settle` takes the same arguments as `fairest`, and returns a `resolution` and a `curve`.
`trade_offs(items)` returns just a curve.

| Resolution | Meaning |
|-|-|
| `:matched(settlement)` | The parties' points are exactly in the ratio of their entitlements. |
| `:unmatched(settlement)` | One party has all 100 of its points and is still short. Moving more would only hurt the other. |
| `:indivisible(choice)` | The settlement `choice.ideal` matches, but splits `choice.item`, which can't be divided. The alternatives, `choice.to_first` and `choice.to_second`, differ from it only in giving that item whole to one party. |

The *ideal* is `choice.ideal`, or else the settlement that's reached. For Ada and Ben, it splits the van,
and the alternatives are 80 points to 50, and 30 to 90.

A `Curve` has the items in a `ranking`, and a list of `corners`. At a corner, the first party has
`ranking[..cut]` and the second has the rest, for `first_points` and `second_points`. Splitting the item
between two corners gives the straight line that joins them. The curve treats every item as divisible,
and shows only one order of items whose points are in the same ratio.

## What's proved
These hold for any points, entitlements and number of units that are in range. What they say about
fairness is true of the exact portions, and rounding to whole units can leave a party with less.

The exact promises are the claims in settling.stet and proved.stet, and on `in_units` in
settlement.stet. Their terms are defined in rules.stet.

These are true of every call:
- It always finishes, and never panics. `fairest`, `settle` and `trade_offs` fail exactly when a total
  isn't 100, and `WrongTotal` then names a party whose total is wrong, and that total.
- Every settlement hands out each item exactly once, and the points shown are the points received. At
  most one item is split, and its portions add up to exactly one. Only `choice.ideal` ever splits an
  item that can't be divided.
- Each field of an `Offer`, and each resolution, means what its table says.
- Every `Fraction` and `WideFraction` is in lowest terms, and two are `==` exactly when they have the
  same value.
- The order of the list never changes the points of the ideal or of the offers, or how many offers there
  are. The order of tied items can change `settle`'s alternatives, and their points.

These are true of `fairest`:
- Every offer keeps the floor. So the larger entitlement never gets nothing, and with three times the
  other's entitlement or more, it gets at least 50 points.
- No workable division that keeps the floor, however many divisible items it splits, raises the lower
  standing. No workable division at all helps one party without hurting the other.
- There's one offer, or two in the order given above, and every fairest division gives the same points
  as one of them.
- Where `settle` is `:matched` or `:unmatched`, that very settlement is the only offer.

These are true of `in_units`:
- The two counts add up to the number of units, and neither is negative.
- Neither count is more than half a unit from its exact portion, and a half is rounded as described above.

These are true of `settle` and `trade_offs`:
- No division, however many items it splits, helps one party without hurting the other, compared with
  a settlement, an alternative, a corner, or a point between two neighboring corners.
- The ideal gives each party at least its share. With equal entitlements, it gives both the same number
  of their own points, and at least 50. An alternative may give less.
- The second party gets no part of an item that it gave no points to.
- The curve runs from where the second party has 100 points to where the first has, and each corner
  shows the right points.
- The ranking runs from the highest ratio of the first party's points to the second's, to the lowest.
  In the ideal, the first party has the start of that ranking, the second has its end, and a split item
  is between them.
- `:indivisible` comes back only when the ideal can't be reached. Every workable division gives one
  party less than the ideal, and every other order of the list is `:indivisible` too.
- Items with the same ratio keep their listed order in `trade_offs`. `settle` reorders them only if
  their listed order would split one of them that can't be divided, and then returns `:matched`.

## What's only tested
- If your own program says `must not panic`, `stet release` accepts its calls to the package, with no
  proof from you. It only has to check numbers from outside, as described above. callers/ has such
  programs, and slow/release_callers.sh releases them.
- The points from `settle` agree with a plain version that moves items across one at a time, and the
  offers from `fairest` agree with a search of every division of small disputes.
- The calls break the remaining ties as NOTES.md says. That covers which order `settle` picks when
  several would spare an indivisible item, and which division `fairest` picks when `settle` reaches
  none. It also covers `fairest` then giving the first party any item that nobody wants.
- `fairest` settles a hundred contested indivisible items, among 500,000 that nobody wants, in well
  under a second. test/largest.stet allows ten, for slow machines.
- The defaults and the ranges of numbers are as described above.
- Building or changing a `Split` so that its portions don't add up to one panics, so it's never counted.
- Fractions and `WrongTotal` print correctly, and `to_float()` gives the right value.
- If both totals are wrong, `WrongTotal` names the first party.
- The example on this page prints what's shown.
