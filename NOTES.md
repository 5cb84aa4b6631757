# Notes

## Open questions
None.

## Rules that must always hold
README.md explains the words *workable*, *standing* and *floor*.

Of every settlement:

1. Every item is handed out exactly once, and the points shown are the points received. At most one
   item is split, and its portions add up to exactly one.
2. An item that can't be divided is never settled by splitting it.
3. No other division helps one of us without hurting the other. For `fairest`, that's no workable one.
4. The order of the list never changes the points of a settlement that `settle` reaches, of its ideal
   one, or of the offers from `fairest`. Nor does it change whether there's one offer or two.
5. Fractions are exact and in lowest terms, so equal points are `==`.

Of `settle` and `trade_offs`:

6. Our points are in the ratio of our entitlements, unless whoever is short already has everything
   they want. With equal entitlements, we both receive the same number, and at least half.
7. If that would split an item that can't be divided, we're shown the settlement on each side of it.
   We're only asked to choose if no order of tied items avoids the split.
8. The curve has the points of all the efficient trade-offs, and nothing else. It treats every item
   as divisible, and has the items in the same order as the settlement that comes with it.

Of `fairest`:

9. There's always an offer, and in every offer the larger entitlement gets at least the floor.
10. No workable division that keeps the floor, however many divisible items it splits, raises the lower
    of our standings, and no pair of points that's fairest is left out.

Of a split item in whole units:

11. Our counts add up to exactly the number of units, and neither is negative or more than half a unit
    away from its exact portion. A split whose portions don't add up to one is never counted.

Of the whole package:

12. A program that says `must not panic` can make every call and be released, with no proof of its own.

## Other rules
- An item that neither party gave a point to isn't refused. It goes whole to the first party.
- Items may share a name. They're still separate items.
- In `settle`, of items whose valuations are in the same ratio, those listed earlier go to the first
  party. If that would split an item that can't be divided, and another order of those items wouldn't,
  that order is used instead, for the curve too. If every order would, the alternatives follow the
  listed order, even where another order would bring them closer to the ideal.
- Where `settle` reaches no settlement, and several divisions give the same fairest points, `fairest`
  goes down the list, and gives each indivisible item to the first party if those points can still be
  reached. Divisible items follow the ranking, with ties in listed order. The order within each party's
  list means nothing.
