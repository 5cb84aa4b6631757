# Notes

## Open questions
None.

## Rules that must always hold
Of `settle` and `trade_offs`:
1. Every item is handed out exactly once. At most one is split, and its portions add up to exactly one.
2. With equal entitlements, we both receive the same number of our own points, and at least half.
3. With unequal ones, our points are in the ratio of our entitlements, unless whoever is short already
   has everything they want.
4. No other division helps one of us without hurting the other.
5. The curve has the points of all the efficient trade-offs, and nothing else. It treats every item
   as divisible.
6. An item that can't be divided is never settled by splitting it. We're shown the settlement on each
   side of it.
7. We're only asked to choose between those two if no order of tied items avoids the split.
8. The settlement and its curve share one order of the items.
9. The order of the list never changes the points of a settlement that's reached, or of the ideal one.

Of `fairest`, where a workable division is one that splits no indivisible item, a standing is a party's
points divided by its entitlement, and the floor is the larger entitlement's share of 100 points minus
the smaller's:

10. Every settlement hands out each item exactly once, and never splits an indivisible one. It splits
    at most one item, whose portions add up to exactly one, and the points shown are the points
    received.
11. There's always an offer, and in every offer the larger entitlement gets at least the floor.
12. No workable division that keeps the floor, however many divisible items it splits, raises the lower
    of our standings, and no pair of points that's fairest is left out. No workable division at all
    helps one of us without hurting the other.
13. The order of the list never changes the points, or whether we're offered one settlement or two.

Of all three:

14. Fractions are exact and in lowest terms, so equal points are `==`.

Of a split item in whole units:

15. Our counts add up to exactly the number of units, and neither is negative.
16. Neither count is more than half a unit away from its exact portion of the units.
17. The counts are only for writing up the agreement. The settlement keeps its exact portions and
    points, and rounding doesn't change who is behind.
18. A split whose portions don't add up to one is never counted.

Of the whole package:

19. A program that says `must not panic` can make every call and be released, with no proof of its own.

## Other rules
- An item that neither party gave a point to isn't refused. It goes whole to the first party.
- Items may share a name. They're still separate items.
- In `settle`, of items whose valuations are in the same ratio, those listed earlier go to the first
  party. If that would split an item that can't be divided, and another order of those items wouldn't,
  that order is used instead, for the curve too. If every order would, the alternatives follow the
  listed order, even where another order would bring them closer to the ideal.
- Where `settle` reaches a settlement, matched or unmatched, `fairest` returns that one and no other.
- Otherwise, where several divisions give the same fairest points, `fairest` goes down the list, and
  gives each indivisible item to the first party if those points can still be reached. Divisible items
  follow the ranking, with ties in listed order. The order within each party's list means nothing.
- If two pairs of points are fairest, the one that puts the larger entitlement ahead comes first. With
  equal entitlements, that's the one that puts the first party ahead.
- If both counts of a split item end in exactly a half, the first party gets the odd unit.
