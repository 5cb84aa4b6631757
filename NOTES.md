# Notes

## Open questions
- **Unequal entitlements and efficiency can conflict.** If one party already has everything it gave
  points to, and is still short of its entitlement, the only way to match the entitlements is to take
  from the other for nobody's benefit. SPEC.md rules that out ("No other division helps one without
  hurting the other"), so the package stops there, and says that the entitlements aren't matched.
- **Are points whole numbers?** SPEC.md doesn't say. They are here.
- **Who gets an item that neither party gave a point to?** It makes no difference to the points, so
  it isn't refused. It goes whole to the first party.
- **Should the two alternatives be the closest ones to the ideal?** When indivisible items tie, they
  follow the listed order, so whoever writes the list has a say. Lots that both value at 20, 45 and 35
  offer the first party 65 or 20 points, but listed as 45, 20 and 35, they offer 65 or 45. Lots of 90
  and 10 offer it 90 or nothing, but listed as 10 and 90, they offer 100 or 10. The closest efficient
  pairs are 55 or 45, and 90 or 10, in any order. But those differ in more than the split item, which
  SPEC.md's "neighboring" seems to rule out.
- **Should a less efficient match be offered beside the alternatives?** Take a sign valued at 30 and
  10, an indivisible van at 50 and 40, and a kiln at 20 and 50. The parties are offered 80 and 50
  points, or 30 and 90. Giving the first the van and a quarter of the sign would make it 57.5 each.
  That's below the ideal of 190/3, and SPEC.md asks only for the two neighbors, so it isn't shown.

## Rules that must always hold
1. Every item is handed out exactly once. At most one is split, and its portions add up to exactly one.
2. With equal entitlements, we both receive the same number of our own points, and at least half.
3. With unequal ones, our points are in the ratio of our entitlements, unless whoever is short already
   has everything they want.
4. No other division helps one of us without hurting the other.
5. The curve has the points of all the efficient trade-offs, and nothing else. It treats every item
   as divisible.
6. An item that can't be divided is never settled by splitting it. We're shown the settlement on each
   side of it.
7. We're only asked to choose between those two if no order of tied items avoids the split.
8. The settlement and its curve share one order of the items.
9. The order of the list never changes the points of a settlement that's reached, or of the ideal one.
10. Fractions are in lowest terms, so equal points are `==`.

## Other rules
- Of items whose valuations are in the same ratio, those listed earlier go to the first party. If that
  would split an item that can't be divided, and another order of those items wouldn't, that order is
  used instead, for the curve too. If every order would, the alternatives follow the listed order.
- Items may share a name. They're still separate items.
