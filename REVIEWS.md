# Reviews

The owner has answered all ten questions below. For 3 and 7, the larger entitlement now has a floor.
For 6, such a program should be released. The others stay as the package behaves.

## 2027-01-07, after whole units were added
No bug found. From a separate program that imports the package, I tried:
- 60,060 random disputes of 1 to 200 items, full of ties, zeros and indivisible items, with
  entitlements and units up to the largest Int. An independent search in exact fractions agreed on the
  resolutions, curves, offers, who gets each indivisible item where `fairest` has to search, and the
  counts of 76,834 splits.
- The ticket's cases, README.md's three examples and the demo.
- An empty list, wrong totals, numbers out of range, a hand-built `Split` that doesn't add up, and
  empty, repeated, non-ASCII and very long names.
- A hundred contested items among unwanted ones. `fairest` took 0.4 s among 500,000, and up to 2.4 s
  among two million.

### For the owner to decide
The first five are as README.md or NOTES.md says, but could hurt a party.
1. **Should the first party always get the odd unit?** The ticket says that a half goes up, but the
   second party's goes down, so that the counts add up. Cash 100/100 at 1 to 7 gives 13% and 87%, and
   at 7 to 1 it gives 88% and 12%. So a partner gains a percent by being named first.
2. **Should rounding away a party's share be flagged?** Cash 100/100 between equals, in 1 unit, gives
   1 and 0. The offer still says that nobody is behind, and that both get their share.
3. **Is a coin toss right for very unequal entitlements?** With one indivisible house at 99 to 1,
   `fairest` offers 100 points to 0, and 0 to 100. README.md suggests a coin, which gives the 1%
   partner an even chance of everything.
4. **Should the order of the list decide `settle`'s alternatives?** Indivisible lots of 90/90 and 10/10
   offer the first party 90 points or none. Listed the other way, they offer it 100 or 10. `fairest`
   offers 90 or 10 in either order.
5. **Should the first party be left with what nobody wants?** An item of 0/0 goes to it unremarked,
   even if it's really a burden.
6. **Should a program that says `must not panic` be able to call `fairest`?** `stet release` rejects
   one whose `main` only calls it on one item: "It reaches an unproved guard at allotment.stet:43, and
   19 other places". It also rejects `in_units` on an offer's split, for its unproved `require`. The
   program is released without that line, or if it only calls `settle`. I saw no panic on valid input.

## 2027-01-08, where the last review didn't look
No bug found. From a released program that imports the package, I tried:
- Every dispute of two items, of three in steps of 10 points, and of four in steps of 20, with every
  choice of indivisible items, at 1 to 1, 2 to 1 and 1 to 3. An independent search in exact fractions
  agreed on all 377,484, and so did each `to_float()`.
- 20,000 random disputes with entitlements and units near 2^32, 2^53 and the largest Int. The search
  agreed, and JavaScript and Wasm builds of the caller printed the same as the native one.
- Changing one argument. Swapping the parties mirrors the ideal and the fairest points, scaling both
  entitlements changes nothing, and raising the first party's never lowered its fairest points.
- Items and entitlements read from JSON, where 101 points or an entitlement of 0 is refused, and
  forging a `Fraction`, which doesn't compile.
- Reordering a tie among two million unwanted items, which took `settle` 1.9 s.
- Long names on a hundred indivisible items. `fairest` took 0.14 s with 1 KB each, 2.5 s and 390 MB
  with 10 KB, and 20 s and 3.9 GB with 100 KB, where `settle` took 16 ms. No real name is that long,
  but a server that takes names from strangers should limit them.

### For the owner to decide
None of these breaks a rule in README.md or NOTES.md. The six above are still open.

7. **Should a tiny entitlement be able to win nearly everything?** `fairest` avoids leaving a party
   with no points, whatever that costs the other. At 99 to 1, with an indivisible house of 99/100 and
   a pen of 1/0, its only offer gives the 1% partner the house, and the 99% partner the pen. With two
   indivisible lots of 60/60 and 40/40, the smaller partner gets 40 points even at a million to 1.
   The offer does say that the first party misses its share. Unlike in 3, no coin is tossed.
8. **Should an item be split when whole items give the same points?** Divisible lots of 40/40, 50/50
   and 10/10 between equals have the 50 split 1/5 to 4/5, by both `settle` and `fairest`. Listed with
   the 50 first, nothing is split. If that lot is two horses, `in_units(2)` gives 0 and 2, so the
   parties sign for 40 points to 60, where 50 each was possible.
9. **Should `in_units` count out an item that can't be divided?** In case 1 of the ticket for whole
   units, the split of `settle`'s `choice.ideal` gives 67% and 33% of the indivisible van, unremarked.
   The ticket does ask for the split item of any settlement.
10. **Should a caller be able to save a settlement, and compare points?** A record that holds a
    `Settlement` can't be `Json`, because of its `Fraction`s, and a caller can't rebuild one from its
    parts. `first_points < second_points` doesn't compile, so a caller has to multiply out the parts,
    or use the inexact `to_float()`.
