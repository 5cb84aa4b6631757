# Reviews

## 2027-01-07, after whole units were added
No bug found. From a separate program that imports the package, I tried:
- 60,060 random disputes of 1 to 200 items, full of ties, zeros and indivisible items, with
  entitlements and units up to the largest Int. An independent search in exact fractions agreed on the
  resolutions, curves, offers, who gets each indivisible item where `fairest` has to search, and the
  counts of 76,834 splits.
- The ticket's cases, README.md's three examples and the demo.
- An empty list, wrong totals, numbers out of range, a hand-built `Split` that doesn't add up, and
  empty, repeated, non-ASCII and very long names.
- A hundred contested items among unwanted ones. `fairest` took 0.4 s among 500,000, and up to 2.4 s
  among two million.

### For the owner to decide
The first five are as README.md or NOTES.md says, but could hurt a party.
1. **Should the first party always get the odd unit?** The ticket says that a half goes up, but the
   second party's goes down, so that the counts add up. Cash 100/100 at 1 to 7 gives 13% and 87%, and
   at 7 to 1 it gives 88% and 12%. So a partner gains a percent by being named first.
2. **Should rounding away a party's share be flagged?** Cash 100/100 between equals, in 1 unit, gives
   1 and 0. The offer still says that nobody is behind, and that both get their share.
3. **Is a coin toss right for very unequal entitlements?** With one indivisible house at 99 to 1,
   `fairest` offers 100 points to 0, and 0 to 100. README.md suggests a coin, which gives the 1%
   partner an even chance of everything.
4. **Should the order of the list decide `settle`'s alternatives?** Indivisible lots of 90/90 and 10/10
   offer the first party 90 points or none. Listed the other way, they offer it 100 or 10. `fairest`
   offers 90 or 10 in either order.
5. **Should the first party be left with what nobody wants?** An item of 0/0 goes to it unremarked,
   even if it's really a burden.
6. **Should a program that says `must not panic` be able to call `fairest`?** `stet release` rejects
   one whose `main` only calls it on one item: "It reaches an unproved guard at allotment.stet:43, and
   19 other places". It also rejects `in_units` on an offer's split, for its unproved `require`. The
   program is released without that line, or if it only calls `settle`. I saw no panic on valid input.
