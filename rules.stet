// The package's promises, as its claims state them. Nothing here is compiled, and none of it calls
// the code that it judges.
import ./balance { Alternatives, Resolution }
import ./curve { Corner, Curve }
import ./dispute { Entitlements, Item, Party, WrongTotal }
import ./fraction { Fraction }
import ./offer { Offer }
import ./settlement { Counts, Settlement, Split }
import ./wide { WideFraction }

pub spec fn first_total(items: [Item]) -> Int { items.sum(item => item.first) }
pub spec fn second_total(items: [Item]) -> Int { items.sum(item => item.second) }

pub spec fn adds_up(items: [Item]) -> Bool {
  first_total(items) == 100 and second_total(items) == 100
}

// It names a party whose points don't add up to a hundred, and what they do add up to.
pub spec fn explains(refusal: WrongTotal, items: [Item]) -> Bool {
  refusal.total != 100 and match refusal.party {
    :first => refusal.total == first_total(items)
    :second => refusal.total == second_total(items)
  }
}

// The curve has the same items, and goes one item at a time from where the second party has all of
// its points to where the first has.
pub spec fn spans(curve: Curve, items: [Item]) -> Bool {
  corners = curve.corners
  is_permutation(curve.ranking, items)
    and corners.size > 0
    and corners[0].second_points == 100
    and corners[corners.size - 1].first_points == 100
    and (every corner in corners { has_right_points(corner, curve.ranking) })
    and every at in 1..corners.size { is_trade(corners[at - 1], corners[at]) }
}

pub spec fn has_right_points(corner: Corner, ranking: [Item]) -> Bool {
  corner.cut <= ranking.size
    and corner.first_points == first_total(ranking[..corner.cut])
    and corner.second_points == second_total(ranking[corner.cut..])
}

pub spec fn is_trade(from: Corner, to: Corner) -> Bool {
  to.cut == from.cut + 1
    and to.first_points > from.first_points
    and to.second_points < from.second_points
}

// The ratio of the first party's points to the second's never rises along the ranking, which starts
// with the items that the second party doesn't want.
pub spec fn is_in_ratio_order(ranking: [Item]) -> Bool {
  every at, later in ranking {
    every earlier in ranking[..at] {
      earlier.first * later.second >= later.first * earlier.second
        and (earlier.second == 0 or later.second > 0)
    }
  }
}

// All items that the second party doesn't want count as having one ratio, even 0 / 0.
pub spec fn has_same_ratio(a: Item, b: Item) -> Bool {
  a.first * b.second == b.first * a.second and (a.second == 0) == (b.second == 0)
}

pub spec fn tied_with(items: [Item], like: Item) -> [Item] {
  items.filter(item => has_same_ratio(item, like))
}

// Items with the same ratio are in the order that they were listed.
pub spec fn keeps_listed_order(ranking: [Item], items: [Item]) -> Bool {
  every like: Item { tied_with(ranking, like) == tied_with(items, like) }
}

// What the first party gets from the items with a higher ratio.
pub spec fn points_ahead(items: [Item], like: Item) -> Int {
  items.sum(item => if item.first * like.second > like.first * item.second {
    item.first
  } else {
    0
  })
}

// Any division at all, however many items it splits. The first party gets `shares[at] / parts` of
// each item, and the second gets the rest. As a spec type, its numbers can be of any size.
pub spec data Division { shares: List<Int>, parts: Int }

pub spec fn Division.divides(self, items: [Item]) -> Bool {
  @shares.size == items.size and @parts > 0 and every share in @shares { 0 <= share <= @parts }
}

// It may split any number of items, but none that can't be divided.
pub spec fn Division.spares(self, items: [Item]) -> Bool {
  @divides(items) and every at, item in items {
    item.is_divisible or @shares[at] == 0 or @shares[at] == @parts
  }
}

pub spec fn Division.rest(self) -> Division {
  require @shares.size > 0

  Division { shares: @shares[1..], parts: @parts }
}

// What the parties get from it, in units of 1 / parts.
pub spec fn first_gets(items: [Item], division: Division) -> Int {
  decreases items.size

  if items.size == 0 or division.shares.size == 0 { return 0 }
  first_gets(items[1..], division.rest()) + items[0].first * division.shares[0]
}

pub spec fn second_gets(items: [Item], division: Division) -> Int {
  decreases items.size

  if items.size == 0 or division.shares.size == 0 { return 0 }
  second_gets(items[1..], division.rest()) + items[0].second * (division.parts - division.shares[0])
}

// A pair of points, in units of 1 / unit.
pub spec data Score { first: Int, second: Int, unit: Int }

pub spec fn score_from(items: [Item], division: Division) -> Score {
  Score {
    first: first_gets(items, division),
    second: second_gets(items, division),
    unit: division.parts,
  }
}

pub spec fn score_at(corner: Corner) -> Score {
  Score { first: corner.first_points, second: corner.second_points, unit: 1 }
}

// Neither party has less with `a` than with `b`.
pub spec fn is_as_good(a: Score, b: Score) -> Bool {
  a.first * b.unit >= b.first * a.unit and a.second * b.unit >= b.second * a.unit
}

// `a` helps one party without hurting the other.
pub spec fn improves(a: Score, b: Score) -> Bool { is_as_good(a, b) and not is_as_good(b, a) }

// No division improves on these points.
pub spec fn is_efficient(items: [Item], score: Score) -> Bool {
  opaque
  every other: Division {
    if other.divides(items) { not improves(score_from(items, other), score) }
  }
}

// Each corner is efficient, and no division is beyond the line between two that are neighbors.
pub spec fn is_frontier(curve: Curve, items: [Item]) -> Bool {
  corners = curve.corners
  (every corner in corners { is_efficient(items, score_at(corner)) })
    and every at in 1..corners.size { has_nothing_beyond(items, corners[at - 1], corners[at]) }
}

pub spec fn has_nothing_beyond(items: [Item], from: Corner, to: Corner) -> Bool {
  opaque
  gain = to.first_points - from.first_points
  loss = from.second_points - to.second_points
  every other: Division {
    if other.divides(items) {
      loss * first_gets(items, other) + gain * second_gets(items, other)
        <= (loss * from.first_points + gain * from.second_points) * other.parts
    }
  }
}

// A settlement's points, worked out from what it hands over, in units of 1 / unit_of(settlement).
pub spec fn unit_of(settlement: Settlement) -> Int {
  if settlement.split is some(split) { split.first.denominator } else { 1 }
}

pub spec fn first_receives(settlement: Settlement) -> Int {
  split = settlement.split else return first_total(settlement.first)
  first_total(settlement.first) * split.first.denominator + split.item.first * split.first.numerator
}

pub spec fn second_receives(settlement: Settlement) -> Int {
  split = settlement.split else return second_total(settlement.second)
  second_total(settlement.second) * split.second.denominator
    + split.item.second * split.second.numerator
}

pub spec fn score_of(settlement: Settlement) -> Score {
  Score {
    first: first_receives(settlement),
    second: second_receives(settlement),
    unit: unit_of(settlement),
  }
}

// Every item appears exactly once, and the portions of a split one add up to exactly one.
pub spec fn hands_out(settlement: Settlement, items: [Item]) -> Bool {
  split = settlement.split else return is_permutation(settlement.first + settlement.second, items)
  is_permutation(settlement.first + [split.item] + settlement.second, items)
    and split.first.numerator > 0
    and split.second.numerator > 0
    and split.first.denominator == split.second.denominator
    and split.first.numerator + split.second.numerator == split.first.denominator
}

pub spec fn has_value(fraction: Fraction, numerator: Int, denominator: Int) -> Bool {
  fraction.numerator * denominator == numerator * fraction.denominator
}

pub spec fn reports_its_points(settlement: Settlement) -> Bool {
  has_value(settlement.first_points, first_receives(settlement), unit_of(settlement))
    and has_value(settlement.second_points, second_receives(settlement), unit_of(settlement))
}

// What holds of every settlement that the package returns.
pub spec fn is_sound(settlement: Settlement, items: [Item]) -> Bool {
  hands_out(settlement, items)
    and reports_its_points(settlement)
    and is_efficient(items, score_of(settlement))
}

// The points are in the ratio of the entitlements.
pub spec fn matches(settlement: Settlement, entitlements: Entitlements) -> Bool {
  first_receives(settlement) * entitlements.second
    == second_receives(settlement) * entitlements.first
}

pub spec fn favors_first(settlement: Settlement, entitlements: Entitlements) -> Bool {
  first_receives(settlement) * entitlements.second
    > second_receives(settlement) * entitlements.first
}

pub spec fn favors_second(settlement: Settlement, entitlements: Entitlements) -> Bool {
  first_receives(settlement) * entitlements.second
    < second_receives(settlement) * entitlements.first
}

// Nobody does worse than by taking their entitlement's share of every item.
pub spec fn gives_fair_shares(settlement: Settlement, due: Entitlements) -> Bool {
  first_receives(settlement) * (due.first + due.second) >= 100 * due.first * unit_of(settlement)
    and second_receives(settlement) * (due.first + due.second)
      >= 100 * due.second * unit_of(settlement)
}

// Both parties receive the same number of their own points, and at least half.
pub spec fn is_even(settlement: Settlement) -> Bool {
  first_receives(settlement) == second_receives(settlement)
    and first_receives(settlement) >= 50 * unit_of(settlement)
}

pub spec fn shows_equal_points(settlement: Settlement) -> Bool {
  settlement.first_points == settlement.second_points
}

pub spec fn resolves(resolution: Resolution, items: [Item], entitlements: Entitlements) -> Bool {
  match resolution {
    :matched(settlement) => is_sound(settlement, items)
      and matches(settlement, entitlements)
      and if settlement.split is some(split) { split.item.is_divisible }
    :unmatched(settlement) => is_sound(settlement, items)
      and settlement.split is none
      and ((favors_second(settlement, entitlements) and first_receives(settlement) == 100)
        or (favors_first(settlement, entitlements) and second_receives(settlement) == 100))
    :indivisible(choice) => are_neighbors(choice)
      and is_sound(choice.ideal, items)
      and matches(choice.ideal, entitlements)
      and is_sound(choice.to_first, items)
      and favors_first(choice.to_first, entitlements)
      and is_sound(choice.to_second, items)
      and favors_second(choice.to_second, entitlements)
  }
}

// The alternatives are the ideal settlement, with its indivisible item given whole to one party.
pub spec fn are_neighbors(choice: Alternatives) -> Bool {
  Alternatives { item, ideal, to_first, to_second } = choice
  not item.is_divisible
    and ideal.split is some(split)
    and split.item == item
    and to_first.split is none
    and to_first.first == ideal.first + [item]
    and to_first.second == ideal.second
    and to_second.split is none
    and to_second.first == ideal.first
    and to_second.second == [item] + ideal.second
}

// Every division that leaves the indivisible items whole gives one party less than `ideal` does.
pub spec fn is_out_of_reach(ideal: Settlement, items: [Item]) -> Bool {
  opaque
  every other: Division {
    if other.spares(items) { not is_as_good(score_from(items, other), score_of(ideal)) }
  }
}

// The settlement that's reached, or that would be if its item could be divided.
pub spec fn ideal_of(resolution: Resolution) -> Settlement {
  match resolution {
    :matched(settlement) | :unmatched(settlement) => settlement
    :indivisible(choice) => choice.ideal
  }
}

pub spec fn have_same_points(a: Resolution, b: Resolution) -> Bool {
  ideal_of(a).first_points == ideal_of(b).first_points
    and ideal_of(a).second_points == ideal_of(b).second_points
}

pub spec fn still_asks(listed: Resolution, other: Resolution) -> Bool {
  listed is not :indivisible(_) or other is :indivisible(_)
}

// The first party has the start of the ranking, the second has its end, and a split item is
// between.
pub spec fn follows(settlement: Settlement, ranking: [Item]) -> Bool {
  split = settlement.split else return settlement.first + settlement.second == ranking
  settlement.first + [split.item] + settlement.second == ranking
}

// The second party gets no part of an item that it gave no points to. So one that nobody wants goes
// whole to the first.
pub spec fn second_wants_all_it_gets(settlement: Settlement) -> Bool {
  (every item in settlement.second { item.second > 0 })
    and if settlement.split is some(split) { split.item.second > 0 }
}

// If the first party took the items that tie with `like` in their listed order, it would reach
// `points` partway through one that can't be divided.
pub spec fn splits_indivisible(items: [Item], like: Item, points: Fraction) -> Bool {
  opaque
  tied = tied_with(items, like)
  any at, item in tied {
    not item.is_divisible
      and is_partway(points, points_ahead(items, like) + first_total(tied[..at]), item.first)
  }
}

pub spec fn is_partway(points: Fraction, start: Int, length: Int) -> Bool {
  start * points.denominator < points.numerator < (start + length) * points.denominator
}

// Tied items leave their listed order only if it would split one of them that can't be divided, and
// only for a match.
pub spec fn reorders_only_to_spare(resolution: Resolution, ranking: [Item], items: [Item]) -> Bool {
  every like: Item {
    tied_with(ranking, like) == tied_with(items, like)
      or (resolution is :matched(settlement)
        and splits_indivisible(items, like, settlement.first_points))
  }
}

// It's how far `actual` is below `target`, or zero if it isn't below.
pub spec fn is_shortfall(gap: WideFraction, actual: Fraction, target: Fraction) -> Bool {
  missing = target.numerator * actual.denominator - actual.numerator * target.denominator
  gap.numerator.value() * (actual.denominator * target.denominator)
    == max(missing, 0) * gap.denominator.value()
}

// The lower of the two standings, times both entitlements and the score's unit.
pub spec fn lower_of(score: Score, due: Entitlements) -> Int {
  min(score.first * due.second, score.second * due.first)
}

pub spec fn raises_lower(a: Score, b: Score, due: Entitlements) -> Bool {
  lower_of(a, due) * b.unit > lower_of(b, due) * a.unit
}

// Whoever is behind does better with `a` than with `b`, or else neither party does worse.
pub spec fn is_no_less_fair(a: Score, b: Score, due: Entitlements) -> Bool {
  opaque
  raises_lower(a, b, due) or is_as_good(a, b)
}

pub spec fn is_behind(party: Party?, settlement: Settlement, due: Entitlements) -> Bool {
  (party == :first) == favors_second(settlement, due)
    and (party == :second) == favors_first(settlement, due)
}

// It hands out each item once, splits none that can't be divided, and shows the right points.
pub spec fn is_workable(settlement: Settlement, items: [Item]) -> Bool {
  hands_out(settlement, items)
    and reports_its_points(settlement)
    and if settlement.split is some(split) { split.item.is_divisible }
}

pub spec fn has_as_fair(settlements: [Settlement], other: Score, due: Entitlements) -> Bool {
  any settlement in settlements { is_no_less_fair(score_of(settlement), other, due) }
}

// The larger entitlement gets at least the floor, which is its share of a hundred points minus the
// other's. Equal entitlements have no floor to keep.
pub spec fn keeps_floor(score: Score, due: Entitlements) -> Bool {
  total = due.first + due.second
  (if due.first > due.second {
    score.first * total >= 100 * (due.first - due.second) * score.unit
  })
    and if due.second > due.first {
      score.second * total >= 100 * (due.second - due.first) * score.unit
    }
}

// Whatever counts as fairest, the major partner never leaves with nothing. With three times the
// other's entitlement, it gets at least half of its points.
pub spec fn protect_the_major_partner(settlements: [Settlement], due: Entitlements) -> Bool {
  every settlement in settlements {
    is_protected(settlement.first_points, due.first, due.second)
      and is_protected(settlement.second_points, due.second, due.first)
  }
}

pub spec fn is_protected(points: Fraction, own: Int, other: Int) -> Bool {
  (if own > other { points.numerator > 0 })
    and if own >= 3 * other { points.numerator >= 50 * points.denominator }
}

// Every workable division that keeps the floor gives whoever is behind less than one of these does,
// or else gives neither party more. So no pair of points that's fairest is left out.
pub spec fn misses_nothing(settlements: [Settlement], items: [Item], due: Entitlements) -> Bool {
  opaque
  every other: Division {
    if other.spares(items) and keeps_floor(score_from(items, other), due) {
      has_as_fair(settlements, score_from(items, other), due)
    }
  }
}

// No workable division beats it.
pub spec fn is_fairest(settlement: Settlement, items: [Item], due: Entitlements) -> Bool {
  opaque
  every other: Division {
    if other.spares(items) {
      not beats(score_from(items, other), score_of(settlement), due)
    }
  }
}

// `a` keeps the floor and raises the lower standing, or it helps one party without hurting the
// other.
pub spec fn beats(a: Score, b: Score, due: Entitlements) -> Bool {
  (keeps_floor(a, due) and raises_lower(a, b, due)) or improves(a, b)
}

// There's one settlement, or two with the larger entitlement ahead in the first and behind in the
// second. With equal entitlements, the first party's counts as the larger.
pub spec fn is_one_or_a_toss(settlements: [Settlement], due: Entitlements) -> Bool {
  settlements.size == 1
    or (settlements.size == 2
      and if due.first >= due.second {
        favors_first(settlements[0], due) and favors_second(settlements[1], due)
      } else {
        favors_second(settlements[0], due) and favors_first(settlements[1], due)
      })
}

pub spec fn are_the_fairest(settlements: [Settlement], items: [Item], due: Entitlements) -> Bool {
  (every settlement in settlements {
    is_workable(settlement, items)
      and keeps_floor(score_of(settlement), due)
      and is_fairest(settlement, items, due)
  })
    and misses_nothing(settlements, items, due)
    and is_one_or_a_toss(settlements, due)
}

pub spec fn settlements_of(offers: [Offer]) -> [Settlement] {
  offers.map(offer => offer.settlement)
}

// What the offer says about its settlement is true.
pub spec fn is_accurate(offer: Offer, ideal: Settlement, due: Entitlements) -> Bool {
  opaque
  settlement = offer.settlement
  (total, unit) = (due.first + due.second, unit_of(settlement))
  is_behind(offer.behind, settlement, due)
    and is_shortfall(offer.first_below_ideal, settlement.first_points, ideal.first_points)
    and is_shortfall(offer.second_below_ideal, settlement.second_points, ideal.second_points)
    and offer.first_gets_share == (first_receives(settlement) * total >= 100 * due.first * unit)
    and offer.second_gets_share == (second_receives(settlement) * total >= 100 * due.second * unit)
}

// The offers are measured against the resolution's ideal. If that's reached, it's the only offer.
pub spec fn agrees_with(offers: [Offer], resolution: Resolution, due: Entitlements) -> Bool {
  (every offer in offers { is_accurate(offer, ideal_of(resolution), due) })
    and (resolution is :indivisible(_) or settlements_of(offers) == [ideal_of(resolution)])
}

pub spec fn show_same_points(a: [Settlement], b: [Settlement]) -> Bool {
  a.size == b.size and every at in 0..a.size {
    a[at].first_points == b[at].first_points and a[at].second_points == b[at].second_points
  }
}

// Between them, the parties get every unit and no more.
pub spec fn hands_out_units(counts: Counts, units: Int) -> Bool {
  counts.first >= 0 and counts.second >= 0 and counts.first + counts.second == units
}

// How far `count` is above the exact portion of the units, in units of 1 / portion.denominator.
pub spec fn excess_of(count: Int, portion: Fraction, units: Int) -> Int {
  count * portion.denominator - portion.numerator * units
}

// Neither count is more than half a unit from its exact portion. A half goes up for the first
// party, and down for the second.
pub spec fn are_nearest(counts: Counts, split: Split, units: Int) -> Bool {
  first = excess_of(counts.first, split.first, units)
  second = excess_of(counts.second, split.second, units)
  -split.first.denominator < 2 * first <= split.first.denominator
    and -split.second.denominator <= 2 * second < split.second.denominator
}
