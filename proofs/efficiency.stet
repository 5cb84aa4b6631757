// Why the curve is efficient.
//
// Give each party's points a positive weight. The weighted total is highest when every item goes to
// whoever it weighs more for, and a division with the highest total can't be improved on, or there
// would be a higher one. For weights that make some item a toss-up, both corners beside that item
// have the highest total, and so does every split of it.
import ../curve { Corner, Curve }
import ../dispute { Item }
import ../ranking { is_ranked }
import ../rules {
  Division, Score, adds_up, first_gets, first_total, follows, hands_out, has_nothing_beyond,
  has_right_points, improves, is_efficient, is_frontier, is_trade, score_at, score_from, score_of,
  second_gets, second_total, spans,
}
import ../settlement { Settlement }

// The highest total, with weights p for the first party and q for the second.
pub spec fn highest(items: [Item], p: Int, q: Int) -> Int {
  items.sum(item => max(p * item.first, q * item.second))
}

// The score's weighted total is at most `top`.
pub spec fn is_under(score: Score, p: Int, q: Int, top: Int) -> Bool {
  p * score.first + q * score.second <= top * score.unit
}

pub spec fn reaches(score: Score, p: Int, q: Int, top: Int) -> Bool {
  p * score.first + q * score.second == top * score.unit
}

pub proof fn none_is_higher(items: [Item], other: Division, p: Int, q: Int) {
  require other.divides(items)
  decreases items.size
  claim is_under(score_from(items, other), p, q, highest(items, p, q))

  if items.size > 0 {
    none_is_higher(items[1..], other.rest(), p, q)
    (a, b) = (p * items[0].first, q * items[0].second)
    mix_is_at_most_larger(a, b, other.shares[0], other.parts)
  }
}

proof fn mix_is_at_most_larger(a: Int, b: Int, share: Int, parts: Int) {
  require 0 <= share <= parts
  claim a * share + b * (parts - share) <= max(a, b) * parts
}

pub proof fn highest_is_unimproved(best: Score, other: Score, p: Int, q: Int, top: Int) {
  require best.unit > 0, p > 0, q > 0, reaches(best, p, q, top), is_under(other, p, q, top)
  claim not improves(other, best)

  mul_monotonic(p * other.first + q * other.second, top * other.unit, best.unit)
}

pub proof fn highest_is_efficient(items: [Item], score: Score, p: Int, q: Int) {
  require p > 0, q > 0, score.unit > 0, reaches(score, p, q, highest(items, p, q))
  claim is_efficient(items, score)

  prove every other: Division {
    if other.divides(items) { not improves(score_from(items, other), score) }
  } by {
    none_is_higher(items, other, p, q)
    highest_is_unimproved(score, score_from(items, other), p, q, highest(items, p, q))
  }
}

// The weights are the points of the item after the cut, swapped, which makes it a toss-up.
pub proof fn cut_is_highest(items: [Item], ranking: [Item], cut: Int, p: Int, q: Int) {
  require is_permutation(ranking, items), is_ranked(ranking), 0 <= cut < ranking.size
  require p == ranking[cut].second, q == ranking[cut].first, p > 0
  claim p * first_total(ranking[..cut]) + q * second_total(ranking[cut..]) == highest(items, p, q)

  (front, back) = (ranking[..cut], ranking[cut..])

  // The ranking puts each item on the side that it weighs more for.
  prove (every item in front { p * item.first >= q * item.second })
    and every item in back { p * item.first <= q * item.second }
  sum_scaled(front, p, item => item.first, item => max(p * item.first, q * item.second))
  sum_scaled(back, q, item => item.second, item => max(p * item.first, q * item.second))
}

// It has the highest total, for the weights that make `like` a toss-up.
pub spec fn is_highest(items: [Item], like: Item, score: Score) -> Bool {
  reaches(score, like.second, like.first, highest(items, like.second, like.first))
}

pub proof fn split_is_highest(settlement: Settlement, like: Item, ranking: [Item]) {
  require is_ranked(ranking), follows(settlement, ranking), hands_out(settlement, ranking)
  require settlement.split is some(split) and split.item == like, like.second > 0
  claim is_highest(ranking, like, score_of(settlement))

  cut = settlement.first.size
  prove ranking[..cut] == settlement.first and ranking[cut..] == [like] + settlement.second
  cut_is_highest(ranking, ranking, cut, like.second, like.first)
  prove second_total(ranking[cut..]) == like.second + second_total(settlement.second)
}

proof fn trade_is_on_frontier(items: [Item], ranking: [Item], from: Corner, to: Corner) {
  require is_permutation(ranking, items), is_ranked(ranking)
  require has_right_points(from, ranking), has_right_points(to, ranking), is_trade(from, to)
  claim is_efficient(items, score_at(from))
  claim is_efficient(items, score_at(to))
  claim has_nothing_beyond(items, from, to)

  p = from.second_points - to.second_points
  q = to.first_points - from.first_points
  cut_is_highest(items, ranking, from.cut, p, q)

  // Moving a toss-up doesn't change the weighted total, so the next corner has the highest too.
  highest_is_efficient(items, score_at(to), p, q)
  prove every other: Division {
    if other.divides(items) {
      p * first_gets(items, other) + q * second_gets(items, other)
        <= (p * from.first_points + q * from.second_points) * other.parts
    }
  } by {
    none_is_higher(items, other, p, q)
  }
}

pub proof fn nobody_gets_over_a_hundred(items: [Item], other: Division) {
  require adds_up(items), other.divides(items)
  claim first_gets(items, other) <= 100 * other.parts
    and second_gets(items, other) <= 100 * other.parts

  none_is_higher(items, other, 1, 0)
  none_is_higher(items, other, 0, 1)
}

// This is the curve's only corner when nothing is contested.
proof fn full_marks_are_efficient(items: [Item]) {
  spec full_marks = Score { first: 100, second: 100, unit: 1 }

  require adds_up(items)

  claim is_efficient(items, full_marks)

  prove every other: Division {
    if other.divides(items) { not improves(score_from(items, other), full_marks) }
  } by {
    nobody_gets_over_a_hundred(items, other)
  }
}

pub proof fn curve_is_frontier(curve: Curve, items: [Item]) {
  require adds_up(items), spans(curve, items), is_ranked(curve.ranking)
  claim is_frontier(curve, items)

  corners = curve.corners
  prove every at in 1..corners.size {
    has_nothing_beyond(items, corners[at - 1], corners[at])
      and is_efficient(items, score_at(corners[at]))
  } by {
    trade_is_on_frontier(items, curve.ranking, corners[at - 1], corners[at])
  }

  if corners.size == 1 {
    full_marks_are_efficient(items)
  } else {
    trade_is_on_frontier(items, curve.ranking, corners[0], corners[1])
  }
}
