// Why no workable division gets further than some efficient allotment allows.
//
// A workable division hands out the whole items no better than some efficient allotment does. Give
// each party's points a weight, as in efficiency.stet. Whatever the weights, the division's total
// is then no higher than the highest of any division that starts from that allotment.
import ../allotment { Allotment }
import ../dispute { Item }
import ../rules { Division, Score, first_gets, first_total, score_from, second_gets, second_total }
import ../workable { may_be_split, stays_whole }
import ./allotting { can_give }
import ./efficiency { highest, is_under }

// An item that stays whole counts as the first party's if the first gets any points from it.
pub spec fn held_by_first(items: [Item], division: Division) -> Int {
  decreases items.size

  if items.size == 0 or division.shares.size == 0 { return 0 }
  held_by_first(items[1..], division.rest())
    + if stays_whole(items[0]) and division.shares[0] > 0 { items[0].first } else { 0 }
}

pub spec fn held_by_second(items: [Item], division: Division) -> Int {
  decreases items.size

  if items.size == 0 or division.shares.size == 0 { return 0 }
  held_by_second(items[1..], division.rest())
    + if stays_whole(items[0]) and (division.shares[0] <= 0 or items[0].first == 0) {
      items[0].second
    } else {
      0
    }
}

pub proof fn held_can_be_given(items: [Item], division: Division) {
  require division.shares.size == items.size
  decreases items.size
  claim can_give(
    items.filter(stays_whole),
    held_by_first(items, division),
    held_by_second(items, division),
  )

  if items.size > 0 { held_can_be_given(items[1..], division.rest()) }
}

spec fn highest_split(items: [Item], p: Int, q: Int) -> Int {
  highest(items.filter(may_be_split), p, q)
}

proof fn item_is_bounded(
  item: Item,
  share: Int,
  parts: Int,
  p: Int,
  q: Int,
  first: Int,
  second: Int,
  top: Int,
) {
  require 0 <= share <= parts, item.is_divisible or share == 0 or share == parts, p >= 0, q >= 0
  require first == if stays_whole(item) and share > 0 { item.first } else { 0 }
  require second
    == if stays_whole(item) and (share <= 0 or item.first == 0) { item.second } else { 0 }
  require top == if may_be_split(item) { max(p * item.first, q * item.second) } else { 0 }
  claim p * item.first * share + q * item.second * (parts - share)
    <= (p * first + q * second + top) * parts
}

proof fn workable_is_bounded(items: [Item], other: Division, p: Int, q: Int) {
  require other.spares(items), p >= 0, q >= 0
  decreases items.size
  claim p * first_gets(items, other) + q * second_gets(items, other)
    <= (
      p * held_by_first(items, other) + q * held_by_second(items, other)
        + highest_split(items, p, q)
    ) * other.parts

  if items.size > 0 {
    workable_is_bounded(items[1..], other.rest(), p, q)
    item_is_bounded(
      items[0],
      other.shares[0],
      other.parts,
      p,
      q,
      held_by_first(items, other) - held_by_first(items[1..], other.rest()),
      held_by_second(items, other) - held_by_second(items[1..], other.rest()),
      highest_split(items, p, q) - highest_split(items[1..], p, q),
    )
  }
}

// The highest weighted total of the divisions that keep to the allotment.
pub spec fn highest_from(allotment: Allotment, ranking: [Item], p: Int, q: Int) -> Int {
  p * first_total(allotment.first) + q * second_total(allotment.second) + highest(ranking, p, q)
}

pub spec fn is_within(score: Score, allotment: Allotment, ranking: [Item]) -> Bool {
  opaque
  score.unit > 0 and every p in 0..101 {
    every q in 0..101 {
      is_under(score, p, q, highest_from(allotment, ranking, p, q))
    }
  }
}

pub proof fn workable_is_within(
  items: [Item],
  other: Division,
  allotment: Allotment,
  ranking: [Item],
) {
  require other.spares(items), is_permutation(ranking, items.filter(may_be_split))
  require first_total(allotment.first) >= held_by_first(items, other)
  require second_total(allotment.second) >= held_by_second(items, other)
  claim is_within(score_from(items, other), allotment, ranking)

  prove every p in 0..101 {
    every q in 0..101 {
      is_under(score_from(items, other), p, q, highest_from(allotment, ranking, p, q))
    }
  } by {
    workable_is_bounded(items, other, p, q)
    mul_monotonic(held_by_first(items, other), first_total(allotment.first), p)
    mul_monotonic(held_by_second(items, other), second_total(allotment.second), q)
  }
}

pub proof fn one_weight_takes_all(ranking: [Item]) {
  require every item in ranking { may_be_split(item) }
  claim highest(ranking, 1, 0) == first_total(ranking)
    and highest(ranking, 0, 1) == second_total(ranking)
  claim highest(ranking, 100, 1) == 100 * first_total(ranking)
}

// The points at each end of the allotment's stretch of trades.
pub spec fn best_for_second(allotment: Allotment, ranking: [Item]) -> Score {
  Score {
    first: first_total(allotment.first),
    second: second_total(allotment.second) + second_total(ranking),
    unit: 1,
  }
}

pub spec fn best_for_first(allotment: Allotment, ranking: [Item]) -> Score {
  Score {
    first: first_total(allotment.first) + first_total(ranking),
    second: second_total(allotment.second),
    unit: 1,
  }
}

pub proof fn nothing_passes_the_ends(other: Score, allotment: Allotment, ranking: [Item]) {
  require is_within(other, allotment, ranking), every item in ranking { may_be_split(item) }
  claim other.unit > 0
  claim other.first <= best_for_first(allotment, ranking).first * other.unit
  claim other.second <= best_for_second(allotment, ranking).second * other.unit
}
