// Why a settlement that's exactly on the floor is the fairest, where the balanced one is below it,
// and why an allotment can be dropped if its stretch of trades doesn't reach the floor.
import ../allotment { Allotment }
import ../dispute { Entitlements, Item }
import ../ranking { is_ranked }
import ../rules {
  Division, Score, adds_up, are_the_fairest, improves, is_no_less_fair, is_protected, keeps_floor,
  lower_of, misses_nothing, protect_the_major_partner, reports_its_points, score_of,
}
import ../settlement { Settlement }
import ../workable { may_be_split }
import ./balancing {
  allotted_is_received, cut_is_efficient, extends, following_is_cutting, is_balanced,
}
import ./completing { completes }
import ./divisions { repeated, sharing_everything }
import ./reach { best_for_first, best_for_second, is_within, nothing_passes_the_ends }
import ./scores { lower_scales }
import ./values { bound_is_by_value }

// How far the score is past the floor, going toward the first party's best.
pub spec fn past_floor(score: Score, due: Entitlements) -> Int {
  total = due.first + due.second
  if due.first >= due.second {
    score.first * total - 100 * (due.first - due.second) * score.unit
  } else {
    100 * (due.second - due.first) * score.unit - score.second * total
  }
}

pub proof fn floor_is_by_value(settlement: Settlement, due: Entitlements) {
  spec points = if due.first >= due.second {
    settlement.first_points
  } else {
    settlement.second_points
  }

  spec gap = max(due.first, due.second) - min(due.first, due.second)

  require reports_its_points(settlement)

  claim keeps_floor(score_of(settlement), due)
    == (points.numerator * (due.first + due.second) >= 100 * gap * points.denominator)

  score = score_of(settlement)
  received = if due.first >= due.second { score.first } else { score.second }
  bound_is_by_value(points, received, score.unit, due.first + due.second, 100 * gap)
}

pub proof fn floor_protects(settlements: [Settlement], items: [Item], due: Entitlements) {
  require are_the_fairest(settlements, items, due)
  claim protect_the_major_partner(settlements, due)

  prove every settlement in settlements {
    is_protected(settlement.first_points, due.first, due.second)
      and is_protected(settlement.second_points, due.second, due.first)
  } by {
    floor_is_by_value(settlement, due)
  }
}

// Two amounts compare as they do with a bound that's between them.
proof fn bound_is_between(a: Int, a_unit: Int, b: Int, b_unit: Int, total: Int, bound: Int) {
  require a_unit > 0, b_unit > 0, total > 0
  claim if a * total <= bound * a_unit and bound * b_unit <= b * total { a * b_unit <= b * a_unit }
  claim if a * total < bound * a_unit and bound * b_unit <= b * total { a * b_unit < b * a_unit }
}

pub proof fn improving_keeps_floor(a: Score, b: Score, due: Entitlements) {
  require a.unit > 0, b.unit > 0, keeps_floor(b, due)
  claim if improves(a, b) { keeps_floor(a, due) }
}

proof fn one_side_is_below(
  start: Score,
  end: Score,
  below: Score,
  other: Score,
  due: Entitlements,
) {
  require start.unit == 1, end.unit == 1, below.unit > 0, other.unit > 0
  require past_floor(start, due) > 0 or past_floor(end, due) < 0, not keeps_floor(below, due)
  require below.first >= start.first * below.unit, below.second >= end.second * below.unit
  require other.first <= end.first * other.unit, other.second <= start.second * other.unit
  claim not keeps_floor(other, due)

  total = due.first + due.second
  if due.first > due.second {
    floor = 100 * (due.first - due.second)
    bound_is_between(below.first, below.unit, start.first, 1, total, floor)
    bound_is_between(end.first, 1, other.first, other.unit, total, floor)
  } else {
    floor = 100 * (due.second - due.first)
    bound_is_between(below.second, below.unit, end.second, 1, total, floor)
    bound_is_between(start.second, 1, other.second, other.unit, total, floor)
  }
}

proof fn less_is_transitive(
  a: Int,
  a_unit: Int,
  b: Int,
  b_unit: Int,
  c: Int,
  c_unit: Int,
  factor: Int,
) {
  require a_unit > 0, b_unit > 0, c_unit > 0, factor > 0
  require a * b_unit < b * a_unit * factor, b * c_unit < c * b_unit
  claim a * c_unit < c * a_unit * factor
}

// Going above the floor costs the smaller entitlement, whose standing is then below `best`'s. It
// also takes the lower standing below `balanced`'s, which gives the larger entitlement less than
// `best` does.
proof fn floor_is_fairest(best: Score, balanced: Score, other: Score, due: Entitlements) {
  require best.unit > 0, balanced.unit > 0, other.unit > 0
  require past_floor(best, due) == 0, not keeps_floor(balanced, due), keeps_floor(other, due)
  require not improves(other, best), is_no_less_fair(balanced, other, due)
  claim is_no_less_fair(best, other, due)

  (total, low) = (due.first + due.second, lower_of(other, due))
  lower_scales(best, due, other.unit)
  lower_scales(balanced, due, other.unit)
  lower_scales(other, due, best.unit)
  if due.first > due.second {
    floor = 100 * (due.first - due.second)
    bound_is_between(balanced.first, balanced.unit, best.first, best.unit, total, floor)
    bound_is_between(best.first, best.unit, other.first, other.unit, total, floor)
    less_is_transitive(
      low, other.unit, balanced.first, balanced.unit, best.first, best.unit, due.second,
    )
  } else {
    floor = 100 * (due.second - due.first)
    bound_is_between(balanced.second, balanced.unit, best.second, best.unit, total, floor)
    bound_is_between(best.second, best.unit, other.second, other.unit, total, floor)
    less_is_transitive(
      low, other.unit, balanced.second, balanced.unit, best.second, best.unit, due.first,
    )
  }
}

// Giving everything to the larger entitlement is workable, and keeps the floor.
pub proof fn floor_can_be_kept(candidates: [Settlement], items: [Item], due: Entitlements) {
  require adds_up(items), misses_nothing(candidates, items, due)
  claim candidates.size > 0

  share = if due.first >= due.second { 1 } else { 0 }
  everything = Division { shares: repeated(share, items.size), parts: 1 }
  sharing_everything(items, everything, share)
}

pub proof fn crossing_completes(
  crossing: Settlement,
  balanced: Settlement,
  allotment: Allotment,
  ranking: [Item],
  due: Entitlements,
) {
  require is_ranked(ranking), every item in ranking { may_be_split(item) }
  require is_balanced(balanced, allotment, ranking, due), not keeps_floor(score_of(balanced), due)
  require extends(crossing, allotment, ranking), past_floor(score_of(crossing), due) == 0
  claim completes(crossing, allotment, ranking, due)

  cut = crossing.first.size - allotment.first.size
  following_is_cutting(crossing, allotment, ranking, cut)
  prove every other: Score {
    if is_within(other, allotment, ranking) and keeps_floor(other, due) {
      is_no_less_fair(score_of(crossing), other, due)
    }
  } by {
    cut_is_efficient(crossing, allotment, ranking, cut, other)
    floor_is_fairest(score_of(crossing), score_of(balanced), other, due)
  }
}

// The stretch is all on one side of the floor, and `balanced` shows that it's the wrong one.
pub proof fn floor_is_out_of_reach(
  nearest: Settlement,
  balanced: Settlement,
  allotment: Allotment,
  ranking: [Item],
  due: Entitlements,
) {
  spec cut = nearest.first.size - allotment.first.size
  spec past = past_floor(score_of(nearest), due)

  require every item in ranking { may_be_split(item) }
  require extends(nearest, allotment, ranking), nearest.split is none
  require (past > 0 and cut == 0) or (past < 0 and cut == ranking.size)
  require extends(balanced, allotment, ranking), not keeps_floor(score_of(balanced), due)

  claim completes(none, allotment, ranking, due)

  (start, end) = (best_for_second(allotment, ranking), best_for_first(allotment, ranking))
  following_is_cutting(nearest, allotment, ranking, cut)
  allotted_is_received(balanced, allotment, ranking)
  prove every other: Score {
    if is_within(other, allotment, ranking) { not keeps_floor(other, due) }
  } by {
    nothing_passes_the_ends(other, allotment, ranking)
    one_side_is_below(start, end, score_of(balanced), other, due)
  }
}
