// Why the settlements that are left are the fairest, and why there are at most two.
import ../balance { Resolution }
import ../dispute { Entitlements, Item }
import ../rules {
  Division, Score, adds_up, are_the_fairest, beats, favors_first, favors_second, has_as_fair,
  ideal_of, improves, is_fairest, is_no_less_fair, is_one_or_a_toss, is_workable, keeps_floor,
  misses_nothing, resolves, score_from, score_of, show_same_points,
}
import ../settlement { Settlement }
import ./divisions { division_of }
import ./efficiency { nobody_gets_over_a_hundred }
import ./flooring { improving_keeps_floor }
import ./scores {
  are_rivals, fairer_is_no_lower, fairness_is_transitive, lower_scales, no_gain_is_free,
}
import ./shares { resolution_is_fair }
import ./values { same_value_is_equal }
import ./walking { lead_of }

pub proof fn beating_is_strict(a: Score, b: Score, due: Entitlements) {
  require a.unit > 0, b.unit > 0, keeps_floor(a, due)
  claim beats(a, b, due) == (is_no_less_fair(a, b, due) and not is_no_less_fair(b, a, due))

  if is_no_less_fair(a, b, due) { fairer_is_no_lower(a, b, due) }
}

// Whatever beat one of them would be matched by another, which would then be as fair as that one.
proof fn rival_is_fairest(rivals: [Settlement], at: Int, items: [Item], due: Entitlements) {
  require are_rivals(rivals, due), misses_nothing(rivals, items, due), 0 <= at < rivals.size
  require keeps_floor(score_of(rivals[at]), due)
  claim is_fairest(rivals[at], items, due)

  own = score_of(rivals[at])
  prove every other: Division {
    if other.spares(items) { not beats(score_from(items, other), own, due) }
  } by {
    score = score_from(items, other)

    // Whatever improved on it would keep the floor too, so no other division matters.
    improving_keeps_floor(score, own, due)
    if keeps_floor(score, due) { beating_is_strict(score, own, due) }
    if rivals.find_where(rival => is_no_less_fair(score_of(rival), score, due)) is some(found) {
      fairness_is_transitive(score_of(rivals[found]), score, own, due)
    }
  }
}

// Rivals have the same lower standing, so if one party were behind in both, the other would decide.
proof fn rivals_favor_different_parties(a: Score, b: Score, due: Entitlements) {
  require a.unit > 0, b.unit > 0, not is_no_less_fair(a, b, due), not is_no_less_fair(b, a, due)
  claim (lead_of(a, due) > 0 and lead_of(b, due) < 0)
    or (lead_of(a, due) < 0 and lead_of(b, due) > 0)

  lower_scales(b, due, a.unit)
  scaling_keeps_order(a.first * due.second, a.second * due.first, b.unit)
}

pub spec fn are_opposite(a: Settlement, b: Settlement, due: Entitlements) -> Bool {
  (favors_first(a, due) and favors_second(b, due))
    or (favors_second(a, due) and favors_first(b, due))
}

pub proof fn at_most_two_rivals(rivals: [Settlement], due: Entitlements) {
  require are_rivals(rivals, due)
  claim rivals.size <= 2 and if rivals.size == 2 { are_opposite(rivals[0], rivals[1], due) }

  if rivals.size >= 2 {
    rivals_favor_different_parties(score_of(rivals[0]), score_of(rivals[1]), due)
  }

  if rivals.size >= 3 {
    rivals_favor_different_parties(score_of(rivals[0]), score_of(rivals[2]), due)
    rivals_favor_different_parties(score_of(rivals[1]), score_of(rivals[2]), due)
  }
}

pub proof fn rivals_are_the_fairest(rivals: [Settlement], items: [Item], due: Entitlements) {
  require are_rivals(rivals, due), misses_nothing(rivals, items, due), is_one_or_a_toss(rivals, due)
  require every rival in rivals {
    is_workable(rival, items) and keeps_floor(score_of(rival), due)
  }

  claim are_the_fairest(rivals, items, due)

  prove every at, rival in rivals { is_fairest(rival, items, due) } by {
    rival_is_fairest(rivals, at, items, due)
  }
}

// A settlement that's reached is efficient, and whoever is behind in it has all of their points.
// It gives each party its share, which is more than the floor.
pub proof fn reached_is_the_fairest(resolution: Resolution, items: [Item], due: Entitlements) {
  require adds_up(items), resolves(resolution, items, due), resolution is not :indivisible(_)
  claim are_the_fairest([ideal_of(resolution)], items, due)

  reached = ideal_of(resolution)
  best = score_of(reached)
  prove every other: Division {
    if other.spares(items) { has_as_fair([reached], score_from(items, other), due) }
  } by {
    prove not improves(score_from(items, other), best)
    nobody_gets_over_a_hundred(items, other)
    no_gain_is_free(best, score_from(items, other), due)
  }

  resolution_is_fair(resolution, items, due)
  rivals_are_the_fairest([reached], items, due)
}

proof fn winners_miss_nothing(
  winners: [Settlement],
  candidates: [Settlement],
  items: [Item],
  due: Entitlements,
) {
  require misses_nothing(candidates, items, due)
  require every candidate in candidates { has_as_fair(winners, score_of(candidate), due) }
  claim misses_nothing(winners, items, due)

  prove every other: Division {
    if other.spares(items) and keeps_floor(score_from(items, other), due) {
      has_as_fair(winners, score_from(items, other), due)
    }
  } by {
    score = score_from(items, other)
    if candidates.first_where(candidate => is_no_less_fair(score_of(candidate), score, due))
        is some(candidate) {
      if winners.first_where(winner => is_no_less_fair(score_of(winner), score_of(candidate), due))
          is some(winner) {
        fairness_is_transitive(score_of(winner), score_of(candidate), score, due)
      }
    }
  }
}

pub proof fn same_scores_are_the_fairest(
  settlements: [Settlement],
  rivals: [Settlement],
  candidates: [Settlement],
  items: [Item],
  due: Entitlements,
) {
  require misses_nothing(candidates, items, due),
    are_rivals(rivals, due),
    is_one_or_a_toss(rivals, due)
  require every candidate in candidates { has_as_fair(rivals, score_of(candidate), due) }
  require every rival in rivals { keeps_floor(score_of(rival), due) }
  require settlements.size == rivals.size
  require every at, settlement in settlements {
    is_workable(settlement, items) and score_of(settlement) == score_of(rivals[at])
  }

  claim are_the_fairest(settlements, items, due)

  prove every at, rival in rivals { score_of(settlements[at]) == score_of(rival) }

  winners_miss_nothing(settlements, candidates, items, due)
  rivals_are_the_fairest(settlements, items, due)
}

spec fn are_alike(a: Settlement, b: Settlement, due: Entitlements) -> Bool {
  a.first_points == b.first_points
    and a.second_points == b.second_points
    and favors_first(a, due) == favors_first(b, due)
    and favors_second(a, due) == favors_second(b, due)
}

proof fn equally_fair_is_equal(a: Score, b: Score, due: Entitlements) {
  require a.unit > 0,
    b.unit > 0,
    keeps_floor(b, due),
    is_no_less_fair(b, a, due),
    not beats(b, a, due)
  claim a.first * b.unit == b.first * a.unit and a.second * b.unit == b.second * a.unit
  claim (lead_of(a, due) > 0) == (lead_of(b, due) > 0)
    and (lead_of(a, due) < 0) == (lead_of(b, due) < 0)

  prove lead_of(a, due) * b.unit == lead_of(b, due) * a.unit
}

// Each is a workable division of the other's list, so one of the others is as fair, and no fairer.
proof fn fairest_has_a_twin(
  own: Settlement,
  items: [Item],
  others: [Settlement],
  relisted: [Item],
  due: Entitlements,
) {
  require is_workable(own, items), keeps_floor(score_of(own), due), is_fairest(own, items, due)
  require are_the_fairest(others, relisted, due), is_permutation(relisted, items)
  claim any other in others { are_alike(own, other, due) }

  a = score_of(own)
  prove score_from(relisted, division_of(own, relisted)) == a
    and division_of(own, relisted).spares(relisted)
  if others.first_where(other => is_no_less_fair(score_of(other), a, due)) is some(twin) {
    b = score_of(twin)
    prove score_from(items, division_of(twin, items)) == b
      and division_of(twin, items).spares(items)
    equally_fair_is_equal(a, b, due)
    same_value_is_equal(own.first_points, a.first, a.unit, twin.first_points, b.first, b.unit)
    same_value_is_equal(own.second_points, a.second, a.unit, twin.second_points, b.second, b.unit)
    prove are_alike(own, twin, due)
  }
}

pub proof fn the_fairest_are_unique(
  a: [Settlement],
  items: [Item],
  b: [Settlement],
  relisted: [Item],
  due: Entitlements,
) {
  require are_the_fairest(a, items, due),
    are_the_fairest(b, relisted, due),
    is_permutation(relisted, items)
  claim show_same_points(a, b)

  fairest_has_a_twin(a[0], items, b, relisted, due)
  fairest_has_a_twin(a[a.size - 1], items, b, relisted, due)
  fairest_has_a_twin(b[0], relisted, a, items, due)
  fairest_has_a_twin(b[b.size - 1], relisted, a, items, due)
}
