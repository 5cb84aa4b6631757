// Why the adjusted winner settlement gives each party at least its share, and equals the same.
import ../balance { Resolution }
import ../dispute { Entitlements, Item }
import ../rules {
  Division, Score, adds_up, first_receives, gives_fair_shares, ideal_of, improves, is_efficient,
  is_even, matches, reports_its_points, resolves, score_of, shows_equal_points, unit_of,
}
import ../settlement { Settlement }
import ./bounds { nobody_gets_more_than_everything }
import ./divisions { repeated, sharing_everything }
import ./values { same_value_is_equal }

pub proof fn resolution_is_fair(resolution: Resolution, items: [Item], due: Entitlements) {
  require adds_up(items), resolves(resolution, items, due)
  claim gives_fair_shares(ideal_of(resolution), due)

  if resolution is not :unmatched(_) { efficient_match_is_fair(ideal_of(resolution), items, due) }
}

// If either party had less than its share then both would, and sharing every item would beat that.
proof fn efficient_match_is_fair(settlement: Settlement, items: [Item], due: Entitlements) {
  require adds_up(items), matches(settlement, due), is_efficient(items, score_of(settlement))
  claim gives_fair_shares(settlement, due)

  sharing_is_no_better(items, score_of(settlement), due.first, due.first + due.second)
}

proof fn sharing_is_no_better(items: [Item], score: Score, share: Int, parts: Int) {
  require adds_up(items), is_efficient(items, score), 0 < share < parts
  claim not improves(
    Score { first: 100 * share, second: 100 * (parts - share), unit: parts },
    score,
  )

  sharing = Division { shares: repeated(share, items.size), parts }
  sharing_everything(items, sharing, share)
}

pub proof fn resolution_is_even(resolution: Resolution, items: [Item], due: Entitlements) {
  require adds_up(items), resolves(resolution, items, due), due.first == due.second
  claim resolution is not :unmatched(_) and is_even(ideal_of(resolution))

  settlement = ideal_of(resolution)
  resolution_is_fair(resolution, items, due)
  scaling_keeps_order(first_receives(settlement), 50 * unit_of(settlement), due.first)
  if settlement.split is none {
    nobody_gets_more_than_everything(settlement.first, settlement.second, items)
  }
}

pub proof fn even_points_are_equal(settlement: Settlement) {
  require reports_its_points(settlement), is_even(settlement)
  claim shows_equal_points(settlement)

  (points, unit) = (first_receives(settlement), unit_of(settlement))
  same_value_is_equal(settlement.first_points, points, unit, settlement.second_points, points, unit)
}
