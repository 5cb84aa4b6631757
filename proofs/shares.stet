// Why the adjusted winner settlement gives each party at least its share.
import ../balance { Resolution }
import ../dispute { Entitlements, Item }
import ../rules {
  Division, adds_up, first_receives, gives_fair_shares, ideal_of, is_efficient, is_improvement,
  matches, resolves, second_receives, unit_of,
}
import ../settlement { Settlement }
import ./divisions { repeated, sharing_everything }

pub proof fn resolution_is_fair(resolution: Resolution, items: [Item], due: Entitlements) {
  require adds_up(items), resolves(resolution, items, due)
  claim gives_fair_shares(ideal_of(resolution), due)

  if resolution is not :unmatched(_) { efficient_match_is_fair(ideal_of(resolution), items, due) }
}

// If either party had less than its share then both would, and sharing every item would beat that.
proof fn efficient_match_is_fair(settlement: Settlement, items: [Item], due: Entitlements) {
  require adds_up(items), matches(settlement, due)
  require is_efficient(
    items,
    first_receives(settlement),
    second_receives(settlement),
    unit_of(settlement),
  )
  claim gives_fair_shares(settlement, due)

  (first, second) = (first_receives(settlement), second_receives(settlement))
  unit = unit_of(settlement)
  sharing_is_no_better(items, first, second, unit, due.first, due.first + due.second)
}

proof fn sharing_is_no_better(
  items: [Item],
  first: Int,
  second: Int,
  unit: Int,
  share: Int,
  parts: Int,
) {
  require adds_up(items), is_efficient(items, first, second, unit), 0 < share < parts
  claim not is_improvement(
    100 * share * unit - first * parts,
    100 * (parts - share) * unit - second * parts,
  )

  sharing = Division { shares: repeated(share, items.size), parts }
  sharing_everything(items, sharing, share)
}
