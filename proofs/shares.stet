// Why the adjusted winner settlement gives each party at least its share.
import ../balance { Resolution }
import ../dispute { Entitlements, Item }
import ../rules {
  Division, Score, adds_up, gives_fair_shares, ideal_of, improves, is_efficient, matches, resolves,
  score_of,
}
import ../settlement { Settlement }
import ./divisions { repeated, sharing_everything }

pub proof fn resolution_is_fair(resolution: Resolution, items: [Item], due: Entitlements) {
  require adds_up(items), resolves(resolution, items, due)
  claim gives_fair_shares(ideal_of(resolution), due)

  if resolution is not :unmatched(_) { efficient_match_is_fair(ideal_of(resolution), items, due) }
}

// If either party had less than its share then both would, and sharing every item would beat that.
proof fn efficient_match_is_fair(settlement: Settlement, items: [Item], due: Entitlements) {
  require adds_up(items), matches(settlement, due), is_efficient(items, score_of(settlement))
  claim gives_fair_shares(settlement, due)

  sharing_is_no_better(items, score_of(settlement), due.first, due.first + due.second)
}

proof fn sharing_is_no_better(items: [Item], score: Score, share: Int, parts: Int) {
  require adds_up(items), is_efficient(items, score), 0 < share < parts
  claim not improves(
    Score { first: 100 * share, second: 100 * (parts - share), unit: parts },
    score,
  )

  sharing = Division { shares: repeated(share, items.size), parts }
  sharing_everything(items, sharing, share)
}
