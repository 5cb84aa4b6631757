// The curve of efficient trade-offs.
import ./dispute { Item, Points, WrongTotal, check_totals }
import ./ranking { is_ranked, rank }
import ./rules {
  adds_up, explains, first_total, has_right_points, is_trade, keeps_listed_order, spans,
}

// A whole-item division, in which the first party has `ranking[..cut]` and the second has the rest.
pub data Corner { cut: Size, first_points: Points, second_points: Points }

// The corners run from the best for the second party to the best for the first. Each moves one more
// item to the first party, and splitting that item gives the straight line between two corners.
pub data Curve { ranking: List<Item>, corners: List<Corner> }

pub fn curve_of(items: [Item]) -> Curve fails WrongTotal {
  claim succeeds == adds_up(items)
  claim if fails WrongTotal(refusal) { explains(refusal, items) }
  claim if succeeds { spans(result, items) and is_ranked(result.ranking) }
  claim if succeeds { keeps_listed_order(result.ranking, items) }
  claim if succeeds {
    every item in result.ranking[result.corners[0].cut..] { item.second > 0 }
  }

  check_totals(items)
  ranking = rank(items)

  // Items that only one party wants are at the ends of the ranking, and are never traded.
  first_cut = ranking.partition_point(item => item.second == 0)
  last_cut = ranking.partition_point(item => item.second == 0 or item.first > 0)
  prove first_cut <= last_cut
  prove every at in first_cut..last_cut { ranking[at].first > 0 and ranking[at].second > 0 }
  prove first_total(ranking[..last_cut]) == 100

  var corners = List<Corner>()
  for cut in first_cut..last_cut + 1 {
    invariant corners.size == cut - first_cut
    invariant every at, corner in corners {
      corner.cut == first_cut + at and has_right_points(corner, ranking)
    }

    corners.push(corner_at(ranking, cut))
  }

  prove every at in 1..corners.size { is_trade(corners[at - 1], corners[at]) } by {
    moves_one_item(ranking, corners[at - 1], corners[at])
  }

  Curve { ranking, corners }
}

pub fn corner_at(ranking: [Item], cut: Size) -> Corner {
  proved require cut <= ranking.size, adds_up(ranking)
  claim result.cut == cut and has_right_points(result, ranking)

  Corner {
    cut,
    first_points: ranking[..cut].sum(item => item.first),
    second_points: ranking[cut..].sum(item => item.second),
  }
}

pub proof fn moves_one_item(ranking: [Item], from: Corner, to: Corner) {
  require has_right_points(from, ranking), has_right_points(to, ranking), to.cut == from.cut + 1
  claim to.first_points == from.first_points + ranking[from.cut].first
  claim to.second_points == from.second_points - ranking[from.cut].second
}
