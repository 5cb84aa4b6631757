// The curve of efficient trade-offs.
import ./dispute { Item, Points, WrongTotal, check_totals, total_points }
import ./ranking { rank }

// A whole-item division, in which the first party has `ranking[..cut]` and the second has the rest.
pub data Corner { cut: Size, first_points: Points, second_points: Points }

// The corners run from the best for the second party to the best for the first. Each moves one more
// item to the first party, and splitting that item gives the straight line between two corners.
pub data Curve { ranking: List<Item>, corners: List<Corner> }

pub fn curve_of(items: [Item]) -> Curve fails WrongTotal {
  check_totals(items)
  ranking = rank(items)

  // Items that only one party wants are at the ends of the ranking, and are never traded.
  first_cut = ranking.partition_point(item => item.second == 0)
  last_cut = ranking.partition_point(item => item.second == 0 or item.first > 0)
  var corners = List<Corner>()
  for cut in first_cut..=last_cut { corners.push(corner_at(ranking, cut)) }
  Curve { ranking, corners }
}

fn corner_at(ranking: [Item], cut: Size) -> Corner {
  Corner {
    cut,
    first_points: ranking[..cut].sum(item => item.first),
    second_points: ranking[cut..].sum(item => item.second),
  }
}
