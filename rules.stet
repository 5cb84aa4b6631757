// The package's promises, as its claims state them. Nothing here is compiled, and none of it calls
// the code that it judges.
import ./curve { Corner, Curve }
import ./dispute { Item }

pub spec fn first_total(items: [Item]) -> Int { items.sum(item => item.first) }
pub spec fn second_total(items: [Item]) -> Int { items.sum(item => item.second) }

pub spec fn adds_up(items: [Item]) -> Bool {
  first_total(items) == 100 and second_total(items) == 100
}

// The curve has the same items, and goes one item at a time from where the second party has all of
// its points to where the first has.
pub spec fn spans(curve: Curve, items: [Item]) -> Bool {
  corners = curve.corners
  is_permutation(curve.ranking, items)
    and corners.size > 0
    and corners[0].second_points == 100
    and corners[corners.size - 1].first_points == 100
    and (every corner in corners { has_right_points(corner, curve.ranking) })
    and every at in 1..corners.size { is_trade(corners[at - 1], corners[at]) }
}

pub spec fn has_right_points(corner: Corner, ranking: [Item]) -> Bool {
  corner.cut <= ranking.size
    and corner.first_points == first_total(ranking[..corner.cut])
    and corner.second_points == second_total(ranking[corner.cut..])
}

pub spec fn is_trade(from: Corner, to: Corner) -> Bool {
  to.cut == from.cut + 1
    and to.first_points > from.first_points
    and to.second_points < from.second_points
}
