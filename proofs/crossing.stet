// Why the point between two corners is efficient, and matches the entitlements.
import ../curve { Corner, Curve }
import ../dispute { Entitlements, Item }
import ../fraction { Fraction }
import ../ranking { is_ranked }
import ../rules {
  favors_first, favors_second, hands_out, has_right_points, has_value, is_efficient, is_trade,
  matches, reports_its_points,
}
import ../settlement { Settlement }
import ./efficiency { cut_is_highest, highest_is_efficient }

// The corners go one trade at a time, from anywhere to anywhere.
pub spec fn is_stretch(curve: Curve) -> Bool {
  corners = curve.corners
  corners.size > 0
    and (every corner in corners { has_right_points(corner, curve.ranking) })
    and every at in 1..corners.size { is_trade(corners[at - 1], corners[at]) }
}

// The settlement matches the entitlements, or is at the end that's best for whoever is short.
pub spec fn stops_on(settlement: Settlement, curve: Curve, due: Entitlements) -> Bool {
  if curve.corners.size == 0 { return false }
  (start, end) = (curve.corners[0].cut, curve.corners[curve.corners.size - 1].cut)
  cut = settlement.first.size
  hands_out(settlement, curve.ranking)
    and reports_its_points(settlement)
    and if settlement.split is none {
      start <= cut <= end
        and (cut == end or not favors_second(settlement, due))
        and (cut == start or not favors_first(settlement, due))
    } else {
      start <= cut < end and matches(settlement, due)
    }
}

// The points at `portion` of the way between two corners, in units of 1 / portion.denominator.
spec fn first_between(from: Corner, to: Corner, portion: Fraction) -> Int {
  from.first_points * portion.denominator
    + (to.first_points - from.first_points) * portion.numerator
}

spec fn second_between(from: Corner, to: Corner, portion: Fraction) -> Int {
  from.second_points * portion.denominator
    - (from.second_points - to.second_points) * portion.numerator
}

pub proof fn split_is_efficient(
  items: [Item],
  ranking: [Item],
  from: Corner,
  to: Corner,
  portion: Fraction,
) {
  require is_permutation(ranking, items), is_ranked(ranking)
  require has_right_points(from, ranking), has_right_points(to, ranking), is_trade(from, to)
  claim is_efficient(
    items,
    first_between(from, to, portion),
    second_between(from, to, portion),
    portion.denominator,
  )

  (p, q) = (from.second_points - to.second_points, to.first_points - from.first_points)
  cut_is_highest(items, ranking, from.cut, p, q)
  (first, second) = (first_between(from, to, portion), second_between(from, to, portion))
  highest_is_efficient(items, first, second, portion.denominator, p, q)
}

pub proof fn split_matches(from: Corner, to: Corner, due: Entitlements, portion: Fraction) {
  require has_value(
    portion,
    from.second_points * due.first - from.first_points * due.second,
    (to.first_points - from.first_points) * due.second
      + (from.second_points - to.second_points) * due.first,
  )
  claim first_between(from, to, portion) * due.second
    == second_between(from, to, portion) * due.first
}

pub proof fn cuts_are_consecutive(corners: [Corner], at: Int) {
  require 0 <= at < corners.size,
    every next in 1..corners.size { is_trade(corners[next - 1], corners[next]) }
  decreases at
  claim corners[at].cut == corners[0].cut + at

  if at > 0 { cuts_are_consecutive(corners, at - 1) }
}
