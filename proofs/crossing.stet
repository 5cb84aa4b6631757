// Why the point between two corners is efficient, and matches the entitlements.
import ../curve { Corner, moves_one_item }
import ../dispute { Entitlements, Item }
import ../fraction { Fraction }
import ../ranking { is_ranked }
import ../rules { has_right_points, has_value, is_efficient, is_trade }
import ./efficiency { cut_is_highest, highest, highest_is_efficient }

// The points at `portion` of the way between two corners, in units of 1 / portion.denominator.
spec fn first_between(from: Corner, to: Corner, portion: Fraction) -> Int {
  from.first_points * portion.denominator
    + (to.first_points - from.first_points) * portion.numerator
}

spec fn second_between(from: Corner, to: Corner, portion: Fraction) -> Int {
  from.second_points * portion.denominator
    - (from.second_points - to.second_points) * portion.numerator
}

pub proof fn split_is_efficient(
  items: [Item],
  ranking: [Item],
  from: Corner,
  to: Corner,
  portion: Fraction,
) {
  require is_permutation(ranking, items), is_ranked(ranking)
  require has_right_points(from, ranking), has_right_points(to, ranking), is_trade(from, to)
  claim is_efficient(
    items,
    first_between(from, to, portion),
    second_between(from, to, portion),
    portion.denominator,
  )

  (p, q) = (from.second_points - to.second_points, to.first_points - from.first_points)
  cut_is_highest(items, ranking, from.cut, p, q)
  (first, second) = (first_between(from, to, portion), second_between(from, to, portion))
  highest_is_efficient(items, first, second, portion.denominator, p, q)
}

pub proof fn split_matches(from: Corner, to: Corner, due: Entitlements, portion: Fraction) {
  require has_value(
    portion,
    from.second_points * due.first - from.first_points * due.second,
    (to.first_points - from.first_points) * due.second
      + (from.second_points - to.second_points) * due.first,
  )
  claim first_between(from, to, portion) * due.second
    == second_between(from, to, portion) * due.first
}
