// Compares the package with the procedure as SPEC.md words it, which knows nothing of the curve.
import settling { Fraction, Item, settle }
import ./disputes { Drafts, dispute_of }

// Each party's points, in units of 1 / parts.
data Score { first: i128, second: i128, parts: i128 = 1 }

fn by_the_book(items: [Item]) -> Score {
  // Each item goes to whoever values it more.
  var held = items.filter(item => item.first >= item.second)
  var first = held.sum(item => item.first)
  var second = items.filter(item => item.first < item.second).sum(item => item.second)
  if first < second {
    mirror = by_the_book(items.map(item => Item { ..item, first: item.second, second: item.first }))
    return Score { ..mirror, first: mirror.second, second: mirror.first }
  }

  // Items move across in order of how closely the valuations agree.
  held.retain(item => item.second > 0)
  for item in held.sorted_by(item => F64(item.first) / F64(item.second)) {
    (gap, swing) = (first - second, item.first + item.second)
    if gap < swing {
      return Score {
        first: first * swing - item.first * gap,
        second: second * swing + item.second * gap,
        parts: swing,
      }
    }

    first -= item.first
    second += item.second
  }

  Score { first, second }
}

fn equals(points: Fraction, numerator: i128, denominator: i128) -> Bool {
  points.numerator * denominator == numerator * points.denominator
}

test "the parties get the points that the procedure gives them" (drafts: Drafts) {
  items = dispute_of(drafts)
  (settlement, score) = (settle(items).settlement, by_the_book(items))
  expect equals(settlement.first_points, score.first, score.parts)
  expect equals(settlement.second_points, score.second, score.parts)
  expect settlement.first_points == settlement.second_points
  expect settlement.first_points.to_float() >= 50.0
}
