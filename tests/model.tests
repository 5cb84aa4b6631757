// Compares the package with the procedure as SPEC.md words it, which knows nothing of the curve.
import settling { Entitlements, Item, Settlement, settle }
import ./answers { equals }
import ./disputes { Drafts, dispute_of }

// Each party's points, in units of 1 / parts.
data Score { first: i128, second: i128, parts: i128 = 1, is_matched: Bool = true }

// Ties go to the first party, unless `is_mirrored` says that the parties have been swapped.
fn by_the_book(
  items: [Item],
  due_first: i128,
  due_second: i128,
  is_mirrored: Bool = false,
) -> Score {
  // Each item goes to whoever values it more.
  var held = List<Item>(), first: i128 = 0, second: i128 = 0
  for item in items {
    if item.first > item.second or (item.first == item.second and not is_mirrored) {
      held.push(item)
      first += item.first
    } else {
      second += item.second
    }
  }

  if first * due_second < second * due_first {
    swapped = items.map(item => Item { ..item, first: item.second, second: item.first })
    mirror = by_the_book(swapped, due_second, due_first, true)
    return Score { ..mirror, first: mirror.second, second: mirror.first }
  }

  // Items move across in order of how closely the valuations agree.
  held.retain(item => item.second > 0)
  for item in held.sorted_by(item => F64(item.first) / F64(item.second)) {
    gap = first * due_second - second * due_first
    swing = item.first * due_second + item.second * due_first
    if gap < swing {
      return Score {
        first: first * swing - item.first * gap,
        second: second * swing + item.second * gap,
        parts: swing,
      }
    }

    first -= item.first
    second += item.second
  }

  Score { first, second, is_matched: first * due_second == second * due_first }
}

fn agrees(settlement: Settlement, score: Score) -> Bool {
  equals(settlement.first_points, score.first, score.parts)
    and equals(settlement.second_points, score.second, score.parts)
}

test "equals get the points that the procedure gives them" (drafts: Drafts) {
  items = dispute_of(drafts).map(item => Item { ..item, is_divisible: true })
  :matched(settlement) = settle(items).resolution else panic("not matched")
  expect agrees(settlement, by_the_book(items, 1, 1))
  expect settlement.first_points == settlement.second_points
  expect settlement.first_points.to_float() >= 50.0
}

// The model's own arithmetic would overflow on larger entitlements, which settle.tests covers.
test "so do parties with any entitlements" (drafts: Drafts, first: u32, second: u32) {
  items = dispute_of(drafts)
  entitlements = Entitlements { first: Int(first) + 1, second: Int(second) + 1 }
  score = by_the_book(items, entitlements.first, entitlements.second)
  match settle(items, entitlements).resolution {
    :matched(settlement) => expect score.is_matched and agrees(settlement, score)
    :unmatched(settlement) => expect not score.is_matched and agrees(settlement, score)
    :indivisible(choice) => expect score.is_matched and agrees(choice.ideal, score)
  }
}
