// Compares `fairest` with a search of every division, which knows nothing of rankings or curves.
import random
import settling { Entitlements, Item, Offer, Party, fairest, settle, trade_offs }
import ./answers { equals, names }
import ./disputes { Draft, Drafts, dispute_of }

// Each party's points are in units of 1 / parts. `taken` has the indivisible items that go to the
// first party.
data Trial { first: i128, second: i128, parts: i128 = 1, taken: List<Item> }

// Every whole-item division, and every split of one divisible item that makes the standings level
// or gives the larger entitlement exactly the floor. Going down the list, those that give an
// indivisible item to the first party come earlier.
fn trials(items: [Item], due: Entitlements) -> List<Trial> {
  listed = items.filter(item => not item.is_divisible) + items.filter(item => item.is_divisible)
  var found = List<Trial>()
  for owners in 0..1 << listed.size {
    var held = List<Item>(), others = List<Item>()
    for at, item in listed {
      if (owners >> (listed.size - 1 - at)) & 1 == 0 { held.push(item) } else { others.push(item) }
    }

    (first, second) = (i128(held.sum(item => item.first)), i128(others.sum(item => item.second)))
    taken = held.filter(item => not item.is_divisible)
    found.push(Trial { first, second, taken })
    for item in held.filter(item => item.is_divisible) {
      for (moved, parts) in portions_to_try(item, first, second, due) {
        if 0 < moved < parts {
          found.push(Trial {
            first: first * parts - item.first * moved,
            second: second * parts + item.second * moved,
            parts,
            taken,
          })
        }
      }
    }
  }

  found
}

// How much of its item the first party would give up to make the standings level, and to leave the
// larger entitlement on the floor.
fn portions_to_try(item: Item, first: i128, second: i128, due: Entitlements) -> List<(i128, i128)> {
  total = i128(due.first + due.second)
  level = (
    first * due.second - second * due.first,
    i128(item.first * due.second + item.second * due.first),
  )

  on_floor = if due.first > due.second {
    (first * total - floor_of(due), item.first * total)
  } else {
    (floor_of(due) - second * total, item.second * total)
  }

  [level, on_floor]
}

// The larger share minus the smaller, times the sum of the entitlements.
fn floor_of(due: Entitlements) -> Int {
  100 * max(due.first, due.second) - 100 * min(due.first, due.second)
}

fn keeps_floor(trial: Trial, due: Entitlements) -> Bool {
  points = if due.first > due.second { trial.first } else { trial.second }
  points * (due.first + due.second) >= floor_of(due) * trial.parts
}

fn has_higher_low(a: Trial, b: Trial, due: Entitlements) -> Bool {
  min(a.first * due.second, a.second * due.first) * b.parts
    > min(b.first * due.second, b.second * due.first) * a.parts
}

fn gives_as_much(a: Trial, b: Trial) -> Bool {
  a.first * b.parts >= b.first * a.parts and a.second * b.parts >= b.second * a.parts
}

fn behind_in(trial: Trial, due: Entitlements) -> Party? {
  lead = trial.first * due.second - trial.second * due.first
  if lead < 0 { :first } else if lead > 0 { :second } else { none }
}

fn by_search(items: [Item], due: Entitlements) -> List<Trial> {
  tried = trials(items, due).filter(trial => keeps_floor(trial, due))
  var top = tried[0]
  for trial in tried {
    if has_higher_low(trial, top, due) { top = trial }
  }

  highest = tried.filter(trial => not has_higher_low(top, trial, due))
  var found = List<Trial>()
  for trial in highest {
    is_improved =
      highest.any(other => gives_as_much(other, trial) and not gives_as_much(trial, other))
    if not is_improved and not found.any(other => gives_as_much(other, trial)) { found.push(trial) }
  }

  smaller: Party = if due.first < due.second { :first } else { :second }
  found.sorted_by(trial => behind_in(trial, due) != smaller)
}

fn gap_text(points: i128, parts: i128, ideal: i128, ideal_parts: i128) -> Text {
  (top, bottom) = (Int(max(ideal * parts - points * ideal_parts, 0)), Int(parts * ideal_parts))
  divisor = top.gcd(bottom)
  if bottom == divisor { "{top / divisor}" } else { "{top / divisor}/{bottom / divisor}" }
}

fn check_report(offer: Offer, trial: Trial, ideal: Trial, due: Entitlements) {
  Trial { first, second, parts, .. } = trial
  expect equals(offer.settlement.first_points, first, parts)
  expect equals(offer.settlement.second_points, second, parts)
  expect offer.behind == behind_in(trial, due)
  expect "{offer.first_below_ideal}" == gap_text(first, parts, ideal.first, ideal.parts)
  expect "{offer.second_below_ideal}" == gap_text(second, parts, ideal.second, ideal.parts)
  expect offer.first_gets_share == (first * (due.first + due.second) >= 100 * parts * due.first)
  expect offer.second_gets_share == (second * (due.first + due.second) >= 100 * parts * due.second)
}

fn check_owners(offer: Offer, trial: Trial, items: [Item]) {
  settlement = offer.settlement
  expect names(settlement.first.filter(item => not item.is_divisible)).sorted()
    == names(trial.taken)
  expect settlement.second.all(item => item.second > 0)

  // Along the ranking come the first party's divisible items, the split one and the second's.
  divisible = trade_offs(items).ranking.filter(item => item.is_divisible)
  expect divisible
    .map(item => {
      if settlement.first.has(item) { 0 } else if settlement.second.has(item) { 2 } else { 1 }
    })
    .is_sorted()
}

fn check(items: [Item], due: Entitlements) {
  offers = fairest(items, due)
  expected = by_search(items, due)
  [ideal] = by_search(items.map(item => Item { ..item, is_divisible: true }), due)
    else panic("there are two ideals")

  expect offers.size == expected.size
  for at, offer in offers { check_report(offer, expected[at], ideal, due) }
  match settle(items, due).resolution {
    :matched(settlement) | :unmatched(settlement) => expect offers[0].settlement == settlement
    :indivisible(_) => {
      for at, offer in offers { check_owners(offer, expected[at], items) }
    }
  }
}

// The search's own arithmetic would overflow on the largest entitlements.
type SearchableEntitlement = Int where 1 <= it <= 1000

test "the offers are those that a search finds" (
  drafts: Drafts,
  first: SearchableEntitlement,
  second: SearchableEntitlement,
) {
  check(dispute_of(drafts), Entitlements { first, second })
}

// Gives each item some of a hundred points, in steps of ten.
fn coarse_points(edit rng: random.Rng, count: Size) -> List<Int> {
  var points = List.filled(count, 0)
  for _ in 0..10 { points[rng.below(count)] += 10 }
  points
}

// Generated disputes seldom have several divisions with the same points, and these often do.
test "so are the offers for disputes that are full of ties" {
  // The floor mostly matters where the entitlements are far apart.
  most = each(3, 12)
  var rng = random.new(11)
  for _ in 0..3000 {
    count = 2 + rng.below(5)
    firsts = coarse_points(edit rng, count)
    seconds = if rng.below(4) == 0 { firsts } else { coarse_points(edit rng, count) }
    items = List.filled_by(count, at => Item {
      name: "item {at}",
      first: firsts[at],
      second: seconds[at],
      is_divisible: rng.below(3) == 0,
    })

    check(items, Entitlements { first: 1 + rng.below(most), second: 1 + rng.below(most) })
  }
}

// These often have to split an item to reach the floor, which the others seldom do.
test "so are the offers for a house that outweighs everything else" {
  var rng = random.new(23)
  for _ in 0..1000 {
    var drafts: List<Draft> = [Draft { first: 6 + rng.below(7), second: 12, is_divisible: false }]
    for _ in 0..1 + rng.below(3) {
      drafts.push(Draft {
        first: rng.below(5),
        second: rng.below(3),
        is_divisible: rng.below(4) > 0,
      })
    }

    (larger, smaller) = (4 + rng.below(20), 1 + rng.below(3))
    check(dispute_of(drafts), Entitlements { first: larger, second: smaller })
    mirror = drafts.map(draft => Draft { ..draft, first: draft.second, second: draft.first })
    check(dispute_of(mirror), Entitlements { first: smaller, second: larger })
  }
}
