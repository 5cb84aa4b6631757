import settling { Item, WrongTotal, trade_offs }
import ./answers { names }
import ./disputes { Drafts, dispute_of, divorce, item, whole_divisions }

fn corner_points(items: [Item]) -> List<(Int, Int)> {
  trade_offs(items).corners.map(corner => (Int(corner.first_points), Int(corner.second_points)))
}

test "the curve moves items across in order of their ratios" {
  expect names(trade_offs(divorce()).ranking)
    == ["cottage", "pension", "portfolio", "house", "other"]
  expect corner_points(divorce()) == [(0, 100), (15, 90), (65, 50), (75, 40), (95, 10), (100, 0)]
}

test "an item that only one party wants, or neither, is never traded" {
  items = [item("kiln", 0, 30), item("van", 80, 70), item("junk", 0, 0), item("sign", 20, 0)]
  expect names(trade_offs(items).ranking) == ["junk", "sign", "van", "kiln"]
  expect corner_points(items) == [(20, 100), (100, 30)]
}

test "with nothing contested, the curve is one point" {
  expect corner_points([item("kiln", 0, 100), item("sign", 100, 0)]) == [(100, 100)]
}

test "points that don't add up to a hundred are refused" {
  expect trade_offs([]) fails WrongTotal { party: :first, total: 0 }
  expect trade_offs([item("van", 99, 100)]) fails WrongTotal { party: :first, total: 99 }
  too_many = [item("van", 50, 100), item("kiln", 50, 1)]
  expect trade_offs(too_many) fails WrongTotal { party: :second, total: 101 }
  expect "{WrongTotal { party: :first, total: 99 }}"
    == "the first party's points add up to 99, and must add up to 100"
  expect "{WrongTotal { party: :second, total: 101 }}"
    == "the second party's points add up to 101, and must add up to 100"
}

test "the curve runs from end to end, and no division is beyond it" (drafts: Drafts) {
  items = dispute_of(drafts)
  divisions = whole_divisions(items)
  corners = corner_points(items)
  expect corners[0].1 == 100 and corners[corners.size - 1].0 == 100
  for corner in corners {
    expect divisions.has(corner)
    expect divisions.all(other => other == corner or other.0 < corner.0 or other.1 < corner.1)
  }

  for at in 1..corners.size {
    (from, to) = (corners[at - 1], corners[at])
    (gain, loss) = (to.0 - from.0, from.1 - to.1)
    expect gain > 0 and loss > 0
    expect divisions.all(other => (other.0 - from.0) * loss <= (from.1 - other.1) * gain)
  }
}
