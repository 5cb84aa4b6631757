// Disputes for the other tests to use.
import settling { Item }

pub fn item(name: Str, first: Int, second: Int) -> Item { Item { name, first, second } }

pub fn indivisible(name: Str, first: Int, second: Int) -> Item {
  Item { name, first, second, is_divisible: false }
}

// A divorce in which both parties want all five items.
pub fn divorce() -> List<Item> {
  [
    item("pension", 50, 40),
    item("house", 20, 30),
    item("cottage", 15, 10),
    item("portfolio", 10, 10),
    item("other", 5, 10),
  ]
}

// A wind-up in which an equal match would split the van, which can't be divided.
pub fn pottery() -> List<Item> {
  [item("sign", 30, 10), indivisible("van", 50, 40), item("kiln", 20, 50)]
}

// Small weights make ties and unwanted items common.
pub type Weight = Int where 0 <= it <= 12
pub data Draft { first: Weight, second: Weight, is_divisible: Bool }

// Few enough that a test can try every way to hand them out.
pub type Drafts = List<Draft> where 1 <= it.size <= 8

// Scales each party's weights to a hundred points.
pub fn dispute_of(drafts: [Draft]) -> List<Item> {
  firsts = spread(drafts.map(draft => draft.first))
  seconds = spread(drafts.map(draft => draft.second))
  List.filled_by(drafts.size, at => Item {
    name: "item {at}",
    first: firsts[at],
    second: seconds[at],
    is_divisible: drafts[at].is_divisible,
  })
}

fn spread(weights: [Int]) -> List<Int> {
  var points = weights.map(weight => weight * 100 / max(weights.sum(), 1))
  points[0] += 100 - points.sum()
  points
}

// The points that each party gets from every division that splits nothing.
pub fn whole_divisions(items: [Item]) -> List<(Int, Int)> {
  var found: List<(Int, Int)> = [(0, 0)]
  for next in items {
    found = found.flat_map(((first, second)) => {
      [(first + next.first, second), (first, second + next.second)]
    })
  }

  found
}
