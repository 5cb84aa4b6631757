// What the two parties bring to the table.
import ./rules { adds_up, explains }

// What each party has to spread over the items.
pub const total_points = 100

pub type Points = Int where 0 <= it <= total_points
pub type Party = first | second

// `first` and `second` are the points that each party put on the item.
pub data Item { name: Text, first: Points, second: Points, is_divisible: Bool = true }

pub type Entitlement = Int where it > 0

// Only the ratio matters, so these can be percentages, shares or cents invested.
pub data Entitlements { first: Entitlement, second: Entitlement }

// A party's points add up to `total`, which isn't a hundred.
pub data WrongTotal { party: Party, total: Int }

WrongTotal is Shown {
  fn text(self) -> Text {
    "the {@party.name} party's points add up to {@total}, and must add up to {total_points}"
  }
}

// Points aren't rescaled, since a wrong total usually means a forgotten item or a typing mistake.
pub fn check_totals(items: [Item]) fails WrongTotal {
  claim succeeds == adds_up(items)
  claim if fails WrongTotal(refusal) { explains(refusal, items) }

  first = items.sum(item => item.first)
  second = items.sum(item => item.second)
  if first != total_points { fail WrongTotal { party: :first, total: first } }
  if second != total_points { fail WrongTotal { party: :second, total: second } }
}
