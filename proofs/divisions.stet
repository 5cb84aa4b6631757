// Why a settlement is one of the divisions that the rules compare settlements with.
import ../dispute { Item }
import ../rules {
  Division, first_gets, first_receives, first_total, hands_out, second_gets, second_receives,
  second_total, unit_of,
}
import ../settlement { Settlement }

pub spec fn division_of(settlement: Settlement, items: [Item]) -> Division {
  opaque

  require hands_out(settlement, items)
  claim result.divides(items) and result.parts == unit_of(settlement)
  claim first_gets(items, result) == first_receives(settlement)
  claim second_gets(items, result) == second_receives(settlement)
  claim result.spares(items) or (settlement.split is some(split) and not split.item.is_divisible)

  order = handed_out(settlement)
  (cut, parts) = (settlement.first.size, unit_of(settlement))
  portion: Int = if settlement.split is some(split) { split.first.numerator } else { 0 }
  shares = range_list(0, order.size).map(at => share_at(at, cut, portion, parts))
  division = Division { shares, parts }
  cutting_gives(order, division, cut, portion)
  prove order[..cut] == settlement.first
  if settlement.split is some(split) {
    prove order[cut] == split.item and order[cut..] == [split.item] + settlement.second
    prove second_total(order[cut..]) == split.item.second + second_total(settlement.second)
    prove second_gets(order, division) == second_receives(settlement)
  }

  relisted(division, order, items)
}

spec fn handed_out(settlement: Settlement) -> [Item] {
  split = settlement.split else return settlement.first + settlement.second
  settlement.first + [split.item] + settlement.second
}

spec fn share_at(at: Int, cut: Int, portion: Int, parts: Int) -> Int {
  if at < cut { parts } else if at == cut { portion } else { 0 }
}

proof fn cutting_gives(order: [Item], division: Division, cut: Int, portion: Int) {
  require division.shares.size == order.size, 0 <= cut <= order.size
  require every at, share in division.shares { share == share_at(at, cut, portion, division.parts) }
  decreases order.size
  claim first_gets(order, division)
    == first_total(order[..cut]) * division.parts
      + if cut < order.size { order[cut].first * portion } else { 0 }
  claim second_gets(order, division)
    == second_total(order[cut..]) * division.parts
      - if cut < order.size { order[cut].second * portion } else { 0 }

  if cut > 0 {
    cutting_gives(order[1..], division.rest(), cut - 1, portion)
    prove first_total(order[..cut]) == order[0].first + first_total(order[1..][..cut - 1])
    prove order[1..][cut - 1..] == order[cut..]
  } else if order.size > 0 {
    sharing_everything(order[1..], division.rest(), 0)
  }
}

pub proof fn sharing_everything(items: [Item], sharing: Division, share: Int) {
  require sharing.shares.size == items.size, every other in sharing.shares { other == share }
  decreases items.size
  claim first_gets(items, sharing) == first_total(items) * share
  claim second_gets(items, sharing) == second_total(items) * (sharing.parts - share)

  if items.size > 0 { sharing_everything(items[1..], sharing.rest(), share) }
}

// The same division, of the same items in another order.
pub spec fn relisted(division: Division, from: [Item], to: [Item]) -> Division {
  opaque

  require division.divides(from), is_permutation(from, to)
  decreases to.size
  claim result.divides(to) and result.parts == division.parts
  claim first_gets(to, result) == first_gets(from, division)
  claim second_gets(to, result) == second_gets(from, division)
  claim if division.spares(from) { result.spares(to) }

  if to.size == 0 { return division }
  prove from.has(to[0])
  at = from.find(to[0]) else return division
  removing_an_item(from, division, at)
  rest = relisted(without(division, at), from.without(at), to[1..])
  whole = Division { shares: [division.shares[at]] + rest.shares, parts: division.parts }
  prove whole.rest() == rest
  whole
}

spec fn without(division: Division, at: Int) -> Division {
  require 0 <= at < division.shares.size

  Division { shares: division.shares.without(at), parts: division.parts }
}

proof fn removing_an_item(items: [Item], division: Division, at: Int) {
  require division.shares.size == items.size, 0 <= at < items.size
  decreases at
  claim first_gets(items, division)
    == first_gets(items.without(at), without(division, at)) + items[at].first * division.shares[at]
  claim second_gets(items, division)
    == second_gets(items.without(at), without(division, at))
      + items[at].second * (division.parts - division.shares[at])

  if at > 0 {
    removing_an_item(items[1..], division.rest(), at - 1)
    prove items.without(at)[1..] == items[1..].without(at - 1)
    prove without(division, at).rest() == without(division.rest(), at - 1)
  }
}

pub spec fn repeated(share: Int, count: Int) -> [Int] {
  claim result.size == max(count, 0) and every other in result { other == share }

  if count <= 0 { [] } else { repeated(share, count - 1) + [share] }
}
