// Who gets what.
import ./curve { Corner }
import ./dispute { Item, total_points }
import ./fraction { Fraction }
import ./rules {
  are_nearest, first_receives, follows, hands_out, hands_out_units, has_right_points,
  reports_its_points, second_receives, unit_of,
}

// `first` and `second` are the items that each party gets whole. Each party's points are by its own
// valuations, and include its portion of the split item.
pub data Settlement {
  first: List<Item>,
  second: List<Item>,
  split: Split?,
  first_points: Fraction,
  second_points: Fraction,
}

// `first` and `second` are each party's portion of the item. Neither is zero, and they add up to
// one.
pub data Split { item: Item, first: Fraction, second: Fraction }
  where first.denominator == second.denominator
    and first.numerator == first.denominator - second.numerator

// How many units an item has, such as pots or cents.
pub type Units = Int where it > 0

// How many of a split item's units each party gets.
pub data Counts { first: Int, second: Int }

// The portions in whole units, for writing up the agreement. A hundred units give percentages. Each
// count is the nearest whole number, which may be zero. If both end in exactly a half, only the
// first party's goes up, since there aren't enough units for both to.
pub fn Split.in_units(self, units: Units = 100) -> Counts {
  claim terminates
  claim hands_out_units(result, units) and are_nearest(result, self, units)

  first = i128(units).mul_div(@first.numerator, @first.denominator, :half_up) else never
  Counts { first: Int(first), second: units - Int(first) }
}

pub fn at_corner(ranking: [Item], corner: Corner) -> Settlement {
  proved require has_right_points(corner, ranking)
  claim hands_out(result, ranking) and reports_its_points(result)
  claim follows(result, ranking) and result.first.size == corner.cut
  claim first_receives(result) == corner.first_points
    and second_receives(result) == corner.second_points

  Settlement {
    first: ranking[..corner.cut],
    second: ranking[corner.cut..],
    split: none,
    first_points: fraction.whole(corner.first_points),
    second_points: fraction.whole(corner.second_points),
  }
}

// A portion's denominator is at most an item's points times the sum of the entitlements.
const max_parts: i128 = 2 * total_points * i128(Int.max_value())

// Starts at a corner, and moves `portion` of the next item to the first party.
pub fn past_corner(ranking: [Item], corner: Corner, portion: Fraction) -> Settlement {
  proved require has_right_points(corner, ranking), corner.cut < ranking.size
  proved require 0 < portion.numerator < portion.denominator <= max_parts
  claim hands_out(result, ranking) and reports_its_points(result)
  claim follows(result, ranking) and result.first.size == corner.cut
  claim unit_of(result) == portion.denominator
  claim first_receives(result)
    == corner.first_points * portion.denominator + ranking[corner.cut].first * portion.numerator
  claim second_receives(result)
    == corner.second_points * portion.denominator - ranking[corner.cut].second * portion.numerator

  item = ranking[corner.cut]
  (moved, parts) = (portion.numerator, portion.denominator)
  prove item.second <= corner.second_points
  proof product_grows(item.second, moved, corner.second_points, parts)
  Settlement {
    first: ranking[..corner.cut],
    second: ranking[corner.cut + 1..],
    split: Split { item, first: portion, second: fraction.complement(portion) },
    first_points: fraction.reduced(corner.first_points * parts + item.first * moved, parts),
    second_points: fraction.reduced(corner.second_points * parts - item.second * moved, parts),
  }
}
