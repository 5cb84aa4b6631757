// The sums that can be made from some of a list of amounts.
import ../dispute { Points }

pub spec fn can_make(amounts: [Points], sum: Int) -> Bool {
  claim if result { sum >= 0 }

  last = amounts.last() else return sum == 0
  earlier = amounts[..amounts.size - 1]
  can_make(earlier, sum) or can_make(earlier, sum - last)
}

// The sum of the amounts at these positions.
pub spec fn picked(amounts: [Points], positions: [Int]) -> Int {
  last = amounts.last() else return 0
  earlier = amounts[..amounts.size - 1]
  picked(earlier, positions) + if positions.has(earlier.size) { last } else { 0 }
}

pub spec fn are_positions(amounts: [Points], positions: [Int]) -> Bool {
  every at in positions { 0 <= at < amounts.size }
}

pub spec fn makes(amounts: [Points], positions: [Int], sum: Int) -> Bool {
  are_positions(amounts, positions) and picked(amounts, positions) == sum
}

pub proof fn next_is_optional(amounts: [Points], at: Int, positions: [Int], sum: Int) {
  require 0 <= at < amounts.size, makes(amounts[..at], positions, sum)
  claim makes(amounts[..at + 1], positions, sum)
  claim makes(amounts[..at + 1], positions + [at], sum + amounts[at])
}

pub proof fn first_is_optional(amounts: [Points], sum: Int) {
  require amounts.size > 0, can_make(amounts[1..], sum)
  decreases amounts.size
  claim can_make(amounts, sum) and can_make(amounts, sum + amounts[0])

  if amounts.size > 1 {
    (earlier, last) = (amounts[..amounts.size - 1], amounts[amounts.size - 1])
    first_is_optional(earlier, if can_make(earlier[1..], sum) { sum } else { sum - last })
  }
}
