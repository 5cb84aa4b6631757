// Keeps the options that are worth choosing between, when some pairs can't be compared.

// Drops each option that another is better than, or that an earlier one is just as good as. The
// rest stay in order.
pub fn unbeaten<T: Copy>(options: [T], is_as_good: pure fn(T, T) -> Bool) -> List<T> {
  var kept = List<T>()
  for option in options {
    if kept.any(earlier => is_as_good(earlier, option)) { continue }
    kept.retain(earlier => not is_as_good(option, earlier))
    kept.push(option)
  }

  kept
}
