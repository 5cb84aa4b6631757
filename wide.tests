import ./fraction

test "a shortfall is in lowest terms, and is zero if nothing is missing" {
  expect "{shortfall(fraction.reduced(115, 2), fraction.reduced(190, 3))}" == "35/6"
  expect "{shortfall(fraction.reduced(1, 6), fraction.reduced(25, 6))}" == "4"
  expect "{shortfall(fraction.reduced(1, 3), fraction.reduced(1, 3))}" == "0"
  expect "{shortfall(fraction.whole(70), fraction.reduced(580, 9))}" == "0"
}

test "a shortfall is exact even if its parts don't fit in an i128" {
  most = i128.max_value()
  gap = shortfall(fraction.reduced(1, most), fraction.reduced(1, most - 1))
  expect "{gap}"
    == "1/28948022309329048855892746252171976962807072616028733314669334090830630092802"
  expect gap.to_float() == 0.5.powi(254)
}

test "a shortfall agrees with a Fraction wherever that fits" (a: u16, b: u16, c: u16, d: u16) {
  (below, above) = (Int(b) + 1, Int(d) + 1)
  gap = shortfall(fraction.reduced(a, below), fraction.reduced(c, above))
  expected = fraction.reduced(max(c * below - a * above, 0), below * above)
  expect "{gap}" == "{expected}"
  expect gap.to_float() == expected.to_float()
  expect gap == shortfall(fraction.whole(0), expected)
}
