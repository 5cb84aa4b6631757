expect "{reduced(150, 225)}" == "2/3"
expect "{reduced(120, 2)}" == "60"
expect reduced(0, 7) == whole(0)
expect complement(reduced(3, 8)) == reduced(5, 8)
expect reduced(3, 8).to_float() == 0.375
expect reduced(i128.max_value(), i128.max_value()) == whole(1)

test "to_float has an F64's precision, even if the parts don't fit in an Int" {
  expect reduced(170, 3).to_float() == 170.0 / 3.0
  most = i128(Int.max_value())
  expect reduced(100 * most, 2 * most - 1).to_float() == 50.0
}

test "a fraction keeps its value, in lowest terms" (top: u16, bottom: u16, factor: u64) {
  (numerator, denominator) = (Int(top), Int(bottom) + 1)
  scale = i128(factor) + 1
  fraction = reduced(numerator * scale, denominator * scale)
  expect fraction.numerator == numerator / numerator.gcd(denominator)
  expect fraction.denominator == denominator / numerator.gcd(denominator)
}
