// Why Euclid's algorithm finds the greatest common divisor.

pub spec fn euclid(a: Int, b: Int) -> Int {
  decreases b

  if a < 0 or b <= 0 { a } else { euclid(b, a % b) }
}

pub proof fn euclid_divides(a: Int, b: Int) {
  require a >= 0, b >= 0, a + b > 0
  decreases b
  claim euclid(a, b) > 0 and a % euclid(a, b) == 0 and b % euclid(a, b) == 0

  if b > 0 { euclid_divides(b, a % b) }
}

pub proof fn euclid_scales(a: Int, b: Int, factor: Int) {
  require a >= 0, b >= 0, factor > 0
  decreases b
  claim euclid(a * factor, b * factor) == euclid(a, b) * factor

  if b > 0 { euclid_scales(b, a % b, factor) }
}

pub proof fn euclid_is_greatest(a: Int, b: Int, divisor: Int) {
  require a >= 0, b > 0, divisor > 0, a % divisor == 0, b % divisor == 0
  claim divisor <= euclid(a, b)

  euclid_scales(a / divisor, b / divisor, divisor)
}

pub proof fn euclid_of_difference(a: Int, b: Int) {
  require 0 <= a <= b, b > 0, euclid(a, b) == 1
  claim euclid(b - a, b) == 1

  divisor = euclid(b - a, b)
  euclid_divides(b - a, b)
  euclid_is_greatest(a, b, divisor)
}
