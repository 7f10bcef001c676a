// Divides exactly, and rounds once.

// The limit leaves room for the product of any two Ints that aren't negative.
pub fn divide_half_up(numerator: i128, denominator: Int) -> i128 {
  proved require 0 <= numerator <= Int.max_value() * Int.max_value() and denominator >= 1

  claim rounds_half_up(result, numerator, denominator)
  claim 0 <= result <= numerator

  (2 * numerator + denominator) / (2 * i128(denominator))
}

// The fraction is at least `rounded` - 1/2, and is less than `rounded` + 1/2.
pub spec fn rounds_half_up(rounded: Int, numerator: Int, denominator: Int) -> Bool {
  (2 * rounded - 1) * denominator <= 2 * numerator < (2 * rounded + 1) * denominator
}
