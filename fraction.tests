test "a fraction is kept in its lowest terms" {
  expect Fraction(10, 24) == Fraction { numerator: 5, denominator: 12 }
  expect Fraction(-10, 4) == Fraction { numerator: -5, denominator: 2 }
  expect Fraction(0, 7) == Fraction(0)
  expect Fraction(Int.min_value(), 2) == Fraction(-(1 << 62))
}

// An exponent is refused by the size of its terms, so one that wasn't reduced could be refused
// unfairly.
test "a common factor makes no difference" (top: i32, bottom: u16, factor: u16) {
  (denominator, common) = (Int(bottom) + 1, Int(factor) + 1)
  expect Fraction(Int(top) * common, denominator * common) == Fraction(top, denominator)
}
