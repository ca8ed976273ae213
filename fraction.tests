test "a fraction is kept in its lowest terms" {
  expect Fraction(10, 24) == Fraction { numerator: 5, denominator: 12 }
  expect Fraction(-10, 4) == Fraction { numerator: -5, denominator: 2 }
  expect Fraction(0, 7) == Fraction(0)
  expect Fraction(Int.min_value(), 2) == Fraction(-(1 << 62))
}
