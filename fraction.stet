// The exact numbers that a curve is written in. A float couldn't hold 12.92 or 1/2.4.

// A fraction in its lowest terms.
pub type Fraction { pub readonly numerator: Int, pub readonly denominator: Int }
  where denominator > 0

pub Fraction is Equal

// Returns numerator / denominator, so `Fraction(1292, 100)` is exactly 12.92.
pub fn Fraction.new(numerator: Int, denominator: Int = 1) -> Fraction {
  require denominator > 0

  claim result.numerator * denominator == numerator * result.denominator

  // An exponent's terms become powers, so reducing them saves a great deal of work. Taking the
  // remainder first lets gcd cope with the lowest Int.
  common = denominator.gcd(numerator % denominator)
  Fraction { numerator: numerator / common, denominator: denominator / common }
}

// Returns a float that's close to the fraction.
pub fn Fraction.approximate(self) -> F64 { F64(@numerator) / F64(@denominator) }
