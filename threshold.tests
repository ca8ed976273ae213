import big { Integer }
import ./curve { Curve }
import ./fraction { Fraction }

fn threshold_at(curve: Curve, mark: Size, steps: Size) -> Threshold {
  ruler = Ruler(curve, steps)
  Threshold(ruler, mark, ruler.first_float_at(mark))
}

fn Threshold.passes(self, color: F32, alpha: F32) -> Bool {
  @is_reached(Light.of_float(color.bits()), Light.of_float(alpha.bits()))
}

test "a boundary that's a fraction is its own threshold" {
  // These are 1/36 on a power, 25/323 over 510 on a toe, and 9/500 at a jump.
  expect threshold_at(Curve { exponent: Fraction(1, 2) }, 1, 6)
    == Threshold { top: 16, bottom: 9, shift: 6 }
  expect threshold_at(Curve.srgb(), 1, 510) == Threshold { top: 20_480, bottom: 16_473, shift: 13 }
  expect threshold_at(Curve.bt709(), 811, 10_000) == Threshold { top: 144, bottom: 125, shift: 6 }
}

test "a quotient that ties has reached its threshold, though no float is equal to it" {
  sixth = threshold_at(Curve { exponent: Fraction(1) }, 1, 6)
  expect sixth.passes(0.125, 0.75) and sixth.passes(1.0, 1e-5)
  expect not sixth.passes(F32(0.125).nextafter(0.0), 0.75)
  expect not sixth.passes(0.125, F32(0.75).nextafter(1.0))
  expect not sixth.passes(each(0.0, 1e-45), 1e-5)
}

// Whether (top / bottom)^(p/q) >= mark / steps, with the powers worked out in full.
fn plainly_reaches(exponent: Fraction, top: Int, bottom: Integer, mark: Int, steps: Int) -> Bool {
  (p, q) = (exponent.numerator, exponent.denominator)
  left = Integer.from_int(top).pow(p).mul(Integer.from_int(steps).pow(q))
  left.compare(bottom.pow(p).mul(Integer.from_int(mark).pow(q))) >= 0
}

// Returns the n below `modulus` for which a * n leaves the remainder 1.
fn inverse(a: Int, modulus: Int) -> Int {
  if modulus == 1 { 0 } else { (1 + modulus * (a - inverse(modulus % a, a))) / a % modulus }
}

test "a gamma's threshold reaches its boundary, and the ratio just before it doesn't" {
  exponent = each(Fraction(10, 22), Fraction(10, 24), Fraction(1, 3))
  for mark in 1..510 by 2 {
    found = threshold_at(Curve { exponent }, mark, 510)
    (top, bottom) = (Int(found.top), Int(found.bottom))
    expect plainly_reaches(exponent, top, Integer.from_int(bottom).shl(found.shift), mark, 510)

    // The one before is n / d, for the largest d that gives top * d - n * bottom == 1.
    d = (1 << 24) - ((1 << 24) - inverse(top, bottom)) % bottom
    n = (top * d - 1) / bottom
    expect not plainly_reaches(exponent, n, Integer.from_int(d).shl(found.shift), mark, 510)
  }
}
