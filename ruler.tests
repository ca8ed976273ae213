import ./fraction { Fraction }

fn bits_of(light: F32) -> Int { light.bits() }

test "a mark that falls exactly on a float is reached there" {
  square_root = Ruler(Curve { exponent: Fraction(1, 2) }, 4)
  expect square_root.first_float_at(3) == bits_of(0.5625)
  expect square_root.nearest_float_to(3, 0, white_bits) == bits_of(0.5625)

  // The first of these is on the toe, and the second is where the two parts meet.
  prophoto = Ruler(Curve.prophoto(), 64)
  expect prophoto.first_float_at(1) == bits_of(1.0 / 1024.0)
  expect prophoto.first_float_at(2) == bits_of(1.0 / 512.0)
}

test "the nearest float can be the one before the first" {
  // The float that's nearest to 0.7 is a little less than it.
  line = Ruler(Curve { exponent: Fraction(1) }, 10)
  expect line.nearest_float_to(7, 0, white_bits) == bits_of(0.7)
  expect line.first_float_at(7) == bits_of(0.7) + 1
}

test "a mark that the curve jumps over is reached at the jump" {
  // BT.709 jumps from 0.081 to 0.08125, and the float for 0.018 is still on its toe.
  expect Ruler(Curve.bt709(), 10_000).first_float_at(811) == bits_of(0.018) + 1
}

test "a mark below the start of a lifted curve is reached at black" {
  lifted = Curve { exponent: Fraction(1, 2), offset: Fraction(-1, 2) }
  expect Ruler(lifted, 4).first_float_at(1) == 0
}

test "sRGB falls from 0.040449936 to 0.0404499075 where its toe ends" {
  billionths = Ruler(Curve.srgb(), 1_000_000_000)
  for mark in 40_449_900..40_449_940 {
    expect billionths.falls_back_over(mark) == (mark is 40_449_908..=40_449_935)
  }

  expect Ruler(Curve.srgb(), 36_000_000).falls_more_than_a_step()
  expect not Ruler(Curve.srgb(), 35_000_000).falls_more_than_a_step()
}

test "curves whose parts meet exactly don't fall at all" {
  expect not Ruler(each(Curve.prophoto(), Curve.lightness()), 1 << 56).falls_more_than_a_step()
}
