import ./fraction { Fraction }

fn floats(all_bits: [u32]) -> List<F32> { all_bits.map(bits => F32.from_bits(bits)) }

// A line from black to white, apart from a toe with this slope that ends halfway.
fn bent_line(slope: Fraction) -> Curve {
  Curve { exponent: Fraction(1), toe_slope: slope, toe_end: Fraction(1, 2) }
}

test "a square root's levels, worked by hand" {
  levels = Levels(Curve { exponent: Fraction(1, 2) }, 4)
  expect floats(levels.starts).map(light => light * 64.0) == [0.0, 1.0, 9.0, 25.0, 49.0]
  expect floats(levels.lights).map(light => light * 16.0) == [0.0, 1.0, 4.0, 9.0, 16.0]
}

test "a curve that doubles back is refused, however few its levels" {
  max_level = each(1, 255, 65_535)
  srgb = Curve.srgb()
  expect Levels(Curve { ..srgb, toe_slope: Fraction(-1) }, max_level) fails :doubles_back(:toe)
  expect Levels(Curve { ..srgb, toe_slope: Fraction(1293, 100) }, max_level) fails :doubles_back(
    :joint
  )
  expect Levels(Curve { ..srgb, offset: Fraction(-3, 2) }, max_level) fails :doubles_back(:power)

  // A common slip is to end the toe at its signal instead of its light.
  slip = Curve { ..srgb, toe_end: Fraction(4045, 100_000) }
  expect Levels(slip, max_level) fails :doubles_back(:joint)
}

test "the smallest fall is refused if it crosses a boundary" {
  // This falls from 1/2 + 2^-60 to 1/2 - 2^-60.
  curve = Curve { ..bent_line(Fraction((1 << 59) + 1, 1 << 59)), offset: Fraction(1, 1 << 59) }
  expect Levels(curve, 3) fails :doubles_back(:joint)
  expect Levels(curve, 4) succeeds
}

test "a fall between boundaries may be one 16-bit level, and no more" {
  expect Levels(bent_line(Fraction(65_537, 65_535)), 4) succeeds
  expect Levels(bent_line(Fraction(65_536, 65_534)), 4) fails :doubles_back(:joint)
}

test "sRGB's own fall crosses a boundary for 62 numbers of levels, and at no bit depth" {
  var crossed = List<Int>()
  for max_level in 1..=65_535 {
    // Only the boundary that's nearest to the top of the toe can be within the fall.
    below = max_level * 40_449_936 / 1_000_000_000
    if Ruler(Curve.srgb(), 2 * max_level).falls_back_over(2 * below + 1) { crossed.push(max_level) }
  }

  expect crossed.size == 62 and crossed[0] == 7157
  expect crossed.all(max_level => max_level != 32_768 and (max_level & (max_level + 1)) != 0)
  expect Levels(Curve.srgb(), 7157) fails :doubles_back(:joint)
}

test "a curve that skips a level is refused" {
  expect Levels(Curve.bt709(), 8191) fails :skips_level(664)
  expect Levels(bent_line(Fraction(0)), 4) fails :skips_level(1)
  expect Levels(Curve { exponent: Fraction(1), offset: Fraction(-1) }, 1) fails :skips_level(0)

  // This one has no jump, but it's at level 8 by the smallest float.
  expect Levels(Curve { exponent: Fraction(1, 30) }, 255) fails :skips_level(1)
}

test "numbers that make no curve are refused" {
  exponent = each(Fraction(0), Fraction(-1, 2), Fraction(1 << 32), Fraction(1, 1 << 32))
  expect Levels(Curve { exponent }, 255) fails :exponent_out_of_range
  toe_end = each(Fraction(-1, 100), Fraction(101, 100))
  expect Levels(Curve { ..Curve.srgb(), toe_end }, 255) fails :toe_end_out_of_range
}

test "a level whose own signal is jumped over still decodes to one of its floats" {
  // At 12 bits, BT.709 jumps from 331.7 to 332.7.
  levels = Levels(Curve.bt709(), 4095)
  expect levels.lights[332] == F32(0.018).bits()
  expect levels.starts[333] == levels.lights[332] + 1
}

test "a light that's halfway between two floats decodes to the darker" {
  curve = Curve { ..bent_line(Fraction(1 << 24, (1 << 24) + 3)), toe_end: Fraction(1) }
  expect Levels(curve, 2).lights[1] == F32(0.5).bits() + 1
}

test "a signal that's passed twice decodes to the darker light" {
  levels = Levels(bent_line(Fraction(65_537, 65_535)), 4)
  expect floats(levels.lights)[2] == F32(0.5 * F64(65_535) / F64(65_537))
}

test "level 0 decodes to where a curve with no toe crosses 0" {
  levels = Levels(Curve { exponent: Fraction(1, 2), offset: Fraction(1) }, 255)
  expect floats(levels.lights)[0] == 0.25
}

test "a toe that ends at 1 may pass white a little, and its offset is still checked" {
  line = Curve { ..bent_line(Fraction(65_536, 65_535)), toe_end: Fraction(1) }
  expect Levels(line, 65_535).starts.size == 65_536
  expect Levels(Curve { ..line, offset: Fraction(-2) }, 255) fails :doubles_back(:power)
}
