const premultiplied8 = Premultiplied(srgb8)

// This converts a row of 16-bit levels, and checks that a row of bytes would agree.
fn Premultiplied.stored(self, pixel: Pixel, lights: [F32]) -> List<u16> {
  var levels = List.filled(lights.size, u16(9)), bytes = List.filled(lights.size, u8(9))
  @encode_row(pixel, lights, edit levels)
  if @table.max_level <= 255 {
    @encode_bytes(pixel, lights, edit bytes)
    expect bytes.map(level => u16(level)) == levels
  }

  levels
}

test "a premultiplied color gets its quotient's level" {
  expect premultiplied8.stored(:rgba, [0.25, 0.125, 0.5, 0.5]) == [188, 137, 255, 128]
  expect premultiplied8.stored(:rgba, [0.75, -1.0, F32.nan(), 0.5]) == [255, 0, 0, 128]
  expect premultiplied8.stored(:gray_alpha, [0.001, 0.002, 0.5, 2.0]) == [188, 1, 188, 255]
}

test "a premultiplied pixel is stored as zeros if its alpha is" {
  expect premultiplied8.stored(:rgba, [0.001, 0.001, 0.001, 0.001]) == [0, 0, 0, 0]
  alpha = each(F32.nan(), -F32.infinity(), -0.5, -0.0, 0.0, 1e-45)
  expect premultiplied8.stored(:rgba, [F32.infinity(), -0.25, 0.5, alpha]) == [0, 0, 0, 0]

  least = F32(1.0 / 510.0)
  expect premultiplied8.stored(:gray_alpha, [1.0, least.nextafter(0.0), 1.0, least])
    == [0, 0, 255, 1]
}

test "the quotient isn't rounded to a float" {
  set_time_limit(120s)
  srgb = Premultiplied(Table(Curve.srgb(), 65_535))
  expect srgb.stored(:gray_alpha, [0.2537, 0.524, 0.3511, 0.738])
    == [47_501, 34_340, 47_130, 48_365]
  expect srgb.table.encode(F32(0.2537) / 0.524) == 47_502
  expect srgb.table.encode(F32(0.3511) / 0.738) == 47_129
}

test "a quotient that ties rounds up" {
  // The square root of 1/36 is half a level.
  root = Premultiplied(Table(Curve { exponent: Fraction(1, 2) }, 3))
  (color, alpha) = (F32(1.0 / 64.0), F32(36.0 / 64.0))
  expect root.stored(:gray_alpha, [color, alpha, color.nextafter(0.0), alpha]) == [1, 2, 0, 2]
}

// Level 2 of 3 starts at 0.75, and the curve jumps to level 3 where this toe ends.
fn jumping_table(toe_end: Fraction) -> Table {
  Table(Curve { exponent: Fraction(1, 2), toe_slope: Fraction(2, 3), toe_end }, 3)
}

test "a level with one float can't be premultiplied, but works in straight rows" {
  table = jumping_table(Fraction(750_000_001, 1_000_000_000))
  expect Premultiplied(table) fails NarrowLevel { level: 2 }
  var lights = [F32(9.0); 2], levels = [u16(9); 2]
  table.decode_straight_row(:gray_alpha, [2, 1], edit lights)
  table.encode_straight_row(:gray_alpha, lights, edit levels)
  expect lights == [0.75, 0.333333343] and levels == [2, 1]
}

test "a level needs three floats to be premultiplied, and none below 2^-108" {
  expect Premultiplied(jumping_table(Fraction((3 << 22) + 2, 1 << 24))) fails NarrowLevel {
    level: 2,
  }

  expect Premultiplied(jumping_table(Fraction((3 << 22) + 3, 1 << 24))) succeeds
  expect Premultiplied(Table(Curve { exponent: Fraction(1 << 30) }, 1)) fails NarrowLevel {
    level: 1,
  }

  expect Premultiplied(Table(Curve { exponent: Fraction(1, 109) }, 1)) fails NarrowLevel {
    level: 1,
  }

  expect Premultiplied(Table(Curve { exponent: Fraction(1, 108) }, 1)) succeeds
}
