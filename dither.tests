test "a light gets the upper level until the noise passes its share" {
  expect srgb8.decode(187) == 0.496932983 and srgb8.decode(188) == 0.502886474
  for noise in u8(0)..=255 {
    expect srgb8.encode_dithered(0.5, noise) == if noise <= 131 { 188 } else { 187 }
  }
}

test "a share that ties with the noise goes up" {
  linear = Table(Curve { exponent: Fraction(1) }, 4)
  expect linear.encode_dithered(0.375, 128) == 2 and linear.encode_dithered(0.375, 129) == 1
  expect linear.encode_dithered(0.37499997, 128) == 1
}

test "a share isn't rounded as floats would round it" {
  light = F32(0.0000106708703)
  expect srgb8.encode_dithered(light, 8) == 1 and srgb8.encode_dithered(light, 9) == 0
}

test "16-bit levels are dithered too" {
  table = Table(Curve.srgb(), 65_535)
  expect table.encode_dithered(0.5, 158) == 48_192 and table.encode_dithered(0.5, 159) == 48_191
}

test "light below what level 0 decodes to is dithered to 0" {
  table = Table(Curve { exponent: Fraction(1, 2), offset: Fraction(1) }, 2)
  expect table.decode(0) == 0.25 and table.decode(1) == 0.5625 and table.decode(2) == 1.0
  expect table.encode_dithered(0.1, 0) == 0 and table.encode_dithered(0.1, 1) == 0
  expect table.encode_dithered(0.5, 204) == 1 and table.encode_dithered(0.5, 205) == 0
}

test "light above what the highest level decodes to is dithered to the highest" {
  toe = Curve { exponent: Fraction(1), toe_slope: Fraction(65_536, 65_535), toe_end: Fraction(1) }
  table = Table(toe, 255)
  light = table.decode(255).nextafter(1.0)
  expect light < 1.0 and table.encode_dithered(light, each(0, 255)) == 255
}

test "no noise moves black, white or light that's out of range" {
  noise: u8 = each(0, 1, 255)
  for light in [F32(0.0), -0.0, -1e-45, -1.0, -F32.infinity(), F32.nan()] {
    expect srgb8.encode_dithered(light, noise) == 0
  }

  for light in [F32(1.0), 2.0, F32.max_value(), F32.infinity()] {
    expect srgb8.encode_dithered(light, noise) == 255
  }
}

test "a decoded level is dithered to itself, though noise 0 raises the very next float" {
  for level in u16(0)..255 {
    light = srgb8.decode(level)
    for noise in u8(0)..=255 { expect srgb8.encode_dithered(light, noise) == level }
    expect srgb8.encode_dithered(light.nextafter(1.0), 0) == level + 1
  }
}

// The rule as it's worded, with a search through the decoded lights and no use of the plain level.
fn Table.slowly_dithered(self, sample: F32, noise: u8) -> Int {
  light = if sample > 0.0 { sample } else { F32(0.0) }
  lower = @palette.lights.find_last_where(decoded => decoded <= light) else return 0
  if lower == @max_level or light == @palette.lights[lower] { return lower }

  // Each product is exact in an F64. So is the difference, unless it's negative and so can't
  // matter.
  (low, high) = (F64(@palette.lights[lower]), F64(@palette.lights[lower + 1]))
  lower + Int(256.0 * F64(light) - F64(noise) * high >= (256.0 - F64(noise)) * low)
}

const varied_tables: List<Table> = [
  Table(Curve.srgb(), 1),
  Table(Curve.srgb(), 255),
  Table(Curve.bt709(), 1023),
  // Level 0 decodes to 0.25.
  Table(Curve { exponent: Fraction(1, 2), offset: Fraction(1) }, 2),
  // Level 1 decodes to a subnormal float, and level 2 to white.
  Table(Curve { exponent: Fraction(1, 140) }, 2),
  // The levels near white crowd the buckets.
  Table(
    Curve {
      exponent: Fraction(200),
      offset: Fraction(-1, 2),
      toe_slope: Fraction(1),
      toe_end: Fraction(1, 2),
    },
    250,
  ),
]

test "odd tables dither by the rule, within one of the plain level" (
  odd_light: F32,
  place: u16,
  noise: u8,
) {
  for table in varied_tables {
    level = place % u16(table.max_level)
    (low, high) = (table.decode(level), table.decode(level + 1))
    turn = low + (high - low) * F32(noise) / 256.0
    for near in [odd_light, low, turn, table.darkest(level + 1), high] {
      for light in [near.nextafter(-1.0), near, near.nextafter(2.0)] {
        dithered = table.encode_dithered(light, noise)
        expect dithered == table.slowly_dithered(light, noise)
        expect (Int(dithered) - table.encode(light)).abs() <= 1
      }
    }
  }
}
