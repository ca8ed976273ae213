import ./helpers { Rows, panics, srgb8 }
import ./test/user/samples { cliff }

test "a light gets the upper level until the noise passes its share" {
  expect srgb8.decode(187) == 0.496932983 and srgb8.decode(188) == 0.502886474
  for noise in u8(0)..=255 {
    expect srgb8.encode_dithered(0.5, noise) == if noise <= 131 { 188 } else { 187 }
  }
}

test "a share that ties with the noise goes up" {
  linear = Table(Curve { exponent: Fraction(1) }, 4)
  expect linear.encode_dithered(0.375, 127) == 2 and linear.encode_dithered(0.375, 128) == 1
  ties: List<(u8, F32, F32)> = [
    (0, 0.250488281, 0.250488251),
    (128, 0.375488281, 0.375488251),
    (255, 0.499511719, 0.499511689),
  ]

  for (noise, tie, below) in ties {
    expect linear.encode_dithered(tie, noise) == 2 and linear.encode_dithered(below, noise) == 1
    expect Rows.dithered(linear, [noise, noise]).stored([tie, below]) == [2, 1]
  }
}

test "a share isn't rounded as floats would round it" {
  light = F32(0.0000100780444)
  expect srgb8.encode_dithered(light, 7) == 1 and srgb8.encode_dithered(light, 8) == 0
}

test "16-bit levels are dithered too" {
  table = Table(Curve.srgb(), 65_535)
  expect table.encode_dithered(0.5, 158) == 48_192 and table.encode_dithered(0.5, 159) == 48_191
}

test "light below what level 0 decodes to is dithered to 0" {
  table = Table(Curve { exponent: Fraction(1, 2), offset: Fraction(1) }, 2)
  expect table.decode(0) == 0.25 and table.decode(1) == 0.5625 and table.decode(2) == 1.0
  expect table.encode_dithered(0.1, 0) == 0 and table.encode_dithered(0.1, 1) == 0
  expect table.encode_dithered(0.5, 204) == 1 and table.encode_dithered(0.5, 205) == 0
}

test "light above what the highest level decodes to is dithered to the highest" {
  toe = Curve { exponent: Fraction(1), toe_slope: Fraction(65_536, 65_535), toe_end: Fraction(1) }
  table = Table(toe, 255)
  light = table.decode(255).nextafter(1.0)
  expect light < 1.0 and table.encode_dithered(light, each(0, 255)) == 255
}

test "no noise moves black, white or light that's out of range" {
  noise: u8 = each(0, 1, 255)
  for light in [F32(0.0), -0.0, -1e-45, -1.0, -F32.infinity(), F32.nan()] {
    expect srgb8.encode_dithered(light, noise) == 0
  }

  for light in [F32(1.0), 2.0, F32.max_value(), F32.infinity()] {
    expect srgb8.encode_dithered(light, noise) == 255
  }
}

test "a decoded level is dithered to itself, and so is the very next float" {
  for level in u16(0)..255 {
    light = srgb8.decode(level)
    for noise in u8(0)..=255 { expect srgb8.encode_dithered(light, noise) == level }
    expect srgb8.encode_dithered(light.nextafter(1.0), 0) == level
  }
}

test "no noise moves the floats beside a level's light, or the faintest light" {
  expect srgb8.decode(100) == 0.127437681
  for noise in u8(0)..=255 {
    for light in [F32(0.127437666), 0.127437681, 0.127437696] {
      expect srgb8.encode_dithered(light, noise) == 100
    }

    expect srgb8.encode_dithered(1e-30, noise) == 0
  }
}

// Checks the level that a light gets with each noise from 0 to 255, singly and in a row.
fn Table.expect_dithered(self, light: F32, expected: [u16]) {
  noise = List.filled_by(256, i => u8(i))
  expect noise.map(byte => @encode_dithered(light, byte)) == expected
  expect Rows.dithered(self, noise).stored(List.filled(256, light)) == expected
}

test "an 8-bit level's light can be 195 floats too dark, and no more" {
  (safe, unsafe) = (F32(0.502874851), F32(0.502874792))
  expect srgb8.decode(188) == 0.502886474 and srgb8.decode(188).bits() - safe.bits() == 195
  expect unsafe == safe.nextafter(0.0)
  srgb8.expect_dithered(safe, List.filled(256, u16(188)))
  srgb8.expect_dithered(unsafe, List.filled(255, u16(188)) + [187])
}

test "at 16 bits, a light that's off by one float can be dithered to the next level" {
  table = Table(Curve.srgb(), 65_535)
  (darker, light, brighter) = (F32(0.500008762), F32(0.500008821), F32(0.500008881))
  expect table.decode(48_192) == light
  expect darker == light.nextafter(0.0) and brighter == light.nextafter(1.0)
  table.expect_dithered(brighter, [u16(48_193)] + List.filled(255, u16(48_192)))
  table.expect_dithered(darker, List.filled(255, u16(48_192)) + [48_191])
  expect table.encode(darker) == 48_192 and table.encode(brighter) == 48_192
}

// The rule as it's worded, with a search through the decoded lights and no use of the plain level.
fn Table.slowly_dithered(self, sample: F32, noise: u8) -> Int {
  light = if sample > 0.0 { sample } else { F32(0.0) }
  lower = @palette.lights.find_last_where(decoded => decoded <= light) else return 0
  if lower == @max_level { return lower }

  // Each product is exact in an F64. So is the difference, unless it's negative and so can't
  // matter.
  (low, high) = (F64(@palette.lights[lower]), F64(@palette.lights[lower + 1]))
  turn = F64(noise) + 0.5
  lower + Int(256.0 * F64(light) - turn * high >= (256.0 - turn) * low)
}

const varied_tables: List<Table> = [
  Table(Curve.srgb(), 1),
  Table(Curve.srgb(), 255),
  Table(Curve.bt709(), 1023),
  // Level 0 decodes to 0.25.
  Table(Curve { exponent: Fraction(1, 2), offset: Fraction(1) }, 2),
  // Level 1 decodes to a subnormal float, and level 2 to white.
  Table(Curve { exponent: Fraction(1, 140) }, 2),
  // The levels near white crowd the buckets.
  Table(cliff, 250),
]

test "odd tables dither by the rule, within one of the plain level" (
  odd_light: F32,
  place: u16,
  noise: u8,
) {
  for table in varied_tables {
    level = place % u16(table.max_level)
    (low, high) = (table.decode(level), table.decode(level + 1))
    turn = low + (high - low) * (F32(noise) + 0.5) / 256.0
    for near in [odd_light, low, turn, table.darkest(level + 1), high] {
      for light in [near.nextafter(-1.0), near, near.nextafter(2.0)] {
        dithered = table.encode_dithered(light, noise)
        expect dithered == table.slowly_dithered(light, noise)
        expect (Int(dithered) - table.encode(light)).abs() <= 1
      }
    }
  }
}

test "the noises that raise a light are in proportion to its share" (place: u16, step: u16) {
  for table in varied_tables {
    level = place % u16(table.max_level)
    (low, high) = (F64(table.decode(level)), F64(table.decode(level + 1)))
    light = F32(low + (high - low) * F64(step) / 65_535.0)
    raised = List.filled_by(256, noise => table.encode_dithered(light, u8(noise)) - level).sum()
    expect (F64(raised) / 256.0 - (F64(light) - low) / (high - low)).abs() <= 1.0 / 512.0
  }
}

test "each light in a row is dithered with its own noise" {
  lights: List<F32> = [0.01, 0.01, 0.001, 0.001, 0.999, 0.999]
  expect Rows.dithered(srgb8, [100, 200, 50, 100, 200, 250]).stored(lights)
    == [26, 25, 4, 3, 255, 254]
  expect lights.map(light => srgb8.encode(light)) == [25, 25, 3, 3, 255, 255]
}

test "a dithered row may have light that's out of range, or be empty" {
  lights: List<F32> = [F32.nan(), -1.0, 1.0, 2.0, F32.infinity()]
  expect Rows.dithered(srgb8, [7, 255, 255, 7, 255]).stored(lights) == [0, 0, 255, 255, 255]
  expect Rows.dithered(srgb8, []).stored([]).is_empty()
}

test "a row of any length is dithered by the rule" (odd_lights: List<F32>, size: u8, salt: u8) {
  lights = odd_lights + List.filled_by(size, i => F32(i) / F32(size)) + odd_lights
  noise = List.filled_by(lights.size, i => u8.wrap(157 * i + salt))
  for table in varied_tables {
    for i, level in Rows.dithered(table, noise).stored(lights) {
      expect level == table.slowly_dithered(lights[i], noise[i])
    }
  }
}

test "a row that's loaded and saved with dither doesn't creep" {
  noise: u8 = each(0, 1, 128, 255)
  for table in varied_tables {
    levels = List.filled_by(table.max_level + 1, level => u16(level))
    lights = levels.map(level => table.decode(level))
    expect Rows.dithered(table, List.filled(lights.size, noise)).stored(lights) == levels
  }
}

test "nor does a flat area that's blurred in between" {
  table = Table(Curve.srgb(), each(255, 1023, 4095))
  levels = List.filled_by(table.max_level + 1, level => u16(level))
  lights = levels.map(level => {
    var sum = F32(0.0)
    for _ in 0..9 { sum += table.decode(level) }
    sum / 9.0
  })

  for noise in u8(0)..=255 {
    expect lights.map(light => table.encode_dithered(light, noise)) == levels
    expect Rows.dithered(table, List.filled(lights.size, noise)).stored(lights) == levels
  }
}

test "a dithered shadow has no bands, since each stretch of it keeps its light" {
  lights = List.filled_by(3840, i => F32(0.01 + 0.01 * F64(i) / 3839.0))
  levels = Rows.dithered(srgb8, List.filled_by(lights.size, i => u8.wrap(157 * i))).stored(lights)
  errors = List.filled_by(lights.size, i => srgb8.decode(levels[i]) - lights[i])

  // Without dither, a stretch at the edge of a band is off by nearly half a level.
  one_level = srgb8.decode(26) - srgb8.decode(25)
  for stretch in errors.chunks(32) { expect (stretch.sum() / 32.0).abs() < one_level / 8.0 }
}

test "dithering panics unless its three rows are the same size" {
  (lights, noise) = (List.filled(each(0, 2, 3), F32(0.5)), List.filled(each(0, 2, 3), u8(7)))
  size = each(0, 2, 3)
  is_uneven = noise.size != lights.size or size != lights.size
  rows = Rows.dithered(srgb8, noise)
  expect panics(() => rows.encode_words(lights, size).size) == is_uneven
  expect panics(() => rows.encode_bytes(lights, size).size) == is_uneven
}
