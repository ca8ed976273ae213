// Encodes all 2^32 floats with several tables, in rows and singly, and checks each level against
// the table's boundaries. An optimized build takes a minute or two.
import brightness { Curve, Fraction, Table }

const row_size = 1 << 16
const infinity_bits = 0x7f80_0000

data Mismatch { light: F32, level: u16, expected: u16 }

simd fn check_every_float(table: Table) {
  var lights = List.filled(row_size, F32(0.0))
  var levels = List.filled(row_size, u16(0)), expected = List.filled(row_size, u16(0))
  var level = u16(0)
  for first in 0..1 << 32 by row_size {
    for i in 0..row_size { lights[i] = F32.from_bits(u32(first + i)) }
    table.encode_row(lights, edit levels)

    // The plain version walks up through the floats, and counts the boundaries as it passes them.
    expected.fill(level)
    while level < table.max_level and table.darkest(level + 1).bits() < first + row_size {
      level += 1
      expected[table.darkest(level).bits() - first..].fill(level)
    }

    // After infinity come the NaNs and the negative floats.
    expected[(infinity_bits + 1 - first).clamp(0, row_size)..].fill(0)

    compare(lights, levels, expected)
    for i, light in lights { levels[i] = table.encode(light) }
    compare(lights, levels, expected)
  }
}

fn compare(lights: [F32], levels: [u16], expected: [u16]) {
  if levels == expected { return }
  for i, light in lights {
    if levels[i] != expected[i] {
      fail Mismatch { light, level: levels[i], expected: expected[i] }
    }
  }
}

fn main() {
  check_every_float(Table(Curve.srgb(), 255))
  check_every_float(Table(Curve.srgb(), 65_535))
  check_every_float(Table(Curve.adobe_rgb(), 65_535))
  check_every_float(Table(Curve.bt709(), 4095))

  // This one's first boundaries are among the subnormal floats.
  check_every_float(Table(Curve { exponent: Fraction(1, 16) }, 255))

  // This one has a long toe and is then so steep that its last buckets are crowded.
  cliff = Curve {
    exponent: Fraction(200),
    offset: Fraction(-1, 2),
    toe_slope: Fraction(1),
    toe_end: Fraction(1, 2),
  }

  check_every_float(Table(cliff, 1023))
}
