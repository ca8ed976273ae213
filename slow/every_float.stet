// Encodes all 2^32 floats with several tables, in rows and singly, and checks each level against
// the table's boundaries. It dithers them all too. An optimized build takes about ten minutes.
import brightness { Curve, Fraction, Table }
import ../test/user/samples { cliff }

const row_size = 1 << 16
const infinity_bits = 0x7f80_0000

data Mismatch { light: F32, level: u16, expected: u16 }

simd fn check_every_float(table: Table) {
  var lights = List.filled(row_size, F32(0.0))
  var levels = List.filled(row_size, u16(0)), expected = List.filled(row_size, u16(0))
  var level = u16(0)
  for first in 0..1 << 32 by row_size {
    for i in 0..row_size { lights[i] = F32.from_bits(u32(first + i)) }
    table.encode_row(lights, edit levels)

    // The plain version walks up through the floats, and counts the boundaries as it passes them.
    expected.fill(level)
    while level < table.max_level and table.darkest(level + 1).bits() < first + row_size {
      level += 1
      expected[table.darkest(level).bits() - first..].fill(level)
    }

    // After infinity come the NaNs and the negative floats.
    expected[(infinity_bits + 1 - first).clamp(0, row_size)..].fill(0)

    compare(lights, levels, expected)
    for i, light in lights { levels[i] = table.encode(light) }
    compare(lights, levels, expected)
  }

  for extra_noise in 0..=1 { check_every_dithered_float(table, extra_noise) }
}

// Tries each float with the last noise that raises it, or with one more than that.
fn check_every_dithered_float(table: Table, extra_noise: Int) {
  decoded = List.filled_by(table.max_level + 1, level => F64(table.decode(u16(level))))
  var lights = List.filled(row_size, F32(0.0)), noise = List.filled(row_size, u8(0))
  var levels = List.filled(row_size, u16(0)), expected = List.filled(row_size, u16(0))
  var lower = u16(0)
  for first in 0..1 << 32 by row_size {
    for i in 0..row_size { lights[i] = F32.from_bits(u32(first + i)) }
    for i, light in lights {
      while lower < table.max_level and decoded[lower + 1] <= light { lower += 1 }
      if lower < table.max_level and light > decoded[lower] {
        last = last_raising_noise(decoded[lower], light, decoded[lower + 1])
        noise[i] = u8((last + extra_noise).clamp(0, 255))
        expected[i] = lower + u16(noise[i] <= last)
      } else {
        noise[i] = u8(255 * extra_noise)
        expected[i] = if light > 0.0 { lower } else { 0 }
      }
    }

    table.encode_dithered_row(lights, noise, edit levels)
    compare(lights, levels, expected)
  }
}

// Returns -1 if no noise raises the light. The quotient is only a guess. The products are exact,
// and so is a difference that isn't negative.
fn last_raising_noise(low: F64, light: F64, high: F64) -> Int {
  guess = (256.0 * (light - low) / (high - low)).floor()
  turn = guess + 0.5
  guess.to_int_clamped() - Int(256.0 * light - turn * high < (256.0 - turn) * low)
}

fn compare(lights: [F32], levels: [u16], expected: [u16]) {
  if levels == expected { return }
  for i, light in lights {
    if levels[i] != expected[i] {
      fail Mismatch { light, level: levels[i], expected: expected[i] }
    }
  }
}

fn main() {
  check_every_float(Table(Curve.srgb(), 255))
  check_every_float(Table(Curve.srgb(), 65_535))
  check_every_float(Table(Curve.adobe_rgb(), 65_535))
  check_every_float(Table(Curve.bt709(), 4095))

  // This one's first boundaries are among the subnormal floats.
  check_every_float(Table(Curve { exponent: Fraction(1, 16) }, 255))
  check_every_float(Table(cliff, 1023))
}
