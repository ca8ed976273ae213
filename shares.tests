import big { Integer }
import ./float_bits { Bits }

// A float as a multiple of 2^-172, worked out without looking at its bits.
fn in_full(bits: Bits) -> Integer {
  (fraction, exponent) = F32.from_bits(u32(bits)).frexp()
  Integer.from_int(fraction.ldexp(24).to_int() else panic("it's finite")).shl(exponent + 148)
}

fn plain_reaches(low: Bits, light: Bits, high: Bits, noise: u8) -> Bool {
  (part, gap) = (in_full(light).sub(in_full(low)), in_full(high).sub(in_full(low)))
  part.mul_int(512).compare(gap.mul_int(2 * Int(noise) + 1)) >= 0
}

// Tries the floats at both ends of a gap, and on both sides of where their share meets the noise.
fn expect_exact(low: Bits, high: Bits, noise: u8) {
  var below = low, first = high
  while first - below > 1 {
    middle = (below + first) / 2
    if plain_reaches(low, middle, high, noise) { first = middle } else { below = middle }
  }

  for light in [low, min(low + 1, high), below, first, max(high - 1, low), high] {
    expect reaches(u32(low), u32(light), u32(high), noise) == plain_reaches(low, light, high, noise)
  }
}

test "a share of any gap is compared as long integers would" (
  a: Bits,
  b: Bits,
  near: u32,
  noise: u8,
) {
  expect_exact(min(a, b), max(a, b), noise)
  expect_exact(a, min(a + near / 256, white_bits), noise)
}

test "so is one that starts at 0 or a subnormal float, or spans about a word's worth of octaves" {
  low = each(0, 1, 0x7f_ffff, 0x80_0000, 0xff_ffff, 0x100_0001)
  for octaves in [0, 1, 2, 8, 9, 30, 31, 32, 33, 34, 40, 64, 124] {
    for noise in [u8(0), 1, 127, 128, 255] { expect_exact(low, low + 5 + (octaves << 23), noise) }
  }
}

test "the faintest float at the low end breaks a tie" {
  tie = F32(128.5 / 256.0).bits()
  expect reaches(0, tie, white_bits, 128)
  expect not reaches(1, tie, white_bits, 128)
}
