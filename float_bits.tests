// An F64 holds each of these numbers exactly.
fn Light.to_f64(self) -> F64 { F64(@mantissa).ldexp(-Int(@shift)) }

fn float_at(bits: Int) -> F64 { F64(F32.from_bits(u32(bits))) }

fn is_read_exactly(bits: Bits) -> Bool {
  Light.of_float(bits).to_f64() == float_at(bits)
    and Light.halfway_after(bits).to_f64() == (float_at(bits) + float_at(bits + 1)) / 2.0
}

test "a float's bits are read exactly" (bits: Bits) { expect is_read_exactly(bits) }

test "so are zero, the subnormals and the ends of an octave" {
  expect is_read_exactly(each(0, 1, 0x7f_ffff, 0x80_0000, 0xff_ffff, white_bits - 1, white_bits))
}

// The proofs only show that `Light.of_float` agrees with `light_of`, and would miss a slip in both.
test "so is each bit of the fraction, in every octave" {
  for octave in 0..white_bits by 1 << 23 {
    for bit in 0..=23 {
      expect is_read_exactly(octave + (1 << bit)) and is_read_exactly(octave + (1 << bit) - 1)
    }
  }
}

test "NaN and negative floats count as 0, and the others keep their bits" {
  expect bits_or_zero(each(F32.nan(), -F32.nan(), -F32.infinity(), -1.0, -1e-45, -0.0, 0.0)) == 0
  sample: F32 = each(1e-45, 0.5, 1.0, 2.0, F32.infinity())
  expect bits_or_zero(sample) == sample.bits()
}
