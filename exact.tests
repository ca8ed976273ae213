// An F64 holds each of these numbers exactly.
fn Light.to_f64(self) -> F64 { F64(@mantissa).ldexp(-Int(@shift)) }

fn float_at(bits: Int) -> F64 { F64(F32.from_bits(u32(bits))) }

fn is_read_exactly(bits: Bits) -> Bool {
  Light.of_float(bits).to_f64() == float_at(bits)
    and Light.halfway_after(bits).to_f64() == (float_at(bits) + float_at(bits + 1)) / 2.0
}

test "a float's bits are read exactly" (bits: Bits) { expect is_read_exactly(bits) }

test "so are zero, the subnormals and the ends of an octave" {
  expect is_read_exactly(each(0, 1, 0x7f_ffff, 0x80_0000, 0xff_ffff, white_bits - 1, white_bits))
}

test "a tie is told from the float just below it" {
  // (1/512)^(5/9) is exactly 1/32.
  tie = Inequality { weight: Integer.from_int(32).pow(9), degree: 5, goal: Integer.from_int(1) }
  bits = F32(1.0 / 512.0).bits()
  expect tie.holds_at(Light.of_float(bits))
  expect not tie.holds_at(Light.halfway_after(bits - 1))
  expect tie.holds_at_fraction(Fraction(1, 512))
  expect not tie.holds_at_fraction(Fraction((1 << 53) - 1, 1 << 62))
}
