import ./float_bits { Bits }

test "a tie is told from the float just below it" {
  // (1/512)^(5/9) is exactly 1/32.
  tie = Monomial { weight: Power(Integer.from_int(32), 9), degree: 5 }
  one = Power(Integer.from_int(1))
  bits = F32(1.0 / 512.0).bits()
  expect tie.reaches(one, Light.of_float(bits))
  expect not tie.reaches(one, Light.halfway_after(bits - 1))
  expect tie.reaches_at_fraction(one, Fraction(1, 512))
  expect not tie.reaches_at_fraction(one, Fraction((1 << 53) - 1, 1 << 62))
}

test "powers that only differ far below their leading bits are told apart" {
  // At 3/4, this is (3 * 2^100)^7.
  monomial = Monomial { weight: Power(Integer.from_int(4).shl(100), 7), degree: 7 }
  nudge = each(-1, 0, 1)
  goal = Power(Integer.from_int(3).shl(100).add_int(nudge), 7)
  expect monomial.reaches(goal, Light.of_float(F32(0.75).bits())) == (nudge <= 0)
  expect monomial.reaches_at_fraction(goal, Fraction(3, 4)) == (nudge <= 0)
}

test "so are powers of any length, however far down they differ" {
  // At 3/4, this is (3 * 2^zeros)^n.
  (n, zeros, nudge) = (u32.max_value(), each(70, 200, 1000), each(-1, 1))
  monomial = Monomial { weight: Power(Integer.from_int(4).shl(zeros), n), degree: n }
  goal = Power(Integer.from_int(3).shl(zeros).add_int(nudge), n)
  expect monomial.reaches(goal, Light.of_float(F32(0.75).bits())) == (nudge < 0)
  expect monomial.reaches_at_fraction(goal, Fraction(3, 4)) == (nudge < 0)
}

// The plain version works out every bit.
fn Monomial.reaches_in_full(self, goal: Power, x: Light) -> Bool {
  left = @weight.in_full().mul(Integer.from_int(x.mantissa).pow(@degree))
  left.compare(goal.in_full().shl(Int(x.shift) * @degree)) >= 0
}

test "leading bits give the answer that whole powers do" (
  weight: i128,
  base: i128,
  p: u8,
  q: u8,
  bits: Bits,
) {
  monomial = Monomial { weight: Power(Integer.from_i128(weight), q), degree: p }
  (goal, light) = (Power(Integer.from_i128(base), q), Light.of_float(bits))
  expect monomial.reaches(goal, light) == monomial.reaches_in_full(goal, light)
}
