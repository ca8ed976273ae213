fn Bounds.encloses(self, n: Nat) -> Bool {
  Nat.from_u64(u64(@low)).shl(@shift).compare(n) <= 0
    and Nat.from_u64(u64(@high)).shl(@shift).compare(n) >= 0
}

test "bounds enclose the whole product or power" (a: List<u64>, b: List<u64>, exponent: u8) {
  (x, y) = (Nat.from_limbs(a.first_items(4)), Nat.from_limbs(b))
  expect Bounds.of(y).encloses(y)
  expect Bounds.of(x).mul(Bounds.of(y)).encloses(x.mul(y))
  expect Bounds.of(x).pow(exponent).shl(7).encloses(x.pow(exponent).shl(7))
}

test "a comparison is right, or else undecided" (a: u64, b: u64, exponent: u8, shift: u8) {
  for other in [b, a, a +% 1, a -% 1] {
    (x, y) = (Nat.from_u64(a).shl(shift), Nat.from_u64(other).shl(shift))
    answer = Bounds.of(x).pow(exponent).is_at_least(Bounds.of(y).pow(exponent)) else continue
    expect answer == (x.pow(exponent).compare(y.pow(exponent)) >= 0)
  }
}

test "neighboring floats' mantissas are told apart at the highest power" {
  (lower, upper) = (Bounds.exactly((1 << 25) - 2), Bounds.exactly((1 << 25) - 1))
  exponent = u32.max_value()
  expect upper.pow(exponent).is_at_least(lower.pow(exponent)) == true
  expect lower.pow(exponent).is_at_least(upper.pow(exponent)) == false
}

test "a tie is undecided if bits were dropped" {
  expect Bounds.exactly(9).pow(10).is_at_least(Bounds.exactly(3).pow(20)) == true
  expect Bounds.exactly(9).pow(50).is_at_least(Bounds.exactly(3).pow(100)) is none
}
