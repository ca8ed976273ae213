fn LongBounds.encloses(self, n: Nat) -> Bool {
  @low.shl(@shift).compare(n) <= 0 and @high.shl(@shift).compare(n) >= 0
}

test "long bounds enclose a power, and lose only a few of the bits that they keep" (
  limbs: List<u64>,
  exponent: u8,
) {
  (base, kept_bits) = (Nat.from_limbs(limbs.first_items(4)), each(128, 1024))
  (bounds, whole) = (LongBounds.of_power(base, exponent, kept_bits), base.pow(exponent))
  expect bounds.encloses(whole)
  expect bounds.high.bit_length() <= kept_bits + 1
  expect not bounds.encloses(whole.add(whole.shr(kept_bits - 16)).add(Nat.from_u64(1)))
}

test "a tie is only settled once no bits are dropped" {
  // These powers have 317 bits.
  kept_bits = each(128, 316, 317)
  nines = LongBounds.of_power(Nat.from_u64(9), 100, kept_bits)
  threes = LongBounds.of_power(Nat.from_u64(3), 200, kept_bits)
  expect nines.is_at_least(threes) == if kept_bits == 317 { true } else { none }
}
