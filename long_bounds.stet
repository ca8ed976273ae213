// The same as bounds.stet, for as many leading bits as are asked for. It's much slower, so it's
// kept for near ties.
import big { Nat, power }

// Stands for a whole number from low * 2^shift to high * 2^shift.
pub data LongBounds { low: Nat, high: Nat, shift: Size }

pub spec fn LongBounds.least(self) -> Int { @low.value() * power(2, @shift) }
pub spec fn LongBounds.most(self) -> Int { @high.value() * power(2, @shift) }
pub spec fn LongBounds.has(self, n: Int) -> Bool { @least() <= n <= @most() }

pub fn LongBounds.exactly(n: Nat) -> LongBounds { LongBounds { low: n, high: n, shift: 0 } }

// Returns bounds on base^exponent, which are exact if that fits in `kept_bits`.
pub fn LongBounds.of_power(base: Nat, exponent: u32, kept_bits: Size) -> LongBounds {
  claim result.has(power(base.value(), exponent))

  var product = LongBounds.exactly(Nat.from_u64(1))
  for bit in reverse 0..exponent.bit_width() {
    invariant product.has(power(base.value(), Int(exponent) >> bit))

    spec done = Int(exponent) >> (bit + 1)
    prove exponent >> bit == 2 * done + ((exponent >> bit) & 1)
    proof big.exponents_add(base.value(), done, done)
    product = product.mul(product, kept_bits)
    prove product.has(power(base.value(), 2 * done))
    if (exponent >> bit) & 1 == 1 { product = product.mul(LongBounds.exactly(base), kept_bits) }
  }

  product
}

pub fn LongBounds.mul(self, other: LongBounds, kept_bits: Size) -> LongBounds {
  claim result.least() <= @least() * other.least() and @most() * other.most() <= result.most()

  proof big.exponents_add(2, @shift, other.shift)
  (low, high) = (@low.mul(other.low), @high.mul(other.high))
  dropped = max(high.bit_length() - kept_bits, 0)
  LongBounds { low, high, shift: @shift + other.shift }.without_bits(dropped)
}

// Returns none if the bounds overlap, so that only the dropped bits could tell.
pub fn LongBounds.is_at_least(self, other: LongBounds) -> Bool? {
  claim if result == true { @least() >= other.most() }
  claim if result == false { @most() < other.least() }

  shift = max(@shift, other.shift)
  (mine, theirs) = (@without_bits(shift - @shift), other.without_bits(shift - other.shift))
  if mine.low.compare(theirs.high) >= 0 { return true }
  if mine.high.compare(theirs.low) < 0 { return false }
  none
}

// Drops this many of the lowest bits, and widens the bounds to make up for them.
fn LongBounds.without_bits(self, count: Size) -> LongBounds {
  claim result.least() <= @least() and @most() <= result.most()
  claim result.shift == @shift + count

  proof big.exponents_add(2, @shift, count)
  LongBounds {
    low: @low.shr(count),
    high: @high.shr(count).add(Nat.from_u64(u64(count > 0))),
    shift: @shift + count,
  }
}
