// Works out just the leading bits of a long product or power, and keeps track of what was dropped.
import big { Nat, power }

const kept_bits = 62

type Leading = Int where 0 <= it <= 1 << kept_bits

// Stands for a whole number from low * 2^shift to high * 2^shift.
pub data Bounds { low: Leading, high: Leading, shift: Size }

pub spec fn Bounds.least(self) -> Int { @low * power(2, @shift) }
pub spec fn Bounds.most(self) -> Int { @high * power(2, @shift) }
pub spec fn Bounds.has(self, n: Int) -> Bool { @least() <= n <= @most() }

pub fn Bounds.of(n: Nat) -> Bounds {
  claim result.has(n.value())

  if n.to_u64() is some(short) and short <= 1 << kept_bits { return Bounds.exactly(Int(short)) }
  shift = n.bit_length() - kept_bits
  leading = n.shr(shift).to_u64() else panic("the leading bits fit a word")
  Bounds { low: Int(leading), high: Int(leading) + 1, shift }
}

pub fn Bounds.exactly(n: Leading) -> Bounds { Bounds { low: n, high: n, shift: 0 } }

pub inline fn Bounds.mul(self, other: Bounds) -> Bounds {
  claim result.least() <= @least() * other.least() and @most() * other.most() <= result.most()

  (low, high) = (i128(@low) * other.low, i128(@high) * other.high)
  dropped = u64(high >> kept_bits).bit_width()
  proof big.exponents_add(2, @shift, other.shift)
  proof big.exponents_add(2, @shift + other.shift, dropped)
  proof big.power_of_two_is_shift(dropped)
  Bounds {
    low: Int(low >> dropped),
    high: Int(high >> dropped) + Int(dropped > 0),
    shift: @shift + other.shift + dropped,
  }
}

// The bounds drift apart by about one part in 2^60 for each factor.
pub fn Bounds.pow(self, exponent: u32) -> Bounds {
  claim result.least() <= power(@least(), exponent) and power(@most(), exponent) <= result.most()

  if exponent == 0 { return Bounds.exactly(1) }
  var product = self
  for bit in reverse 0..exponent.bit_width() - 1 {
    invariant product.least() <= power(@least(), exponent >> bit)
    invariant power(@most(), exponent >> bit) <= product.most()

    spec done = Int(exponent >> (bit + 1))
    prove exponent >> bit == 2 * done + ((exponent >> bit) & 1)
    proof big.exponents_add(@least(), done, done)
    proof big.exponents_add(@most(), done, done)
    proof big.power_is_nonnegative(@most(), done)
    product = product.mul(product)
    prove product.least() <= power(@least(), 2 * done)
      and power(@most(), 2 * done) <= product.most()
    if (exponent >> bit) & 1 == 1 { product = product.mul(self) }
  }

  product
}

pub fn Bounds.shl(self, count: Size) -> Bounds {
  claim result.least() == @least() * power(2, count) and result.most() == @most() * power(2, count)

  proof big.exponents_add(2, @shift, count)
  Bounds { ..self, shift: @shift + count }
}

// Returns none if the bounds overlap, so that only the dropped bits could tell.
pub fn Bounds.is_at_least(self, other: Bounds) -> Bool? {
  claim if result == true { @least() >= other.most() }
  claim if result == false { @most() < other.least() }

  // A longer shift wouldn't change how two leading parts compare.
  lead = (@shift - other.shift).clamp(-kept_bits - 1, kept_bits + 1)
  (mine, theirs) = (max(lead, 0), max(-lead, 0))
  spec common = min(@shift, other.shift)
  proof big.exponents_add(2, common, @shift - common)
  proof big.exponents_add(2, common, other.shift - common)
  proof big.power_of_two_is_shift(mine)
  proof big.power_of_two_is_shift(theirs)
  proof big.power_of_two_is_monotonic(mine, @shift - common)
  proof big.power_of_two_is_monotonic(theirs, other.shift - common)
  if i128(@low) << mine >= i128(other.high) << theirs { return true }
  if i128(@high) << mine < i128(other.low) << theirs { return false }
  none
}

pub proof fn power_grows(low: Int, high: Int, exponent: Int) {
  require 0 <= low <= high

  claim 0 <= power(low, exponent) <= power(high, exponent)

  if exponent > 0 { power_grows(low, high, exponent - 1) }
}

pub proof fn exponents_multiply(base: Int, m: Int, n: Int) {
  require m >= 0, n >= 0

  claim power(power(base, m), n) == power(base, m * n)

  if n > 0 {
    exponents_multiply(base, m, n - 1)
    big.exponents_add(base, m, m * (n - 1))
  }
}

pub proof fn product_is_between(a: Bounds, b: Bounds, x: Int, y: Int) {
  require a.has(x), b.has(y)

  claim a.least() * b.least() <= x * y <= a.most() * b.most()
}
