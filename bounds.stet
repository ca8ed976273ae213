// Works out just the leading bits of a long product or power, and keeps track of what was dropped.
import big { Nat }

const kept_bits = 62

type Leading = Int where 0 <= it <= 1 << kept_bits

// Stands for a whole number from low * 2^shift to high * 2^shift.
pub data Bounds { low: Leading, high: Leading, shift: Size }

pub spec fn Bounds.has(self, n: Int) -> Bool { @low * (1 << @shift) <= n <= @high * (1 << @shift) }

pub fn Bounds.of(n: Nat) -> Bounds {
  if n.to_u64() is some(short) and short <= 1 << kept_bits { return Bounds.exactly(Int(short)) }
  shift = n.bit_length() - kept_bits
  leading = n.shr(shift).to_u64() else panic("the leading bits fit a word")
  Bounds { low: Int(leading), high: Int(leading) + 1, shift }
}

pub fn Bounds.exactly(n: Leading) -> Bounds { Bounds { low: n, high: n, shift: 0 } }

pub inline fn Bounds.mul(self, other: Bounds) -> Bounds {
  (low, high) = (i128(@low) * other.low, i128(@high) * other.high)
  dropped = u64(high >> kept_bits).bit_width()
  Bounds {
    low: Int(low >> dropped),
    high: Int(high >> dropped) + Int(dropped > 0),
    shift: @shift + other.shift + dropped,
  }
}

// The bounds drift apart by about one part in 2^60 for each factor.
pub fn Bounds.pow(self, exponent: u32) -> Bounds {
  if exponent == 0 { return Bounds.exactly(1) }
  var product = self
  for bit in reverse 0..exponent.bit_width() - 1 {
    product = product.mul(product)
    if (exponent >> bit) & 1 == 1 { product = product.mul(self) }
  }

  product
}

pub fn Bounds.shl(self, count: Size) -> Bounds { Bounds { ..self, shift: @shift + count } }

// Returns none if the bounds overlap, so that only the dropped bits could tell.
pub fn Bounds.is_at_least(self, other: Bounds) -> Bool? {
  // A longer shift wouldn't change how two leading parts compare.
  lead = (@shift - other.shift).clamp(-kept_bits - 1, kept_bits + 1)
  (mine, theirs) = (max(lead, 0), max(-lead, 0))
  if i128(@low) << mine >= i128(other.high) << theirs { return true }
  if i128(@high) << mine < i128(other.low) << theirs { return false }
  none
}
