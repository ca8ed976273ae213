// Reads a float from its bits, for all the code that has to take one apart.
import big { power }

// An F32 has this many bits of fraction, and its exponent is above them.
pub const fraction_bits = 23

// The smallest float is 2^-149, and the subnormal floats are its multiples.
const subnormal_shift = 149

// The bits of the F32 1.0.
pub const white_bits = 0x3f80_0000

// The bits of 2^-126. Below that, a float's mantissa has fewer than 24 bits.
pub const least_normal_bits = 1 << fraction_bits

// The bits of an F32 from 0 to 1. They're in the same order as the floats, and adding 1 gives the
// next float.
pub type Bits = Int where 0 <= it <= white_bits

// Returns a float's bits, or 0 for NaN and negative floats. Floats above 1 keep theirs.
pub inline fn bits_or_zero(sample: F32) -> u32 {
  (if sample > 0.0 { sample } else { F32(0.0) }).bits()
}

// A normal float from 0 to 1 is mantissa / 2^shift. The mantissa has a leading 1 that isn't stored.
pub inline fn normal_mantissa(bits: u32) -> u32 {
  bits % (1 << fraction_bits) + (1 << fraction_bits)
}

pub inline fn normal_shift(bits: u32) -> u32 {
  require bits <= white_bits

  subnormal_shift + 1 - (bits >> fraction_bits)
}

// Any float that isn't negative is mantissa * 2^scale times the smallest float. These two need no
// branch for a subnormal float, so they suit vector code. They take more steps than the two above,
// which are kept so that rows of alphas don't pay for that.
pub inline fn scale_of(bits: u32) -> u32 { bits.saturating_sub(least_normal_bits) >> fraction_bits }

pub inline fn mantissa_of(bits: u32) -> u32 {
  claim result < 1 << 24

  bits - (scale_of(bits) << fraction_bits)
}

// The number mantissa / 2^shift. It can hold any float from 0 to 1 exactly, and also the points
// between two floats that `halfway_after` and `ruler.slice_end` return.
pub data Light { mantissa: Size, shift: u8 }

// The number times 2^255, which is whole.
spec fn Light.scaled(self) -> Int { @mantissa * power(2, 255 - @shift) }

// The value of a float, as the claims define it. Don't merge it with `Light.of_float`, which it
// checks.
//
// Release workaround 3 (RELEASES.md): a definition that a `proved require` uses, such as
// `is_boundary`, has to call this and not the code.
pub spec fn light_of(bits: Bits) -> Light {
  (exponent, fraction) = (bits / (1 << 23), bits % (1 << 23))
  if exponent == 0 { return Light { mantissa: fraction, shift: 149 } }
  Light { mantissa: (1 << 23) + fraction, shift: u8(150 - exponent) }
}

// Returns the value of a float. It's proved to agree with `light_of`, but not that either is the
// float's true value, so test/float_values.stet tries every one.
pub fn Light.of_float(bits: Bits) -> Light {
  claim result == light_of(bits)

  if bits < least_normal_bits { return Light { mantissa: bits, shift: subnormal_shift } }
  Light { mantissa: normal_mantissa(u32(bits)), shift: u8(normal_shift(u32(bits))) }
}

// Returns the number that's halfway from a float to the next one.
pub fn Light.halfway_after(bits: Bits) -> Light {
  claim if bits < white_bits {
    2 * result.scaled() == Light.of_float(bits).scaled() + Light.of_float(bits + 1).scaled()
  }

  float = Light.of_float(bits)
  Light { mantissa: 2 * float.mantissa + 1, shift: float.shift + 1 }
}
