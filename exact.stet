// Compares a fractional power of some light with a fraction, and rounds nothing.
//
// For numbers that aren't negative, x^(p/q) >= a/b just when x^p * b^q >= a^q, and long integers
// can settle that.
import big { Integer, power }
import ./fraction { Fraction }

// The bits of the F32 1.0.
pub const white_bits = 0x3f80_0000

// The bits of an F32 from 0 to 1. They're in the same order as the floats, and adding 1 gives the
// next float.
pub type Bits = Int where 0 <= it <= white_bits

// The number mantissa / 2^shift, which is a float or lies halfway between two.
pub data Light { mantissa: Size, shift: u8 }

// Returns the value of a float.
pub fn Light.of_float(bits: Bits) -> Light {
  exponent = bits / (1 << 23)
  fraction = bits % (1 << 23)
  if exponent == 0 { return Light { mantissa: fraction, shift: 149 } }
  Light { mantissa: (1 << 23) + fraction, shift: u8(150 - exponent) }
}

// Returns the number that's halfway from a float to the next one.
pub fn Light.halfway_after(bits: Bits) -> Light {
  float = Light.of_float(bits)
  Light { mantissa: 2 * float.mantissa + 1, shift: float.shift + 1 }
}

// The inequality weight * x^degree >= goal. Its long powers are worked out once, so that it can be
// tried on several values of x.
pub data Inequality { weight: Integer, degree: u32, goal: Integer }

pub spec fn Inequality.is_true_at(self, x: Light) -> Bool {
  @weight.value() * power(x.mantissa, @degree) >= @goal.value() * power(2, x.shift * @degree)
}

pub fn Inequality.holds_at(self, x: Light) -> Bool {
  claim result == @is_true_at(x)

  left = @weight.mul(Integer.from_int(x.mantissa).pow(@degree))
  left.compare(@goal.shl(Int(x.shift) * @degree)) >= 0
}

pub fn Inequality.holds_at_fraction(self, x: Fraction) -> Bool {
  claim result
    == (@weight.value() * power(x.numerator, @degree)
      >= @goal.value() * power(x.denominator, @degree))

  left = @weight.mul(Integer.from_int(x.numerator).pow(@degree))
  left.compare(@goal.mul(Integer.from_int(x.denominator).pow(@degree))) >= 0
}
