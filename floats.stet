// Says what floats are worth, and what the claims about alpha suppose of their arithmetic.
//
// The prover can't follow a rounded product or quotient into its bits. So a lemma that needs one
// says `require floats_round_closely()`. IEEE 754 promises more than that, and floats.tests tries
// it. None of this is compiled.
import big { power }
import ./float_bits { Bits, Light, least_normal_bits, white_bits }
import ./meaning { clamped }

// A float's exact value, as a multiple of the smallest float.
pub spec fn value(bits: Bits) -> Int {
  opaque

  claim result >= 0 and (result == 0) == (bits == 0)

  light = Light.of_float(bits)
  light.mantissa * power(2, 149 - light.shift)
}

// The value that a color or an alpha counts as.
pub spec fn counted(sample: F32) -> Int { value(clamped(sample)) }

pub spec fn one() -> Int { value(white_bits) }

// Whether top/bottom is between the floats on either side of this one. White stands for anything
// brighter too.
pub spec fn is_close(bits: Bits, top: Int, bottom: Int) -> Bool {
  (bits == 0 or value(bits - 1) * bottom <= top * one())
    and (bits == white_bits or top * one() <= value(bits + 1) * bottom)
}

pub spec fn divides_closely(color: F32, alpha: F32) -> Bool {
  not (0.0 < alpha <= 1.0) or is_close(clamped(color / alpha), counted(color), counted(alpha))
}

pub spec fn multiplies_closely(light: F32, alpha: F32) -> Bool {
  if light.bits() > white_bits or alpha.bits() > white_bits { return true }
  product = (light * alpha).bits()
  if light.bits() == 0 or alpha.bits() == 0 { return product == 0 }
  if light.bits() == white_bits { return product == alpha.bits() }
  product <= white_bits
    and is_close(product, value(light.bits()) * value(alpha.bits()), one() * one())
}

pub spec fn divides_levels_closely(level: u16, max_level: u16) -> Bool {
  if max_level == 0 or level > max_level { return true }
  share = (F32(level) / F32(max_level)).bits()
  if level == 0 { share == 0 } else { share <= white_bits and is_close(share, level, max_level) }
}

pub spec fn floats_round_closely() -> Bool {
  opaque

  (every a: F32 {
    every b: F32 { divides_closely(a, b) and multiplies_closely(a, b) }
  })
    and every a: u16 {
      every b: u16 { divides_levels_closely(a, b) }
    }
}

pub proof fn values_rise(low: Bits, high: Bits) {
  require low <= high

  claim value(low) <= value(high)

  (dark, bright) = (Light.of_float(low), Light.of_float(high))
  if dark.shift > bright.shift {
    big.power_of_two_is_monotonic(150 - dark.shift, 149 - bright.shift)
  }
}

pub proof fn values_differ(low: Bits, high: Bits) {
  require low < high

  claim value(low) < value(high)

  step_is_small(low)
  values_rise(low + 1, high)
}

// A float is its mantissa over a power of two.
pub proof fn value_is_fraction(bits: Bits) {
  light = Light.of_float(bits)

  claim value(bits) * power(2, light.shift) == light.mantissa * one()

  big.exponents_add(2, 149 - light.shift, light.shift)
}

// The next float is brighter by at least one part in 2^24, and for a normal float by at most two.
pub proof fn step_is_small(bits: Bits) {
  require bits < white_bits

  claim (value(bits + 1) - value(bits)) * (1 << 24) > value(bits)
  claim if bits >= least_normal_bits { (value(bits + 1) - value(bits)) * (1 << 23) <= value(bits) }
}

// Moving a normal color up one float moves its quotient by alpha up by less than two.
pub proof fn one_step_is_within_two(color: Bits, light: Bits, alpha: Bits) {
  require least_normal_bits <= color < white_bits, light + 2 <= white_bits, alpha > 0

  claim if value(color) * one() <= value(light) * value(alpha) {
    value(color + 1) * one() < value(light + 2) * value(alpha)
  }

  // One step is at most one part in 2^23, and two steps are more.
  prove value(color + 1) * (1 << 23) <= value(color) * ((1 << 23) + 1) by {
    // This needs a normal float.
    step_is_small(color)
  }

  prove value(light + 2) * (1 << 23) > value(light) * ((1 << 23) + 1) by {
    step_is_small(light)

    // This is the second step.
    step_is_small(light + 1)
  }
}

pub proof fn product_is_close(light: F32, alpha: F32) {
  require floats_round_closely(), light.bits() <= white_bits, alpha.bits() <= white_bits

  (product, exact) = ((light * alpha).bits(), value(light.bits()) * value(alpha.bits()))

  claim product <= white_bits and (exact > 0 or product == 0)
  claim if light.bits() == white_bits { product == alpha.bits() }
  claim product == 0 or value(product - 1) * one() <= exact
  claim product == white_bits or exact <= value(product + 1) * one()

  prove multiplies_closely(light, alpha)
}
