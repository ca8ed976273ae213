// Converts alpha, which never goes through a curve.
import big
import ./float_bits { Bits, Light, bits_or_zero, normal_mantissa, normal_shift, white_bits }
import ./floats { counted, floats_round_closely, one, value }
import ./levels { MaxLevel }
import ./meaning { clamped }
import ./pixel { Pixel }
import ./search { first_passing }

// This is 2^-17, which is below half a level of any table.
pub const faint_bits = (127 - 17) << 23

// Whether alpha times the highest level is within half of this level. A tie goes up.
pub spec fn rounds_to(alpha: F32, max_level: Int, level: Int) -> Bool {
  (2 * level - 1) * one() <= 2 * max_level * counted(alpha) < (2 * level + 1) * one()
}

// Returns alpha's exact value times the highest level, rounded with a tie going up. NaN and
// negative alpha count as 0, and alpha above 1 as 1.
pub inline fn encode(alpha: F32, max_level: MaxLevel) -> u32 {
  claim result <= max_level

  bits = bits_or_zero(alpha).clamp(faint_bits, white_bits)
  rounded(normal_mantissa(bits), normal_shift(bits), max_level)
}

// Rounds mantissa / 2^shift * max_level.
inline fn rounded(mantissa: u32, shift: u32, max_level: MaxLevel) -> u32 {
  require mantissa < 1 << 24, 23 <= shift <= 40

  claim (2 * result - 1) * (1 << shift)
    <= 2 * max_level * mantissa
    < (2 * result + 1) * (1 << shift)

  // A float product would round twice. The whole one has 40 bits, but its lowest 8 can't change the
  // level, and without them it fits a vector's 32-bit lane.
  product = mantissa / 256 * u32(max_level) + mantissa % 256 * u32(max_level) / 256
  half_levels = product >> (shift - 9)
  (half_levels + 1) / 2
}

// Returns the float that's nearest to level / max_level. Both are exact as floats, so only the
// division rounds.
pub inline fn decode(level: u16, max_level: MaxLevel) -> F32 { F32(level) / F32(u16(max_level)) }

// Returns the first alpha whose level isn't 0.
pub fn least_visible(max_level: MaxLevel) -> F32 {
  claim every alpha: F32 { (alpha >= result) == (encode(alpha, max_level) > 0) }

  first = first_passing(
    0,
    white_bits,
    faint_bits,
    bits => encode(F32.from_bits(u32(bits)), max_level) > 0,
  )
  least = F32.from_bits(u32(first))
  prove every alpha: F32 { (alpha >= least) == (encode(alpha, max_level) > 0) } by {
    if alpha >= least {
      // A stronger alpha never has a lower level.
      levels_rise(least, alpha, max_level)
    } else {
      levels_rise(alpha, F32.from_bits(u32(first - 1)), max_level)
    }
  }

  least
}

pub proof fn encode_is_exact(alpha: F32, max_level: MaxLevel) {
  claim rounds_to(alpha, max_level, encode(alpha, max_level))

  bits = max(clamped(alpha), faint_bits)
  (light, level) = (Light.of_float(bits), encode(alpha, max_level))
  prove level == rounded(u32(light.mantissa), u32(light.shift), max_level)
  big.power_of_two_is_shift(light.shift)
  floats.value_is_fraction(bits)
  floats.values_rise(clamped(alpha), bits)
}

pub proof fn levels_rise(faint: F32, strong: F32, max_level: MaxLevel) {
  require clamped(faint) <= clamped(strong)

  claim encode(faint, max_level) <= encode(strong, max_level)

  encode_is_exact(faint, max_level)
  encode_is_exact(strong, max_level)
  floats.values_rise(clamped(faint), clamped(strong))
}

pub proof fn level_comes_back(level: u16, max_level: MaxLevel) {
  require level <= max_level, floats_round_closely()

  alpha = decode(level, max_level)

  claim encode(alpha, max_level) == level
  claim alpha.bits() <= white_bits and (level > 0 or alpha.bits() == 0)

  encode_is_exact(alpha, max_level)
  if level > 0 { close_share_rounds_back(alpha.bits(), level, max_level) }
}

proof fn close_share_rounds_back(bits: Bits, level: Int, max_level: MaxLevel) {
  require 0 < level <= max_level, floats.is_close(bits, level, max_level)

  claim (2 * level - 1) * one() <= 2 * max_level * value(bits) < (2 * level + 1) * one()

  floats.value_is_fraction(faint_bits)
  if bits < faint_bits { floats.values_rise(bits + 1, faint_bits) }
  prove bits >= faint_bits
  floats.step_is_small(bits - 1)
  if bits < white_bits { floats.step_is_small(bits) }
}

// Encodes a row's alphas, and leaves its colors alone. `narrow` converts a level to the row's type.
pub inline fn encode_row<T: Plain>(
  pixel: Pixel,
  max_level: MaxLevel,
  lights: [F32],
  edit levels: [T],
  narrow: pure fn(u32) -> T,
) {
  require levels.size == lights.size

  claim every i, light in lights {
    identical(
      levels[i],
      if pixel.is_alpha(i) { narrow(encode(light, max_level)) } else { (old levels)[i] },
    )
  }

  pixel.specialize(fixed => {
    for n in 0..lights.size / fixed.size {
      invariant every i, light in lights {
        identical(
          levels[i],
          if i < n * fixed.size and fixed.is_alpha(i) {
            narrow(encode(light, max_level))
          } else {
            (old levels)[i]
          },
        )
      }

      at = n * fixed.size + fixed.size - 1
      levels[at] = narrow(encode(lights[at], max_level))
    }
  })
}

// Decodes a row's alphas, and leaves its colors alone. `widen` converts a level from its stored
// type.
pub inline fn decode_row<T: Plain>(
  pixel: Pixel,
  max_level: MaxLevel,
  levels: [T],
  edit lights: [F32],
  widen: pure fn(T) -> u16,
) {
  require lights.size == levels.size

  claim every i, level in levels {
    identical(
      lights[i],
      if pixel.is_alpha(i) { decode(widen(level), max_level) } else { (old lights)[i] },
    )
  }

  pixel.specialize(fixed => {
    for n in 0..levels.size / fixed.size {
      at = n * fixed.size + fixed.size - 1
      lights[at] = decode(widen(levels[at]), max_level)
    }
  })
}

// The same as `decode_row`, but it also multiplies each color by its alpha.
pub inline fn multiply_row<T: Plain>(
  pixel: Pixel,
  max_level: MaxLevel,
  levels: [T],
  edit lights: [F32],
  widen: pure fn(T) -> u16,
) {
  require lights.size == levels.size

  proved require levels.size % pixel.size == 0

  claim every i in 0..levels.size {
    alpha = decode(widen(levels[pixel.alpha_of(i)]), max_level)
    identical(lights[i], if pixel.is_alpha(i) { alpha } else { (old lights)[i] * alpha })
  }

  pixel.specialize(fixed => {
    for n in 0..levels.size / fixed.size {
      at = n * fixed.size + fixed.size - 1
      alpha = decode(widen(levels[at]), max_level)
      for k in 0..fixed.size - 1 { lights[n * fixed.size + k] *= alpha }
      lights[at] = alpha
    }
  })
}
