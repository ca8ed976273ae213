// Compares how far a float lies from a darker one to a brighter one with a byte of noise, exactly.
//
// Floats would round that share, and even an F64 can't hold the gap between two that are many
// octaves apart. So this works on their mantissas, in integers that fit a vector's 32-bit lanes.
import big { power }
import ./exact { least_normal_bits, white_bits }
import ./floats { value }

// Whether light - low is at least noise / 256 of high - low. It takes the floats' bits.
pub inline fn reaches(low: u32, light: u32, high: u32, noise: u8) -> Bool {
  require low <= light <= high

  claim never panics

  // That's when 256 * light - (256 - noise) * low >= noise * high. Each step changes to the units
  // of a brighter float, and rounds the left side down. The right is whole, so nothing is lost.
  low_part = shift_rounding_up((256 - u32(noise)) * mantissa(low), octave(light) - octave(low))
  rest = shift_rounding_down(256 * mantissa(light) - low_part, octave(high) - octave(light))
  rest >= u32(noise) * mantissa(high)
}

pub proof fn reaches_is_exact(low: u32, light: u32, high: u32, noise: u8) {
  require low <= light <= high <= white_bits

  claim reaches(low, light, high, noise)
    == (256 * (value(light) - value(low)) >= noise * (value(high) - value(low)))

  low_weight = (256 - u32(noise)) * mantissa(low)
  low_part = shift_rounding_up(low_weight, octave(light) - octave(low))
  left = 256 * mantissa(light) - low_part
  right = u32(noise) * mantissa(high)

  // The darkest float's unit, and how many times larger each next float's is.
  (unit, light_scale, high_scale) = (
    power(2, octave(low)),
    power(2, octave(light) - octave(low)),
    power(2, octave(high) - octave(light)),
  )

  prove value(light) == mantissa(light) * light_scale * unit by {
    big.exponents_add(2, octave(low), octave(light) - octave(low))
  }

  prove value(high) == mantissa(high) * high_scale * light_scale * unit by {
    big.exponents_add(2, octave(light), octave(high) - octave(light))
  }

  // Undo the second shift, and then the first.
  prove reaches(low, light, high, noise) == (left >= right * high_scale) by {
    shift_keeps_comparison(u32(left), u32(octave(high) - octave(light)), right)
  }

  room = 256 * mantissa(light) - right * high_scale
  prove (low_part <= room) == (low_weight <= room * light_scale) by {
    if low_weight > 0 {
      shift_keeps_comparison(u32(low_weight - 1), u32(octave(light) - octave(low)), room)
    }
  }

  prove 256 * (value(light) - value(low)) - noise * (value(high) - value(low))
    == (room * light_scale - low_weight) * unit
}

proof fn shift_keeps_comparison(n: u32, count: u32, whole: Int) {
  claim (shift_rounding_down(n, count) >= whole) == (n >= whole * power(2, count))
}

// A float is mantissa * 2^octave times the smallest float.
inline fn octave(bits: u32) -> u32 { bits.saturating_sub(least_normal_bits) >> 23 }

inline fn mantissa(bits: u32) -> u32 {
  claim result < 1 << 24

  bits - (octave(bits) << 23)
}

inline fn shift_rounding_down(n: u32, count: u32) -> u32 {
  if count < 32 { n >> count } else { 0 }
}

inline fn shift_rounding_up(n: u32, count: u32) -> u32 {
  if n == 0 { 0 } else { shift_rounding_down(n - 1, count) + 1 }
}
