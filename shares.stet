// Compares how far a float lies from a darker one to a brighter one with a byte of noise, exactly.
//
// Floats would round that share, and even an F64 can't hold the gap between two that are many
// octaves apart. So this works on their mantissas, in integers that fit a vector's 32-bit lanes.
import ./exact { Bits, white_bits }

// Whether (light - low) / (high - low) is at least noise / 256. It takes the floats' bits.
pub inline fn reaches(low: u32, light: u32, high: u32, noise: u8) -> Bool {
  require low < light < high <= white_bits

  // That's when 256 * light - (256 - noise) * low >= noise * high. Each step changes to the units
  // of a brighter float, and rounds the left side down. The right is whole, so nothing is lost.
  low_part = shift_rounding_up((256 - u32(noise)) * mantissa(low), octave(light) - octave(low))
  rest = shift_rounding_down(256 * mantissa(light) - low_part, octave(high) - octave(light))
  rest >= u32(noise) * mantissa(high)
}

// A float is mantissa * 2^octave times the smallest float.
inline fn octave(bits: u32) -> u32 { max(bits >> 23, 1) - 1 }

inline fn mantissa(bits: u32) -> u32 {
  claim result < 1 << 24

  bits - (octave(bits) << 23)
}

inline fn shift_rounding_down(n: u32, count: u32) -> u32 {
  if count < 32 { n >> count } else { 0 }
}

inline fn shift_rounding_up(n: u32, count: u32) -> u32 {
  if n == 0 { 0 } else { shift_rounding_down(n - 1, count) + 1 }
}
