// Compares how far a float lies from a darker one to a brighter one with a byte of noise, exactly.
//
// Floats would round that share, and even an F64 can't hold the gap between two that are many
// octaves apart. So this works on their mantissas, in integers that fit a vector's 32-bit lanes.
import big { power }
import ./float_bits { mantissa_of, scale_of, white_bits }
import ./floats { value }

// Whether light - low is at least (noise + 1/2) / 256 of high - low. It takes the floats' bits.
pub inline fn reaches(low: u32, light: u32, high: u32, noise: u8) -> Bool {
  require low <= light <= high

  claim never panics

  // That's when 256 * light - (255 - noise + 1/2) * low >= (noise + 1/2) * high. Each step changes
  // to the units of a brighter float, and rounds the left side down.
  (first_shift, second_shift) = (scale_of(light) - scale_of(low), scale_of(high) - scale_of(light))
  low_weight = (255 - u32(noise)) * mantissa_of(low) + (mantissa_of(low) + 1) / 2
  left = 256 * mantissa_of(light) - shift_rounding_up(low_weight, first_shift)
  rest = shift_rounding_down(left, second_shift)

  // The right side is a whole number of halves, so it matters whether the last step dropped half a
  // unit or more. Working in halves throughout would take 33 bits.
  halves = if second_shift > 0 {
    shift_rounding_down(left, second_shift - 1)
  } else if first_shift > 0 {
    shift_rounding_up(low_weight, first_shift - 1)
  } else {
    mantissa_of(low)
  }

  rest >= u32(noise) * mantissa_of(high) + (mantissa_of(high) + 1 - halves % 2) / 2
}

pub proof fn reaches_is_exact(low: u32, light: u32, high: u32, noise: u8) {
  require low <= light <= high <= white_bits

  claim reaches(low, light, high, noise)
    == (512 * (value(light) - value(low)) >= (2 * noise + 1) * (value(high) - value(low)))

  // These count in halves.
  (first_shift, second_shift) =
    (u32(scale_of(light) - scale_of(low)), u32(scale_of(high) - scale_of(light)))
  low_weight = (511 - 2 * noise) * mantissa_of(low)
  low_part = divided_rounding_up(low_weight, first_shift)
  left = 512 * mantissa_of(light) - low_part
  right = (2 * noise + 1) * mantissa_of(high)

  // The darkest float's unit, and how many times larger each next float's is.
  (unit, light_scale, high_scale) =
    (power(2, scale_of(low)), power(2, first_shift), power(2, second_shift))

  prove value(light) == mantissa_of(light) * light_scale * unit by {
    big.exponents_add(2, scale_of(low), first_shift)
  }

  prove value(high) == mantissa_of(high) * high_scale * light_scale * unit by {
    big.exponents_add(2, scale_of(light), second_shift)
  }

  // Undo the second shift, and then the first.
  whole_weight = u32((255 - noise) * mantissa_of(low) + (mantissa_of(low) + 1) / 2)
  shift_up_keeps_half(whole_weight, first_shift, low_weight)
  whole_left = u32(256 * mantissa_of(light) - shift_rounding_up(whole_weight, first_shift))
  prove whole_left == left / 2
  prove reaches(low, light, high, noise) == (left >= right * high_scale) by {
    if second_shift > 0 {
      shift_keeps_comparison(whole_left, u32(second_shift - 1), right)
      shift_halves(whole_left, u32(second_shift - 1))
    }
  }

  room = 512 * mantissa_of(light) - right * high_scale
  prove (low_part <= room) == (low_weight <= room * light_scale)
  prove 512 * (value(light) - value(low)) - (2 * noise + 1) * (value(high) - value(low))
    == (room * light_scale - low_weight) * unit
}

spec fn divided_rounding_up(n: Int, count: u32) -> Int { n.ceil_div(power(2, count)) }

proof fn shift_halves(n: u32, count: u32) {
  require count < 256

  claim shift_rounding_down(n, u32(count + 1)) == shift_rounding_down(n, count) / 2
}

proof fn shift_up_keeps_half(half: u32, count: u32, n: Int) {
  require n >= 0, half == (n + 1) / 2, count < 256

  claim shift_rounding_up(half, count) == (divided_rounding_up(n, count) + 1) / 2
  claim if count > 0 {
    shift_rounding_up(half, u32(count - 1)) == divided_rounding_up(n, count)
  }

  if count > 0 and half > 0 {
    shift_halves(u32(half - 1), u32(count - 1))
    shift_keeps_comparison(u32(half - 1), u32(count - 1), divided_rounding_up(n, count))
    shift_keeps_comparison(u32(half - 1), u32(count - 1), divided_rounding_up(n, count) - 1)
  }
}

proof fn shift_keeps_comparison(n: u32, count: u32, whole: Int) {
  claim (shift_rounding_down(n, count) >= whole) == (n >= whole * power(2, count))
}

inline fn shift_rounding_down(n: u32, count: u32) -> u32 {
  if count < 32 { n >> count } else { 0 }
}

inline fn shift_rounding_up(n: u32, count: u32) -> u32 {
  if n == 0 { 0 } else { shift_rounding_down(n - 1, count) + 1 }
}
