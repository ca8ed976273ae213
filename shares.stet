// Compares how far a float lies from a darker one to a brighter one with a byte of noise, exactly.
//
// Floats would round that share, and even an F64 can't hold the gap between two that are many
// octaves apart. So this works on their mantissas, in integers that fit a vector's 32-bit lanes.
//
// The noise counts as a whole number and a half, so those integers have halves too. Counting in
// halves would take 33 bits, and 64-bit lanes are twice as slow. So each is kept as a RoundedUp or
// a RoundedDown, which has whole units, and remembers whether it was rounded by a half to get them.
import big { power }
import ./float_bits { mantissa_of, scale_of, white_bits }
import ./floats { value }

// Whether light - low is at least (noise + 1/2) / 256 of high - low. It takes the floats' bits.
pub inline fn reaches(low: u32, light: u32, high: u32, noise: u8) -> Bool {
  require low <= light <= high

  claim never panics

  // That's when 256 * light - (255 - noise + 1/2) * low >= (noise + 1/2) * high. Each shift changes
  // to the units of a brighter float, and rounds the left side down to a half. What it's compared
  // with is a whole number of halves, so that can't change the answer.
  (first_shift, second_shift) = (scale_of(light) - scale_of(low), scale_of(high) - scale_of(light))
  low_part = weighted(mantissa_of(low), 255 - u32(noise))
  left = low_part.shifted(first_shift).taken_from(256 * mantissa_of(light))
  left.shifted(second_shift).is_at_least_weighted(mantissa_of(high), u32(noise))
}

pub proof fn reaches_is_exact(low: u32, light: u32, high: u32, noise: u8) {
  require low <= light <= high <= white_bits

  claim reaches(low, light, high, noise)
    == (512 * (value(light) - value(low)) >= (2 * noise + 1) * (value(high) - value(low)))

  // These are the same as in the code.
  (first_shift, second_shift) =
    (u32(scale_of(light) - scale_of(low)), u32(scale_of(high) - scale_of(light)))
  low_part = weighted(mantissa_of(low), u32(255 - noise))
  left = low_part.shifted(first_shift).taken_from(u32(256 * mantissa_of(light)))

  // The darkest float's unit, and how many times larger each next float's is.
  (unit, light_scale, high_scale) =
    (power(2, scale_of(low)), power(2, first_shift), power(2, second_shift))

  prove value(light) == mantissa_of(light) * light_scale * unit by {
    big.exponents_add(2, scale_of(low), first_shift)
  }

  prove value(high) == mantissa_of(high) * high_scale * light_scale * unit by {
    big.exponents_add(2, scale_of(light), second_shift)
  }

  right_halves = (2 * noise + 1) * mantissa_of(high)
  left.shift_is_exact(second_shift, right_halves)

  // That undoes the second shift, and the next lines undo the first.
  prove reaches(low, light, high, noise) == (left.halves() >= right_halves * high_scale)
  room = 512 * mantissa_of(light) - right_halves * high_scale
  low_part.shift_is_exact(first_shift, room)
  prove (left.halves() >= right_halves * high_scale) == (low_part.halves() <= room * light_scale)
  prove 512 * (value(light) - value(low)) - (2 * noise + 1) * (value(high) - value(low))
    == (room * light_scale - low_part.halves()) * unit
}

// A number that's half a unit less than `units` if `parity` is odd, and otherwise equal to it. Only
// the lowest bit of `parity` matters, and clearing the others would take time.
data RoundedUp { units: u32, parity: u32 }

// The same, for a number that can be half a unit more.
data RoundedDown { units: u32, parity: u32 }

spec fn RoundedUp.halves(self) -> Int { 2 * @units - @parity % 2 }

spec fn RoundedDown.halves(self) -> Int { 2 * @units + @parity % 2 }

// Returns (weight + 1/2) * mantissa. That has a half just if the mantissa is odd.
inline fn weighted(mantissa: u32, weight: u32) -> RoundedUp {
  require mantissa < 1 << 24, weight <= 255

  claim result.halves() == (2 * weight + 1) * mantissa

  RoundedUp { units: weight * mantissa + (mantissa + 1) / 2, parity: mantissa }
}

// Returns units - self, which has a half just if self has.
inline fn RoundedUp.taken_from(self, units: u32) -> RoundedDown {
  require @units <= units

  claim result.halves() == 2 * units - @halves()

  RoundedDown { units: units - @units, parity: @parity }
}

inline fn RoundedDown.is_at_least_weighted(self, mantissa: u32, weight: u32) -> Bool {
  require mantissa < 1 << 24, weight <= 255

  claim result == (@halves() >= (2 * weight + 1) * mantissa)

  @units >= weight * mantissa + (mantissa + 1 - @parity % 2) / 2
}

// These two divide by 2^shift, and round to a half in their own direction. Shifting one place less
// counts the answer in halves, so that gives its parity. With no shift, the parity is as it was.
inline fn RoundedUp.shifted(self, shift: u32) -> RoundedUp {
  RoundedUp {
    units: shift_rounding_up(@units, shift),
    parity: if shift > 0 { shift_rounding_up(@units, shift - 1) } else { @parity },
  }
}

inline fn RoundedDown.shifted(self, shift: u32) -> RoundedDown {
  RoundedDown {
    units: shift_rounding_down(@units, shift),
    parity: if shift > 0 { shift_rounding_down(@units, shift - 1) } else { @parity },
  }
}

// Neither rounding changes how a number compares with a limit that's a whole number of halves.
proof fn RoundedUp.shift_is_exact(self, shift: u32, limit: Int) {
  require @halves() >= 0

  claim (@shifted(shift).halves() <= limit) == (@halves() <= limit * power(2, shift))

  if shift > 0 and @units > 0 {
    one_more_place_halves(u32(@units - 1), u32(shift - 1))
    shift_keeps_comparison(u32(@units - 1), u32(shift - 1), limit)
  }
}

proof fn RoundedDown.shift_is_exact(self, shift: u32, limit: Int) {
  claim (@shifted(shift).halves() >= limit) == (@halves() >= limit * power(2, shift))

  if shift > 0 {
    one_more_place_halves(@units, u32(shift - 1))
    shift_keeps_comparison(@units, u32(shift - 1), limit)
  }
}

proof fn one_more_place_halves(n: u32, count: u32) {
  require count < u32.max_value()

  claim shift_rounding_down(n, u32(count + 1)) == shift_rounding_down(n, count) / 2
}

proof fn shift_keeps_comparison(n: u32, count: u32, whole: Int) {
  claim (shift_rounding_down(n, count) >= whole) == (n >= whole * power(2, count))
}

inline fn shift_rounding_down(n: u32, count: u32) -> u32 {
  if count < 32 { n >> count } else { 0 }
}

inline fn shift_rounding_up(n: u32, count: u32) -> u32 {
  if n == 0 { 0 } else { shift_rounding_down(n - 1, count) + 1 }
}
