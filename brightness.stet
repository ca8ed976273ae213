// Converts between linear light and stored pixel levels, with no rounding slips.
//
//     srgb = brightness.Table(brightness.Curve.srgb(), 255)
//     level = srgb.encode(0.5)
//     light = srgb.decode(level)
//
// Building a table compares long integer powers, so build one once and keep it. Using it only looks
// things up. Rows with alpha are in straight.stet and premultiplied.stet, and dithering is in
// dither.stet.

pub module

part dither, premultiplied, products, straight

import cpu/simd
import cpu/simd512
import ./alphas
import ./buckets { Buckets }
import ./curve as curves
import ./float_bits { Bits, bits_or_zero, least_normal_bits, white_bits }
import ./floats { counted, floats_round_closely, one, value }
import ./fraction
import ./levels as placing
import ./meaning { clamped, falls_at_joint, is_nearest, quotient_rounds_to, rounds_to }
import ./palette { Palette, prefetch_start }
import ./pixel as pixels
import ./quotients { Quotients }
import ./rising { float_decides, quotients_rise }
import ./search { first_passing }
import ./shares

// A straight toe and then a power, such as `Curve.srgb()`. Its numbers are exact Fractions.
pub type Curve = curves.Curve
pub type Fraction = fraction.Fraction

// The level that white is stored as, from 1 to 65,535.
pub type MaxLevel = placing.MaxLevel

// Why a curve can't have a table, and which Part of it doubles back.
pub type Refusal = placing.Refusal
pub type Part = placing.Part

// What a row with alpha is made of, which is `:rgba` or `:gray_alpha`.
pub type Pixel = pixels.Pixel

// A level that's above a table's highest, as a damaged 10-bit file could have.
pub data NoSuchLevel { level: u16, max_level: MaxLevel }

NoSuchLevel is Shown {
  fn text(self) -> Text {
    "there's no level {@level}, since the highest is {@max_level}"
  }
}

// Converts in both directions, for one curve and one number of levels.
pub type Table {
  pub readonly max_level: MaxLevel,
  curve: Curve,
  buckets: Buckets,
  palette: Palette,
} where palette.lights.size == max_level + 1 and buckets.max_level == max_level
  // Each level starts just where the exact curve comes within half a level of it.
  claim @buckets.starts().size == @max_level + 1
  claim placing.are_exact(@buckets.starts(), @curve, @max_level)

  // Release workaround 3 (RELEASES.md): see `rises_through_all`.
  claim @curve.has_usable_exponent() and placing.rises_through_all(@curve, @max_level)

  claim every level, light in @palette.lights {
    light.bits() <= white_bits and is_nearest(@curve, @max_level, light.bits(), level)
  }

// Builds a table whose levels run from 0 to max_level, which is 255 for 8 bits.
pub fn Table.new(curve: Curve, max_level: MaxLevel) -> Table fails Refusal {
  claim if succeeds { result.curve == curve and result.max_level == max_level }

  // A curve that doubles back is refused.
  claim if not curve.has_no_falling_part() or falls_at_joint(curve, max_level) { fails }

  // A curve is only refused for a fault that it has.
  claim if fails refusal { placing.deserves(curve, max_level, refusal) }

  // Each level decodes to a float between its own boundaries.
  claim if succeeds {
    every level in 1..=max_level {
      result.palette.lights[level - 1].bits()
        < result.buckets.starts()[level]
        <= result.palette.lights[level].bits()
    }
  }

  claim terminates

  levels = placing.Levels(curve, max_level)
  Table {
    max_level,
    curve,
    buckets: Buckets(levels.starts),
    palette: Palette(levels.lights.map(bits => F32.from_bits(bits))),
  }
}

// Returns the level that the exact curve rounds this light to. A tie rounds up. Negative light and
// NaN give 0, and light above 1 gives the highest level.
pub fn Table.encode(self, light: F32) -> u16 {
  claim rounds_to(@curve, @max_level, clamped(light), result)
  claim never panics
  claim terminates

  @buckets.level(light)
}

// Returns the float that's nearest to a level's exact light, of those that encode to that level.
pub fn Table.decode(self, level: u16) -> F32 fails NoSuchLevel {
  claim fails == (level > @max_level)
  claim if fails error { error.level == level and error.max_level == @max_level }
  claim if succeeds {
    result.bits() <= white_bits and is_nearest(@curve, @max_level, result.bits(), level)
  }

  claim never panics
  claim terminates

  @check(level)
  @palette.lights[level]
}

// Returns a level's lower boundary, which is the first float from 0 up that encodes to it.
pub fn Table.darkest(self, level: u16) -> F32 fails NoSuchLevel {
  claim fails == (level > @max_level)
  claim if fails error { error.level == level and error.max_level == @max_level }
  claim if succeeds { result.bits() == @buckets.starts()[level] }
  claim never panics
  claim terminates

  @check(level)
  F32.from_bits(@start(level))
}

// Returns the bits of a level's first float.
fn Table.start(self, level: u16) -> u32 {
  proved require level <= @max_level

  claim result == @buckets.starts()[level]

  if @buckets.kept_starts.get(level) is some(start) { return start }
  if level == 0 { return 0 }

  // The boundary is about halfway from the light of the level below to this one's.
  (low, high) = (Int(@palette.lights[level - 1].bits()), Int(@palette.lights[level].bits()))
  first = first_passing(low, high, (low + high) / 2, bits => {
    @encode(F32.from_bits(u32(bits))) == level
  })

  // Release workaround 5 (RELEASES.md): a release may not find its way without these steps.
  proof @light_is_in_level(u16(level - 1))
  proof @light_is_in_level(level)
  proof @float_is_in_level(first)
  proof @float_is_in_level(first - 1)
  u32(first)
}

proof fn Table.light_is_in_level(self, level: u16) {
  require level <= @max_level

  claim buckets.is_in_level(@buckets.starts(), @palette.lights[level].bits(), level)
}

proof fn Table.float_is_in_level(self, bits: Bits) {
  claim buckets.is_in_level(@buckets.starts(), bits, @encode(F32.from_bits(u32(bits))))
}

// Encodes each light into the same place in `levels`.
pub simd fn Table.encode_row(self, lights: [F32], edit levels: [u16]) {
  require levels.size == lights.size

  claim never allocates
  claim never panics
  claim terminates
  claim every i, light in lights { levels[i] == @encode(light) }

  @buckets.fill(lights, edit levels, level => u16(level))
}

// The same as `encode_row`, for a table whose levels fit in a byte.
pub simd fn Table.encode_bytes(self, lights: [F32], edit levels: [u8]) {
  require levels.size == lights.size, @max_level <= 255

  claim never allocates
  claim never panics
  claim terminates
  claim every i, light in lights { levels[i] == @encode(light) }

  @buckets.fill(lights, edit levels, level => u8(level))
}

// Decodes each level into the same place in `lights`. If any is too high, it writes nothing, and
// fails with the highest.
pub simd fn Table.decode_row(self, levels: [u16], edit lights: [F32]) fails NoSuchLevel {
  require lights.size == levels.size

  claim never allocates
  claim never panics
  claim terminates
  claim if fails error { @refuses(levels, error, old lights, lights) }
  claim if succeeds {
    @has_all(levels) and every i, level in levels { identical(lights[i], @decode(level)) }
  }

  prefetch_start(levels, item_bytes: 2)
  if @max_level < u16.max_value() { @check(highest(levels, u16(0))) }
  @palette.fill(levels, edit lights, item_bytes: 2, widen: level => level)
}

// The same as `decode_row`, for levels that are stored in bytes.
pub simd fn Table.decode_bytes(self, levels: [u8], edit lights: [F32]) fails NoSuchLevel {
  require lights.size == levels.size

  claim never allocates
  claim never panics
  claim terminates
  claim if fails error { @refuses(levels, error, old lights, lights) }
  claim if succeeds {
    @has_all(levels) and every i, level in levels { identical(lights[i], @decode(level)) }
  }

  prefetch_start(levels, item_bytes: 1)
  if @max_level < u8.max_value() { @check(highest(levels, u8(0))) }
  if @max_level == u8.max_value() {
    @palette.fill_bytes(levels, edit lights)
  } else {
    @palette.fill(levels, edit lights, item_bytes: 1, widen: level => u16(level))
  }
}

// Every call that decodes a row succeeds just if the table has all its levels.
spec fn Table.has_all(self, levels: [Int]) -> Bool {
  every level in levels { level <= @max_level }
}

// Otherwise it fails with the highest, and its lights are as they were.
spec fn Table.refuses(
  self,
  levels: [Int],
  error: NoSuchLevel,
  before: [F32],
  after: [F32],
) -> Bool {
  not @has_all(levels)
    and error.level == levels.max()
    and error.max_level == @max_level
    and identical(after, before)
}

// Returns a row's highest level, or `zero` if it's empty. It works in the row's own type, since a
// vector holds twice as many bytes as words. `levels.max()` would leave guards in its loop.
inline fn highest<T: Plain + Ordered>(levels: [T], zero: T) -> T {
  var found = zero
  for i, level in levels {
    invariant every j in 0..i { levels[j] <= found }

    found = max(found, level)
  }

  found
}

inline fn Table.check(self, level: u16) fails NoSuchLevel {
  if level > @max_level { fail NoSuchLevel { level, max_level: @max_level } }
}
