// Converts alpha, which never goes through a curve.
import ./exact { white_bits }
import ./levels { MaxLevel }
import ./pixel { Pixel }

// This is 2^-17, which is below half a level of any table.
const faint_bits = (127 - 17) << 23

// Returns alpha's exact value times the highest level, rounded with a tie going up. NaN and
// negative alpha count as 0, and alpha above 1 as 1.
pub inline fn encode(alpha: F32, max_level: MaxLevel) -> u32 {
  claim result <= max_level

  bits = (if alpha > 0.0 { alpha } else { F32(0.0) }).bits().clamp(faint_bits, white_bits)
  (mantissa, shift) = (bits % (1 << 23) + (1 << 23), 150 - (bits >> 23))

  // A float product would round twice. The whole one has 40 bits, but its lowest 8 can't change the
  // level, and without them it fits a vector's 32-bit lane.
  product = mantissa / 256 * u32(max_level) + mantissa % 256 * u32(max_level) / 256
  half_levels = product >> (shift - 9)
  (half_levels + 1) / 2
}

// Returns the float that's nearest to level / max_level. Both are exact as floats, so only the
// division rounds.
pub inline fn decode(level: u16, max_level: MaxLevel) -> F32 { F32(level) / F32(max_level) }

// Encodes a row's alphas, and leaves its colors alone. `narrow` converts a level to the row's type.
pub inline fn encode_row<T: Plain>(
  pixel: Pixel,
  max_level: MaxLevel,
  lights: [F32],
  edit levels: [T],
  narrow: pure fn(u32) -> T,
) {
  require levels.size == lights.size

  pixel.specialize(fixed => {
    for n in 0..lights.size / fixed.size {
      at = n * fixed.size + fixed.size - 1
      levels[at] = narrow(encode(lights[at], max_level))
    }
  })
}

// Decodes a row's alphas, and leaves its colors alone. `widen` converts a level from its stored
// type.
pub inline fn decode_row<T: Plain>(
  pixel: Pixel,
  max_level: MaxLevel,
  levels: [T],
  edit lights: [F32],
  widen: pure fn(T) -> u16,
) {
  require lights.size == levels.size

  pixel.specialize(fixed => {
    for n in 0..levels.size / fixed.size {
      at = n * fixed.size + fixed.size - 1
      lights[at] = decode(widen(levels[at]), max_level)
    }
  })
}

// The same as `decode_row`, but it also multiplies each color by its alpha.
pub inline fn multiply_row<T: Plain>(
  pixel: Pixel,
  max_level: MaxLevel,
  levels: [T],
  edit lights: [F32],
  widen: pure fn(T) -> u16,
) {
  require lights.size == levels.size

  pixel.specialize(fixed => {
    for n in 0..levels.size / fixed.size {
      at = n * fixed.size + fixed.size - 1
      alpha = decode(widen(levels[at]), max_level)
      for k in 0..fixed.size - 1 { lights[n * fixed.size + k] *= alpha }
      lights[at] = alpha
    }
  })
}
