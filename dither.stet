// Encodes with noise, so that gradients don't band.
//
// A light lies between the decoded lights of two neighboring levels, and its plain level is always
// one of them. So it's encoded as usual, and the palette then gives the other.

part of brightness

// Returns one of the two levels whose decoded lights this light lies between. It's the upper if the
// light's exact share of that gap is at least (noise + 1/2) / 256.
//
// So light that's less than 1/512 of a gap from a level's keeps that level, and colors don't creep.
// Negative light and NaN count as 0, and light beyond the first or last level's gets that level.
pub fn Table.encode_dithered(self, light: F32, noise: u8) -> u16 {
  claim never allocates
  claim never panics
  claim terminates

  u16(@dither(@encode(light), light, noise))
}

// Dithers each light with the noise at the same place, into that place in `levels`.
pub simd fn Table.encode_dithered_row(self, lights: [F32], noise: [u8], edit levels: [u16]) {
  require levels.size == lights.size, noise.size == lights.size

  claim never allocates
  claim never panics
  claim terminates
  claim every i, light in lights { levels[i] == @encode_dithered(light, noise[i]) }

  @encode_row(lights, edit levels)
  simd.enable_gathers()
  simd512.enable()
  for i, light in lights { levels[i] = u16(@dither(levels[i], light, noise[i])) }
}

// The same as `encode_dithered_row`, for a table whose levels fit in a byte.
//
// Release workaround 3 (RELEASES.md): the two have twin loops. A shared one would take closures,
// and its `proved require` would have to call one.
pub simd fn Table.encode_dithered_bytes(self, lights: [F32], noise: [u8], edit levels: [u8]) {
  require levels.size == lights.size, noise.size == lights.size, @max_level <= 255

  claim never allocates
  claim never panics
  claim terminates
  claim every i, light in lights { levels[i] == @encode_dithered(light, noise[i]) }

  @encode_bytes(lights, edit levels)
  simd.enable_gathers()
  simd512.enable()
  for i, light in lights { levels[i] = u8(@dither(levels[i], light, noise[i])) }
}

// Turns a light's plain level into its dithered one. It only chooses between values, so a row of it
// can be vectorized.
inline fn Table.dither(self, plain: u32, light: F32, noise: u8) -> u32 {
  proved require plain <= @max_level

  claim result <= @max_level

  (bits, plain_bits) = (bits_or_zero(light), @palette.lights[plain].bits())

  // Light that's beyond the first or last level has that one on both sides.
  other = if bits < plain_bits { max(plain, 1) - 1 } else { min(plain + 1, u32(@max_level)) }
  other_bits = @palette.lights[other].bits()
  (low, high) = (min(plain_bits, other_bits), max(plain_bits, other_bits))
  goes_up = shares.reaches(low, bits.clamp(low, high), high, noise)
  if goes_up { max(plain, other) } else { min(plain, other) }
}
