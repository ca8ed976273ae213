// Encodes with noise, so that gradients don't band.
//
// A light lies between the decoded lights of two neighboring levels, and its plain level is always
// one of them. So it's encoded as usual, and the palette then gives the other.

part of brightness

// Returns one of the two levels whose decoded lights this light lies between. It's the upper if the
// light's exact share of that gap is at least noise / 256.
//
// A level's own decoded light keeps that level with any noise, even 0, so colors don't creep.
// Negative light and NaN count as 0, and light beyond the first or last level's gets that level.
pub fn Table.encode_dithered(self, light: F32, noise: u8) -> u16 {
  @dither(@encode(light), light, noise)
}

// Dithers each light with the noise at the same place, into that place in `levels`.
pub simd fn Table.encode_dithered_row(self, lights: [F32], noise: [u8], edit levels: [u16]) {
  require levels.size == lights.size, noise.size == lights.size

  @encode_row(lights, edit levels)
  for i, light in lights { levels[i] = @dither(levels[i], light, noise[i]) }
}

// The same as `encode_dithered_row`, for a table whose levels fit in a byte.
pub simd fn Table.encode_dithered_bytes(self, lights: [F32], noise: [u8], edit levels: [u8]) {
  require levels.size == lights.size, noise.size == lights.size, @max_level <= 255

  @encode_bytes(lights, edit levels)
  for i, light in lights { levels[i] = u8(@dither(levels[i], light, noise[i])) }
}

// Turns a light's plain level into its dithered one.
inline fn Table.dither(self, plain: u16, light: F32, noise: u8) -> u16 {
  bits = buckets.bits_of(light)
  lower = plain - u16(plain > 0 and bits < @palette.lights[plain].bits())
  if lower == @max_level { return lower }
  (low, high) = (@palette.lights[lower].bits(), @palette.lights[lower + 1].bits())
  lower + u16(bits > low and shares.reaches(low, bits, high, noise))
}
