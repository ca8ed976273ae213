// Converts rows whose floats have straight alpha.
//
// A row first goes through the curve as a plain one, and then its alphas are written over.

part of brightness

pub spec fn Table.straight_level(self, sample: F32, is_alpha: Bool) -> Int {
  if is_alpha { alphas.encode(sample, @max_level) } else { @encode(sample) }
}

pub spec fn Table.straight_light(self, level: u16, is_alpha: Bool) -> F32 {
  require level <= @max_level

  if is_alpha { alphas.decode(level, @max_level) } else { @palette.lights[level] }
}

// Encodes each color as `encode` does, whatever its alpha. An alpha's level is its exact value
// times the highest level, rounded, and a tie rounds up. Negative alpha and NaN count as 0, and
// alpha above 1 as 1.
pub simd fn Table.encode_straight_row(self, pixel: Pixel, lights: [F32], edit levels: [u16]) {
  require levels.size == lights.size, lights.size % pixel.size == 0

  claim never allocates
  claim never panics
  claim terminates
  claim every i, light in lights { levels[i] == @straight_level(light, pixel.is_alpha(i)) }

  @encode_row(lights, edit levels)
  alphas.encode_row(pixel, @max_level, lights, edit levels, level => u16(level))
}

// The same as `encode_straight_row`, for a table whose levels fit in a byte.
pub simd fn Table.encode_straight_bytes(self, pixel: Pixel, lights: [F32], edit levels: [u8]) {
  require levels.size == lights.size, lights.size % pixel.size == 0, @max_level <= 255

  claim never allocates
  claim never panics
  claim terminates
  claim every i, light in lights { levels[i] == @straight_level(light, pixel.is_alpha(i)) }

  @encode_bytes(lights, edit levels)
  alphas.encode_row(pixel, @max_level, lights, edit levels, level => u8(level))
}

// Decodes each color as `decode` does, and each alpha to the float that's nearest to its share of
// the highest level. If any level is too high, it writes nothing, and fails with the highest.
pub simd fn Table.decode_straight_row(self, pixel: Pixel, levels: [u16], edit lights: [F32])
    fails NoSuchLevel {
  require lights.size == levels.size, levels.size % pixel.size == 0

  claim never allocates
  claim never panics
  claim terminates
  claim if fails error { @refuses(levels, error, old lights, lights) }
  claim if succeeds {
    @has_all(levels) and every i, level in levels {
      identical(lights[i], @straight_light(level, pixel.is_alpha(i)))
    }
  }

  @decode_row(levels, edit lights)
  alphas.decode_row(pixel, @max_level, levels, edit lights, level => level)
}

// The same as `decode_straight_row`, for levels that are stored in bytes.
pub simd fn Table.decode_straight_bytes(self, pixel: Pixel, levels: [u8], edit lights: [F32])
    fails NoSuchLevel {
  require lights.size == levels.size, levels.size % pixel.size == 0

  claim never allocates
  claim never panics
  claim terminates
  claim if fails error { @refuses(levels, error, old lights, lights) }
  claim if succeeds {
    @has_all(levels) and every i, level in levels {
      identical(lights[i], @straight_light(level, pixel.is_alpha(i)))
    }
  }

  @decode_bytes(levels, edit lights)
  alphas.decode_row(pixel, @max_level, levels, edit lights, level => u16(level))
}
