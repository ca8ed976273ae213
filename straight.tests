import ./helpers { FewLevels, panics, srgb8 }

// These two convert a row of 16-bit levels, and check that a row of bytes would agree.
fn Table.stored(self, pixel: Pixel, lights: [F32]) -> List<u16> {
  var levels = List.filled(lights.size, u16(9)), bytes = List.filled(lights.size, u8(9))
  @encode_straight_row(pixel, lights, edit levels)
  if @max_level <= 255 {
    @encode_straight_bytes(pixel, lights, edit bytes)
    expect bytes.map(level => u16(level)) == levels
  }

  levels
}

fn Table.loaded(self, pixel: Pixel, levels: [u16]) -> List<F32> {
  var lights = List.filled(levels.size, F32(9.0)), from_bytes = List.filled(levels.size, F32(9.0))
  @decode_straight_row(pixel, levels, edit lights)
  if levels.all(level => level <= 255) {
    @decode_straight_bytes(pixel, levels.map(level => u8(level)), edit from_bytes)
    expect from_bytes == lights
  }

  lights
}

test "straight colors are encoded whatever their alpha" {
  expect srgb8.stored(:rgba, [0.5, 0.25, 1.0, 0.5]) == [188, 137, 255, 128]
  expect srgb8.stored(:rgba, [0.5, 0.25, 1.0, 0.0]) == [188, 137, 255, 0]
  expect srgb8.stored(:gray_alpha, [0.5, F32.nan(), 0.5, 2.0, 0.5, 0.9])
    == [188, 0, 188, 255, 188, 229]
}

test "straight colors are decoded whatever their alpha" {
  expect srgb8.loaded(:rgba, [128, 0, 255, 51]) == [0.215860501, 0.0, 1.0, 0.2]
  expect srgb8.loaded(:rgba, [128, 0, 255, 0]) == [0.215860501, 0.0, 1.0, 0.0]
}

test "a straight row of any length converts as its samples do, and comes back" (
  pixel: Pixel,
  odd_lights: List<F32>,
  size: u8,
  max_level: FewLevels,
) {
  table = Table(Curve.srgb(), max_level)
  samples = odd_lights + List.filled_by(size, i => F32(i) / F32(size)) + odd_lights
  lights = samples[samples.size % pixel.size..]
  levels = table.stored(pixel, lights)
  decoded = table.loaded(pixel, levels)
  expect table.stored(pixel, decoded) == levels
  for i, level in levels {
    if (i + 1) % pixel.size == 0 {
      expect level == alphas.encode(lights[i], max_level)
      expect decoded[i] == alphas.decode(level, max_level)
    } else {
      expect level == table.encode(lights[i]) and decoded[i] == table.decode(level)
    }
  }
}

test "a straight row fails with its highest level, even under alpha 0, and nothing is written" {
  table = Table(Curve.srgb(), 1023)
  var lights = [F32(9.0); 8]
  levels: List<u16> = [1, 2, 3, 1024, 2000, 0, 0, 0]
  expect table.decode_straight_row(:rgba, levels, edit lights) fails NoSuchLevel { level: 2000, .. }
  expect table.decode_straight_row(:rgba, levels[..4], edit lights[..4]) fails NoSuchLevel {
    level: 1024,
    max_level: 1023,
  }

  small = Table(Curve.srgb(), 63)
  expect small.decode_straight_bytes(:gray_alpha, [1, 64], edit lights[..2]) fails NoSuchLevel {
    level: 64,
    max_level: 63,
  }

  expect lights.all(light => light == 9.0)
}

test "a straight row may be empty, but may not have a partial pixel" {
  (pixel, size) = (each(Pixel.all), each(0..=6))
  is_partial = size % pixel.size != 0
  expect panics(() => srgb8.stored(pixel, List.filled(size, F32(0.5))).size) == is_partial
  expect panics(() => srgb8.loaded(pixel, List.filled(size, u16(1))).size) == is_partial
}
