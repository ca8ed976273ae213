import ./helpers { FewLevels, Rows, srgb8 }

test "straight colors are encoded whatever their alpha" {
  expect Rows.straight(srgb8, :rgba).stored([0.5, 0.25, 1.0, 0.5]) == [188, 137, 255, 128]
  expect Rows.straight(srgb8, :rgba).stored([0.5, 0.25, 1.0, 0.0]) == [188, 137, 255, 0]
  expect Rows.straight(srgb8, :gray_alpha).stored([0.5, F32.nan(), 0.5, 2.0, 0.5, 0.9])
    == [188, 0, 188, 255, 188, 229]
}

test "straight colors are decoded whatever their alpha" {
  expect Rows.straight(srgb8, :rgba).loaded([128, 0, 255, 51]) == [0.215860501, 0.0, 1.0, 0.2]
  expect Rows.straight(srgb8, :rgba).loaded([128, 0, 255, 0]) == [0.215860501, 0.0, 1.0, 0.0]
}

test "a straight row of any length converts as its samples do, and comes back" (
  pixel: Pixel,
  odd_lights: List<F32>,
  size: u8,
  max_level: FewLevels,
) {
  table = Table(Curve.srgb(), max_level)
  samples = odd_lights + List.filled_by(size, i => F32(i) / F32(size)) + odd_lights
  lights = samples[samples.size % pixel.size..]
  rows = Rows.straight(table, pixel)
  levels = rows.stored(lights)
  decoded = rows.loaded(levels)
  expect rows.stored(decoded) == levels
  for i, level in levels {
    if (i + 1) % pixel.size == 0 {
      expect level == alphas.encode(lights[i], max_level)
      expect decoded[i] == alphas.decode(level, max_level)
    } else {
      expect level == table.encode(lights[i]) and decoded[i] == table.decode(level)
    }
  }
}
