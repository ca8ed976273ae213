// An F64 holds this product exactly.
fn plain_level(alpha: F32, max_level: Int) -> Int {
  (F64(alpha) * F64(max_level)).round().to_int_clamped(0, max_level)
}

test "any alpha gets its exact product's level" (alpha: F32, max_level: MaxLevel) {
  expect encode(alpha, max_level) == plain_level(alpha, max_level)
}

test "so do the floats around each boundary" {
  max_level = each(1, 3, 255, 1000, 32_768, 65_535)
  for level in 0..max_level {
    boundary = F32((F64(level) + 0.5) / F64(max_level))
    for alpha in [boundary.nextafter(0.0), boundary, boundary.nextafter(1.0)] {
      expect encode(alpha, max_level) == plain_level(alpha, max_level)
    }
  }
}

test "a tie goes up, and alpha that's out of range gets the nearest end" {
  expect encode(0.5, 1) == 1 and encode(0.5, 253) == 127 and encode(0.25, 2) == 1
  expect encode(each(F32.nan(), -F32.infinity(), -1.0, -0.0, 0.0, 1e-45), 65_535) == 0
  expect encode(each(F32.infinity(), 1.0, 1.5), 65_535) == 65_535
}

test "each level decodes to its nearest float, and comes back" {
  max_level = each(1, 3, 255, 1000, 4095, 65_535)
  for level in u16(0)..=u16(max_level) {
    alpha = decode(level, max_level)
    miss = (F64(alpha) * F64(max_level) - F64(level)).abs()
    for other in [alpha.nextafter(-1.0), alpha.nextafter(2.0)] {
      expect miss < (F64(other) * F64(max_level) - F64(level)).abs()
    }

    expect encode(alpha, max_level) == level
  }
}
