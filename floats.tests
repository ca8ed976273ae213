fn try_floats(a: F32, b: F32) {
  tested claim divides_closely(a, b) and multiplies_closely(a, b)
}

fn try_levels(a: u16, b: u16) {
  tested claim divides_levels_closely(a, b)
}

test "any two floats from 0 to 1 round closely" (a: Bits, b: Bits, near: u32) {
  try_floats(F32.from_bits(u32(a)), F32.from_bits(u32(b)))
  try_floats(F32.from_bits(u32(b).saturating_sub(near / 16)), F32.from_bits(u32(b)))
}

test "so do the odd ones" {
  (one, least) = (F32(1.0), F32.smallest_normal())
  sizes: List<F32> = [
    0.0,
    1e-45,
    least.nextafter(0.0),
    least,
    0.3,
    one.nextafter(0.0),
    one,
    one.nextafter(2.0),
    F32.max_value(),
    F32.infinity(),
    F32.nan(),
  ]
  odd = sizes + sizes.map(size => -size)
  for a in odd {
    for b in odd { try_floats(a, b) }
  }
}

test "so does any level's share of the highest" (a: u16, b: u16) {
  try_levels(each(0, 1, min(a, b), max(a, b)), max(a, b))
}
