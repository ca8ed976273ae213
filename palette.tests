// The claim on fill_bytes compares each of these calls with the plain version, both with AVX-512
// and without.
test "rows of bytes, whatever their lights" (seed: u32, top: u8, raw: List<u8>, size: u8) {
  count = Int(top) + 1
  palette = Palette(List.filled_by(count, i => F32.from_bits((seed +% u32(i)) *% 0x9e37_79b9)))
  levels = (raw + List.filled_by(size, i => u8(255 - i))).map(level => u8(Int(level) % count))
  var row = List.filled(levels.size, F32(9.0))
  palette.fill_bytes(levels, edit row)
  expect row.map(light => light.bits()) == levels.map(level => palette.lights[level].bits())
}
