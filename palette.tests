test "rows of bytes, whatever their lights" (seed: u32, raw: List<u8>, size: u8) {
  palette = Palette(List.filled_by(256, i => F32.from_bits((seed +% u32(i)) *% 0x9e37_79b9)))
  levels = raw + List.filled_by(size, i => u8(255 - i))
  var row = List.filled(levels.size, F32(9.0))
  palette.fill_bytes(levels, edit row)
  expect row.map(light => light.bits()) == levels.map(level => palette.lights[level].bits())
}
