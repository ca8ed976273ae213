// Converts rows whose floats have premultiplied alpha. Their stored pixels are straight.

part of brightness

// A level that's too narrow or too dark to be sure that some float encodes to it under each alpha.
pub data NarrowLevel { level: u16 }

NarrowLevel is Shown {
  fn text(self) -> Text {
    "level {@level} is too narrow or too dark to be premultiplied"
  }
}

// Multiplying by alpha can halve a level's width in floats, so three leave room for one.
const least_floats_in_level = 3

// The bits of 2^-108. Under the faintest alpha, darker light would come near to the subnormal
// floats, which are too coarse for that to hold.
const least_start = (127 - 108) << 23

// A Table that's been prepared for premultiplied rows.
pub type Premultiplied { pub readonly table: Table, quotients: Quotients }

// Places each of a table's boundaries again, more finely, so build one once and keep it. Every
// level above 0 needs at least three floats, and none below 2^-108. It fails with the lowest that
// doesn't have them.
pub fn Premultiplied.new(take table: Table) -> Premultiplied fails NarrowLevel {
  starts = List.filled_by(table.max_level + 1, level => table.start(u16(level)))
  for level in 1..=table.max_level {
    end = starts.get(level + 1) else (white_bits + 1)
    if starts[level] < least_start or end - starts[level] < least_floats_in_level {
      fail NarrowLevel { level: u16(level) }
    }
  }

  quotients = Quotients(table.curve, starts)
  Premultiplied { table, quotients }
}

// Gives each color the level of its exact quotient by its float alpha. Alpha is encoded as in a
// straight row, and if its level is 0 then so are its colors'.
pub simd fn Premultiplied.encode_row(self, pixel: Pixel, lights: [F32], edit levels: [u16]) {
  require levels.size == lights.size, lights.size % pixel.size == 0

  @quotients.fill(pixel, lights, edit levels, level => u16(level))
  alphas.encode_row(pixel, @table.max_level, lights, edit levels, level => u16(level))
}

// The same as `encode_row`, for a table whose levels fit in a byte.
pub simd fn Premultiplied.encode_bytes(self, pixel: Pixel, lights: [F32], edit levels: [u8]) {
  require levels.size == lights.size, lights.size % pixel.size == 0, @table.max_level <= 255

  @quotients.fill(pixel, lights, edit levels, level => u8(level))
  alphas.encode_row(pixel, @table.max_level, lights, edit levels, level => u8(level))
}
