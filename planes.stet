// Decodes 64 bytes at a time, with shuffles in place of loads.
//
// AVX-512 can look up 64 bytes in a table of 128 with one instruction. So 256 floats are cut into
// four planes, one for each of their bytes, and all of those fit in registers. Other processors
// would be much slower at this than at loading each light.

pub const wide_block_size = 64

const half = 128

// A plane is kept as two halves, for the levels below 128 and for the rest.
pub type Planes { lower: [[u8; half]; 4], upper: [[u8; half]; 4] }

pub fn Planes.new(lights: [F32]) -> Planes {
  require lights.size <= 2 * half

  var planes = Planes { lower: [[0; half]; 4], upper: [[0; half]; 4] }
  for level, light in lights {
    edit halves = if level < half { planes.lower } else { planes.upper }
    for place, byte in light.bits().le_bytes() { halves[place][level % half] = byte }
  }

  planes
}

pub fn Planes.light(self, level: u8) -> F32 {
  join(@byte(0, level), @byte(1, level), @byte(2, level), @byte(3, level))
}

// Sets each item of `row` to its level's light. The last block overlaps the one before it.
pub inline fn Planes.fill(self, levels: [u8], edit row: [F32], prefetch_distance: Size) {
  require row.size == levels.size, levels.size >= wide_block_size

  for block in 0..levels.size by wide_block_size {
    at = min(block, levels.size - wide_block_size)
    levels.prefetch(at + prefetch_distance)
    var bytes = [[u8(0); wide_block_size]; 4]
    for place in 0..4 {
      for k in 0..wide_block_size { bytes[place][k] = @byte(place, levels[at + k]) }
    }

    for k in 0..wide_block_size {
      row[at + k] = join(bytes[0][k], bytes[1][k], bytes[2][k], bytes[3][k])
    }
  }
}

inline fn Planes.byte(self, place: Size, level: u8) -> u8 {
  (lower, upper) = (@lower[place][level % half], @upper[place][level % half])
  if level < half { lower } else { upper }
}

inline fn join(a: u8, b: u8, c: u8, d: u8) -> F32 {
  F32.from_bits(u32(a) | (u32(b) << 8) | (u32(c) << 16) | (u32(d) << 24))
}
