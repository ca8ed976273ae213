// Decodes 64 bytes at a time, with shuffles in place of loads.
//
// AVX-512 can look up 64 bytes in a table of 128 with one instruction. So 256 floats are cut into
// four planes, one for each of their bytes, and all of those fit in registers. Other processors
// would be much slower at this than at loading each light.

pub const wide_block_size = 64

const half = 128

// Which of a float's bytes a plane has, from the lowest.
type Place = Int where 0 <= it < 4

// A plane is kept as two halves, for the levels below 128 and for the rest.
pub type Planes { lower: [[u8; half]; 4], upper: [[u8; half]; 4] }

pub fn Planes.new(lights: [F32]) -> Planes {
  require lights.size == 2 * half

  var planes = Planes { lower: [[0; half]; 4], upper: [[0; half]; 4] }
  for level, light in lights {
    edit halves = if level < half { planes.lower } else { planes.upper }
    for place, byte in light.bits().le_bytes() { halves[place][level % half] = byte }
  }

  planes
}

pub fn Planes.light(self, level: u8) -> F32 {
  join(@byte(0, level), @byte(1, level), @byte(2, level), @byte(3, level))
}

// Sets each item of `row` to its level's light. The last block overlaps the one before it.
pub inline fn Planes.fill(self, levels: [u8], edit row: [F32], prefetch_distance: Size) {
  require row.size == levels.size, levels.size >= wide_block_size

  claim every i, level in levels { identical(row[i], @light(level)) }

  var done: Size = 0
  while done < levels.size {
    decreases levels.size - done

    at = min(done, levels.size - wide_block_size)
    levels.prefetch(at + prefetch_distance)
    block = levels[at..at + wide_block_size]
    (a, b, c, d) = (@bytes(0, block), @bytes(1, block), @bytes(2, block), @bytes(3, block))
    for k in 0..wide_block_size { row[at + k] = join(a[k], b[k], c[k], d[k]) }

    done = at + wide_block_size
  }
}

inline fn Planes.bytes(self, place: Place, block: [u8]) -> [u8; wide_block_size] {
  require block.size == wide_block_size

  claim every k, level in block { result[k] == @byte(place, level) }

  var bytes = [u8(0); wide_block_size]
  for k in 0..wide_block_size { bytes[k] = @byte(place, block[k]) }
  bytes
}

inline fn Planes.byte(self, place: Place, level: u8) -> u8 {
  (lower, upper) = (@lower[place][level % half], @upper[place][level % half])
  if level < half { lower } else { upper }
}

inline fn join(a: u8, b: u8, c: u8, d: u8) -> F32 {
  F32.from_bits(u32(a) | (u32(b) << 8) | (u32(c) << 16) | (u32(d) << 24))
}
