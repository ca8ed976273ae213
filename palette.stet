// Looks up the light of each level in a row.
import ./planes { Planes, wide_block_size }

const block_size = 16

// How far ahead a row is fetched from memory.
const line_bytes = 64
const lines_ahead = 24

// The 256 levels of an 8-bit table have their lights in planes too.
pub type Palette { pub readonly lights: List<F32>, planes: Box<Planes>? }
  where if planes is some(same) {
    lights.size == 256
      and every level, light in lights { same.light(u8(level)).bits() == light.bits() }
  }

pub fn Palette.new(take lights: List<F32>) -> Palette {
  claim identical(result.lights, old lights)

  planes = if lights.size == 256 { Box.of(Planes(lights)) } else { none }
  Palette { lights, planes }
}

// Asks for the start of a row all at once. Rows tend to come from a picture that's too large for
// the cache, and a short one would otherwise wait for each of its lines in turn.
pub inline fn prefetch_start<T: Plain>(row: [T], item_bytes: Size) {
  line = line_bytes / item_bytes
  for at in 0..min(row.size, lines_ahead * line) by line { row.prefetch(at) }
  row.prefetch(row.size - 1)
}

// Returns how many items ahead to fetch the rest of a row. What follows a short one isn't wanted.
inline fn prefetch_distance(size: Size, item_bytes: Size) -> Size {
  distance = lines_ahead * line_bytes / item_bytes
  if size > distance { distance } else { 0 }
}

// Sets each item of `row` to its level's light. `widen` converts a level from its stored type.
pub inline fn Palette.fill<T: Plain>(
  self,
  levels: [T],
  edit row: [F32],
  item_bytes: Size,
  widen: pure fn(T) -> u16,
) {
  require row.size == levels.size

  claim every i, level in levels { identical(row[i], @lights[widen(level)]) }

  if levels.size < block_size {
    for i, level in levels { row[i] = @lights[widen(level)] }
    return
  }

  distance = prefetch_distance(levels.size, item_bytes)

  // The last block overlaps the one before it.
  var done: Size = 0
  while done < levels.size {
    // Writing part of the row twice does no harm, since it gets the same lights again.
    invariant done <= levels.size
      and every i in 0..done { identical(row[i], @lights[widen(levels[i])]) }
    decreases levels.size - done

    at = min(done, levels.size - block_size)
    levels.prefetch(at + distance)
    for k in 0..block_size {
      invariant every i in 0..at + k { identical(row[i], @lights[widen(levels[i])]) }

      row[at + k] = @lights[widen(levels[at + k])]
    }

    done = at + block_size
  }
}

// The same as `fill`, but faster where there's AVX-512.
//
// Release workaround 7 (RELEASES.md): this has to be proved by itself. So it's only for 256 levels,
// where every byte is one, and it claims its answer directly, and not by `claim same as`.
pub inline fn Palette.fill_bytes(self, levels: [u8], edit row: [F32]) {
  require row.size == levels.size, @lights.size == 256

  claim identical(row, levels.map(level => @lights[level]))
  claim never panics
  claim terminates

  if has_avx512() and levels.size >= wide_block_size and @planes is some(planes) {
    planes.fill(levels, edit row, prefetch_distance(levels.size, item_bytes: 1))
  } else {
    @fill(levels, edit row, item_bytes: 1, widen: level => u16(level))
  }
}
