// Looks up the light of each level in a row.

const block_size = 16

// How far ahead a row is fetched from memory.
const line_bytes = 64
const lines_ahead = 24

pub type Palette { pub readonly lights: List<F32> }

pub fn Palette.new(take lights: List<F32>) -> Palette {
  claim identical(result.lights, old lights)

  Palette { lights }
}

// Asks for the start of a row all at once. Rows tend to come from a picture that's too large for
// the cache, and a short one would otherwise wait for each of its lines in turn.
pub inline fn prefetch_start<T: Plain>(row: [T], item_bytes: Size) {
  line = line_bytes / item_bytes
  for at in 0..min(row.size, lines_ahead * line) by line { row.prefetch(at) }
  row.prefetch(row.size - 1)
}

// Sets each item of `row` to its level's light. `widen` converts a level from its stored type.
pub inline fn Palette.fill<T: Plain>(
  self,
  levels: [T],
  edit row: [F32],
  item_bytes: Size,
  widen: pure fn(T) -> u16,
) {
  require row.size == levels.size

  if levels.size < block_size {
    for i, level in levels { row[i] = @lights[widen(level)] }
    return
  }

  // The last block overlaps the one before it.
  for block in 0..levels.size by block_size {
    at = min(block, levels.size - block_size)
    levels.prefetch(at + lines_ahead * line_bytes / item_bytes)
    var found = [F32(0.0); block_size]
    for k in 0..block_size { found[k] = @lights[widen(levels[at + k])] }
    for k in 0..block_size { row[at + k] = found[k] }
  }
}
