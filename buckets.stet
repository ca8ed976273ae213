// Finds a float's level from its leading bits.
//
// Those bits choose a bucket (layout.stet). The top half of the bucket's entry is the level of its
// first float. If another level starts inside the bucket, the bottom half is set so that adding a
// float's low bits carries into the level just when the float is past that boundary. That addition
// is the whole correction step.
//
// A bucket that has several boundaries is crowded. Its floats are searched for.

part colors, starts

import masks
import ./float_bits { bits_or_zero, white_bits }
import ./layout { Layout, Margin, max_shift }
import ./meaning { clamped }
import ./pixel { Pixel }

const one_level = 1 << max_shift

type LowBits = u32 where it < one_level

// A row is encoded a block at a time. Loading a bucket's number just after a vector instruction has
// stored it is slow, so each block's buckets are found a little ahead, and wait in a ring.
const block_size = 16
const lead = 2 * block_size
const ring_size = 4 * block_size

// How many lights ahead a row is fetched from memory.
const prefetch_distance = 512

type Ring {
  buckets: [u32; ring_size] = [0; ring_size],
  lows: [LowBits; ring_size] = [0; ring_size],
}

// With more levels than this, the boundaries would be a quarter of a large table. They're dropped
// unless they're needed for searching, since the entries say where they are.
const max_kept_starts = 4096

pub type Buckets {
  pub readonly max_level: u16,
  // The bits of each level's first float, or else nothing. Claims use `starts()`.
  pub readonly kept_starts: List<u32>,
  layout: Layout,
  entries: List<u32>,
  // The floats of any crowded buckets are in this range of bits.
  crowd_start: u32,
  crowd_end: u32,
  // Whether the layout is uniform and no bucket is crowded, as is usual up to 10 bits.
  is_simple: Bool,
  // How many floats ahead `sure_level` has to see a boundary.
  pub readonly margin: Margin,
}
  where 1 <= entries.size <= white_bits
    and entries.all(entry => entry <= Int(max_level) * one_level)
    and kept_starts.size <= Int(max_level) + 1
  claim @starts().size == @max_level + 1
    and @starts()[0] == 0
    and @starts()[@max_level] <= white_bits
  claim every high in 0..@starts().size {
    every low in 0..high { @starts()[low] < @starts()[high] }
  }
  claim @kept_starts == @starts() or (@kept_starts.is_empty() and @crowd_end == 0)
  claim if @is_simple { @layout.is_uniform and @crowd_end == 0 }
  claim every bits in Int(@layout.origin)..white_bits + 1 {
    is_served(bits, @layout, @entries, @starts(), @crowd_start, @crowd_end, @margin)
  }

  // The first entry also serves for darker light, and the last for brighter.
  claim @layout.origin == 0
    or (@entries[0] == 0 and is_in_level(@starts(), @layout.origin + @margin, 0))
  claim @layout.number(white_bits) == @entries.size - 1
  claim @entries[@entries.size - 1] == @max_level * one_level

// Whether a float is between a level's boundaries.
pub spec fn is_in_level(starts: [u32], bits: Int, level: Int) -> Bool {
  0 <= level < starts.size
    and starts[level] <= bits
    and (level == starts.size - 1 or bits < starts[level + 1])
}

// Whether a float's entry gives its level, and is about to carry if the next one is within the
// margin. Among the crowded buckets, it may give a lower one.
spec fn is_served(
  bits: Int,
  layout: Layout,
  entries: [u32],
  starts: [u32],
  crowd_start: Int,
  crowd_end: Int,
  margin: Int,
) -> Bool {
  entry = entries.get(layout.number(bits)) else return false
  sum = entry + bits % one_level
  level = sum / one_level
  sees_ahead = sum % one_level >= one_level - margin or is_in_level(starts, bits + margin, level)
  (is_in_level(starts, bits, level) and sees_ahead)
    or (crowd_start <= bits < crowd_end and 0 <= level < starts.size and starts[level] <= bits)
}

// Takes the bits of each level's first float.
pub fn Buckets.new(starts: [u32], margin: Margin = 0) -> Buckets {
  require 2 <= starts.size <= 0x1_0000, starts[0] == 0, starts[starts.size - 1] <= white_bits
  proved require every level in 1..starts.size { starts[level - 1] < starts[level] }

  claim result.starts() == starts
    and result.max_level == starts.size - 1
    and result.margin == margin
  claim never panics

  // This takes an induction, which the loop's proof would otherwise have to repeat.
  prove every high in 0..starts.size {
    every low in 0..high { starts[low] < starts[high] }
  }

  layout = Layout(starts, margin)
  var entries = List<u32>(), level = 0, crowd_start = 0, crowd_end = 0
  entries.reserve(layout.bucket_count)
  proof layout.ends_are_in_order(0)
  var first = Int(layout.origin)
  while first <= white_bits {
    invariant layout.origin <= first and entries.size == layout.number(first)
    invariant 0 <= level < starts.size and starts[level] <= first
    invariant 0 <= crowd_start <= crowd_end <= first
    invariant every bits in Int(layout.origin)..first {
      is_served(bits, layout, entries, starts, crowd_start, crowd_end, margin)
    }

    invariant layout.origin == 0 or first == layout.origin or entries.first() == 0
    invariant if first > white_bits {
      layout.number(white_bits) == entries.size - 1
        and entries.size > 0
        and entries[entries.size - 1] == (starts.size - 1) * one_level
    }

    end = layout.next_bucket(first)
    while starts.get(level + 1) is some(next) and next <= first { level += 1 }
    var entry = level * one_level

    // A boundary just past the bucket counts too, so that a sum shows when one is near.
    if starts.get(level + 1) is some(next) and next / one_level == first / one_level {
      entry += one_level - next % one_level
    }

    // The addition carries just for the floats that have reached the next level.
    prove every bits in first..end {
      (entry + bits % one_level) / one_level
        == level + Int(level + 1 < starts.size and starts[level + 1] <= bits)
    }

    // White starts the last bucket, so nothing carries there.
    prove if end > white_bits { first == white_bits and level == starts.size - 1 }
    entries.push(u32(entry))
    if starts.get(level + 2) is some(second) and second < end + margin {
      if crowd_end == 0 { crowd_start = first }
      crowd_end = end
    }

    first = end
  }

  is_simple = layout.is_uniform and crowd_end == 0
  kept_starts: List<u32> = if crowd_end > 0 or starts.size <= max_kept_starts { starts } else { [] }
  proof starts_are_found(kept_starts, layout, entries, starts, margin)
  Buckets {
    max_level: u16(starts.size - 1),
    kept_starts,
    layout,
    entries,
    crowd_start: u32(crowd_start),
    crowd_end: u32(crowd_end),
    is_simple,
    margin,
  }
}

// Returns a float's level. NaN and negative light are black, and light above 1 is white.
pub inline fn Buckets.level(self, light: F32) -> u16 {
  claim is_in_level(@starts(), clamped(light), result)
  claim never panics

  // Each of these is one instruction, and the first takes care of NaN.
  black = F32.from_bits(@layout.origin)
  raised = if light > black { light } else { black }
  bits = (if raised < 1.0 { raised } else { F32(1.0) }).bits()

  // So the float has an entry, and neither lookup can be out of range.
  prove is_served(bits, @layout, @entries, @starts(), @crowd_start, @crowd_end, @margin)
  low = bits % one_level
  if @is_simple {
    return u16(correct(@entries[@layout.uniform_bucket(bits)], low))
  }

  level = u16(correct(@entries[@layout.bucket(bits)], low))
  if @may_be_crowded(bits) { @search(bits, level) } else { level }
}

// Sets each item of `levels` to its light's level. `narrow` converts a level to the row's type.
pub inline fn Buckets.fill<T: Plain>(
  self,
  lights: [F32],
  edit levels: [T],
  narrow: pure fn(u32) -> T,
) {
  require levels.size == lights.size

  claim every i, light in lights { identical(levels[i], narrow(@level(light))) }

  if lights.size < block_size {
    for i, light in lights { levels[i] = narrow(@level(light)) }
    return
  }

  if @layout.is_uniform {
    @fill_blocks(lights, edit levels, narrow, is_uniform: true)
  } else {
    @fill_blocks(lights, edit levels, narrow, is_uniform: false)
  }

  prove every light in lights {
    @may_be_crowded(bits_or_zero(light)) or @uncrowded_level(light) == @level(light)
  } by {
    @only_crowds_need_a_search(light)
  }

  if @crowd_end == 0 { return }
  for i, light in lights {
    // Only the crowded lights from here on can still be wrong.
    invariant every j, other in lights {
      (j >= i and @may_be_crowded(bits_or_zero(other)))
        or identical(levels[j], narrow(@level(other)))
    }

    if @may_be_crowded(bits_or_zero(light)) { levels[i] = narrow(@level(light)) }
  }
}

// Encodes a row as if no bucket were crowded. `fill_color_blocks` has a copy of this walk, and says
// why.
inline fn Buckets.fill_blocks<T: Plain>(
  self,
  lights: [F32],
  edit levels: [T],
  narrow: pure fn(u32) -> T,
  is_uniform: Bool,
) {
  require levels.size == lights.size, lights.size >= block_size

  proved require if is_uniform { @layout.is_uniform }

  claim every i, light in lights { identical(levels[i], narrow(@uncrowded_level(light))) }

  var ring = Ring {}
  @find_buckets(lights, 0, edit ring, is_uniform)
  @find_buckets(lights, block_size, edit ring, is_uniform)
  for block in 0..lights.size by block_size {
    invariant @is_waiting(lights, block, ring) and @is_waiting(lights, block + block_size, ring)
    invariant every i in 0..min(block, lights.size) {
      identical(levels[i], narrow(@uncrowded_level(lights[i])))
    }

    @find_buckets(lights, block + lead, edit ring, is_uniform)
    (at, slot) = (start_of(block, lights.size), slot_of(block))
    lights.prefetch(at + prefetch_distance)
    var entries = [u32(0); block_size]
    for k in 0..block_size {
      // Without this, narrowing a level to a byte keeps a guard.
      invariant entries.all(entry => entry <= Int(@max_level) * one_level)

      entries[k] = @entries[ring.buckets[slot + k]]
    }

    for k in 0..block_size {
      invariant every i in 0..at + k { identical(levels[i], narrow(@uncrowded_level(lights[i]))) }

      levels[at + k] = narrow(correct(entries[k], ring.lows[slot + k]))
    }
  }
}

inline fn Buckets.find_buckets(
  self,
  lights: [F32],
  block: Size,
  edit ring: Ring,
  is_uniform: Bool,
) {
  require lights.size >= block_size
  proved require ring.buckets.all(bucket => bucket < @entries.size)
  proved require if is_uniform { @layout.is_uniform }

  claim @is_waiting(lights, block, ring)
  claim every i in 0..ring_size {
    slot_of(block) <= i < slot_of(block) + block_size
      or (ring.buckets[i] == (old ring).buckets[i] and ring.lows[i] == (old ring).lows[i])
  }

  (at, slot) = (start_of(block, lights.size), slot_of(block))
  for k in 0..block_size {
    bits = bits_or_zero(lights[at + k])
    ring.lows[slot + k] = bits % one_level
    bucket = if is_uniform { @layout.uniform_bucket(bits) } else { @layout.zoned_bucket(bits) }

    // Light that's out of range gets the first bucket's level or the last's, whatever its low bits.
    ring.buckets[slot + k] = u32(bucket.clamp(0, i32(@entries.size - 1)))
  }
}

// Whether the ring has the buckets and low bits of this block of a row. It works out the two places
// for itself, so that it checks `start_of` and `slot_of`.
spec fn Buckets.is_waiting(self, lights: [F32], block: Int, ring: Ring) -> Bool {
  require lights.size >= block_size, block >= 0

  (at, slot) = (min(block, lights.size - block_size), block % ring_size / block_size * block_size)
  every k in 0..block_size {
    ring.buckets[slot + k] == @row_bucket(lights[at + k])
      and ring.lows[slot + k] == bits_or_zero(lights[at + k]) % one_level
  }
}

// A row clamps a light's bucket, where `level` clamps the light.
spec fn Buckets.row_bucket(self, light: F32) -> Int {
  @layout.number(bits_or_zero(light)).clamp(0, @entries.size - 1)
}

spec fn Buckets.uncrowded_level(self, light: F32) -> u32 {
  u32((@entries[@row_bucket(light)] + bits_or_zero(light) % one_level) / one_level)
}

proof fn Buckets.only_crowds_need_a_search(self, light: F32) {
  claim @may_be_crowded(bits_or_zero(light)) or @uncrowded_level(light) == @level(light)

  @layout.ends_are_in_order(bits_or_zero(light))
}

// Blocks are named by the multiples of `block_size`. Each starts at that place in a row of this
// size, unless it would run past the end. Then it's moved back, and overlaps the one before it.
inline fn start_of(block: Size, size: Size) -> Int { min(block, size - block_size) }

// Returns where a block waits in the ring.
inline fn slot_of(block: Size) -> Size { block & (ring_size - block_size) }

inline fn correct(entry: u32, low: LowBits) -> u32 { (entry + low) / one_level }

inline fn Buckets.may_be_crowded(self, bits: u32) -> Bool {
  bits < @crowd_end and bits >= @crowd_start
}

// Returns the level of a float that's known to have reached `least`.
fn Buckets.search(self, bits: u32, least: u16) -> u16 {
  // Release workaround 4 (RELEASES.md): the plain `require`, the first claim and the limit on
  // `kept_starts` in the type's `where` show that a level fits the type of its row.
  require least <= @max_level
  proved require @crowd_end > 0, @starts()[least] <= bits

  claim result <= @max_level
  claim is_in_level(@starts(), bits, result)

  later = @kept_starts[Int(least) + 1..]
  if later.is_empty() or later[0] > bits { return least }
  least + u16(later.partition_point(start => start <= bits))
}
