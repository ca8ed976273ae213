// Finds a float's level from its leading bits.
//
// The floats from the last black one up to white are cut into buckets of 2^shift each, which are
// small enough that at most one level starts inside any of them. A bucket's entry has the level of
// its first float above the low `shift` bits. Those bits count the floats at its end that have the
// next level. Adding a float's position in the bucket then carries into the level just when the
// float is past the boundary, and that addition is the whole correction step.
//
// Two boundaries can be as close as neighboring floats, and parting those could take gigabytes. So
// the number of buckets is limited, and one that still has several boundaries is marked as crowded.
// Its floats are searched for.
import ./exact { white_bits }

// At the usual bit depths, this leaves a smooth curve with a gamma of 1 to 3 no crowded buckets.
const max_buckets_per_level = 32

const crowded: u32 = 1 << 31

const block_size = 32

type Shift = Int where 0 <= it <= 30

pub type Buckets {
  // The bits of each level's first float.
  pub readonly starts: List<u32>,
  // The bits of the last float in level 0, which is the first float of the first bucket.
  origin: u32,
  shift: Shift,
  entries: List<u32>,
}

// Takes the bits of each level's first float.
pub fn Buckets.new(take starts: List<u32>) -> Buckets {
  require 2 <= starts.size <= 0x1_0000, starts[0] == 0, starts[starts.size - 1] <= white_bits
  proved require every level in 1..starts.size { starts[level - 1] < starts[level] }

  claim result.starts == old starts

  origin = starts[1] - 1
  shift = choose_shift(starts, origin)
  var entries = List<u32>(), level = 0
  for first in Int(origin)..=white_bits by 1 << shift {
    end = first + (1 << shift)
    while starts.get(level + 1) is some(next) and next <= first { level += 1 }
    entries.push(
      if starts.get(level + 2) is some(second) and second < end {
        crowded
      } else if starts.get(level + 1) is some(next) and next < end {
        u32((level << shift) + (end - next))
      } else {
        u32(level << shift)
      }
    )
  }

  Buckets { starts, origin, shift, entries }
}

// Returns the size of the largest buckets that aren't crowded, or else of the smallest that are
// allowed.
fn choose_shift(starts: [u32], origin: u32) -> Shift {
  // An entry needs room for a level between its low bits and the mark for crowding.
  var shift = 31 - u32(starts.size - 1).bit_width()
  while has_crowding(starts, origin, shift) {
    if (white_bits - origin) >> (shift - 1) >= max_buckets_per_level * starts.size { break }
    shift -= 1
  }

  shift
}

fn has_crowding(starts: [u32], origin: u32, shift: Shift) -> Bool {
  for level in 1..starts.size - 1 {
    // A bucket is crowded if it has the floats on both sides of a level.
    if (starts[level] - 1 - origin) >> shift == (starts[level + 1] - origin) >> shift {
      return true
    }
  }

  false
}

// Returns a float's level. NaN and negative light are black, and light above 1 is white.
pub inline fn Buckets.level(self, light: F32) -> u16 {
  position = @position(light)
  entry = @entries[position >> @shift]
  if entry == crowded { @search(position) } else { u16(@correct(entry, position)) }
}

// Sets each item of `levels` to its light's level. `narrow` converts a level to the row's type.
pub inline fn Buckets.fill<T: Plain>(self, lights: [F32], edit levels: [T], narrow: fn(u32) -> T) {
  require levels.size == lights.size

  // Each step has a loop of its own, so that all but the lookup become vector instructions.
  var positions = [u32(0); block_size]
  var indexes = [u32(0); block_size]
  var entries = [u32(0); block_size]
  var at: Size = 0
  while at + block_size <= lights.size {
    for k in 0..block_size {
      positions[k] = @position(lights[at + k])
      indexes[k] = positions[k] >> @shift
    }

    for k in 0..block_size { entries[k] = @entries[indexes[k]] }
    var marks = u32(0)
    for k in 0..block_size { marks |= entries[k] }
    if marks & crowded == 0 {
      for k in 0..block_size { levels[at + k] = narrow(@correct(entries[k], positions[k])) }
    } else {
      for i in at..at + block_size { levels[i] = narrow(@level(lights[i])) }
    }

    at += block_size
  }

  for i in at..lights.size { levels[i] = narrow(@level(lights[i])) }
}

// Counts the floats from the origin to this light, once it's been brought into the buckets' range.
inline fn Buckets.position(self, light: F32) -> u32 {
  // Each of these is one instruction, and the first takes care of NaN.
  black = F32.from_bits(@origin)
  raised = if light > black { light } else { black }
  clamped = if raised < 1.0 { raised } else { F32(1.0) }
  clamped.bits() - @origin
}

inline fn Buckets.correct(self, entry: u32, position: u32) -> u32 {
  (entry + (position & ((u32(1) << @shift) - 1))) >> @shift
}

fn Buckets.search(self, position: u32) -> u16 {
  u16(@starts.partition_point(start => start <= @origin + position) - 1)
}
