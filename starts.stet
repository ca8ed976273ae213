// Tells the claims where each level starts, even in a large table, which doesn't list that.
//
// Release workaround 1 (RELEASES.md): this whole file stands in for a ProofOnly field of Buckets.
// None of it is compiled.

part of buckets

// The bits of each level's first float.
pub spec fn Buckets.starts(self) -> [u32] { starts_in(@kept_starts, @layout, @entries, @max_level) }

spec fn starts_in(kept_starts: [u32], layout: Layout, entries: [u32], max_level: u16) -> [u32] {
  opaque

  if not kept_starts.is_empty() { return kept_starts }
  range_list(0, max_level + 1).map(level => {
    if level == 0 { 0 } else { first_in(layout, entries, level, white_bits) }
  })
}

// Goes down from a float for as long as the entries give this level or more.
spec fn first_in(layout: Layout, entries: [u32], level: Int, bits: u32) -> u32 {
  decreases bits

  if bits <= layout.origin { return bits }
  entry = entries.get(layout.number(bits - 1)) else return bits
  if (entry + (bits - 1) % one_level) / one_level < level { return bits }
  first_in(layout, entries, level, u32(bits - 1))
}

// Whether these starts are in order, and the entries give each float's level with no search.
spec fn are_implied(starts: [u32], layout: Layout, entries: [u32], margin: Int) -> Bool {
  (every high in 0..starts.size {
    every low in 0..high { starts[low] < starts[high] }
  })
    and every bits in Int(layout.origin)..white_bits + 1 {
      is_served(bits, layout, entries, starts, 0, 0, margin)
    }
}

proof fn starts_are_found(kept: [u32], layout: Layout, entries: [u32], starts: [u32], margin: Int) {
  require 2 <= starts.size <= 0x1_0000, starts[0] == 0
  require layout.origin <= starts[1], starts[starts.size - 1] <= white_bits
  require kept == starts or (kept.is_empty() and are_implied(starts, layout, entries, margin))

  claim starts_in(kept, layout, entries, u16(starts.size - 1)) == starts

  if kept.is_empty() {
    prove every level in 1..starts.size {
      first_in(layout, entries, level, white_bits) == starts[level]
    } by {
      start_is_found(layout, entries, starts, margin, level, white_bits)
    }
  }
}

proof fn start_is_found(
  layout: Layout,
  entries: [u32],
  starts: [u32],
  margin: Int,
  level: Int,
  bits: u32,
) {
  require 1 <= level < starts.size, layout.origin <= starts[level] <= bits <= white_bits
  require are_implied(starts, layout, entries, margin)
  decreases bits

  claim first_in(layout, entries, level, bits) == starts[level]

  if bits > starts[level] {
    start_is_found(layout, entries, starts, margin, level, u32(bits - 1))
  }
}
