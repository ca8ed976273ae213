// Encodes a row of premultiplied colors, from estimates of their lights.
//
// A color's light is its exact quotient by alpha, and dividing in floats only estimates that. An
// estimate's level is *sure* if no boundary comes within the next `margin` floats. Its bucket's
// entry shows that for free, since the addition would be about to carry.
//
// Nearly every color is sure. For the others, and for every color if any bucket is crowded, the
// caller's function *settles* the level, which is exact but slow. quotients.stet has that function,
// and says why its margin of two floats is enough.

part of buckets

// Divides a color by its alpha, in floats. It's black if the alpha is below `least_alpha`.
pub inline fn estimate(color: F32, alpha: F32, least_alpha: F32) -> F32 {
  quotient = color / (if alpha < 1.0 { alpha } else { F32(1.0) })
  if alpha >= least_alpha { quotient } else { 0.0 }
}

spec fn estimates_of(pixel: Pixel, lights: [F32], least_alpha: F32) -> [F32] {
  opaque

  // Release workaround 5 (RELEASES.md): the limit on the size shows that the result fits in a list.
  require lights.size % pixel.size == 0, lights.size <= Size.max_items()

  claim result.size == lights.size
  claim every i, color in lights {
    identical(result[i], estimate(color, lights[pixel.alpha_of(i)], least_alpha))
  }

  range_list(0, lights.size).map(i => estimate(lights[i], lights[pixel.alpha_of(i)], least_alpha))
}

// Returns the level of a float, if the `margin` floats after it are sure to have that level too.
pub inline fn Buckets.sure_level(self, light: F32) -> u32? {
  claim if result is some(level) { level <= @max_level }
  claim if result is some(level) {
    is_in_level(@starts(), clamped(light), level)
      and is_in_level(@starts(), clamped(light) + @margin, level)
  }

  bits = bits_or_zero(light)
  proof @layout.ends_are_in_order(bits)
  sum = @entries[@layout.zoned_bucket(bits).clamp(0, i32(@entries.size - 1))] + bits % one_level
  if @crowd_end > 0 or @is_about_to_carry(sum) { none } else { sum / one_level }
}

inline fn Buckets.is_about_to_carry(self, sum: u32) -> Bool {
  sum % one_level >= one_level - @margin
}

// A float's entry plus its low bits.
spec fn Buckets.sum(self, light: F32) -> u32 {
  u32(@entries[@row_bucket(light)] + bits_or_zero(light) % one_level)
}

// The sure level of an estimate, or else the one that was settled. Its body is how a block works
// that out.
pub spec fn Buckets.sure_or_settled(self, light: F32, settled: u32) -> u32 {
  opaque

  claim result == (@sure_level(light) else settled)

  if @crowd_end > 0 or @is_about_to_carry(@sum(light)) { settled } else { @sum(light) / one_level }
}

// Whether each color in a row has the sure level of its estimate, or else the one that's settled.
spec fn Buckets.has_colors<T: Plain>(
  self,
  pixel: Pixel,
  lights: [F32],
  levels: [T],
  narrow: pure fn(u32) -> T,
  least_alpha: F32,
  settle: pure fn(F32, F32) -> u32,
) -> Bool {
  require levels.size == lights.size, lights.size % pixel.size == 0

  every i, color in lights {
    alpha = lights[pixel.alpha_of(i)]
    level = @sure_or_settled(estimate(color, alpha, least_alpha), settle(color, alpha))
    pixel.is_alpha(i) or identical(levels[i], narrow(level))
  }
}

// Gives each color in a row the sure level of its estimate, or else the level that
// `settle(color, alpha)` returns. The alphas' places are left for the caller to fill.
pub inline fn Buckets.fill_colors<T: Plain>(
  self,
  pixel: Pixel,
  lights: [F32],
  edit levels: [T],
  narrow: pure fn(u32) -> T,
  least_alpha: F32,
  settle: pure fn(F32, F32) -> u32,
) {
  require levels.size == lights.size, lights.size % pixel.size == 0

  claim @has_colors(pixel, lights, levels, narrow, least_alpha, settle)

  if lights.size < block_size or @crowd_end > 0 {
    for i, color in lights {
      if pixel.is_alpha(i) { continue }
      alpha = lights[pixel.alpha_of(i)]
      levels[i] = narrow(@sure_level(estimate(color, alpha, least_alpha)) else settle(color, alpha))
    }
  } else if @layout.is_uniform {
    @fill_color_blocks(pixel, lights, edit levels, narrow, least_alpha, settle, is_uniform: true)
  } else {
    @fill_color_blocks(pixel, lights, edit levels, narrow, least_alpha, settle, is_uniform: false)
  }
}

// The same, for a row of at least one block, where no bucket is crowded.
//
// Release workaround 6 (RELEASES.md): this walks the ring just as `fill_blocks` does. One walk that
// took closures would compile to the same code, but be much slower to prove.
inline fn Buckets.fill_color_blocks<T: Plain>(
  self,
  pixel: Pixel,
  lights: [F32],
  edit levels: [T],
  narrow: pure fn(u32) -> T,
  least_alpha: F32,
  settle: pure fn(F32, F32) -> u32,
  is_uniform: Bool,
) {
  require levels.size == lights.size, lights.size >= block_size

  proved require lights.size % pixel.size == 0, @crowd_end == 0
  proved require if is_uniform { @layout.is_uniform }

  claim @has_colors(pixel, lights, levels, narrow, least_alpha, settle)

  spec estimates = estimates_of(pixel, lights, least_alpha)
  var ring = Ring {}
  @find_color_buckets(pixel, lights, 0, edit ring, least_alpha, is_uniform)
  @find_color_buckets(pixel, lights, block_size, edit ring, least_alpha, is_uniform)
  for block in 0..lights.size by block_size {
    invariant @is_waiting(estimates, block, ring)
      and @is_waiting(estimates, block + block_size, ring)
    invariant every i in 0..min(block, lights.size) {
      settled = settle(lights[i], lights[pixel.alpha_of(i)])
      pixel.is_alpha(i) or identical(levels[i], narrow(@sure_or_settled(estimates[i], settled)))
    }

    @find_color_buckets(pixel, lights, block + lead, edit ring, least_alpha, is_uniform)
    at = start_of(block, lights.size)
    lights.prefetch(at + prefetch_distance)
    sums = @sum_colors(pixel, ring, block, proof_only(estimates))
    @store_colors(sums, at, edit levels, narrow, i => settle(lights[i], lights[pixel.alpha_of(i)]))
  }
}

inline fn Buckets.find_color_buckets(
  self,
  pixel: Pixel,
  lights: [F32],
  block: Size,
  edit ring: Ring,
  least_alpha: F32,
  is_uniform: Bool,
) {
  require lights.size >= block_size
  proved require lights.size % pixel.size == 0, block % block_size == 0
  proved require ring.buckets.all(bucket => bucket < @entries.size)
  proved require if is_uniform { @layout.is_uniform }

  spec row = estimates_of(pixel, lights, least_alpha)

  claim @is_waiting(row, block, ring)
  claim every i in 0..ring_size {
    slot_of(block) <= i < slot_of(block) + block_size
      or (ring.buckets[i] == (old ring).buckets[i] and ring.lows[i] == (old ring).lows[i])
  }

  at = start_of(block, lights.size)
  var colors = [F32(0.0); block_size], alphas = [F32(0.0); block_size]
  var estimates = [F32(0.0); block_size]
  for k in 0..block_size { colors[k] = lights[at + k] }
  for k in 0..block_size { alphas[k] = colors[pixel.alpha_of(k)] }
  for k in 0..block_size { estimates[k] = estimate(colors[k], alphas[k], least_alpha) }

  // A block starts on a pixel, even if it's the last and overlaps the one before.
  prove every k in 0..block_size { pixel.alpha_of(at + k) == at + pixel.alpha_of(k) }
  prove every k in 0..block_size { identical(estimates[k], row[at + k]) }
  @find_buckets(estimates, block, edit ring, is_uniform)
}

// Adds up the entries and the low bits of a block that's waiting. Its alphas' entries aren't
// loaded.
inline fn Buckets.sum_colors(
  self,
  pixel: Pixel,
  ring: Ring,
  block: Size,
  row: ProofOnly<List<F32>>,
) -> [u32; block_size] {
  proved require block % block_size == 0, ring.buckets.all(bucket => bucket < @entries.size)

  spec at = start_of(block, row.size)
  spec is_row = block_size <= row.size <= Size.max_items() and row.size % pixel.size == 0

  // Release workaround 3 (RELEASES.md): these are the claim's conditions, and not
  // `proved require`s.
  claim if is_row and @is_waiting(row, block, ring) {
    every i in at..at + block_size { pixel.is_alpha(i) or result[i - at] == @sum(row[i]) }
  }

  claim result.all(sum => sum / one_level <= @max_level)

  slot = slot_of(block)
  var entries = [u32(0); block_size], sums = [u32(0); block_size]
  for k in 0..block_size {
    entries[k] = if pixel.is_alpha(k) { 0 } else { @entries[ring.buckets[slot + k]] }
  }

  for k in 0..block_size { sums[k] = entries[k] + ring.lows[slot + k] }
  prove if is_row {
    every i in at..at + block_size { pixel.is_alpha(i) == pixel.is_alpha(i - at) }
  }

  sums
}

// Stores the levels of a block's sums at this place in a row, and then settles any that are unsure.
inline fn Buckets.store_colors<T: Plain>(
  self,
  sums: [u32; block_size],
  at: Size,
  edit levels: [T],
  narrow: pure fn(u32) -> T,
  settle: pure fn(Size) -> u32,
) {
  proved require at + block_size <= levels.size, sums.all(sum => sum / one_level <= @max_level)

  claim every i in 0..at { identical(levels[i], (old levels)[i]) }
  claim every i in at..at + block_size {
    sum = sums[i - at]
    identical(levels[i], narrow(if @is_about_to_carry(sum) { settle(i) } else { sum / one_level }))
  }

  for k in 0..block_size { levels[at + k] = narrow(sums[k] / one_level) }
  var unsure = u64(masks.bitmask_x16(k => @is_about_to_carry(sums[k])))
  while unsure != 0 {
    invariant every k in block_size..64 { not has_bit(unsure, k) }
    invariant every i in 0..at { identical(levels[i], (old levels)[i]) }
    invariant every k, sum in sums { @is_about_to_carry(sum) or not has_bit(unsure, k) }
    invariant every k, sum in sums {
      is_settled = @is_about_to_carry(sum) and not has_bit(unsure, k)
      identical(levels[at + k], narrow(if is_settled { settle(at + k) } else { sum / one_level }))
    }

    decreases unsure

    i = at + masks.first_set_bit(unsure)
    levels[i] = narrow(settle(i))
    unsure = masks.clear_first_set_bit(unsure)
  }
}
