// Encodes a row of premultiplied colors, from estimates of their lights.

part of buckets

// Returns the level of a float, if the `margin` floats after it are sure to have that level too.
pub inline fn Buckets.sure_level(self, light: F32) -> u32? {
  bits = bits_of(light)
  sum = @entries[@layout.zoned_bucket(bits).clamp(0, i32(@entries.size - 1))] + bits % one_level
  if @crowd_end > 0 or @is_about_to_carry(sum) { none } else { sum / one_level }
}

inline fn Buckets.is_about_to_carry(self, sum: u32) -> Bool {
  sum % one_level >= one_level - @margin
}

// Gives each color in a row the sure level of `estimate(color, alpha)`, or else the level that
// `settle(color, alpha)` returns. The alphas' places are left for the caller to fill.
pub inline fn Buckets.fill_colors<T: Plain>(
  self,
  pixel: Pixel,
  lights: [F32],
  edit levels: [T],
  narrow: pure fn(u32) -> T,
  estimate: pure fn(F32, F32) -> F32,
  settle: pure fn(F32, F32) -> u32,
) {
  require levels.size == lights.size, lights.size % pixel.size == 0

  if lights.size < block_size or @crowd_end > 0 {
    for i, color in lights {
      if pixel.is_alpha(i) { continue }
      alpha = lights[pixel.alpha_of(i)]
      levels[i] = narrow(@sure_level(estimate(color, alpha)) else settle(color, alpha))
    }

    return
  }

  pixel.specialize(fixed => {
    if @layout.is_uniform {
      @fill_color_blocks(fixed, lights, edit levels, narrow, estimate, settle, is_uniform: true)
    } else {
      @fill_color_blocks(fixed, lights, edit levels, narrow, estimate, settle, is_uniform: false)
    }
  })
}

// This goes through a row as `fill_blocks` does.
inline fn Buckets.fill_color_blocks<T: Plain>(
  self,
  pixel: Pixel,
  lights: [F32],
  edit levels: [T],
  narrow: pure fn(u32) -> T,
  estimate: pure fn(F32, F32) -> F32,
  settle: pure fn(F32, F32) -> u32,
  is_uniform: Bool,
) {
  require levels.size == lights.size, lights.size >= block_size

  proved require if is_uniform { @layout.is_uniform }

  var ring = Ring {}
  @find_buckets(estimate_block(pixel, lights, 0, estimate), 0, edit ring, is_uniform)
  @find_buckets(
    estimate_block(pixel, lights, block_size, estimate),
    block_size,
    edit ring,
    is_uniform,
  )
  for block in 0..lights.size by block_size {
    ahead = block + lead
    @find_buckets(estimate_block(pixel, lights, ahead, estimate), ahead, edit ring, is_uniform)
    (at, slot) = (min(block, lights.size - block_size), slot_of(block))
    lights.prefetch(at + prefetch_distance)
    var sums = [u32(0); block_size]
    for k in 0..block_size {
      sums[k] = if pixel.is_alpha(k) { 0 } else { @entries[ring.buckets[slot + k]] }
    }

    for k in 0..block_size { sums[k] += ring.lows[slot + k] }
    for k in 0..block_size { levels[at + k] = narrow(sums[k] / one_level) }

    var unsure = u64(masks.bitmask_x16(k => @is_about_to_carry(sums[k])))
    while unsure != 0 {
      i = at + masks.first_set_bit(unsure)
      levels[i] = narrow(settle(lights[i], lights[pixel.alpha_of(i)]))
      unsure = masks.clear_first_set_bit(unsure)
    }
  }
}

inline fn estimate_block(
  pixel: Pixel,
  lights: [F32],
  block: Size,
  estimate: pure fn(F32, F32) -> F32,
) -> [F32; block_size] {
  require lights.size >= block_size

  at = min(block, lights.size - block_size)
  var colors = [F32(0.0); block_size]
  var alphas = [F32(0.0); block_size]
  var estimates = [F32(0.0); block_size]
  for k in 0..block_size { colors[k] = lights[at + k] }
  for k in 0..block_size { alphas[k] = colors[pixel.alpha_of(k)] }
  for k in 0..block_size { estimates[k] = estimate(colors[k], alphas[k]) }
  estimates
}
