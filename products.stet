// Lemmas that a premultiplied color decodes to a float that encodes back to it. They're why three
// floats in a level are enough, and why only the fragile levels need mending.

part of brightness

// A color whose quotient is beyond a float has a level that's no nearer than that float's.
internal proof fn Premultiplied.float_bounds_level(self, color: F32, alpha: F32, bits: Bits) {
  require floats_round_closely(), alphas.encode(alpha, @table.max_level) > 0

  (level, starts) = (@color_level(color, alpha), @table.buckets.starts())
  excess = counted(color) * one() - value(bits) * counted(alpha)

  claim if excess >= 0 and level < @table.max_level { bits < starts[level + 1] }
  claim if excess <= 0 { bits >= starts[level] }

  (curve, top, bottom, steps) = (@table.curve, counted(color), counted(alpha), 2 * @table.max_level)
  @color_level_is_exact(color, alpha)
  if level > 0 {
    float_decides(curve, starts[level], bits, top, bottom, 2 * level - 1, steps)
  }

  if level < @table.max_level {
    float_decides(curve, starts[level + 1], bits, top, bottom, 2 * level + 1, steps)
  }
}

internal proof fn Premultiplied.levels_rise(self, dark: F32, bright: F32, alpha: F32) {
  require floats_round_closely(), dark <= bright

  (low, high) = (@color_level(dark, alpha), @color_level(bright, alpha))

  claim low <= high

  if alphas.encode(alpha, @table.max_level) > 0 and high < @table.max_level {
    floats.values_rise(clamped(dark), clamped(bright))
    prove low <= high + 1 by {
      @float_bounds_level(dark, alpha, @table.buckets.starts()[high + 1])
      @float_bounds_level(bright, alpha, @table.buckets.starts()[high + 1])
    }

    @color_level_is_exact(dark, alpha)
    @color_level_is_exact(bright, alpha)
    (bottom, steps) = (counted(alpha), 2 * @table.max_level)
    quotients_rise(
      @table.curve,
      counted(dark),
      bottom,
      counted(bright),
      bottom,
      2 * high + 1,
      steps,
    )
  }
}

// A product that's rounded up out of its level is one float too bright, and its level is fragile.
proof fn Premultiplied.high_product_is_mended(self, level: u16, alpha: F32) {
  require floats_round_closely(), level <= @table.max_level
  require alphas.encode(alpha, @table.max_level) > 0, alpha.bits() <= white_bits

  (light, starts) = (@table.palette.lights[level], @table.buckets.starts())
  product = light * alpha

  require @color_level(product, alpha) > level

  claim 0 < product.bits() <= white_bits and is_fragile(starts, level, light.bits())
  claim @color_level(F32.from_bits(u32(product.bits() - 1)), alpha) == level

  (bits, last) = (Int(light.bits()), starts[level + 1] - 1)
  @table.light_is_in_level(level)
  floats.product_is_close(light, alpha)
  @float_bounds_level(product, alpha, last)
  prove product.bits() > 0 and clamped(product) == product.bits() and clamped(alpha) == alpha.bits()
  darker = F32.from_bits(u32(product.bits() - 1))
  prove clamped(darker) == product.bits() - 1
  @float_bounds_level(darker, alpha, bits)
  if bits >= least_start {
    product_is_normal(light, alpha)
    floats.one_step_is_within_two(darker.bits(), last - 2, alpha.bits())
    @float_bounds_level(darker, alpha, last - 2)
    if bits <= last - 2 { floats.values_rise(bits, last - 2) }
    prove bits > last - 2
  }
}

// The same for one that's rounded down.
proof fn Premultiplied.low_product_is_mended(self, level: u16, alpha: F32) {
  require floats_round_closely(), level <= @table.max_level
  require alphas.encode(alpha, @table.max_level) > 0, alpha.bits() <= white_bits

  (light, starts) = (@table.palette.lights[level], @table.buckets.starts())
  product = light * alpha

  require @color_level(product, alpha) < level

  claim product.bits() < white_bits and is_fragile(starts, level, light.bits())
  claim @color_level(F32.from_bits(u32(product.bits() + 1)), alpha) == level

  (bits, first) = (Int(light.bits()), Int(starts[level]))
  floats.product_is_close(light, alpha)
  @float_bounds_level(product, alpha, first)
  prove value(product.bits()) * one() < value(first) * value(alpha.bits())
  prove product.bits() < alpha.bits() by {
    floats.values_rise(first, white_bits)
    if product.bits() >= alpha.bits() { floats.values_rise(alpha.bits(), product.bits()) }
  }

  brighter = F32.from_bits(u32(product.bits() + 1))
  @float_bounds_level(brighter, alpha, bits)
  product_is_normal(light, alpha)
  floats.one_step_is_within_two(product.bits(), first, alpha.bits())
  @float_bounds_level(brighter, alpha, first + 2)
  if bits >= first + 2 { floats.values_rise(first + 2, bits) }
}

proof fn product_is_normal(light: F32, alpha: F32) {
  require floats_round_closely(), least_start <= light.bits() <= white_bits
  require alphas.faint_bits <= alpha.bits() <= white_bits

  claim (light * alpha).bits() > least_normal_bits

  floats.product_is_close(light, alpha)
  floats.values_rise(least_start, light.bits())
  floats.values_rise(alphas.faint_bits, alpha.bits())
  prove value(least_start) * value(alphas.faint_bits) > value(least_normal_bits + 1) * one()
  if (light * alpha).bits() <= least_normal_bits {
    floats.values_rise((light * alpha).bits() + 1, least_normal_bits + 1)
  }
}
