// Converts rows whose floats have premultiplied alpha. Their stored pixels are straight.

part of brightness

// A level that's too narrow or too dark to be sure that some float encodes to it under each alpha.
pub data NarrowLevel { level: u16 }

NarrowLevel is Shown {
  fn text(self) -> Text {
    "level {@level} is too narrow or too dark to be premultiplied"
  }
}

// Multiplying by alpha can halve a level's width in floats, so three leave room for one.
const least_floats_in_level = 3

// The bits of 2^-108. Under the faintest alpha, darker light would come near to the subnormal
// floats, which are too coarse for that to hold.
const least_start = (127 - 108) << 23

// A Table that's been prepared for premultiplied rows.
pub type Premultiplied {
  pub readonly table: Table,
  quotients: Quotients,
  // Any levels that are fragile are in this range, which is usually empty.
  fragile_start: Size,
  fragile_end: Size,
} where quotients.max_level == table.max_level
  claim @quotients.curve == @table.curve
  claim every level in 1..=@table.max_level { not is_narrow(@table.buckets.starts(), level) }
  claim every level, light in @table.palette.lights {
    @fragile_start <= level < @fragile_end
      or not is_fragile(@table.buckets.starts(), level, light.bits())
  }

// Places each of a table's boundaries again, more finely, so build one once and keep it. Every
// level above 0 needs at least three floats, and none below 2^-108. It fails with the lowest that
// doesn't have them.
pub fn Premultiplied.new(take table: Table) -> Premultiplied fails NarrowLevel {
  spec boundaries = (old table).buckets.starts()

  claim if succeeds { identical(result.table, old table) }
  claim fails == any level in 1..boundaries.size { is_narrow(boundaries, level) }
  claim if fails error {
    0 < error.level < boundaries.size and every level in 1..=Int(error.level) {
      is_narrow(boundaries, level) == (level == error.level)
    }
  }

  claim terminates

  starts = List.filled_by(table.max_level + 1, level => table.start(u16(level)))
  prove starts == boundaries
  for level in 1..starts.size {
    invariant every lower in 1..level { not is_narrow(starts, lower) }

    if is_narrow(starts, level) { fail NarrowLevel { level: u16(level) } }
  }

  quotients = Quotients(table.curve, starts)
  var fragile_start: Size = 0, fragile_end: Size = 0
  for level, light in table.palette.lights {
    invariant fragile_start <= fragile_end <= level

    // The range has every fragile level so far.
    invariant every lower in 0..level {
      fragile_start <= lower < fragile_end
        or not is_fragile(starts, lower, table.palette.lights[lower].bits())
    }

    if is_fragile(starts, level, light.bits()) {
      if fragile_end == 0 { fragile_start = level }
      fragile_end = level + 1
    }
  }

  Premultiplied { table, quotients, fragile_start, fragile_end }
}

fn is_narrow(starts: [u32], level: Size) -> Bool {
  require level < starts.size

  starts[level] < least_start or end_of(starts, level) - starts[level] < least_floats_in_level
}

// Returns true if rounding the product of a level's light and an alpha might take it out of that
// level. That moves its quotient by two floats at most, or not at all if it's black or white.
fn is_fragile(starts: [u32], level: Size, light: u32) -> Bool {
  require level < starts.size

  if light == 0 or light == white_bits { return false }
  light < least_start or light - 2 < starts[level] or end_of(starts, level) <= Int(light) + 2
}

// Returns the bits of the first float after a level.
fn end_of(starts: [u32], level: Size) -> Int { starts.get(level + 1) else (white_bits + 1) }

// The level that a row gives a color, wherever it is.
pub spec fn Premultiplied.color_level(self, color: F32, alpha: F32) -> Int {
  @quotients.level(color, alpha)
}

pub proof fn Premultiplied.color_level_is_exact(self, color: F32, alpha: F32) {
  require floats_round_closely()

  level = @color_level(color, alpha)

  claim if @table.straight_level(alpha, is_alpha: true) == 0 {
    level == 0
  } else {
    quotient_rounds_to(@table.curve, @table.max_level, counted(color), counted(alpha), level)
  }

  if alphas.encode(alpha, @table.max_level) > 0 { @quotients.level_is_exact(color, alpha) }
}

// The level that a row gives a color or an alpha, in a pixel with this alpha.
spec fn Premultiplied.sample_level(self, sample: F32, alpha: F32, is_alpha: Bool) -> Int {
  if is_alpha { @table.straight_level(sample, is_alpha) } else { @color_level(sample, alpha) }
}

// Gives each color the level of its exact quotient by its float alpha. Alpha is encoded as in a
// straight row, and if its level is 0 then so are its colors'.
pub simd fn Premultiplied.encode_row(self, pixel: Pixel, lights: [F32], edit levels: [u16]) {
  require levels.size == lights.size, lights.size % pixel.size == 0

  claim never allocates
  claim never panics
  claim terminates
  claim every i, light in lights {
    levels[i] == @sample_level(light, lights[pixel.alpha_of(i)], pixel.is_alpha(i))
  }

  @quotients.fill(pixel, lights, edit levels, level => u16(level))
  alphas.encode_row(pixel, @table.max_level, lights, edit levels, level => u16(level))
}

// The same as `encode_row`, for a table whose levels fit in a byte.
pub simd fn Premultiplied.encode_bytes(self, pixel: Pixel, lights: [F32], edit levels: [u8]) {
  require levels.size == lights.size, lights.size % pixel.size == 0, @table.max_level <= 255

  claim never allocates
  claim never panics
  claim terminates
  claim every i, light in lights {
    levels[i] == @sample_level(light, lights[pixel.alpha_of(i)], pixel.is_alpha(i))
  }

  @quotients.fill(pixel, lights, edit levels, level => u8(level))
  alphas.encode_row(pixel, @table.max_level, lights, edit levels, level => u8(level))
}

// The float that a row gives a color, wherever it is.
pub spec fn Premultiplied.color_light(self, level: u16, alpha_level: u16) -> F32 {
  require level <= @table.max_level

  product = @table.palette.lights[level] * alphas.decode(alpha_level, @table.max_level)
  if @may_be_fragile(level) { @mended(product, level, alpha_level) } else { product }
}

pub proof fn Premultiplied.color_light_is_nearest(self, level: u16, alpha_level: u16) {
  require floats_round_closely(), level <= @table.max_level, alpha_level <= @table.max_level

  alpha = @table.straight_light(alpha_level, is_alpha: true)
  (product, color) = (@table.palette.lights[level] * alpha, @color_light(level, alpha_level))

  claim if alpha_level == 0 { color.bits() == 0 } else { @color_level(color, alpha) == level }
  claim if alpha_level > 0 {
    (Int(color.bits()) - product.bits()).abs() == Int(@color_level(product, alpha) != level)
  }

  alphas.level_comes_back(alpha_level, @table.max_level)
  if alpha_level == 0 {
    floats.product_is_close(@table.palette.lights[level], alpha)
  } else if @color_level(product, alpha) > level {
    @high_product_is_mended(level, alpha)
  } else if @color_level(product, alpha) < level {
    @low_product_is_mended(level, alpha)
  }
}

// The float that a row gives a color or an alpha, in a pixel whose alpha has this level.
spec fn Premultiplied.sample_light(self, level: u16, alpha_level: u16, is_alpha: Bool) -> F32 {
  require level <= @table.max_level

  if is_alpha { @table.straight_light(level, is_alpha) } else { @color_light(level, alpha_level) }
}

// Gives each color the float product of its level's light and its decoded alpha. If that wouldn't
// encode back to the level, it gets the nearest float that does. If any level is too high, it
// writes nothing, and fails with the highest.
pub simd fn Premultiplied.decode_row(self, pixel: Pixel, levels: [u16], edit lights: [F32])
    fails NoSuchLevel {
  require lights.size == levels.size, levels.size % pixel.size == 0

  claim never allocates
  claim never panics
  claim terminates
  claim if fails error { @table.refuses(levels, error, old lights, lights) }
  claim if succeeds {
    @table.has_all(levels) and every i, level in levels {
      identical(lights[i], @sample_light(level, levels[pixel.alpha_of(i)], pixel.is_alpha(i)))
    }
  }

  @table.decode_row(levels, edit lights)
  @multiply(pixel, levels, edit lights, level => level)
}

// The same as `decode_row`, for levels that are stored in bytes.
pub simd fn Premultiplied.decode_bytes(self, pixel: Pixel, levels: [u8], edit lights: [F32])
    fails NoSuchLevel {
  require lights.size == levels.size, levels.size % pixel.size == 0

  claim never allocates
  claim never panics
  claim terminates
  claim if fails error { @table.refuses(levels, error, old lights, lights) }
  claim if succeeds {
    @table.has_all(levels) and every i, level in levels {
      identical(lights[i], @sample_light(level, levels[pixel.alpha_of(i)], pixel.is_alpha(i)))
    }
  }

  @table.decode_bytes(levels, edit lights)
  @multiply(pixel, levels, edit lights, level => u16(level))
}

// Premultiplies a row that's been decoded as a plain one.
inline fn Premultiplied.multiply<T: Plain>(
  self,
  pixel: Pixel,
  levels: [T],
  edit lights: [F32],
  widen: pure fn(T) -> u16,
) {
  require lights.size == levels.size, levels.size % pixel.size == 0

  alphas.multiply_row(pixel, @table.max_level, levels, edit lights, widen)
  if @fragile_end == 0 { return }
  for i, stored in levels {
    level = widen(stored)
    if @may_be_fragile(level) and not pixel.is_alpha(i) {
      lights[i] = @mended(lights[i], level, widen(levels[pixel.alpha_of(i)]))
    }
  }
}

inline fn Premultiplied.may_be_fragile(self, level: u16) -> Bool {
  @fragile_start <= level < @fragile_end
}

// Returns the float that's nearest to a rounded product, of those that encode to its level. The
// exact product is inside the level, so if rounding left it, the next float is back inside.
fn Premultiplied.mended(self, product: F32, level: u16, alpha_level: u16) -> F32 {
  found = @quotients.level(product, alphas.decode(alpha_level, @table.max_level))
  if found == level or alpha_level == 0 { return product }
  product.nextafter(if found < level { 1.0 } else { 0.0 })
}
