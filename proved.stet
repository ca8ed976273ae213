// The rules that take more than one call to state. They're proved for every Table, and use only
// what a caller can see, so they don't depend on how meaning.stet describes a curve.
import ./alphas
import ./brightness { Premultiplied, Table }
import ./float_bits { white_bits }
import ./floats { counted, floats_round_closely }
import ./meaning { clamped }
import ./shares

pub proof fn levels_survive_a_round_trip(table: Table, level: u16) {
  require level <= table.max_level

  claim table.encode(table.decode(level)) == level
}

pub proof fn brighter_is_never_lower(table: Table, dark: F32, bright: F32) {
  require dark <= bright

  claim table.encode(dark) <= table.encode(bright)
}

pub proof fn higher_levels_decode_brighter(table: Table, low: u16, high: u16) {
  require low < high <= table.max_level

  claim 0.0 <= table.decode(low) < table.decode(high) <= 1.0
}

pub proof fn any_light_gets_a_level(table: Table, light: F32) {
  claim table.encode(light) <= table.max_level
  claim if light.is_nan() or light <= 0.0 { table.encode(light) == 0 }
  claim if light >= 1.0 { table.encode(light) == table.max_level }
}

pub proof fn levels_start_at_darkest(table: Table, level: u16, light: F32) {
  require level <= table.max_level, light >= 0.0

  claim table.darkest(level) >= 0.0 and table.encode(table.darkest(level)) == level
  claim (table.encode(light) >= level) == (light >= table.darkest(level))
}

pub proof fn straight_colors_convert_as_plain_ones(table: Table, light: F32, level: u16) {
  require level <= table.max_level

  claim table.straight_level(light, is_alpha: false) == table.encode(light)
  claim identical(table.straight_light(level, is_alpha: false), table.decode(level))
}

pub proof fn alpha_gets_its_exact_level(table: Table, alpha: F32) {
  claim alphas.rounds_to(alpha, table.max_level, table.straight_level(alpha, is_alpha: true))

  alphas.encode_is_exact(alpha, table.max_level)
}

pub proof fn straight_samples_survive_a_round_trip(table: Table, level: u16, is_alpha: Bool) {
  require level <= table.max_level, floats_round_closely()

  claim table.straight_level(table.straight_light(level, is_alpha), is_alpha) == level

  alphas.level_comes_back(level, table.max_level)
  levels_survive_a_round_trip(table, level)
}

pub proof fn premultiplied_colors_survive_a_round_trip(
  prepared: Premultiplied,
  level: u16,
  alpha_level: u16,
) {
  require max(level, alpha_level) <= prepared.table.max_level, floats_round_closely()

  color = prepared.color_light(level, alpha_level)
  alpha = prepared.table.straight_light(alpha_level, is_alpha: true)

  claim prepared.color_level(color, alpha) == if alpha_level == 0 { 0 } else { level }

  prepared.color_light_is_nearest(level, alpha_level)
  alphas.level_comes_back(alpha_level, prepared.table.max_level)
}

pub proof fn brighter_colors_are_never_lower(
  prepared: Premultiplied,
  dark: F32,
  bright: F32,
  alpha: F32,
) {
  require dark <= bright, floats_round_closely()

  claim prepared.color_level(dark, alpha) <= prepared.color_level(bright, alpha)

  prepared.levels_rise(dark, bright, alpha)
}

pub proof fn any_color_gets_a_level(prepared: Premultiplied, color: F32, alpha: F32) {
  require prepared.table.straight_level(alpha, is_alpha: true) > 0, floats_round_closely()

  level = prepared.color_level(color, alpha)

  claim if color.is_nan() or color <= 0.0 { level == 0 }
  claim if color >= alpha { level == prepared.table.max_level }

  prepared.float_bounds_level(color, alpha, if color >= alpha { white_bits } else { 0 })
  if color >= alpha { floats.values_rise(clamped(alpha), clamped(color)) }
}

pub proof fn opaque_colors_encode_as_plain_ones(prepared: Premultiplied, color: F32, alpha: F32) {
  require alpha >= 1.0, floats_round_closely()

  claim prepared.color_level(color, alpha) == prepared.table.encode(color)

  prove floats.counted(alpha) == floats.one()

  prepared.float_bounds_level(color, alpha, clamped(color))
}

pub proof fn dithering_goes_by_the_exact_share(table: Table, light: F32, noise: u8, lower: u16) {
  require lower < table.max_level

  (low, high) = (table.decode(lower), table.decode(lower + 1))

  require low <= light <= high

  goes_up =
    512 * (counted(light) - counted(low)) >= (2 * noise + 1) * (counted(high) - counted(low))

  claim table.encode_dithered(light, noise) == if goes_up { lower + 1 } else { lower }

  shares.reaches_is_exact(low.bits(), u32(clamped(light)), high.bits(), noise)
  floats.values_differ(low.bits(), high.bits())
  if light == low { levels_survive_a_dithered_round_trip(table, lower, noise) }
  if light == high {
    levels_survive_a_dithered_round_trip(table, u16(lower + 1), noise)
  }
}

// So a caller's small rounding errors don't make colors creep.
pub proof fn light_near_a_level_keeps_it(table: Table, light: F32, noise: u8, lower: u16) {
  require lower < table.max_level

  (low, high) = (table.decode(lower), table.decode(lower + 1))

  require low <= light <= high

  (level, gap) = (table.encode_dithered(light, noise), counted(high) - counted(low))

  claim if 512 * (counted(light) - counted(low)) < gap { level == lower }
  claim if 512 * (counted(high) - counted(light)) < gap { level == lower + 1 }

  dithering_goes_by_the_exact_share(table, light, noise, lower)
  floats.values_differ(low.bits(), high.bits())
}

// How many of the noises below `end` give a light this level.
spec fn noises_giving(table: Table, light: F32, level: Int, end: Int) -> Int {
  require end <= 256

  if end <= 0 { return 0 }
  last = table.encode_dithered(light, u8(end - 1))
  noises_giving(table, light, level, end - 1) + Int(last == level)
}

// The fraction of all noises that raise a light is within 1/512 of its share.
pub proof fn dithering_leans_neither_way(table: Table, light: F32, lower: u16) {
  require lower < table.max_level

  (low, high) = (table.decode(lower), table.decode(lower + 1))

  require low <= light <= high

  (part, gap) = (counted(light) - counted(low), counted(high) - counted(low))

  claim -gap <= 2 * noises_giving(table, light, lower + 1, 256) * gap - 512 * part <= gap

  floats.values_rise(low.bits(), clamped(light))
  floats.values_rise(clamped(light), high.bits())
  lowest_noises_raise(table, light, lower, 256)
}

// The noises that raise a light are the lowest ones, so their count is the first that doesn't.
proof fn lowest_noises_raise(table: Table, light: F32, lower: u16, end: Int) {
  require lower < table.max_level, 0 <= end <= 256

  (low, high) = (table.decode(lower), table.decode(lower + 1))

  require low <= light <= high

  (part, gap) = (counted(light) - counted(low), counted(high) - counted(low))
  count = noises_giving(table, light, lower + 1, end)

  claim 0 <= count <= end
  claim count == 0 or 512 * part >= (2 * count - 1) * gap
  claim count == end or 512 * part < (2 * count + 1) * gap

  if end > 0 {
    lowest_noises_raise(table, light, lower, end - 1)
    dithering_goes_by_the_exact_share(table, light, u8(end - 1), lower)
    floats.values_differ(low.bits(), high.bits())
  }
}

pub proof fn dithering_stops_at_the_ends(table: Table, light: F32, noise: u8) {
  level = table.encode_dithered(light, noise)

  claim if light.is_nan() or light <= table.decode(0) { level == 0 }
  claim if light >= table.decode(u16(table.max_level)) { level == table.max_level }

  levels_survive_a_dithered_round_trip(table, 0, noise)
}

pub proof fn levels_survive_a_dithered_round_trip(table: Table, level: u16, noise: u8) {
  require level <= table.max_level

  claim table.encode_dithered(table.decode(level), noise) == level

  if level < table.max_level {
    (low, high) = (table.decode(level).bits(), table.decode(level + 1).bits())
    shares.reaches_is_exact(low, low, high, noise)
    floats.values_differ(low, high)
  }
}

pub proof fn dithering_is_within_one_level(table: Table, light: F32, noise: u8) {
  level = table.encode_dithered(light, noise)

  claim level <= table.max_level and -1 <= level - table.encode(light) <= 1
}

pub proof fn brighter_is_never_dithered_lower(table: Table, dark: F32, bright: F32, noise: u8) {
  require dark <= bright

  claim table.encode_dithered(dark, noise) <= table.encode_dithered(bright, noise)

  // The darker could only get the higher level if both lights were in the gap above this one.
  lower = table.encode_dithered(bright, noise)
  if lower < table.max_level {
    dithering_never_passes_a_level(table, dark, noise, lower)
    dithering_never_passes_a_level(table, bright, noise, u16(lower + 1))
    if table.decode(lower) <= dark and bright <= table.decode(lower + 1) {
      dithering_goes_by_the_exact_share(table, dark, noise, lower)
      dithering_goes_by_the_exact_share(table, bright, noise, lower)
      floats.values_rise(clamped(dark), clamped(bright))
    }
  }
}

proof fn dithering_never_passes_a_level(table: Table, light: F32, noise: u8, level: u16) {
  require level <= table.max_level

  claim if light < table.decode(level) { table.encode_dithered(light, noise) <= level }
  claim if light > table.decode(level) { table.encode_dithered(light, noise) >= level }

  dithering_stops_at_the_ends(table, light, noise)
}
