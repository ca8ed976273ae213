import ./helpers { Hundredths, LongTerm, Positive, Rows, Term, joined_curve, premultiplied8, srgb8 }
import ./test/user/samples { cliff }

fn Premultiplied.rgba(self) -> Rows { :premultiplied(self, :rgba) }

fn Premultiplied.gray(self) -> Rows { :premultiplied(self, :gray_alpha) }

test "a premultiplied color gets its quotient's level" {
  expect premultiplied8.rgba().stored([0.25, 0.125, 0.5, 0.5]) == [188, 137, 255, 128]
  expect premultiplied8.rgba().stored([0.75, -1.0, F32.nan(), 0.5]) == [255, 0, 0, 128]
  expect premultiplied8.gray().stored([0.001, 0.002, 0.5, 2.0]) == [188, 1, 188, 255]
}

test "a premultiplied pixel is stored as zeros if its alpha is" {
  expect premultiplied8.rgba().stored([0.001, 0.001, 0.001, 0.001]) == [0, 0, 0, 0]
  alpha = each(F32.nan(), -F32.infinity(), -0.5, -0.0, 0.0, 1e-45)
  expect premultiplied8.rgba().stored([F32.infinity(), -0.25, 0.5, alpha]) == [0, 0, 0, 0]

  least = F32(1.0 / 510.0)
  expect premultiplied8.gray().stored([1.0, least.nextafter(0.0), 1.0, least]) == [0, 0, 255, 1]
}

test "the quotient isn't rounded to a float" {
  set_time_limit(120s)
  srgb = Premultiplied(Table(Curve.srgb(), 65_535))
  expect srgb.gray().stored([0.2537, 0.524, 0.3511, 0.738]) == [47_501, 34_340, 47_130, 48_365]
  expect srgb.table.encode(F32(0.2537) / 0.524) == 47_502
  expect srgb.table.encode(F32(0.3511) / 0.738) == 47_129
}

test "a quotient that ties rounds up" {
  // The square root of 1/36 is half a level.
  root = Premultiplied(Table(Curve { exponent: Fraction(1, 2) }, 3))
  (color, alpha) = (F32(1.0 / 64.0), F32(36.0 / 64.0))
  expect root.gray().stored([color, alpha, color.nextafter(0.0), alpha]) == [1, 2, 0, 2]
}

// Level 2 of 3 starts at 0.75, and the curve jumps to level 3 where this toe ends.
fn jumping_table(toe_end: Fraction) -> Table {
  Table(Curve { exponent: Fraction(1, 2), toe_slope: Fraction(2, 3), toe_end }, 3)
}

test "a level with one float can't be premultiplied, but works in straight rows" {
  table = jumping_table(Fraction(750_000_001, 1_000_000_000))
  expect Premultiplied(table) fails NarrowLevel { level: 2 }
  var lights = [F32(9.0); 2], levels = [u16(9); 2]
  table.decode_straight_row(:gray_alpha, [2, 1], edit lights)
  table.encode_straight_row(:gray_alpha, lights, edit levels)
  expect lights == [0.75, 0.333333343] and levels == [2, 1]
}

test "a level needs three floats to be premultiplied, and none below 2^-108" {
  expect Premultiplied(jumping_table(Fraction((3 << 22) + 2, 1 << 24))) fails NarrowLevel {
    level: 2,
  }

  expect Premultiplied(jumping_table(Fraction((3 << 22) + 3, 1 << 24))) succeeds
  expect Premultiplied(Table(Curve { exponent: Fraction(1 << 30) }, 1)) fails NarrowLevel {
    level: 1,
  }

  expect Premultiplied(Table(Curve { exponent: Fraction(1, 109) }, 1)) fails NarrowLevel {
    level: 1,
  }

  expect Premultiplied(Table(Curve { exponent: Fraction(1, 109) }, 1)) fails error
    and "{error}" == "level 1 is too narrow or too dark to be premultiplied"
  expect Premultiplied(Table(Curve { exponent: Fraction(1, 108) }, 1)) succeeds
}

test "a color decodes to its light times its alpha" {
  expect premultiplied8.rgba().loaded([128, 0, 255, 51]) == [0.0431721024, 0.0, 0.2, 0.2]
  expect premultiplied8.rgba().loaded([128, 0, 255, 0]).all(light => light.bits() == 0)
}

// Returns a gray row with one level under each alpha but 0.
fn under_each_alpha(level: Int, max_level: Size) -> List<u16> {
  List.filled_by(2 * max_level, i => u16(if i % 2 == 0 { level } else { i / 2 + 1 }))
}

test "a product that's rounded up out of its level is moved down" {
  bt709 = Premultiplied(Table(Curve.bt709(), 4095))
  expect bt709.gray().loaded([332, 223, 332, 0]) == [0.000980219687, 0.0544566549, 0.0, 0.0]
  expect bt709.gray().stored([0.000980219687, 0.0544566549]) == [332, 223]
  expect bt709.table.decode(332) * 0.0544566549 == 0.000980219804
  expect bt709.gray().stored([0.000980219804, 0.0544566549]) == [333, 223]

  row = under_each_alpha(332, 4095)
  expect bt709.gray().stored(bt709.gray().loaded(row)) == row
}

// Checks a level under each alpha, and returns the sum of the floats that its products were moved
// by.
fn Premultiplied.check_products(self, level: Int) -> Int {
  row = under_each_alpha(level, @table.max_level)
  lights = @gray().loaded(row)
  expect @gray().stored(lights) == row
  var total = 0
  for at in 0..row.size by 2 {
    product = @table.decode(u16(level)) * lights[at + 1]
    moved = Int(lights[at].bits()) - product.bits()
    expect moved.abs() == Int(@quotients.level(product, lights[at + 1]) != level)
    total += moved
  }

  total
}

test "a product that's rounded down out of its level is moved up" {
  // This jumps from 190.5 to 191.25 at the light 0.75, so level 191 decodes to its first float.
  curve = Curve { exponent: Fraction(1), toe_slope: Fraction(254, 255), toe_end: Fraction(3, 4) }
  expect Premultiplied(Table(curve, 255)).check_products(191) > 0
}

test "a level with just three floats comes back under each alpha" (
  twelfths: Term,
  shift: Hundredths,
) {
  // The toe reaches level 1 of 255 at this float, and the curve then jumps to level 2.
  (first, unit) = ((1 << 24) - 3 - (twelfths - 1) * 700_000, 1 << (32 + shift % 20))
  curve = Curve {
    exponent: Fraction(1),
    offset: Fraction(-3, 510),
    toe_slope: Fraction(unit, 510 * first),
    toe_end: Fraction(2 * first + 5, 2 * unit),
  }

  narrow = Premultiplied(Table(curve, 255))
  _ = narrow.check_products(1)
}

test "any curve's pixels come back, and a product is only moved if it has to be" (
  p: Term,
  q: Term,
  offset: Hundredths,
  toe_end: Hundredths,
  max_level: Term,
) {
  curve = joined_curve(Fraction(p, q), Fraction(offset, 500), Fraction(toe_end, 100))
  table = Table(curve, 3 * max_level) catch :doubles_back(:toe) { return }
  premultiplied = Premultiplied(table)
  for level in 0..=table.max_level { _ = premultiplied.check_products(level) }
}

// Returns a row whose colors are within a few floats of a boundary, under alphas of all sizes.
fn near_boundaries(table: Table, pixel: Pixel, count: Size) -> List<F32> {
  var lights = List<F32>()
  for n in 0..count {
    alpha = F32(n % 37 + 1) / F32(37 + n * n)
    for k in 1..pixel.size {
      boundary = table.darkest(u16(1 + (7 * n + 31 * k) % table.max_level))
      lights.push(F32.from_bits(u32((boundary * alpha).bits() + (n + k) % 4 - 2)))
    }

    lights.push(alpha)
  }

  lights
}

fn Premultiplied.expect_independent(self, pixel: Pixel, lights: [F32]) {
  rows = Rows.premultiplied(self, pixel)
  levels = rows.stored(lights)
  decoded = rows.loaded(levels)
  for at in 0..lights.size by pixel.size {
    end = at + pixel.size
    expect rows.stored(lights[at..end]) == levels[at..end]
    expect rows.loaded(levels[at..end]) == decoded[at..end]
  }
}

test "a premultiplied row of any length converts as its pixels do" (
  pixel: Pixel,
  odd_lights: List<F32>,
  count: Hundredths,
) {
  odd = odd_lights[odd_lights.size % pixel.size..]
  premultiplied8.expect_independent(pixel, odd + near_boundaries(srgb8, pixel, count) + odd)
}

test "so does one whose table has zones, crowded buckets or a fragile level" {
  (curve, max_level) = each((Curve.adobe_rgb(), 1000), (cliff, 250), (Curve.bt709(), 4095))
  premultiplied = Premultiplied(Table(curve, max_level))
  for pixel in Pixel.all {
    for count in [3, 4, 7, 8, 9, 17, 300] {
      premultiplied.expect_independent(pixel, near_boundaries(premultiplied.table, pixel, count))
    }
  }
}

// Preparing isn't proved not to panic. An opaque color's quotient is itself.
fn expect_sound_or_refused(table: Table) {
  premultiplied = Premultiplied(table) catch refusal {
    third = table.darkest(refusal.level).nextafter(2.0).nextafter(2.0)
    expect third < 3.1e-33 or third > 1.0 or table.encode(third) > refusal.level
    return
  }

  for level in u16(1)..=u16(table.max_level) {
    first = table.darkest(level)
    levels = premultiplied.rgba().stored([first.nextafter(0.0), first, 0.0, 1.0])
    expect levels[..2] == [level - 1, level]
    _ = premultiplied.check_products(level)
  }
}

test "wild numbers give a sound premultiplied table or a refusal" (
  p: Term,
  q: Term,
  terms: [(Int, Positive); 3],
  max_level: Term,
) {
  [offset, toe_slope, toe_end] =
    terms.map(((top, bottom)) => Fraction(top, bottom)) else panic("three terms")
  power = Curve { exponent: Fraction(p, q), offset }
  table = Table(each(power, Curve { ..power, toe_slope, toe_end }), max_level) catch _ { return }
  expect_sound_or_refused(table)
}

test "so do long terms, in a gamma or in a curve that's nearly a logarithm" (
  p: LongTerm,
  q: LongTerm,
  max_level: Term,
) {
  curve = each(
    Curve { exponent: Fraction(p, q) },
    Curve { exponent: Fraction(1, q), offset: Fraction(p) },
  )
  table = Table(curve, max_level) catch :skips_level(_) { return }
  expect_sound_or_refused(table)
}
