import ./helpers {
  FewLevels, Hundredths, LongTerm, Positive, Rows, Term, joined_curve, panics, signal, srgb8,
}
import ./test/user/samples { cliff }

fn standard_curves() -> List<Curve> {
  [Curve.srgb(), Curve.bt709(), Curve.adobe_rgb(), Curve.prophoto(), Curve.lightness()]
}

test "well-known sRGB values" {
  srgb = Table(Curve.srgb(), 255)
  expect srgb.encode(0.18) == 118 and srgb.encode(0.5) == 188
  expect srgb.decode(0) == 0.0 and srgb.decode(128) == 0.215860500 and srgb.decode(255) == 1.0
}

test "light that's out of range gets the nearest end, and NaN is black" {
  table = Table(Curve.srgb(), each(1, 255, 1023))
  for light in [F32(-0.0), -1e-45, -0.5, -F32.infinity(), F32.nan()] {
    expect table.encode(light) == 0
  }

  for light in [F32(1.0), 1.5, F32.max_value(), F32.infinity()] {
    expect table.encode(light) == table.max_level
  }
}

test "a tie rounds up" {
  table = Table(Curve { exponent: Fraction(1, 2) }, 4)
  tie = F32(9.0 / 64.0)
  expect table.encode(tie) == 2 and table.encode(tie.nextafter(0.0)) == 1
}

test "a level above the highest is refused" {
  table = Table(Curve.srgb(), 100)
  expect table.decode(101) fails NoSuchLevel { level: 101, max_level: 100 }
  expect table.darkest(101) fails NoSuchLevel { level: 101, max_level: 100 }
  expect table.decode(101) fails error
    and "{error}" == "there's no level 101, since the highest is 100"
}

test "sRGB as an ICC profile rounds it works at 15 bits, and is refused at 16" {
  icc = Curve {
    exponent: Fraction(65_536, 157_286),
    offset: Fraction(3417, 62_119),
    toe_slope: Fraction(65_536, 5072),
    toe_end: Fraction(840_367, 268_435_456),
  }

  expect Table(icc, 32_767).encode(0.5) == 24_095
  expect Table(icc, 65_535) fails :doubles_back(:joint)
}

test "SMPTE 240M works at 14 bits, and skips a level at 15 and 16" {
  smpte_240m = Curve {
    exponent: Fraction(45, 100),
    offset: Fraction(1115, 10_000),
    toe_slope: Fraction(4),
    toe_end: Fraction(228, 10_000),
  }

  expect Table(smpte_240m, 16_383).encode(0.5) == 11_504
  expect Table(smpte_240m, 32_767) fails refusal
    and "{refusal}" == "the curve skips level 2989, since no float rounds to it"
  expect Table(smpte_240m, 65_535) fails :skips_level(5978)
}

test "a denominator of 0 panics, and so does a highest level that's out of range" {
  (denominator, max_level) = (each(0, 1), each(0, 1, 65_536))
  expect panics(() => Fraction(1, denominator).denominator) == (denominator == 0)
  expect panics(() => Table(Curve.srgb(), max_level).max_level) == (max_level != 1)
}

fn expect_consistent(table: Table) {
  for level in u16(0)..=u16(table.max_level) {
    expect table.encode(table.decode(level)) == level
    boundary = table.darkest(level)
    expect table.encode(boundary) == level
    if level > 0 { expect table.encode(boundary.nextafter(0.0)) == level - 1 }
  }
}

test "each standard curve's levels survive a round trip, and change just at their boundaries" {
  for curve in standard_curves() { expect_consistent(Table(curve, each(1, 255))) }
}

test "a table knows its boundaries, whether it keeps them or not" {
  (curve, max_level) = (each(Curve.srgb(), Curve.adobe_rgb()), each(4095, 4096))
  table = Table(curve, max_level)
  expect table.buckets.kept_starts.is_empty() == (max_level == 4096)
  for level, start in placing.Levels(curve, max_level).starts {
    expect table.darkest(u16(level)).bits() == start
  }
}

test "any curve's boundaries and decoded lights agree with its formula" (
  p: Term,
  q: Term,
  offset: Hundredths,
  toe_end: Hundredths,
  max_level: FewLevels,
) {
  curve = joined_curve(Fraction(p, q), Fraction(offset, 500), Fraction(toe_end, 100))
  if curve.toe_slope.numerator < 0 {
    expect Table(curve, max_level) fails :doubles_back(:toe)
    return
  }

  table = Table(curve, max_level)
  expect_consistent(table)

  // The tolerance is for the formula's own rounding, and is far less than the step to the next F32.
  for level in u16(1)..=u16(max_level) {
    boundary = table.darkest(level)
    halfway = (F64(level) - 0.5) / F64(max_level)
    expect signal(curve, boundary) >= halfway - 1e-14
    expect signal(curve, boundary.nextafter(0.0)) < halfway + 1e-14
  }

  // A level's exact light is within half a float of the one that it decodes to.
  for level in u16(0)..=u16(max_level) {
    (light, exact) = (table.decode(level), F64(level) / F64(max_level))
    expect signal(curve, (F64(light) + light.nextafter(0.0)) / 2.0) < exact + 1e-14
    expect signal(curve, (F64(light) + light.nextafter(1.0)) / 2.0) >= exact - 1e-14
  }
}

// Returns the level that the formula gives a signal. A tie goes down if `nudge` is negative.
fn rounded(signal: F64, max_level: Int, nudge: F64 = 1e-11) -> Int {
  (signal * F64(max_level) + 0.5 + nudge).floor().to_int_clamped(0, max_level)
}

test "a step at the joint is refused just when the formula falls too far or skips a level" (
  p: Term,
  q: Term,
  twelfths: Term,
  max_level: FewLevels,
) {
  (power, end) = (Curve { exponent: Fraction(p, q) }, F64(twelfths) / 12.0)
  start = signal(power, end)
  for fall in [-0.1, -0.01, -1e-5, 1e-5, 1.52e-5, 1.53e-5, 0.01] {
    slope = Fraction((max(start + fall, 0.0) / end * 1e9).to_int_clamped(), 1_000_000_000)
    curve = Curve { ..power, toe_slope: slope, toe_end: Fraction(twelfths, 12) }
    top = slope.approximate() * end
    after = if F32(end) >= end { F32(end) } else { F32(end).nextafter(1.0) }
    skipped = rounded(signal(curve, after.nextafter(0.0)), max_level) + 1
    if fall > 1.0 / 65_535.0 or rounded(top, max_level, nudge: -1e-11) > rounded(start, max_level) {
      expect Table(curve, max_level) fails :doubles_back(:joint)
    } else if skipped < rounded(signal(curve, after), max_level) {
      expect Table(curve, max_level) fails :skips_level(level) and level == skipped
    } else {
      expect_consistent(Table(curve, max_level))
    }
  }
}

test "wild numbers give a sound table or a refusal" (
  p: Term,
  q: Term,
  terms: [(Int, Positive); 3],
  max_level: Term,
) {
  [offset, toe_slope, toe_end] =
    terms.map(((top, bottom)) => Fraction(top, bottom)) else panic("three terms")
  table = Table(Curve { exponent: Fraction(p, q), offset, toe_slope, toe_end }, max_level) catch _ {
    return
  }

  expect_consistent(table)
}

// Placing the boundaries isn't proved not to panic, and a file's gamma can have any terms.
test "so does a gamma with long terms" (p: LongTerm, q: LongTerm, max_level: FewLevels) {
  table = Table(Curve { exponent: Fraction(p, q) }, max_level) catch :skips_level(_) {
    expect q > 10 * p or p > 10_000 * q
    return
  }

  expect_consistent(table)
}

// The boundaries in the next two tests were worked out from logarithms, in 100-digit decimals.
test "a gamma near 2.2 can put a boundary within a hair of a float, on either side" {
  expect Table(Curve { exponent: Fraction(617_532_319, 1_358_571_092) }, 255).darkest(128).bits()
    == 0x3e5e_dc67
  expect Table(Curve { exponent: Fraction(1_706_414_461, 3_754_111_737) }, 255).darkest(132).bits()
    == 0x3e6e_886b
}

test "a curve that's nearly a logarithm has near ties all along it" {
  table = Table(Curve { exponent: Fraction(1, 100_000_000), offset: Fraction(100_000_000) }, 255)
  expect table.darkest(1).bits() == 0x3ebc_b956 and table.darkest(128).bits() == 0x3f1b_4598
  expect table.darkest(255).bits() == 0x3f7f_7fa0
}

test "a fall of just one 16-bit level at white is a tie, however long the exponent's terms" {
  curve = Curve {
    exponent: Fraction(1_952_257_861, 4_294_967_295),
    toe_slope: Fraction(65_536, 65_535),
    toe_end: Fraction(1),
  }

  expect Table(curve, 255).encode(0.5) == 128
}

// Returns the last number of low..high at which something still holds. Halving the range on a
// curve's behavior leads straight to a tie or a near one, which a random curve would never have.
fn last_where<E>(low: Int, high: Int, holds: fn(Int) -> Bool fails E) -> Int fails E {
  var last = low, next = high
  while next - last > 1 {
    middle = last + (next - last) / 2
    if holds(middle) { last = middle } else { next = middle }
  }

  last
}

// Returns an exponent from about 1/4 to 1, whose terms are as long as they're allowed to be.
fn long_exponent(steepness: Hundredths, less: u16) -> Fraction {
  denominator = (1 << 32) - 1 - Int(less)
  Fraction(denominator * (100 + 3 * steepness) / 400 - 1, denominator)
}

test "the least change of offset that moves a boundary moves it by one float" (
  steepness: Hundredths,
  less: u16,
  max_level: Term,
) {
  (exponent, unit) = (long_exponent(steepness, less), 1 << 62)
  first = Table(Curve { exponent }, max_level).darkest(1)
  last = last_where(0, unit, n => {
    Table(Curve { exponent, offset: Fraction(n, unit) }, max_level).darkest(1) == first
  })

  moved = Curve { exponent, offset: Fraction(last + 1, unit) }
  expect Table(moved, max_level).darkest(1) == first.nextafter(1.0)
  expect (signal(moved, first) - 0.5 / F64(max_level)).abs() < 1e-14
}

test "the steepest toe that's accepted falls by just one 16-bit level" (
  steepness: Hundredths,
  less: u16,
  twelfths: Term,
) {
  power = Curve { exponent: long_exponent(steepness, less) }
  (end, unit) = (each(Fraction(twelfths, 12), Fraction(1)), 65_535 << 43)
  last = last_where(0, 8 * unit, n => {
    curve = Curve { ..power, toe_slope: Fraction(n, unit), toe_end: end }
    _ = Table(curve, 1) catch :doubles_back(:joint) { return false }
    true
  })

  // With two levels, the only boundary is at 1/2.
  (top, start) = (F64(last) / F64(unit) * end.approximate(), signal(power, end.approximate()))
  limit = if start < 0.5 { min(start + 1.0 / 65_535.0, 0.5) } else { start + 1.0 / 65_535.0 }
  expect (top - limit).abs() < 1e-14
}

test "brighter light never gets a lower level" (a: F32, b: F32, max_level: FewLevels) {
  table = Table(Curve.srgb(), max_level)
  if a <= b { expect table.encode(a) <= table.encode(b) }
}

test "a row of any length encodes as its pixels do" (odd_lights: List<F32>, size: u8) {
  lights = odd_lights + List.filled_by(size, i => F32(i) / F32(size)) + odd_lights
  expect Rows.plain(srgb8).stored(lights) == lights.map(light => srgb8.encode(light))
}

test "a row of any length decodes as its pixels do" (raw: List<u8>, size: u8, top: FewLevels) {
  for table in [srgb8, Table(Curve.lightness(), top)] {
    ramp = List.filled_by(size, i => u8(255 - i))
    levels = (raw + ramp + raw).map(level => u16(Int(level) % (table.max_level + 1)))
    expect Rows.plain(table).loaded(levels) == levels.map(level => table.decode(level))
  }
}

test "a level that's too high is found anywhere in a row" {
  table = Table(Curve.srgb(), 63)
  size = each(1, 15, 16, 31, 32, 33, 63, 64, 65, 130)
  var lights = List.filled(size, F32(9.0))
  for at in 0..size {
    bytes = List.filled_by(size, i => u8(if i == at { 64 } else { 63 }))
    row = bytes.map(level => u16(level))
    expect table.decode_bytes(bytes, edit lights) fails NoSuchLevel { level: 64, max_level: 63 }
    expect table.decode_row(row, edit lights) fails NoSuchLevel { level: 64, max_level: 63 }
  }

  expect lights.all(light => light == 9.0)
}

test "a row of bytes survives a round trip" {
  original = List.filled_by(256, i => u8(i))
  var lights = List.filled(256, F32(9.0)), bytes = List.filled(256, u8(9))
  srgb8.decode_bytes(original, edit lights)
  srgb8.encode_bytes(lights, edit bytes)
  expect bytes == original
}

test "so does a row of 12-bit levels, with a curve that jumps" {
  table = Table(Curve.bt709(), 4095)
  original = List.filled_by(4096, i => u16(i))
  var lights = List.filled(4096, F32(9.0)), row = List.filled(4096, u16(9))
  table.decode_row(original, edit lights)
  table.encode_row(lights, edit row)
  expect row == original
}

test "a row with several levels that are too high fails with the highest, wherever it is" {
  table = Table(Curve.srgb(), 63)
  size = each(2, 3, 17, 130)
  var lights = List.filled(size, F32(9.0))
  for at in 0..size {
    bytes = List.filled_by(size, i => u8(if i == at { 200 } else { 64 + i }))
    row = List.filled_by(size, i => u16(if i == at { 40_000 } else { 64 + 200 * i }))
    expect table.decode_bytes(bytes, edit lights) fails NoSuchLevel { level: 200, max_level: 63 }
    expect table.decode_row(row, edit lights) fails NoSuchLevel { level: 40_000, max_level: 63 }
  }

  expect lights.all(light => light == 9.0)
}

test "a row survives a round trip even if its levels crowd the buckets" {
  table = Table(cliff, 250)
  (rows, original) = (Rows.plain(table), List.filled_by(251, i => u16(i)))
  expect rows.stored(rows.loaded(original)) == original
}
