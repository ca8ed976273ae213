// What the tests of Table and Premultiplied share.
import sim
import tasks
import ./brightness { Curve, Fraction, NoSuchLevel, Pixel, Premultiplied, Table }

pub const srgb8 = Table(Curve.srgb(), 255)
pub const premultiplied8 = Premultiplied(srgb8)

// Generated tests draw from these.
pub type Term = Int where 1 <= it <= 12
pub type LongTerm = Int where 1 <= it < 1 << 32
pub type Positive = Int where it > 0
pub type Hundredths = Int where 0 <= it <= 100
pub type FewLevels = Int where 1 <= it <= 300

// Returns a curve whose toe nearly meets its power part. A random slope would nearly always be
// refused.
pub fn joined_curve(exponent: Fraction, offset: Fraction, toe_end: Fraction) -> Curve {
  power = Curve { exponent, offset }
  if toe_end.numerator == 0 { return power }
  slope = signal(power, toe_end.approximate()) / toe_end.approximate()
  Curve { ..power, toe_end, toe_slope: Fraction((slope * 1e6).floor().to_int_clamped(), 1_000_000) }
}

// The curve's formula, in ordinary floats.
pub fn signal(curve: Curve, light: F64) -> F64 {
  if light < curve.toe_end.approximate() { return curve.toe_slope.approximate() * light }
  offset = curve.offset.approximate()
  (1.0 + offset) * light.pow(curve.exponent.approximate()) - offset
}

// A failure, such as NoSuchLevel, isn't a panic, and is passed on.
pub fn panics<E: Copy>(convert: fn() -> Size fails E) -> Bool fails E {
  sim.allow_panics(1)
  _ = tasks.isolated(() => convert()) catch tasks.StopReport(_) { return true }
  false
}

// A kind of row, with all that its calls take apart from the row itself.
pub type Rows =
  | plain(read Table)
  | dithered(read Table, [u8])
  | straight(read Table, Pixel)
  | premultiplied(read Premultiplied, Pixel)

// Encodes a row to 16-bit levels, and checks that a row of bytes would agree.
pub fn Rows.stored(self, lights: [F32]) -> List<u16> {
  levels = @encode_words(lights, lights.size)
  if @max_level() <= 255 {
    expect @encode_bytes(lights, lights.size).map(level => u16(level)) == levels
  }

  levels
}

// Decodes a row of 16-bit levels, and checks that a row of bytes would agree.
pub fn Rows.loaded(self, levels: [u16]) -> List<F32> {
  var lights = List.filled(levels.size, F32(9.0)), from_bytes = List.filled(levels.size, F32(9.0))
  @decode_words(levels, edit lights)
  if levels.all(level => level <= 255) {
    @decode_bytes(levels.map(level => u8(level)), edit from_bytes)
    expect from_bytes == lights
  }

  lights
}

fn Rows.max_level(self) -> Int {
  match self {
    :plain(table) | :dithered(table, _) | :straight(table, _) => table.max_level
    :premultiplied(prepared, _) => prepared.table.max_level
  }
}

// These two encode into a new row of this size.
pub fn Rows.encode_words(self, lights: [F32], size: Size) -> List<u16> {
  var levels = List.filled(size, u16(9))
  match self {
    :plain(table) => table.encode_row(lights, edit levels)
    :dithered(table, noise) => table.encode_dithered_row(lights, noise, edit levels)
    :straight(table, pixel) => table.encode_straight_row(pixel, lights, edit levels)
    :premultiplied(prepared, pixel) => prepared.encode_row(pixel, lights, edit levels)
  }

  levels
}

pub fn Rows.encode_bytes(self, lights: [F32], size: Size) -> List<u8> {
  var levels = List.filled(size, u8(9))
  match self {
    :plain(table) => table.encode_bytes(lights, edit levels)
    :dithered(table, noise) => table.encode_dithered_bytes(lights, noise, edit levels)
    :straight(table, pixel) => table.encode_straight_bytes(pixel, lights, edit levels)
    :premultiplied(prepared, pixel) => prepared.encode_bytes(pixel, lights, edit levels)
  }

  levels
}

pub fn Rows.decode_words(self, levels: [u16], edit lights: [F32]) fails NoSuchLevel {
  match self {
    :plain(table) | :dithered(table, _) => table.decode_row(levels, edit lights)
    :straight(table, pixel) => table.decode_straight_row(pixel, levels, edit lights)
    :premultiplied(prepared, pixel) => prepared.decode_row(pixel, levels, edit lights)
  }
}

pub fn Rows.decode_bytes(self, levels: [u8], edit lights: [F32]) fails NoSuchLevel {
  match self {
    :plain(table) | :dithered(table, _) => table.decode_bytes(levels, edit lights)
    :straight(table, pixel) => table.decode_straight_bytes(pixel, levels, edit lights)
    :premultiplied(prepared, pixel) => prepared.decode_bytes(pixel, levels, edit lights)
  }
}
