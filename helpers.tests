// What the tests of Table and Premultiplied share.
import sim
import tasks
import ./brightness { Curve, Fraction, NoSuchLevel, Pixel, Premultiplied, Table }

pub const srgb8 = Table(Curve.srgb(), 255)

// Generated tests draw from these.
pub type Term = Int where 1 <= it <= 12
pub type LongTerm = Int where 1 <= it < 1 << 32
pub type Positive = Int where it > 0
pub type Hundredths = Int where 0 <= it <= 100
pub type FewLevels = Int where 1 <= it <= 300

// Returns a curve whose toe nearly meets its power part. A random slope would nearly always be
// refused.
pub fn joined_curve(exponent: Fraction, offset: Fraction, toe_end: Fraction) -> Curve {
  power = Curve { exponent, offset }
  if toe_end.numerator == 0 { return power }
  slope = signal(power, toe_end.approximate()) / toe_end.approximate()
  Curve { ..power, toe_end, toe_slope: Fraction((slope * 1e6).floor().to_int_clamped(), 1_000_000) }
}

// The curve's formula, in ordinary floats.
pub fn signal(curve: Curve, light: F64) -> F64 {
  if light < curve.toe_end.approximate() { return curve.toe_slope.approximate() * light }
  offset = curve.offset.approximate()
  (1.0 + offset) * light.pow(curve.exponent.approximate()) - offset
}

pub fn panics<E: Copy>(convert: fn() -> Size fails E) -> Bool {
  sim.allow_panics(1)
  _ = tasks.isolated(() => convert()) catch _ { return true }
  false
}
