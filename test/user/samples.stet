// Inputs that the tests and the checks in slow/ share. The scripts that release a user's program
// copy this into it.
import brightness { Curve, Fraction }

// This has a long toe, and is then so steep that its last buckets are crowded.
pub const cliff = Curve {
  exponent: Fraction(200),
  offset: Fraction(-1, 2),
  toe_slope: Fraction(1),
  toe_end: Fraction(1, 2),
}

// A shuffled row, from a little below black to a little above white, and noise to dither it with.
pub const lights = List.filled_by(1024, i => F32(i * 37 % 1024 - 8) / 1000.0)
pub const noise = List.filled_by(lights.size, i => u8.wrap(157 * i))
