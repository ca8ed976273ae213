// Lemmas that a curve keeps rising. They're why a search that only tries a few floats has found the
// boundary for all of them.
import big { power }
import ./bounds { exponents_multiply, power_grows }
import ./curve { Curve }
import ./float_bits { Bits, Light, white_bits }
import ./floats { one, value, value_is_fraction }
import ./meaning {
  exact_goal, exact_weight, falls_over, has_reached, is_at_least, is_boundary, is_on_toe,
  power_is_at_least, quotient_is_at_least, rises_through,
}

// A float at which the curve has just reached a signal divides all the floats in two, unless the
// curve falls back over that signal.
pub proof fn first_float_is_boundary(curve: Curve, first: Bits, n: Int, d: Int) {
  require curve.has_no_falling_part(), 0 <= curve.toe_end.numerator <= curve.toe_end.denominator
  require 0 < n <= d, not falls_over(curve, n, d)
  require first == white_bits or has_reached(curve, Light.of_float(first), n, d)
  require first == 0 or not has_reached(curve, Light.of_float(first - 1), n, d)

  claim is_boundary(first, curve, n, d)

  white_reaches_all(curve, n, d)
  prove every bits: Bits {
    is_at_least(curve, Light.of_float(bits), n, d) == (bits >= first)
  } by {
    reached_is_at_least(curve, Light.of_float(bits), n, d)
    if bits >= first {
      floats_rise(first, bits)
      stays_reached(curve, Light.of_float(first), Light.of_float(bits), n, d)
    } else {
      floats_rise(bits, first - 1)
      stays_reached(curve, Light.of_float(bits), Light.of_float(first - 1), n, d)
    }
  }
}

// A curve that has reached a signal halfway after one float has reached it halfway after a later
// one.
pub proof fn stays_reached_halfway(curve: Curve, low: Bits, high: Bits, n: Int, d: Int) {
  require curve.has_no_falling_part(), n >= 0, d > 0, low <= high

  claim if has_reached(curve, Light.halfway_after(low), n, d) {
    has_reached(curve, Light.halfway_after(high), n, d)
  }

  floats_rise(low, high)
  stays_reached(curve, Light.halfway_after(low), Light.halfway_after(high), n, d)
}

// A curve that's at a signal by the light a/b is there at a brighter x/y too.
pub proof fn quotients_rise(curve: Curve, a: Int, b: Int, x: Int, y: Int, n: Int, d: Int) {
  require rises_through(curve, n, d), a >= 0, b > 0, y > 0, a * y <= x * b

  claim if quotient_is_at_least(curve, a, b, n, d) { quotient_is_at_least(curve, x, y, n, d) }

  (slope, end) = (curve.toe_slope, curve.toe_end)
  if end.denominator * a >= end.numerator * b {
    power_part_rises(curve, a, b, x, y, n, d)
  } else if end.denominator * x >= end.numerator * y {
    toe_ends_higher(
      slope.numerator * d,
      n * slope.denominator,
      a,
      b,
      end.numerator,
      end.denominator,
    )
    power_part_rises(curve, end.numerator, end.denominator, x, y, n, d)
  }
}

// A quotient that's beyond a float is on the same side of a boundary as the float is.
pub proof fn float_decides(
  curve: Curve,
  first: Int,
  bits: Bits,
  top: Int,
  bottom: Int,
  n: Int,
  d: Int,
) {
  require rises_through(curve, n, d), is_boundary(first, curve, n, d), top >= 0, bottom > 0

  is_there = quotient_is_at_least(curve, top, bottom, n, d)

  claim if bits >= first and top * one() >= value(bits) * bottom { is_there }
  claim if bits < first and top * one() <= value(bits) * bottom { not is_there }

  light = Light.of_float(bits)
  unit = power(2, light.shift)

  value_is_fraction(bits)
  if top * one() >= value(bits) * bottom {
    quotients_rise(curve, light.mantissa, unit, top, bottom, n, d)
  }

  if top * one() <= value(bits) * bottom {
    quotients_rise(curve, top, bottom, light.mantissa, unit, n, d)
  }
}

// This checks meaning.stet's whole powers against the curve's own formula. At the light (u/v)^q,
// the fractional power is just (u/v)^p. Such lights come as close as you like to any other.
pub proof fn whole_powers_agree_with_formula(curve: Curve, u: Int, v: Int, n: Int, d: Int) {
  require curve.has_no_falling_part(), u >= 0, v > 0, d > 0

  (p, q) = (curve.exponent.numerator, curve.exponent.denominator)
  (a, b) = (curve.offset.numerator, curve.offset.denominator)
  (top, bottom) = (power(u, p), power(v, p))

  // The right side is (1 + a/b) * top/bottom - a/b >= n/d.
  claim power_is_at_least(curve, power(u, q), power(v, q), n, d)
    == (((a + b) * top - a * bottom) * d >= n * b * bottom)

  (weight, goal) = ((a + b) * d, n * b + d * a)
  big.power_is_nonnegative(u, p)
  power_of_scaled_power(weight, u, p, q)
  power_of_scaled_power(goal, v, p, q)
  if goal >= 0 { powers_keep_order(weight * top, goal * bottom, q) }
}

spec fn is_in_order(dark: Light, bright: Light) -> Bool {
  dark.mantissa * power(2, bright.shift) <= bright.mantissa * power(2, dark.shift)
}

proof fn floats_rise(low: Bits, high: Bits) {
  require low <= high

  claim is_in_order(Light.of_float(low), Light.of_float(high))
  claim is_in_order(Light.halfway_after(low), Light.halfway_after(high))

  octaves_rise(Light.of_float(low), Light.of_float(high))
  octaves_rise(Light.halfway_after(low), Light.halfway_after(high))
}

proof fn octaves_rise(dark: Light, bright: Light) {
  claim if dark.shift == bright.shift and dark.mantissa <= bright.mantissa {
    is_in_order(dark, bright)
  }

  claim if dark.shift > bright.shift and dark.mantissa <= 2 * bright.mantissa {
    is_in_order(dark, bright)
  }

  if dark.shift > bright.shift { big.power_of_two_is_monotonic(bright.shift + 1, dark.shift) }
}

proof fn stays_reached(curve: Curve, dark: Light, bright: Light, n: Int, d: Int) {
  require curve.has_no_falling_part(), n >= 0, d > 0, is_in_order(dark, bright)

  claim if has_reached(curve, dark, n, d) { has_reached(curve, bright, n, d) }

  (slope, end, p) = (curve.toe_slope, curve.toe_end, curve.exponent.numerator)
  (a, b, x, y) = (dark.mantissa, power(2, dark.shift), bright.mantissa, power(2, bright.shift))
  if is_on_toe(curve, dark) {
    toe_ends_higher(
      slope.numerator * d,
      n * slope.denominator,
      a,
      b,
      end.numerator,
      end.denominator,
    )
  } else {
    power_part_rises(curve, a, b, x, y, n, d)
    exponents_multiply(2, dark.shift, p)
  }
}

// The power part is at least as high at the light x/y as at a darker a/b.
pub proof fn power_part_rises(curve: Curve, a: Int, b: Int, x: Int, y: Int, n: Int, d: Int) {
  require curve.has_no_falling_part(), d > 0, a >= 0, b > 0, y > 0, a * y <= x * b

  claim if power_is_at_least(curve, a, b, n, d) { power_is_at_least(curve, x, y, n, d) }

  power_grows(a * y, x * b, curve.exponent.numerator)
  bases_multiply(a, y, curve.exponent.numerator)
}

// If a toe reaches a goal above 0 at the light a/b, then it has passed it at a brighter x/y.
proof fn toe_ends_higher(weight: Int, goal: Int, a: Int, b: Int, x: Int, y: Int) {
  require weight >= 0, b > 0, y > 0, a * y < x * b

  claim if goal > 0 and weight * a >= goal * b { weight * x > goal * y }
}

// A curve that has reached a signal is still there, unless it falls over it.
pub proof fn reached_is_at_least(curve: Curve, light: Light, n: Int, d: Int) {
  require curve.has_no_falling_part(), curve.toe_end.numerator >= 0
  require n > 0, d > 0, not falls_over(curve, n, d)

  claim has_reached(curve, light, n, d) == is_at_least(curve, light, n, d)

  if not is_on_toe(curve, light) {
    end = curve.toe_end
    power_part_rises(
      curve,
      end.numerator,
      end.denominator,
      light.mantissa,
      power(2, light.shift),
      n,
      d,
    )
    exponents_multiply(2, light.shift, curve.exponent.numerator)
  }
}

// Every curve ends at 1.
proof fn white_reaches_all(curve: Curve, n: Int, d: Int) {
  require curve.has_no_falling_part(), curve.toe_end.numerator <= curve.toe_end.denominator
  require 0 < n <= d

  claim has_reached(curve, Light.of_float(white_bits), n, d)

  (a, b) = (curve.offset.numerator, curve.offset.denominator)
  (p, q) = (curve.exponent.numerator, curve.exponent.denominator)
  exponents_multiply(2, 23, p)
  power_grows(max(n * b + d * a, 0), (a + b) * d, q)
}

proof fn bases_multiply(a: Int, b: Int, n: Int) {
  claim power(a * b, n) == power(a, n) * power(b, n)

  if n > 0 { bases_multiply(a, b, n - 1) }
}

proof fn power_of_scaled_power(scale: Int, base: Int, p: Int, q: Int) {
  require p >= 0, q >= 0

  claim power(scale * power(base, p), q) == power(scale, q) * power(power(base, q), p)

  bases_multiply(scale, power(base, p), q)
  exponents_multiply(base, p, q)
}

proof fn powers_keep_order(a: Int, b: Int, n: Int) {
  require a >= 0, b >= 0, n > 0

  claim (power(a, n) >= power(b, n)) == (a >= b)
}
