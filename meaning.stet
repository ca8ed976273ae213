// Says what the exact curve does, in whole numbers of any size. The claims are written in these
// words, and none of this is compiled.
//
// A signal is written n/d. With the exponent p/q and the offset a/b, the power part is at least
// that signal when
//
//   ((a + b) * d)^q * light^p >= (n * b + a * d)^q
//
// or when n * b + a * d is negative.
import big { power }
import ./curve { Curve }
import ./float_bits { Bits, Light, light_of, white_bits }

// The float that a light is encoded as. NaN and negative light are black, and light above 1 is
// white.
pub spec fn clamped(light: F32) -> Bits {
  if light.is_nan() or light <= 0.0 { 0 } else if light >= 1.0 { white_bits } else { light.bits() }
}

pub spec fn exact_weight(curve: Curve, d: Int) -> Int {
  power((curve.offset.numerator + curve.offset.denominator) * d, curve.exponent.denominator)
}

pub spec fn exact_goal(curve: Curve, n: Int, d: Int) -> Int {
  base = n * curve.offset.denominator + d * curve.offset.numerator
  if base < 0 { 0 } else { power(base, curve.exponent.denominator) }
}

// Whether the power part's formula gives at least n/d, for the light top/bottom.
pub spec fn power_is_at_least(curve: Curve, top: Int, bottom: Int, n: Int, d: Int) -> Bool {
  p = curve.exponent.numerator
  exact_weight(curve, d) * power(top, p) >= exact_goal(curve, n, d) * power(bottom, p)
}

pub spec fn is_on_toe(curve: Curve, light: Light) -> Bool {
  curve.toe_end.denominator * light.mantissa < curve.toe_end.numerator * power(2, light.shift)
}

// Whether the curve's signal at this light is at least n/d.
pub spec fn is_at_least(curve: Curve, light: Light, n: Int, d: Int) -> Bool {
  (slope, top, bottom) = (curve.toe_slope, light.mantissa, power(2, light.shift))
  if is_on_toe(curve, light) {
    slope.numerator * d * top >= n * slope.denominator * bottom
  } else {
    power_is_at_least(curve, top, bottom, n, d)
  }
}

// Whether the curve rounds a float to this level. That's when its signal is within half a level,
// and a tie goes up. A signal that's out of range gets the nearest end.
pub spec fn rounds_to(curve: Curve, max_level: Int, bits: Bits, level: Int) -> Bool {
  light = light_of(bits)
  0 <= level <= max_level
    and (level == 0 or is_at_least(curve, light, 2 * level - 1, 2 * max_level))
    and (level == max_level or not is_at_least(curve, light, 2 * level + 1, 2 * max_level))
}

// The next two say the same of a light that's the exact quotient top/bottom.
pub spec fn quotient_is_at_least(curve: Curve, top: Int, bottom: Int, n: Int, d: Int) -> Bool {
  (slope, end) = (curve.toe_slope, curve.toe_end)
  if end.denominator * top < end.numerator * bottom {
    slope.numerator * d * top >= n * slope.denominator * bottom
  } else {
    power_is_at_least(curve, top, bottom, n, d)
  }
}

pub spec fn quotient_rounds_to(
  curve: Curve,
  max_level: Int,
  top: Int,
  bottom: Int,
  level: Int,
) -> Bool {
  steps = 2 * max_level
  0 <= level <= max_level
    and (level == 0 or quotient_is_at_least(curve, top, bottom, 2 * level - 1, steps))
    and (level == max_level or not quotient_is_at_least(curve, top, bottom, 2 * level + 1, steps))
}

// Whether the signal is below n/d at every float before this one, and at no float from it on.
pub spec fn is_boundary(first: Int, curve: Curve, n: Int, d: Int) -> Bool {
  every bits: Bits { is_at_least(curve, light_of(bits), n, d) == (bits >= first) }
}

pub spec fn is_below_top_of_toe(curve: Curve, n: Int, d: Int) -> Bool {
  (slope, end) = (curve.toe_slope, curve.toe_end)
  slope.numerator * end.numerator * d > slope.denominator * end.denominator * n
}

// Whether the curve gets to the signal n/d at this light or before it.
pub spec fn has_reached(curve: Curve, light: Light, n: Int, d: Int) -> Bool {
  (slope, end, p) = (curve.toe_slope, curve.toe_end, curve.exponent.numerator)
  if end.denominator * light.mantissa < end.numerator * power(2, light.shift) {
    return slope.numerator * d * light.mantissa >= n * slope.denominator * power(2, light.shift)
  }

  toe_has_passed = if n == 0 { end.numerator > 0 } else { is_below_top_of_toe(curve, n, d) }
  toe_has_passed
    or exact_weight(curve, d) * power(light.mantissa, p)
      >= exact_goal(curve, n, d) * power(2, light.shift * p)
}

// Whether this is the level's float that's nearest to its exact light, which is where the curve
// first reaches the level's signal. Of two neighboring floats, the darker wins if that light comes
// no later than halfway between them.
pub spec fn is_nearest(curve: Curve, max_level: Int, bits: Bits, level: Int) -> Bool {
  rounds_to(curve, max_level, bits, level) and every dark in 0..white_bits {
    if rounds_to(curve, max_level, dark, level) and rounds_to(curve, max_level, dark + 1, level) {
      has_reached(curve, Light.halfway_after(dark), 2 * level, 2 * max_level) == (bits <= dark)
    }
  }
}

// Whether the power part starts below the signal n/d.
pub spec fn power_starts_below(curve: Curve, n: Int, d: Int) -> Bool {
  not power_is_at_least(curve, curve.toe_end.numerator, curve.toe_end.denominator, n, d)
}

// Whether the toe climbs past the signal n/d, and the power part then starts below it.
pub spec fn falls_over(curve: Curve, n: Int, d: Int) -> Bool {
  is_below_top_of_toe(curve, n, d) and power_starts_below(curve, n, d)
}

// Whether n/d is a signal above 0 that the curve never falls back over.
pub spec fn rises_through(curve: Curve, n: Int, d: Int) -> Bool {
  curve.has_no_falling_part()
    and curve.toe_end.numerator >= 0
    and n > 0
    and d > 0
    and not falls_over(curve, n, d)
}

// Whether the power part starts more than 1 / steps below the top of the toe.
pub spec fn falls_by_more_than(curve: Curve, steps: Int) -> Bool {
  (slope, end) = (curve.toe_slope, curve.toe_end)
  (top, bottom) = (slope.numerator * end.numerator, slope.denominator * end.denominator)
  power_starts_below(curve, top * steps - bottom, bottom * steps)
}

// Whether the curve falls where its toe ends, by more than one 16-bit level or across a boundary
// between these levels.
pub spec fn falls_at_joint(curve: Curve, max_level: Int) -> Bool {
  (curve.toe_end.numerator > 0 and falls_by_more_than(curve, 65_535))
    or any level in 1..=max_level { falls_over(curve, 2 * level - 1, 2 * max_level) }
}
