// Finds exactly where a curve reaches a signal.
//
// With the exponent p/q and the offset a/b, the power part reaches the signal n/d when
//
//   ((a + b) * d)^q * light^p >= (n * b + a * d)^q
//
// or when n * b + a * d is negative.
import big { Integer, power }
import ./curve { Curve }
import ./exact { Bits, Inequality, Light, white_bits }
import ./search { first_passing }

// A curve whose signals are marked off in equal steps, so that mark n is the signal n / steps.
pub type Ruler {
  pub readonly curve: Curve,
  pub readonly steps: Size,
  // This long power is the same for every mark.
  weight: Integer,
} where steps > 0 and curve.has_usable_exponent()
  claim @weight.value() == exact_weight(@curve, @steps)

pub fn Ruler.new(curve: Curve, steps: Size) -> Ruler {
  require steps > 0, curve.has_usable_exponent()

  Ruler { curve, steps, weight: weight(curve, Integer.from_int(steps)) }
}

// Returns the first float at which the curve has reached a mark. Every curve ends at 1, so white
// needs no test.
pub fn Ruler.first_float_at(self, mark: Size) -> Bits {
  claim result == white_bits or has_reached(@curve, Light.of_float(result), mark, @steps)
  claim result == 0 or not has_reached(@curve, Light.of_float(result - 1), mark, @steps)

  target = @target(mark)
  first_passing(0, white_bits, @guess(mark), bits => target.is_reached(Light.of_float(bits)))
}

// Returns the float of low..=high that's nearest to where the curve reaches a mark. A tie goes to
// the darker one.
pub fn Ruler.nearest_float_to(self, mark: Size, low: Bits, high: Bits) -> Bits {
  require low <= high

  claim low <= result <= high
  claim result == high or has_reached(@curve, Light.halfway_after(result), mark, @steps)
  claim result == low or not has_reached(@curve, Light.halfway_after(result - 1), mark, @steps)

  target = @target(mark)
  first_passing(low, high, @guess(mark), bits => target.is_reached(Light.halfway_after(bits)))
}

// Returns true if the toe climbs past a mark, and the power part then starts below it.
pub fn Ruler.falls_back_over(self, mark: Size) -> Bool {
  @toe_passes(mark) and not @power_test(mark).holds_at_fraction(@curve.toe_end)
}

// Returns true if the power part starts more than 1 / steps below the top of the toe.
pub fn Ruler.falls_more_than_a_step(self) -> Bool {
  (top, bottom) = top_of_toe(@curve)
  (numerator, denominator) = (top.mul_int(@steps).sub(bottom), bottom.mul_int(@steps))
  one_step_down = Inequality {
    weight: weight(@curve, denominator),
    degree: u32(@curve.exponent.numerator),
    goal: goal(@curve, numerator, denominator),
  }

  not one_step_down.holds_at_fraction(@curve.toe_end)
}

// The tests of whether a curve has reached one mark. Where the toe passes the mark, the power part
// doesn't need one.
type Target { past_toe: Inequality, on_toe: Inequality, on_power: Inequality? }

fn Ruler.target(self, mark: Size) -> Target {
  claim every light: Light {
    result.accepts(light) == has_reached(@curve, light, mark, @steps)
  }

  (slope, end) = (@curve.toe_slope, @curve.toe_end)
  Target {
    past_toe: Inequality {
      weight: Integer.from_int(end.denominator),
      degree: 1,
      goal: Integer.from_int(end.numerator),
    },
    on_toe: Inequality {
      weight: product(slope.numerator, @steps),
      degree: 1,
      goal: product(mark, slope.denominator),
    },
    on_power: if @toe_passes(mark) { none } else { @power_test(mark) },
  }
}

spec fn Target.accepts(self, light: Light) -> Bool {
  if not @past_toe.is_true_at(light) { return @on_toe.is_true_at(light) }
  if @on_power is some(on_power) { on_power.is_true_at(light) } else { true }
}

fn Target.is_reached(self, light: Light) -> Bool {
  claim result == @accepts(light)

  if not @past_toe.holds_at(light) { return @on_toe.holds_at(light) }
  on_power = @on_power else return true
  on_power.holds_at(light)
}

fn Ruler.toe_passes(self, mark: Size) -> Bool {
  if mark == 0 { return @curve.toe_end.numerator > 0 }
  (top, bottom) = top_of_toe(@curve)
  top.mul_int(@steps).compare(bottom.mul_int(mark)) > 0
}

fn Ruler.power_test(self, mark: Size) -> Inequality {
  Inequality {
    weight: @weight,
    degree: u32(@curve.exponent.numerator),
    goal: goal(@curve, Integer.from_int(mark), Integer.from_int(@steps)),
  }
}

// Estimates the bits of the light at a mark. It only tells the search where to start, so its
// rounding errors can't reach a table.
fn Ruler.guess(self, mark: Size) -> Int {
  signal = F64(mark) / F64(@steps)
  (slope, end) = (@curve.toe_slope.approximate(), @curve.toe_end.approximate())
  if signal < slope * end { return F32(signal / slope).bits() }
  offset = @curve.offset.approximate()
  F32(((signal + offset) / (1.0 + offset)).pow(1.0 / @curve.exponent.approximate())).bits()
}

fn weight(curve: Curve, denominator: Integer) -> Integer {
  claim result.value() == exact_weight(curve, denominator.value())

  scale = Integer.from_int(curve.offset.numerator).add_int(curve.offset.denominator)
  scale.mul(denominator).pow(curve.exponent.denominator)
}

fn goal(curve: Curve, numerator: Integer, denominator: Integer) -> Integer {
  claim result.value() == exact_goal(curve, numerator.value(), denominator.value())

  base =
    numerator.mul_int(curve.offset.denominator).add(denominator.mul_int(curve.offset.numerator))

  // Any light reaches a signal that's below the curve's start, but an even power would hide the
  // sign.
  if base.sign() < 0 { Integer.from_int(0) } else { base.pow(curve.exponent.denominator) }
}

// Returns the numerator and the denominator of the signal where the toe ends.
fn top_of_toe(curve: Curve) -> (Integer, Integer) {
  (slope, end) = (curve.toe_slope, curve.toe_end)
  (product(slope.numerator, end.numerator), product(slope.denominator, end.denominator))
}

fn product(a: Int, b: Int) -> Integer { Integer.from_int(a).mul_int(b) }

// Whether the curve gets to the signal n/d at this light or before it.
pub spec fn has_reached(curve: Curve, light: Light, n: Int, d: Int) -> Bool {
  (slope, end, p) = (curve.toe_slope, curve.toe_end, curve.exponent.numerator)
  if end.denominator * light.mantissa < end.numerator * power(2, light.shift) {
    return slope.numerator * d * light.mantissa >= n * slope.denominator * power(2, light.shift)
  }

  toe_has_passed = if n == 0 {
    end.numerator > 0
  } else {
    slope.numerator * end.numerator * d > slope.denominator * end.denominator * n
  }

  toe_has_passed
    or exact_weight(curve, d) * power(light.mantissa, p)
      >= exact_goal(curve, n, d) * power(2, light.shift * p)
}

pub spec fn exact_weight(curve: Curve, d: Int) -> Int {
  power((curve.offset.numerator + curve.offset.denominator) * d, curve.exponent.denominator)
}

pub spec fn exact_goal(curve: Curve, n: Int, d: Int) -> Int {
  base = n * curve.offset.denominator + d * curve.offset.numerator
  if base < 0 { 0 } else { power(base, curve.exponent.denominator) }
}
