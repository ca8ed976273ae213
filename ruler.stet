// Finds exactly where a curve reaches a signal, by the inequalities in meaning.stet.
import big { Integer }
import ./curve { Curve }
import ./exact { Monomial, Power }
import ./float_bits { Bits, Light, white_bits }
import ./meaning {
  exact_goal, exact_weight, has_reached, is_below_top_of_toe, quotient_is_at_least, rises_through,
}
import ./ratio { Ratio }
import ./rising { power_part_rises }
import ./search { first_passing }

// To place a mark more finely, the gap between two floats is cut into 2^slice_bits slices.
pub const slice_bits = 25

// A curve whose signals are marked off in equal steps, so that mark n is the signal n / steps.
pub type Ruler {
  pub readonly curve: Curve,
  pub readonly steps: Size,
  // These are the parts of the inequalities that are the same for every mark.
  past_toe: Monomial,
  toe_end: Power,
  on_toe: Monomial,
  on_power: Monomial,
  // The toe climbs past the marks that are below this one.
  first_mark_after_toe: Int,
} where steps > 0 and curve.has_usable_exponent()
  claim @past_toe.weight.value() == @curve.toe_end.denominator and @past_toe.degree == 1
  claim @toe_end.value() == @curve.toe_end.numerator
  claim @on_toe.weight.value() == @curve.toe_slope.numerator * @steps and @on_toe.degree == 1
  claim @on_power.weight.value() == exact_weight(@curve, @steps)
  claim @on_power.degree == @curve.exponent.numerator
  claim every mark: Size {
    if mark > 0 {
      (mark < @first_mark_after_toe) == is_below_top_of_toe(@curve, mark, @steps)
    }
  }

pub fn Ruler.new(curve: Curve, steps: Size) -> Ruler {
  require steps > 0, curve.has_usable_exponent()

  Ruler {
    curve,
    steps,
    past_toe: Monomial { weight: Power(Integer.from_int(curve.toe_end.denominator)) },
    toe_end: Power(Integer.from_int(curve.toe_end.numerator)),
    on_toe: Monomial { weight: Power(product(curve.toe_slope.numerator, steps)) },
    on_power: power_part(curve, Integer.from_int(steps)),
    first_mark_after_toe: first_mark_after_toe(curve, steps),
  }
}

// Returns the first float at which the curve has reached a mark. Every curve ends at 1, so white
// needs no test.
pub fn Ruler.first_float_at(self, mark: Size) -> Bits {
  claim result == white_bits or has_reached(@curve, Light.of_float(result), mark, @steps)
  claim result == 0 or not has_reached(@curve, Light.of_float(result - 1), mark, @steps)

  target = @target(mark)
  first_passing(0, white_bits, @guess(mark), bits => target.is_reached(Light.of_float(bits)))
}

// Returns the float of low..=high that's nearest to where the curve reaches a mark. A tie goes to
// the darker one.
pub fn Ruler.nearest_float_to(self, mark: Size, low: Bits, high: Bits) -> Bits {
  require low <= high

  claim low <= result <= high
  claim result == high or has_reached(@curve, Light.halfway_after(result), mark, @steps)
  claim result == low or not has_reached(@curve, Light.halfway_after(result - 1), mark, @steps)

  target = @target(mark)
  first_passing(low, high, @guess(mark), bits => target.is_reached(Light.halfway_after(bits)))
}

// Returns the first of the slices after a float by whose end the curve has reached a mark, or else
// the last. They're counted from 1.
pub fn Ruler.first_slice_at(self, mark: Size, bits: Bits) -> Bits {
  claim 1 <= result <= 1 << slice_bits
  claim result == 1 << slice_bits or has_reached(@curve, slice_end(bits, result), mark, @steps)
  claim result == 1 or not has_reached(@curve, slice_end(bits, result - 1), mark, @steps)

  target = @target(mark)
  start = slice_end(bits, 0)
  guess = (@estimate(mark).ldexp(start.shift) - F64(start.mantissa)).to_int_clamped()
  first_passing(1, 1 << slice_bits, guess, slice => target.is_reached(slice_end(bits, slice)))
}

// Returns the light that's this many slices after a float.
pub fn slice_end(bits: Bits, slices: Bits) -> Light {
  float = Light.of_float(bits)
  Light { mantissa: (float.mantissa << slice_bits) + slices, shift: float.shift + slice_bits }
}

// Returns true if the curve has reached a mark at the light ratio / 2^shift.
pub fn Ruler.is_reached_at(self, mark: Size, ratio: Ratio, shift: u8) -> Bool {
  claim if rises_through(@curve, mark, @steps) {
    result
      == quotient_is_at_least(@curve, ratio.top, ratio.bottom * big.power(2, shift), mark, @steps)
  }

  (top, bottom) = (Integer.from_int(ratio.top), Integer.from_int(ratio.bottom).shl(shift))
  if not @past_toe.reaches_at_quotient(@toe_end, top, bottom) {
    return @on_toe.reaches_at_quotient(@toe_goal(mark), top, bottom)
  }

  spec end = @curve.toe_end
  prove if rises_through(@curve, mark, @steps) and @toe_passes(mark) {
    meaning.power_is_at_least(@curve, top.value(), bottom.value(), mark, @steps)
  } by {
    power_part_rises(
      @curve,
      end.numerator,
      end.denominator,
      top.value(),
      bottom.value(),
      mark,
      @steps,
    )
  }

  @toe_passes(mark) or @on_power.reaches_at_quotient(@goal(mark), top, bottom)
}

// Returns true if the toe climbs past a mark, and the power part then starts below it.
pub fn Ruler.falls_back_over(self, mark: Size) -> Bool {
  claim if mark > 0 { result == meaning.falls_over(@curve, mark, @steps) }

  @toe_passes(mark) and not @on_power.reaches_at_fraction(@goal(mark), @curve.toe_end)
}

// Returns true if the power part starts more than 1 / steps below the top of the toe.
pub fn Ruler.falls_more_than_a_step(self) -> Bool {
  claim result == meaning.falls_by_more_than(@curve, @steps)

  (top, bottom) = top_of_toe(@curve)
  (numerator, denominator) = (top.mul_int(@steps).sub(bottom), bottom.mul_int(@steps))
  offset = @curve.offset
  base = numerator.mul_int(offset.denominator).add(denominator.mul_int(offset.numerator))

  // That's the signal a step below the top of the toe.
  prove meaning.falls_by_more_than(@curve, @steps)
    == meaning.power_starts_below(@curve, numerator.value(), denominator.value())
  not power_part(@curve, denominator).reaches_at_fraction(raised(@curve, base), @curve.toe_end)
}

// A mark and its long power, which a search only has to work out once.
type Target { ruler: read Ruler, mark: Size, goal: Power }
  claim @goal.value() == exact_goal(@ruler.curve, @mark, @ruler.steps)

fn Ruler.target(self, mark: Size) -> Target { Target { ruler: self, mark, goal: @goal(mark) } }

fn Target.is_reached(self, light: Light) -> Bool {
  claim result == has_reached(@ruler.curve, light, @mark, @ruler.steps)

  if not @ruler.past_toe.reaches(@ruler.toe_end, light) {
    return @ruler.on_toe.reaches(@ruler.toe_goal(@mark), light)
  }

  @ruler.toe_passes(@mark) or @ruler.on_power.reaches(@goal, light)
}

fn Ruler.toe_passes(self, mark: Size) -> Bool {
  if mark == 0 { @curve.toe_end.numerator > 0 } else { mark < @first_mark_after_toe }
}

// Returns the right side of the toe's inequality.
fn Ruler.toe_goal(self, mark: Size) -> Power {
  claim result.value() == mark * @curve.toe_slope.denominator

  Power(product(mark, @curve.toe_slope.denominator))
}

// Returns the right side of the power part's inequality.
fn Ruler.goal(self, mark: Size) -> Power {
  claim result.value() == exact_goal(@curve, mark, @steps)

  offset = @curve.offset
  base = i128(mark) * offset.denominator + i128(@steps) * offset.numerator
  raised(@curve, Integer.from_i128(base))
}

// Estimates the light at a mark. It only tells a search where to start, so its rounding errors
// can't reach a table.
fn Ruler.estimate(self, mark: Size) -> F64 {
  signal = F64(mark) / F64(@steps)
  (slope, end) = (@curve.toe_slope.approximate(), @curve.toe_end.approximate())
  if signal < slope * end { return signal / slope }
  (offset, gamma) = (@curve.offset.approximate(), 1.0 / @curve.exponent.approximate())

  // A large offset puts the base so near to 1 that most of its digits would be lost.
  if offset > 1.0 {
    return (((signal - 1.0) / (1.0 + offset)).log1p() * gamma).exp()
  }

  ((signal + offset) / (1.0 + offset)).pow(gamma)
}

fn Ruler.guess(self, mark: Size) -> Int { F32(@estimate(mark)).bits() }

// Returns the left side of the power part's inequality, for signals with this denominator.
fn power_part(curve: Curve, denominator: Integer) -> Monomial {
  claim result.weight.value() == exact_weight(curve, denominator.value())
  claim result.degree == curve.exponent.numerator

  scale = Integer.from_int(curve.offset.numerator).add_int(curve.offset.denominator)
  Monomial {
    weight: Power(scale.mul(denominator), u32(curve.exponent.denominator)),
    degree: u32(curve.exponent.numerator),
  }
}

fn raised(curve: Curve, take base: Integer) -> Power {
  claim result.value()
    == if base.value() < 0 { 0 } else { big.power(base.value(), curve.exponent.denominator) }

  // Any light reaches a signal that's below the curve's start, but an even power would hide the
  // sign.
  if base.negative { return Power(Integer.from_int(0)) }
  Power(base, u32(curve.exponent.denominator))
}

fn first_mark_after_toe(curve: Curve, steps: Size) -> Int {
  claim every mark: Size { (mark < result) == is_below_top_of_toe(curve, mark, steps) }

  (top, bottom) = top_of_toe(curve)
  first_multiple_reaching(top.mul_int(steps), bottom)
}

// Returns the least n for which n * unit >= total, or the nearest Int to it that isn't negative.
fn first_multiple_reaching(total: Integer, unit: Integer) -> Int {
  require unit.sign() > 0

  claim every n: Size { (n < result) == (n * unit.value() < total.value()) }

  if total.sign() <= 0 { return 0 }
  last = total.sub_int(1).div_rem_floor(unit) else panic("the unit isn't 0")
  last.quotient.add_int(1).to_int() else Int.max_value()
}

// Returns the numerator and the denominator of the signal where the toe ends.
fn top_of_toe(curve: Curve) -> (Integer, Integer) {
  (slope, end) = (curve.toe_slope, curve.toe_end)
  (product(slope.numerator, end.numerator), product(slope.denominator, end.denominator))
}

fn product(a: Int, b: Int) -> Integer { Integer.from_i128(i128(a) * b) }
