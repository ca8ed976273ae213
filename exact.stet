// Compares a fractional power of some light with a fraction, and rounds nothing.
//
// For numbers that aren't negative, x^(p/q) >= a/b just when x^p * b^q >= a^q, and long integers
// can settle that. Their leading bits nearly always do, and a near tie just takes more of those.
import big { Integer, power }
import ./bounds { Bounds, exponents_multiply, power_grows, product_is_between }
import ./float_bits { Light }
import ./fraction { Fraction }
import ./long_bounds { LongBounds }

// The long integer base^exponent. It has no bounds if its base is negative.
pub type Power { base: Integer, exponent: u32, bounds: Bounds? }
  claim if @bounds is some(bounds) { bounds.has(@value()) }

pub fn Power.new(take base: Integer, exponent: u32 = 1) -> Power {
  if base.negative { return Power { base, exponent, bounds: none } }
  leading = Bounds.of(base.magnitude)
  proof power_grows(leading.least(), base.value(), exponent)
  proof power_grows(base.value(), leading.most(), exponent)
  Power { base, exponent, bounds: leading.pow(exponent) }
}

pub spec fn Power.value(self) -> Int { power(@base.value(), @exponent) }

fn Power.in_full(self) -> Integer { @base.pow(@exponent) }

// weight * x^degree.
pub data Monomial { weight: Power, degree: u32 = 1 }

pub fn Monomial.reaches(self, goal: Power, x: Light) -> Bool {
  claim result
    == (@weight.value() * power(x.mantissa, @degree) >= goal.value() * power(2, x.shift * @degree))

  shift = Int(x.shift) * @degree
  if @weight.bounds is some(weight) and goal.bounds is some(unshifted) {
    raised = Bounds.exactly(x.mantissa).pow(@degree)
    proof product_is_between(weight, raised, @weight.value(), power(x.mantissa, @degree))
    (left, right) = (weight.mul(raised), unshifted.shl(shift))

    // Each side of the inequality is within its bounds.
    prove left.has(@weight.value() * power(x.mantissa, @degree))
    prove right.has(goal.value() * power(2, shift))
    if left.is_at_least(right) is some(answer) { return answer }
  }

  top = Power(Integer.from_int(x.mantissa), @degree)
  bottom = Power(Integer.from_int(1).shl(x.shift), @degree)
  proof exponents_multiply(2, x.shift, @degree)
  settle_near_tie(@weight, top, goal, bottom)
}

pub fn Monomial.reaches_at_fraction(self, goal: Power, x: Fraction) -> Bool {
  claim result
    == (@weight.value() * power(x.numerator, @degree)
      >= goal.value() * power(x.denominator, @degree))

  @reaches_at_quotient(goal, Integer.from_int(x.numerator), Integer.from_int(x.denominator))
}

pub fn Monomial.reaches_at_quotient(
  self,
  goal: Power,
  dividend: Integer,
  divisor: Integer,
) -> Bool {
  claim result
    == (@weight.value() * power(dividend.value(), @degree)
      >= goal.value() * power(divisor.value(), @degree))

  (top, bottom) = (Power(dividend, @degree), Power(divisor, @degree))
  if @weight.times(top) is some(left) and goal.times(bottom) is some(right) {
    if left.is_at_least(right) is some(answer) { return answer }
  }

  settle_near_tie(@weight, top, goal, bottom)
}

// Returns true if weight * top >= goal * bottom. With long terms those would take gigabytes in
// full, so it keeps twice as many of their leading bits until they can tell.
//
// That never settles an exact tie until it has all the bits. But x^(p/q) is only a fraction if x is
// a fraction to the power q, and the answer is then one to the power p. So at any light but 0 and
// 1, a tie has short terms. At 0 the first bits settle it, and at 1 the two sides are written
// alike.
fn settle_near_tie(weight: Power, top: Power, goal: Power, bottom: Power) -> Bool {
  claim result == (weight.value() * top.value() >= goal.value() * bottom.value())

  if weight == goal and top == bottom { return true }
  for doublings in 0..32 {
    kept_bits = 128 << doublings
    left = weight.long_times(top, kept_bits) else break
    right = goal.long_times(bottom, kept_bits) else break
    if left.is_at_least(right) is some(answer) { return answer }
  }

  weight.in_full().mul(top.in_full()).compare(goal.in_full().mul(bottom.in_full())) >= 0
}

fn Power.times(self, other: Power) -> Bounds? {
  claim if result is some(product) { product.has(@value() * other.value()) }

  (mine, theirs) = (try @bounds, try other.bounds)
  mine.mul(theirs)
}

fn Power.long_times(self, other: Power, kept_bits: Size) -> LongBounds? {
  claim if result is some(product) { product.has(@value() * other.value()) }

  if @base.negative or other.base.negative { return none }
  mine = LongBounds.of_power(@base.magnitude, @exponent, kept_bits)
  theirs = LongBounds.of_power(other.base.magnitude, other.exponent, kept_bits)
  mine.mul(theirs, kept_bits)
}
