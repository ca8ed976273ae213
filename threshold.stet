// Places a boundary among the quotients of two floats, which lie far closer than floats do.
import big { power }
import ./curve { Curve }
import ./float_bits { Bits, Light, fraction_bits, least_normal_bits }
import ./floats { value }
import ./meaning { is_boundary, quotient_is_at_least, rises_through }
import ./ratio { Ratio, max_bottom }
import ./rising { quotients_rise, reached_is_at_least }
import ./ruler { Ruler, slice_bits, slice_end }

// How many slices there are from one power of two to the next.
const slices_per_octave = 1 << (fraction_bits + slice_bits)

// The least quotient at which a curve has reached a boundary. It's top / bottom / 2^shift, in half
// the space that a Ratio would take.
pub type Threshold { top: u32, bottom: u32, shift: u8 }
  where bottom <= max_bottom and bottom < top <= 2 * Int(bottom)

// Whether the curve is at the signal n/d here, and at no lesser Ratio with the same shift.
pub spec fn Threshold.is_exact(self, curve: Curve, n: Int, d: Int) -> Bool {
  opaque

  rises_through(curve, n, d)
    and is_there(curve, @top, @bottom, @shift, n, d)
    and every other: Ratio {
      @top * other.bottom <= other.top * @bottom
        or not is_there(curve, other.top, other.bottom, @shift, n, d)
    }
}

spec fn is_there(curve: Curve, top: Int, bottom: Int, shift: Int, n: Int, d: Int) -> Bool {
  opaque

  quotient_is_at_least(curve, top, bottom * power(2, shift), n, d)
}

// Takes a mark, and the first float at which the curve has reached it.
pub fn Threshold.new(ruler: Ruler, mark: Size, first: Bits) -> Threshold {
  spec curve = ruler.curve

  require first > least_normal_bits
  proved require rises_through(curve, mark, ruler.steps),
    is_boundary(first, curve, mark, ruler.steps)

  claim result.is_exact(curve, mark, ruler.steps)

  slice = ruler.first_slice_at(mark, first - 1)
  (short, shift) =
    (slice_end(first - 1, slice - 1).mantissa, Light.of_float(first - 1).shift - fraction_bits)
  proof boundary_is_in_slice(curve, first, slice, mark, ruler.steps)

  // The slice after `short` is too thin to hold two Ratios, so the answer is the next Ratio or the
  // one after that.
  next = Ratio.after(short, slices_per_octave)
  prove every other: Ratio {
    next.is_at_most(other) or not is_there(curve, other.top, other.bottom, shift, mark, ruler.steps)
  } by {
    stays_there(curve, other.top, other.bottom, short, slices_per_octave, shift, mark, ruler.steps)
  }

  is_past_slice = i128(next.top) * slices_per_octave >= i128(short + 1) * next.bottom
  proof stays_there(
    curve,
    short + 1,
    slices_per_octave,
    next.top,
    next.bottom,
    shift,
    mark,
    ruler.steps,
  )
  if is_past_slice or ruler.is_reached_at(mark, next, shift) {
    return Threshold { top: u32(next.top), bottom: u32(next.bottom), shift }
  }

  second = Ratio.after(next.top, next.bottom)
  prove every other: Ratio {
    second.is_at_most(other)
      or not is_there(curve, other.top, other.bottom, shift, mark, ruler.steps)
  } by {
    stays_there(curve, other.top, other.bottom, next.top, next.bottom, shift, mark, ruler.steps)
  }

  proof slice_holds_one(short, next, second)
  proof stays_there(
    curve,
    short + 1,
    slices_per_octave,
    second.top,
    second.bottom,
    shift,
    mark,
    ruler.steps,
  )
  Threshold { top: u32(second.top), bottom: u32(second.bottom), shift }
}

// Returns true if the exact quotient color / alpha is at least this one.
pub fn Threshold.is_reached(self, color: Light, alpha: Light) -> Bool {
  // Release workaround 4 (RELEASES.md): this shows that the products below can't overflow.
  require color.mantissa < 1 << 24, alpha.mantissa < 1 << 24

  // A color's mantissa is less than twice its alpha's.
  lead = Int(@shift) + alpha.shift - color.shift
  if lead < 0 { return false }

  // A longer shift wouldn't change how the two products compare.
  i128(color.mantissa * @bottom) << min(lead, 50) >= alpha.mantissa * @top
}

// An exact threshold divides all the quotients of two floats as the curve does.
pub proof fn Threshold.divides_quotients(
  self,
  curve: Curve,
  color: Bits,
  alpha: Bits,
  n: Int,
  d: Int,
) {
  require @is_exact(curve, n, d), alpha >= least_normal_bits

  (top, bottom) = (Light.of_float(color), Light.of_float(alpha))

  claim @is_reached(top, bottom) == quotient_is_at_least(curve, value(color), value(alpha), n, d)

  // The quotient is x / y / 2^shift.
  lead = @shift + bottom.shift - top.shift
  (up, down) = (max(lead, 0), max(-lead, 0))
  (x, y) = (top.mantissa * power(2, up), bottom.mantissa * power(2, down))
  prove x * value(alpha) == value(color) * (y * power(2, @shift)) by {
    big.exponents_add(2, up, 149 - bottom.shift)
    big.exponents_add(2, down, @shift)
    big.exponents_add(2, 149 - top.shift, down + @shift)
  }

  prove is_there(curve, x, y, @shift, n, d)
      == quotient_is_at_least(curve, value(color), value(alpha), n, d) by {
    quotients_rise(curve, x, y * power(2, @shift), value(color), value(alpha), n, d)
    quotients_rise(curve, value(color), value(alpha), x, y * power(2, @shift), n, d)
  }

  @compares_exactly(top, bottom, up, down)
  @divides_fractions(curve, x, y, n, d)
}

proof fn Threshold.compares_exactly(self, color: Light, alpha: Light, up: Int, down: Int) {
  require color.mantissa < 1 << 24, 1 << 23 <= alpha.mantissa < 1 << 24
  require min(up, down) == 0, up - down == @shift + alpha.shift - color.shift

  (x, y) = (color.mantissa * power(2, up), alpha.mantissa * power(2, down))

  claim @is_reached(color, alpha) == (x * @bottom >= @top * y)
  claim y <= max_bottom or x < y

  if down > 0 {
    // Doubling a normal mantissa takes it past any other.
    big.power_of_two_is_monotonic(1, down)

    // So the quotient is below every threshold.
    prove x < y
  } else if up <= 50 {
    big.power_of_two_is_shift(up)
  } else if color.mantissa > 0 {
    big.power_of_two_is_monotonic(50, up)

    // This is why the code can stop shifting at 50.
    prove x >= 1 << 50 and @top * y < 1 << 50
  }
}

proof fn Threshold.divides_fractions(self, curve: Curve, x: Int, y: Int, n: Int, d: Int) {
  require @is_exact(curve, n, d), x >= 0, y > 0, y <= max_bottom or x < y

  claim is_there(curve, x, y, @shift, n, d) == (x * @bottom >= @top * y)

  if x * @bottom >= @top * y {
    stays_there(curve, @top, @bottom, x, y, @shift, n, d)
  } else {
    lesser = if x < y { Ratio { top: 1, bottom: 1 } } else { Ratio { top: x, bottom: y } }
    stays_there(curve, x, y, lesser.top, lesser.bottom, @shift, n, d)
  }
}

proof fn stays_there(curve: Curve, a: Int, b: Int, x: Int, y: Int, shift: Int, n: Int, d: Int) {
  require rises_through(curve, n, d), a >= 0, b > 0, y > 0

  claim if a * y <= x * b and is_there(curve, a, b, shift, n, d) {
    is_there(curve, x, y, shift, n, d)
  }

  if a * y <= x * b {
    quotients_rise(curve, a, b * power(2, shift), x, y * power(2, shift), n, d)
  }
}

proof fn slice_holds_one(short: Int, next: Ratio, second: Ratio) {
  require short * next.bottom < next.top * slices_per_octave, not second.is_at_most(next)

  claim (short + 1) * second.bottom <= second.top * slices_per_octave
}

// The search doesn't try the first slice's start or the last one's end, which are floats.
proof fn boundary_is_in_slice(curve: Curve, first: Bits, slice: Bits, n: Int, d: Int) {
  require first > least_normal_bits, 1 <= slice <= 1 << slice_bits
  require rises_through(curve, n, d), is_boundary(first, curve, n, d)

  (start, end) = (slice_end(first - 1, slice - 1), slice_end(first - 1, slice))
  (before, after) = (Light.of_float(first - 1), Light.of_float(first))

  require slice == 1 or not meaning.has_reached(curve, start, n, d)
  require slice == 1 << slice_bits or meaning.has_reached(curve, end, n, d)

  claim not is_there(curve, start.mantissa, slices_per_octave, before.shift - fraction_bits, n, d)
  claim is_there(curve, end.mantissa, slices_per_octave, before.shift - fraction_bits, n, d)

  unit = power(2, start.shift)
  big.exponents_add(2, fraction_bits + slice_bits, before.shift - fraction_bits)
  big.exponents_add(2, slice_bits, before.shift)
  prove not quotient_is_at_least(curve, start.mantissa, unit, n, d) by {
    if slice == 1 {
      quotients_rise(curve, start.mantissa, unit, before.mantissa, power(2, before.shift), n, d)
    }
  }

  prove quotient_is_at_least(curve, end.mantissa, unit, n, d) by {
    reached_is_at_least(curve, end, n, d)
    if slice == 1 << slice_bits {
      quotients_rise(curve, after.mantissa, power(2, after.shift), end.mantissa, unit, n, d)
    }
  }
}
