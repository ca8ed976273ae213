// Tries premultiplied rows with the standard curves and with gammas from 1 to 3, at 1 to 16 bits.
//
// At a boundary, it has the package steer it to the two nearest quotients of floats, and checks
// their levels with the formula's powers in full. It shares no definition with the code or claims.
//
// Above 10 bits it tries about 1,000 boundaries. Build it and pass `all` to try every one, and more
// alphas.
import big { Integer }
import brightness { Curve, Fraction, Premultiplied, Table }

const max_mantissa = 1 << 24

// The light color / alpha / 2^shift.
data Quotient { color: Int, alpha: Int, shift: Size }

type Slip = misplaced(Int) | lost(Int)

// Whether the curve's signal is at least mark / steps.
fn reaches(curve: Curve, light: Quotient, mark: Int, steps: Int) -> Bool {
  (top, bottom) = (Integer.from_int(light.color), Integer.from_int(light.alpha).shl(light.shift))
  (end, slope, offset) = (curve.toe_end, curve.toe_slope, curve.offset)
  if top.mul_int(end.denominator).compare(bottom.mul_int(end.numerator)) < 0 {
    return top.mul_int(slope.numerator * steps).compare(bottom.mul_int(slope.denominator * mark))
      >= 0
  }

  (p, q) = (curve.exponent.numerator, curve.exponent.denominator)
  scale = Integer.from_int((offset.denominator + offset.numerator) * steps)
  signal = Integer.from_int(mark * offset.denominator + steps * offset.numerator)
  top.pow(p).mul(scale.pow(q)).compare(bottom.pow(p).mul(signal.pow(q))) >= 0
}

// Encodes a quotient in a row that's long enough for the vector code.
fn level_of(premultiplied: Premultiplied, light: Quotient) -> Int {
  unit = F32(1 << light.alpha.bit_width())
  (color, alpha) = ((F32(light.color) / unit).ldexp(-light.shift), F32(light.alpha) / unit)
  var lights = [color; 16], levels = [u16(0); 16]
  for at in 3..16 by 4 { lights[at] = alpha }
  premultiplied.encode_row(:rgba, lights, edit levels)
  levels[0]
}

// Moves a quotient toward another through their mediants, for as long as it stays on its side.
fn approach(start: Quotient, other: Quotient, stays: fn(Quotient) -> Bool) -> Quotient {
  var best = start, step = 1
  while step > 0 {
    next = Quotient {
      ..best,
      color: best.color + step * other.color,
      alpha: best.alpha + step * other.alpha,
    }

    if max(next.color, next.alpha) <= max_mantissa and stays(next) {
      best = next
      step *= 2
    } else {
      step /= 2
    }
  }

  best
}

fn check_boundary(curve: Curve, premultiplied: Premultiplied, level: Int, shift: Size) {
  var low = Quotient { color: 0, alpha: 1, shift }, high = Quotient { color: 1, alpha: 0, shift }
  while max(low.color + high.color, low.alpha + high.alpha) <= max_mantissa {
    low = approach(low, high, light => level_of(premultiplied, light) < level)
    high = approach(high, low, light => level_of(premultiplied, light) >= level)
  }

  (mark, steps) = (2 * level - 1, 2 * premultiplied.table.max_level)
  if reaches(curve, low, mark, steps) or level_of(premultiplied, low) != level - 1 {
    fail Slip.misplaced(level)
  }

  if not reaches(curve, high, mark, steps) or level_of(premultiplied, high) != level {
    fail Slip.misplaced(level)
  }
}

// Takes each level there and back under this many of the faintest alphas, and about as many others.
fn check_round_trips(premultiplied: Premultiplied, count: Int) {
  max_level = premultiplied.table.max_level
  var lights = List.filled(2 * (max_level + 1), F32(0.0)), back = List.filled(lights.size, u16(0))
  for alpha in 1..=max_level {
    if alpha > count and (max_level - alpha) % (max_level / count) != 0 { continue }
    row = List.filled_by(lights.size, i => u16(if i % 2 == 0 { i / 2 } else { alpha }))
    premultiplied.decode_row(:gray_alpha, row, edit lights)
    premultiplied.encode_row(:gray_alpha, lights, edit back)
    if back != row { fail Slip.lost(alpha) }
  }
}

fn check(curve: Curve, depth: Int, is_full: Bool) {
  premultiplied = Premultiplied(Table(curve, (1 << depth) - 1))
  check_round_trips(premultiplied, if is_full { 256 } else { 8 })
  stride = if is_full or depth <= 10 { 1 } else { (1 << (depth - 10)) + 1 }
  for level in 1..1 << depth by stride {
    // A color's mantissa may be less than its alpha's, or more.
    (_, exponent) = premultiplied.table.darkest(u16(level)).frexp()
    check_boundary(curve, premultiplied, level, -exponent)
    check_boundary(curve, premultiplied, level, 1 - exponent)
  }
}

fn main() -> u8 {
  is_full = not Env.args().is_empty()
  gammas = [10, 15, 20, 22, 30].map(tenths => Curve { exponent: Fraction(10, tenths) })
  standard = [Curve.srgb(), Curve.bt709(), Curve.adobe_rgb(), Curve.prophoto(), Curve.lightness()]
  for number, curve in gammas + standard {
    for depth in 1..=(if curve == Curve.bt709() { 12 } else { 16 }) {
      check(curve, depth, is_full) catch slip {
        Log.line("curve {number} at {depth} bits: {slip}")
        return 1
      }
    }
  }

  0
}
