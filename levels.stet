// Divides the floats from 0 to 1 among a curve's levels, or refuses the curve.
import ./curve { Curve }
import ./float_bits { Bits, Light, white_bits }
import ./meaning { falls_at_joint, falls_over, has_reached, is_boundary, is_nearest, rounds_to }
import ./rising { first_float_is_boundary, stays_reached_halfway }
import ./ruler { Ruler }

// The level that white is stored as, such as 255 for 8 bits.
pub type MaxLevel = Int where 1 <= it <= 0xffff

// Why a curve can't have a table.
pub type Refusal =
  | exponent_out_of_range
  | toe_end_out_of_range
  | doubles_back(Part)
  | skips_level(u16)

pub type Part = toe | joint | power

Refusal is Shown {
  fn text(self) -> Text {
    match self {
      :exponent_out_of_range => "the exponent has to be positive, with both its terms below 2^32"
      :toe_end_out_of_range => "the toe has to end at a light from 0 to 1"
      :doubles_back(:toe) => "the curve doubles back, since its toe slopes down"
      :doubles_back(:joint) => "the curve doubles back where its toe ends"
      :doubles_back(:power) => "the curve doubles back, since its offset is below -1"
      :skips_level(level) => "the curve skips level {level}, since no float rounds to it"
    }
  }
}

// Whether a curve really has the fault that it's refused for.
pub spec fn deserves(curve: Curve, max_level: Int, refusal: Refusal) -> Bool {
  (exponent, offset, end) = (curve.exponent, curve.offset, curve.toe_end)
  match refusal {
    :exponent_out_of_range =>
      exponent.numerator <= 0 or max(exponent.numerator, exponent.denominator) >= 1 << 32
    :toe_end_out_of_range => end.numerator < 0 or end.numerator > end.denominator
    :doubles_back(:toe) => end.numerator > 0 and curve.toe_slope.numerator < 0
    :doubles_back(:joint) => falls_at_joint(curve, max_level)
    :doubles_back(:power) => offset.denominator + offset.numerator < 0
    :skips_level(level) => level <= max_level
      and every bits: Bits { not rounds_to(curve, max_level, bits, level) }
  }
}

// A float's bits, in half the space of Bits.
type StoredBits = u32 where it <= white_bits

// Each level's first float, and the float that it decodes to.
pub type Levels { pub readonly starts: List<StoredBits>, pub readonly lights: List<StoredBits> }
  claim 2 <= @starts.size <= 0x1_0000 and @lights.size == @starts.size and @starts[0] == 0

  // A higher level starts at brighter light.
  claim every level in 1..@starts.size { @starts[level - 1] < @starts[level] }

  // A level decodes to one of its own floats.
  claim every level in 0..@starts.size {
    @starts[level] <= @lights[level]
      and (level == @starts.size - 1 or @lights[level] < @starts[level + 1])
  }

pub fn Levels.new(curve: Curve, max_level: MaxLevel) -> Levels fails Refusal {
  claim if succeeds {
    are_exact(result.starts, curve, max_level) and result.starts.size == max_level + 1
  }

  // Release workaround 3 (RELEASES.md): see `rises_through_all`.
  claim if succeeds {
    curve.has_usable_exponent() and rises_through_all(curve, max_level)
  }

  claim if succeeds {
    curve.has_no_falling_part() and not falls_at_joint(curve, max_level)
  }

  claim if succeeds {
    every level, light in result.lights { is_nearest(curve, max_level, light, level) }
  }

  claim if fails refusal { deserves(curve, max_level, refusal) }

  check_shape(curve)

  // Level k is at mark 2k, so the boundaries that signals round at are the odd marks.
  ruler = Ruler(curve, 2 * max_level)
  var starts: List<StoredBits> = [0]
  starts.reserve(max_level)
  for below in 0..max_level {
    invariant starts.size == below + 1 and starts[0] == 0
    invariant every level in 1..starts.size { starts[level - 1] < starts[level] }
    invariant every level in 1..starts.size { not falls_over(curve, 2 * level - 1, 2 * max_level) }

    boundary = 2 * below + 1
    if ruler.falls_back_over(boundary) { fail :doubles_back(:joint) }
    start = ruler.first_float_at(boundary)
    proof first_float_is_boundary(curve, start, boundary, 2 * max_level)
    if start <= starts[below] { fail :skips_level(u16(below)) }
    starts.push(u32(start))
  }

  lights = List.filled_by(starts.size, level => nearest_in_level(ruler, starts, level))
  Levels { starts, lights }
}

// Where the curve jumps or is very steep, the float that's nearest to a level's exact light can
// belong to a neighbor. So the search stays inside the level.
inline fn nearest_in_level(ruler: Ruler, starts: [StoredBits], level: Size) -> StoredBits {
  spec curve = ruler.curve
  spec max_level = starts.size - 1

  proved require level <= max_level, ruler.steps == 2 * max_level, starts[0] == 0
  proved require curve.has_no_falling_part(), are_exact(starts, curve, max_level)

  claim starts[level] <= result and (level == max_level or result < starts[level + 1])
  claim is_nearest(curve, max_level, result, level)

  first = starts[level]
  last = if starts.get(level + 1) is some(next) { next - 1 } else { white_bits }

  // Those are just the floats that the curve rounds to this level.
  prove every bits: Bits {
    rounds_to(curve, max_level, bits, level) == (first <= bits <= last)
  }

  nearest = ruler.nearest_float_to(2 * level, first, last)
  prove every dark in Int(first)..last {
    has_reached(curve, Light.halfway_after(dark), 2 * level, 2 * max_level) == (nearest <= dark)
  } by {
    if nearest <= dark {
      stays_reached_halfway(curve, nearest, dark, 2 * level, 2 * max_level)
    } else {
      stays_reached_halfway(curve, dark, nearest - 1, 2 * level, 2 * max_level)
    }
  }

  u32(nearest)
}

// Refuses what would be wrong with any number of levels.
fn check_shape(curve: Curve) fails Refusal {
  (end, offset) = (curve.toe_end, curve.offset)
  if not curve.has_usable_exponent() { fail :exponent_out_of_range }
  if not (0 <= end.numerator <= end.denominator) { fail :toe_end_out_of_range }
  if offset.numerator < -offset.denominator { fail :doubles_back(:power) }
  if end.numerator == 0 { return }
  if curve.toe_slope.numerator < 0 { fail :doubles_back(:toe) }

  // Standards round their constants, so even sRGB falls a little at its joint. A fall that's within
  // one level of the finest table passes here, and is refused later if it crosses a boundary.
  if Ruler(curve, 0xffff).falls_more_than_a_step() { fail :doubles_back(:joint) }
}

// Whether each level starts just where the curve comes within half a level of it.
pub spec fn are_exact(starts: [u32], curve: Curve, max_level: Int) -> Bool {
  every level in 1..starts.size {
    is_boundary(starts[level], curve, 2 * level - 1, 2 * max_level)
  }
}

// Whether the curve never falls back over a boundary between these levels, even between two floats.
//
// Release workaround 3 (RELEASES.md): `has_usable_exponent()` is code, so it's stated beside each
// use of this, and not in it.
pub spec fn rises_through_all(curve: Curve, max_level: Int) -> Bool {
  every level in 1..=max_level { meaning.rises_through(curve, 2 * level - 1, 2 * max_level) }
}
