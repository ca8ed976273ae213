// Finds the ratios that one float can have to another, apart from a power of two.

// A float's mantissa has 24 bits.
pub const max_bottom = 1 << 24

// A fraction from 1 to 2. Two that differ do so by at least 1 / max_bottom^2.
pub data Ratio { top: Int, bottom: Int }
  where 1 <= bottom <= max_bottom and bottom <= top <= 2 * bottom

pub spec fn Ratio.is_at_most(self, other: Ratio) -> Bool {
  @top * other.bottom <= other.top * @bottom
}

// Returns the least Ratio that's greater than top / bottom.
//
// This is Euclid's algorithm, as a walk down the Stern-Brocot tree. `low` and `high` close in on
// the number from either side, and every fraction between them has a bottom of at least the sum of
// theirs.
pub fn Ratio.after(top: Size, bottom: Size) -> Ratio {
  require bottom <= top < 2 * bottom

  claim result.top * bottom > top * result.bottom
  claim every other: Ratio {
    other.top * bottom <= top * other.bottom or result.is_at_most(other)
  }

  claim never panics

  var low = Ratio { top: 1, bottom: 1 }, high = Ratio { top: 2, bottom: 1 }

  // How far each is from the number, times both bottoms.
  var below = top - bottom, above = 2 * bottom - top
  while low.bottom + high.bottom <= max_bottom {
    // The two stay neighbors in the tree.
    invariant high.top * low.bottom - low.top * high.bottom == 1
    invariant below >= 0 and below == top * low.bottom - low.top * bottom
    invariant above > 0 and above == high.top * bottom - top * high.bottom
    decreases 2 * max_bottom - low.bottom - high.bottom

    if below >= above {
      steps = min(below / above, low.room_for(high))
      low = low.toward(high, steps)
      below -= steps * above
    } else {
      room = high.room_for(low)
      steps = if below == 0 { room } else { min((above - 1) / below, room) }
      high = high.toward(low, steps)
      above -= steps * below
    }
  }

  prove every other: Ratio {
    other.top * bottom <= top * other.bottom or high.is_at_most(other)
  } by {
    nothing_lies_between(low, high, other)
  }

  high
}

proof fn nothing_lies_between(low: Ratio, high: Ratio, other: Ratio) {
  require high.top * low.bottom - low.top * high.bottom == 1, low.bottom + high.bottom > max_bottom

  claim other.is_at_most(low) or high.is_at_most(other)

  past_low = other.top * low.bottom - low.top * other.bottom
  short_of_high = high.top * other.bottom - other.top * high.bottom

  // If it were between them, each of those would be at least 1, and its bottom too large.
  prove other.bottom == past_low * high.bottom + short_of_high * low.bottom
}

// Adds the other's top and bottom to this one's, this many times.
inline fn Ratio.toward(self, other: Ratio, steps: Int) -> Ratio {
  Ratio { top: @top + steps * other.top, bottom: @bottom + steps * other.bottom }
}

// Returns how many of those steps can be taken before the bottom is too large.
inline fn Ratio.room_for(self, other: Ratio) -> Int { (max_bottom - @bottom) / other.bottom }
