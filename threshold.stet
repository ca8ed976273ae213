// Places a boundary among the quotients of two floats, which lie far closer than floats do.
import ./exact { Bits, Light }
import ./ratio { Ratio }
import ./ruler { Ruler, slice_bits }

// The bits of 2^-126. Below that, a float's mantissa has fewer than 24 bits.
pub const least_normal_bits = 1 << 23

// The least quotient at which a curve has reached a boundary. It's ratio / 2^shift.
pub type Threshold { top: u32, bottom: u32, shift: u8 }

// Takes a mark, and the first float at which the curve has reached it.
pub fn Threshold.new(ruler: Ruler, mark: Size, first: Bits) -> Threshold {
  require first > least_normal_bits

  // The boundary is just above `short`, in a slice that's too thin to hold two Ratios. So the
  // answer is the next Ratio or the one after that.
  short = ruler.last_slice_before(mark, first)
  (unit, shift) = (1 << (23 + slice_bits), short.shift - (23 + slice_bits))
  next = Ratio.after(short.mantissa, unit)
  is_past_slice = i128(next.top) * unit >= i128(short.mantissa + 1) * next.bottom
  is_reached = is_past_slice or ruler.is_reached_at(mark, next, shift)
  ratio = if is_reached { next } else { Ratio.after(next.top, next.bottom) }
  Threshold { top: u32(ratio.top), bottom: u32(ratio.bottom), shift }
}

// Returns true if the exact quotient color / alpha is at least this one.
pub fn Threshold.is_reached(self, color: Light, alpha: Light) -> Bool {
  // Mantissas differ by less than a factor of two, or else the color's is the smaller.
  lead = Int(@shift) + alpha.shift - color.shift
  if lead < 0 { return false }

  // A longer shift wouldn't change how the two products compare.
  i128(color.mantissa * @bottom) << min(lead, 50) >= alpha.mantissa * @top
}
