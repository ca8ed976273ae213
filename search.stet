// Finds where a costly test starts to pass, in very few tries if it's given a good guess.
import ./float_bits { Bits }

// Returns the first of low..high that passes, or high if none does. Everything after a number that
// passes has to pass too.
//
// The guess only affects the time. It takes two tries if the answer is the guess or the number
// after it, and otherwise about twice the logarithm of the distance.
pub fn first_passing(low: Bits, high: Bits, guess: Int, passes: pure fn(Bits) -> Bool) -> Bits {
  require low <= high

  claim low <= result <= high
  claim result == high or passes(result)
  claim result == low or not passes(result - 1)

  // The answer is in from..=to. The steps double until they overshoot it, and then halve that
  // range.
  var from: Bits = low, to: Bits = high, next = guess, step = 1
  while from < to {
    // The range never leaves the one that was given, and shrinks with each try.
    invariant low <= from <= to <= high
    decreases to - from

    // Each end only moves to a place that's been tried, so a bad guess can't spoil the answer.
    invariant (to == high or passes(to)) and (from == low or not passes(from - 1))

    tried = next.clamp(from, to - 1)
    if passes(tried) {
      to = tried
      next = max(tried - step, (from + to) / 2)
    } else {
      from = tried + 1
      next = min(tried + step, (from + to) / 2)
    }

    step = min(2 * step, to - from)
  }

  to
}
