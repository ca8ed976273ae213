import ./float_bits { white_bits }

test "the answer doesn't depend on the guess" (a: Bits, b: Bits, first: Bits, guess: Int) {
  (low, high) = (min(a, b), max(a, b))
  expect first_passing(low, high, guess, bits => bits >= first) == first.clamp(low, high)
}

test "a guess at the wrong end still finishes quickly" {
  first = each(1, white_bits / 3, white_bits - 1)
  expect first_passing(0, white_bits, each(0, white_bits), bits => bits >= first) == first
}

test "a good guess tries only the answer and the number before it" {
  found = first_passing(0, white_bits, each(999, 1000), bits => {
    if bits is not 999..=1000 { panic("tried {bits}") }
    bits >= 1000
  })

  expect found == 1000
}
