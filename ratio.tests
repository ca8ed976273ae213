test "the first Ratio after 1, and the last of all" {
  expect Ratio.after(1, 1) == Ratio { top: max_bottom + 1, bottom: max_bottom }
  expect Ratio.after(2 * max_bottom - 1, max_bottom) == Ratio { top: 2, bottom: 1 }
}

type Bottom = Int where 1 <= it <= max_bottom

test "any Ratio is found from just below it, and passed from on it" (bottom: Bottom, excess: u32) {
  top = bottom + 1 + Int(excess) % bottom
  just_below = Int(((i128(top) << 50) - 1) / bottom)
  found = Ratio.after(just_below, 1 << 50)
  expect found.top * bottom == top * found.bottom
  if top < 2 * bottom {
    next = Ratio.after(top, bottom)
    expect next.top * found.bottom - found.top * next.bottom == 1
    expect next.bottom + found.bottom > max_bottom
  }
}
