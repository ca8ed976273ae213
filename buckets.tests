import ./curve { Curve }
import ./fraction { Fraction }
import ./levels { Levels }

// The plain version compares the light with every boundary, as floats.
fn plain_level(starts: [u32], light: F32) -> Int {
  starts[1..].count(start => F32.from_bits(start) <= light)
}

// A gap between boundaries, which is as likely to be a few floats as a few million.
data Gap { size: u8, scale: Scale }
type Scale = Int where 0 <= it <= 21

fn starts_with(gaps: [Gap]) -> List<u32> {
  var starts: List<u32> = [], at = white_bits + 1
  for gap in gaps {
    at -= 1 + (Int(gap.size) << gap.scale)
    if at > 0 { starts.push(u32(at)) }
  }

  if starts.is_empty() { starts.push(1) }
  starts.push(0)
  starts.reversed()
}

// Returns the floats on both sides of each boundary and of each bucket's edge, and the odd ones.
fn Buckets.telling_lights(self, starts: [u32]) -> List<F32> {
  var lights: List<F32> = [-0.0, -0.5, 1.0, 1.5, F32.infinity(), -F32.infinity(), F32.nan()]
  var edges: List<u32> = [@layout.origin]
  while edges.last() is some(edge) and edge <= white_bits {
    edges.push(u32(@layout.next_bucket(edge)))
  }

  for bits in starts + edges {
    lights.extend([F32.from_bits(bits), F32.from_bits(bits).nextafter(-1.0)])
  }

  lights
}

test "buckets agree with the plain version, however the boundaries lie" (
  gaps: List<Gap>,
  others: List<F32>,
) {
  starts = starts_with(gaps)
  buckets = Buckets(starts)
  expect buckets.entries.size <= max(32 * starts.size, (white_bits >> max_shift) + 1)
  lights = buckets.telling_lights(starts) + others
  var row = List.filled(lights.size, u32(0))
  buckets.fill(lights, edit row, level => level)
  for i, light in lights {
    expected = plain_level(starts, light)
    expect buckets.level(light) == expected and row[i] == expected
  }
}

test "a sure level holds for two more floats, however the boundaries lie" (gaps: List<Gap>) {
  starts = starts_with(gaps)
  buckets = Buckets(starts, margin: 2)
  for edge in buckets.telling_lights(starts) {
    for light in [edge, edge.nextafter(-1.0)] {
      level = buckets.sure_level(light) else continue
      expect plain_level(starts, light) == level
      expect plain_level(starts, light.nextafter(2.0).nextafter(2.0)) == level
    }
  }
}

test "the most levels, on neighboring floats at both ends of the range" {
  starts = List.filled_by(
    65_536,
    level => u32(if level < 100 { level } else { white_bits - 65_535 + level }),
  )
  buckets = Buckets(starts)
  expect buckets.crowd_end > 0 and buckets.entries.size <= 32 * 65_536
  for level, start in starts { expect buckets.level(F32.from_bits(start)) == level }
  expect buckets.level(0.5) == 99
}

fn buckets_for(curve: Curve, max_level: Int) -> Buckets { Buckets(Levels(curve, max_level).starts) }

test "8-bit sRGB takes under 7 KB of buckets" {
  expect 4 * buckets_for(Curve.srgb(), 255).entries.size < 7000
}

test "ordinary curves never need the search" {
  gammas = List.filled_by(11, n => Curve { exponent: Fraction(5, 5 + n) })
  for curve in gammas + [Curve.srgb(), Curve.bt709(), Curve.prophoto(), Curve.lightness()] {
    expect buckets_for(curve, 255).crowd_end == 0
  }
}

// Returns the boundaries of a pure power, more quickly than Levels would and less exactly.
fn rough_starts(gamma: F64, max_level: Size) -> List<u32> {
  List.filled_by(max_level + 1, level => {
    F32((max(F64(level) - 0.5, 0.0) / F64(max_level)).pow(gamma)).bits()
  })
}

test "zones part 16-bit levels in under 800 KB" {
  buckets = Buckets(rough_starts(each(1.0, 1.8, 2.2, 3.0), 65_535))
  expect buckets.crowd_end == 0 and 4 * buckets.entries.size < 800_000
}

test "a margin doesn't crowd them, and a round number is only unsure beside a boundary" {
  starts = rough_starts(each(1.0, 1.8, 2.2, 3.0), each(255, 65_535))
  buckets = Buckets(starts, margin: 2)
  for light in [F32(0.0), 0.25, 0.5, 0.75, 1.0] {
    is_near = starts.has(light.bits() + 1) or starts.has(light.bits() + 2)
    expect (buckets.sure_level(light) is none) == is_near
  }
}

test "rows of every short length agree with the plain version, with zones and without" {
  max_level = each(100, 1000)
  starts = rough_starts(2.2, max_level)
  buckets = Buckets(starts)
  expect buckets.layout.is_uniform == (max_level == 100)
  odd: List<F32> = [F32.nan(), -1.0, 1e-45, 1e-20, 1.001, 3.0, 1e30, F32.infinity()]
  lights = List.filled_by(2 * ring_size, i => if i % 3 == 0 { odd[i % 8] } else { F32(i) / 128.0 })
  expected = lights.map(light => u32(plain_level(starts, light)))
  for size in 0..=lights.size {
    var row = List.filled(size, u32.max_value())
    buckets.fill(lights[..size], edit row, level => level)
    expect row == expected[..size]
  }
}
