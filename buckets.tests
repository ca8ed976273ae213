import ./curve { Curve }
import ./fraction { Fraction }
import ./levels { Levels }

// The plain version compares the light with every boundary, as floats.
fn plain_level(starts: [u32], light: F32) -> Int {
  starts[1..].count(start => F32.from_bits(start) <= light)
}

// A gap between boundaries, which is as likely to be a few floats as a few million.
data Gap { size: u8, scale: Scale }
type Scale = Int where 0 <= it <= 21

fn starts_with(gaps: [Gap]) -> List<u32> {
  var starts: List<u32> = [], at = white_bits + 1
  for gap in gaps {
    at -= 1 + (Int(gap.size) << gap.scale)
    if at > 0 { starts.push(u32(at)) }
  }

  if starts.is_empty() { starts.push(1) }
  starts.push(0)
  starts.reversed()
}

// Returns the floats on both sides of each boundary and of each bucket's edge, and the odd ones.
fn Buckets.telling_lights(self) -> List<F32> {
  var lights: List<F32> = [-0.0, -0.5, 1.0, 1.5, F32.infinity(), -F32.infinity(), F32.nan()]
  edges = List.filled_by(@entries.size + 1, bucket => @origin + u32(bucket << @shift))
  for bits in @starts + edges {
    lights.extend([F32.from_bits(bits), F32.from_bits(bits).nextafter(-1.0)])
  }

  lights
}

test "buckets agree with the plain version, however the boundaries lie" (
  gaps: List<Gap>,
  others: List<F32>,
) {
  starts = starts_with(gaps)
  buckets = Buckets(starts)
  expect buckets.entries.size <= 32 * starts.size
  lights = buckets.telling_lights() + others
  var row = List.filled(lights.size, u32(0))
  buckets.fill(lights, edit row, level => level)
  for i, light in lights {
    expected = plain_level(starts, light)
    expect buckets.level(light) == expected and row[i] == expected
  }
}

test "the most levels, on neighboring floats at both ends of the range" {
  starts = List.filled_by(
    65_536,
    level => u32(if level < 100 { level } else { white_bits - 65_535 + level }),
  )
  buckets = Buckets(starts)
  expect buckets.entries.has(crowded) and buckets.entries.size <= 32 * 65_536
  for level, start in starts { expect buckets.level(F32.from_bits(start)) == level }
  expect buckets.level(0.5) == 99
}

fn buckets_for(curve: Curve, max_level: Int) -> Buckets {
  Buckets(Levels(curve, max_level).starts.map(bits => u32(bits)))
}

test "8-bit sRGB takes under 7 KB of buckets" {
  expect 4 * buckets_for(Curve.srgb(), 255).entries.size < 7000
}

test "ordinary curves never need the search" {
  gammas = List.filled_by(11, n => Curve { exponent: Fraction(5, 5 + n) })
  for curve in gammas + [Curve.srgb(), Curve.bt709(), Curve.prophoto(), Curve.lightness()] {
    expect not buckets_for(curve, 255).entries.has(crowded)
  }
}
