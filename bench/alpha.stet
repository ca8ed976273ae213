// Times rows with alpha against plain rows with as many samples.
import brightness { Curve, Pixel, Premultiplied, Table }
import random

// A 4K RGBA frame. With gray pixels, it stands for two frames.
const width = 3840 * 4
const height = 2160

type Kind = plain | straight | premultiplied

// Prints each kind's best time for a frame. They take turns, so a busy machine slows them alike.
fn compare<E>(name: Str, convert: fn(Kind, Int, Int) fails E) fails E {
  var best = List.filled(Kind.all.size, F64.infinity())
  for _ in 0..15 {
    for i, kind in Kind.all {
      start = Clock.monotonic()
      for y in 0..height { convert(kind, y * width, (y + 1) * width) }
      best[i] = min(best[i], (Clock.monotonic() - start).float_seconds())
    }
  }

  times = Kind.all.map(kind => {
    time = best[Int(kind)]
    "{kind.name} {(time * 1e3).to_fixed(0)} ms ({(time / best[0]).to_fixed(2)})"
  })

  Console.print("{name}: {times.join(", ")}")
}

// Returns noise whose colors are no brighter than their alphas, so that few are clamped.
fn noise(pixel: Pixel) -> List<F32> {
  var rng = random.new(1), lights = List<F32>()
  while lights.size < width * height {
    alpha = rng.float()
    for _ in 1..pixel.size { lights.push(F32(rng.float().pow(2.2) * alpha)) }
    lights.push(F32(alpha))
  }

  lights
}

fn time_bytes(pixel: Pixel, take lights: List<F32>) {
  table = Table(Curve.srgb(), 255)
  prepared = Premultiplied(table)
  var levels = List.filled(lights.size, u8(0))
  compare("encode 8-bit {pixel.name}", (kind, a, b) => match kind {
    :plain => table.encode_bytes(lights[a..b], edit levels[a..b])
    :straight => table.encode_straight_bytes(pixel, lights[a..b], edit levels[a..b])
    :premultiplied => prepared.encode_bytes(pixel, lights[a..b], edit levels[a..b])
  })

  compare("decode 8-bit {pixel.name}", (kind, a, b) => match kind {
    :plain => table.decode_bytes(levels[a..b], edit lights[a..b])
    :straight => table.decode_straight_bytes(pixel, levels[a..b], edit lights[a..b])
    :premultiplied => prepared.decode_bytes(pixel, levels[a..b], edit lights[a..b])
  })
}

fn time_rows(pixel: Pixel, take lights: List<F32>) {
  table = Table(Curve.srgb(), 65_535)
  prepared = Premultiplied(table)
  var levels = List.filled(lights.size, u16(0))
  compare("encode 16-bit {pixel.name}", (kind, a, b) => match kind {
    :plain => table.encode_row(lights[a..b], edit levels[a..b])
    :straight => table.encode_straight_row(pixel, lights[a..b], edit levels[a..b])
    :premultiplied => prepared.encode_row(pixel, lights[a..b], edit levels[a..b])
  })

  compare("decode 16-bit {pixel.name}", (kind, a, b) => match kind {
    :plain => table.decode_row(levels[a..b], edit lights[a..b])
    :straight => table.decode_straight_row(pixel, levels[a..b], edit lights[a..b])
    :premultiplied => prepared.decode_row(pixel, levels[a..b], edit lights[a..b])
  })
}

fn main() {
  for max_level in [255, 65_535] {
    table = Table(Curve.srgb(), max_level)
    start = Clock.monotonic()
    prepared = Premultiplied(table)
    Console.print("prepare sRGB 0..={prepared.table.max_level}: {Clock.monotonic() - start}")
  }

  for pixel in Pixel.all {
    lights = noise(pixel)
    time_bytes(pixel, lights)
    time_rows(pixel, lights)
  }
}
