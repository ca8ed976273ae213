// Times building tables, and converting a 4K frame a row at a time.
import brightness { Curve, Table }
import random

const width = 3840 * 3
const height = 2160

// Prints the best of several times for a frame.
fn time_rows<E>(name: Str, convert: fn(Int, Int) fails E) fails E {
  var best = F64.infinity()
  for _ in 0..7 {
    start = Clock.monotonic()
    for y in 0..height { convert(y * width, (y + 1) * width) }
    best = min(best, (Clock.monotonic() - start).float_seconds())
  }

  each_sample = best * 1e9 / F64(width * height)
  Console.print(
    "{name}: {(best * 1e3).to_fixed(0)} ms a frame, {each_sample.to_fixed(2)} ns a sample"
  )
}

// What a program would do without this package.
fn approximate_srgb(light: F32) -> u8 {
  signal = if light < 0.0031308 { 12.92 * light } else { 1.055 * light.pow(1.0 / 2.4) - 0.055 }
  u8((signal * 255.0 + 0.5).to_int_clamped(0, 255))
}

fn main() {
  for (name, curve) in [("sRGB", Curve.srgb()), ("Adobe RGB", Curve.adobe_rgb())] {
    for max_level in [255, 65_535] {
      start = Clock.monotonic()
      table = Table(curve, max_level)
      Console.print("build {name} 0..={table.max_level}: {Clock.monotonic() - start}")
    }
  }

  // Noise reads all over a table, so it's harder on the cache than a picture is.
  var rng = random.new(1)
  var lights = List.filled_by(width * height, _ => F32(rng.float().pow(2.2)))
  noise = List.filled_by(lights.size, _ => u8(rng.below(256)))
  var bytes = List.filled(lights.size, u8(0)), words = List.filled(lights.size, u16(0))
  (srgb8, srgb16) = (Table(Curve.srgb(), 255), Table(Curve.srgb(), 65_535))

  time_rows("encode by pow", (a, b) => {
    for i in a..b { bytes[i] = approximate_srgb(lights[i]) }
  })

  time_rows("encode singly", (a, b) => {
    for i in a..b { words[i] = srgb8.encode(lights[i]) }
  })

  time_rows("encode 8 bits", (a, b) => srgb8.encode_bytes(lights[a..b], edit bytes[a..b]))
  time_rows(
    "encode 8 bits, in cache",
    (_, _) => srgb8.encode_bytes(lights[..width], edit bytes[..width]),
  )
  time_rows("encode 16 bits", (a, b) => srgb16.encode_row(lights[a..b], edit words[a..b]))
  time_rows("dither singly", (a, b) => {
    for i in a..b { words[i] = srgb8.encode_dithered(lights[i], noise[i]) }
  })

  time_rows("dither 8 bits", (a, b) => {
    srgb8.encode_dithered_bytes(lights[a..b], noise[a..b], edit bytes[a..b])
  })

  time_rows("dither 16 bits", (a, b) => {
    srgb16.encode_dithered_row(lights[a..b], noise[a..b], edit words[a..b])
  })

  time_rows("decode 8 bits", (a, b) => srgb8.decode_bytes(bytes[a..b], edit lights[a..b]))
  time_rows("decode 16 bits", (a, b) => srgb16.decode_row(words[a..b], edit lights[a..b]))
}
