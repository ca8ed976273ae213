// Times a paint program's work on nine 4K pictures, one after another. It logs the times, and
// prints a checksum of each picture, so that two builds' answers can be compared.
import brightness { Curve, Fraction, MaxLevel, NoSuchLevel, Table }
import io
import random { Rng }

const width = 3840
const height = 2160
const row_size = 3 * width

const passes = 20
const stroke_rows = 1_000_000
const single_values = 10_000_000

// Returns smooth gradients with grain on them, and with some crushed shadows and blown highlights.
fn photograph<T: Plain>(max_level: MaxLevel, edit rng: Rng, narrow: fn(Int) -> T) -> List<T> {
  across = List.filled_by(row_size, i => (F32(i / 3) / 410.0 + F32(i % 3) / 4.0).sin())
  grain = List.filled_by(2 * row_size, _ => F32(0.01 * rng.normal()))
  var samples = List.filled(row_size * height, narrow(0))
  for y in 0..height {
    down = (F32(y) / 290.0).cos()
    grain_at = rng.below(row_size)
    for i in 0..row_size {
      shade = 0.52 + 0.28 * across[i] + 0.22 * down
      signal = shade * shade + grain[grain_at + i]
      samples[y * row_size + i] = narrow((signal * F32(max_level)).to_int_clamped(0, max_level))
    }
  }

  samples
}

// Changes the exposure and deepens the shadows. That leaves light between levels, and takes a few
// percent of it out of range.
inline fn adjusted(light: F32, gain: F32) -> F32 { light * gain - 0.00001 }

simd fn adjust(edit lights: [F32], gain: F32) {
  for edit light in lights { light = adjusted(light, gain) }
}

// Edits brighten and darken by turns, so that a picture stays like a photograph.
fn gain_of(turn: Int) -> F32 {
  if turn % 2 == 0 { 1.07 } else { 0.94 }
}

// Adds the time that some work takes to a line of the report.
fn time<E>(name: Str, edit report: Text, work: fn() fails E) fails E {
  start = Clock.monotonic()
  work()
  report.add("  {name} {milliseconds_since(start)}")
}

fn milliseconds_since(start: MonotonicTime) -> Text {
  "{((Clock.monotonic() - start).float_seconds() * 1e3).to_fixed(1).pad_start(7)} ms"
}

// Opens a picture and works on it. `retouch` decodes a row, adjusts it and encodes it again.
fn paint<T: Plain>(
  name: Str,
  curve: Curve,
  max_level: MaxLevel,
  widen: fn(T) -> u16,
  narrow: fn(Int) -> T,
  retouch: fn(Table, edit [T], edit [F32], F32) fails NoSuchLevel,
) {
  start = Clock.monotonic()
  table = Table(curve, max_level)
  var report = "{name.pad_end(13)}build {milliseconds_since(start)}"

  var rng = random.new(1), lights = List.filled(row_size, F32(0.0))
  var picture = photograph(max_level, edit rng, narrow)

  time("rows", edit report, () => {
    for pass in 0..passes {
      for at in 0..picture.size by row_size {
        retouch(table, edit picture[at..at + row_size], edit lights, gain_of(pass))
      }
    }
  })

  // Each dab of the brush covers 50 rows.
  time("strokes", edit report, () => {
    for dab in 0..stroke_rows / 50 {
      (center, top) = (100 + rng.below(width - 200), rng.below(height - 50))
      for y in top..top + 50 {
        pixels = 5 + rng.below(196)
        at = y * row_size + 3 * (center - pixels / 2)
        retouch(table, edit picture[at..at + 3 * pixels], edit lights[..3 * pixels], gain_of(dab))
      }
    }
  })

  time("singles", edit report, () => {
    for edit sample in picture[..single_values] {
      sample = narrow(table.encode(adjusted(table.decode(widen(sample)), 1.07)))
    }
  })

  var checksum = u64(0)
  for i, sample in picture { checksum = checksum +% u64(widen(sample)) *% u64(2 * i + 1) }
  Console.print("{name} {checksum.hex(16)}")
  io.print_error(report)
}

fn paint_bytes(name: Str, curve: Curve) {
  paint<u8>(
    name,
    curve,
    255,
    level => u16(level),
    level => u8(level),
    (table, edit row, edit lights, gain) => {
      table.decode_bytes(row, edit lights)
      adjust(edit lights, gain)
      table.encode_bytes(lights, edit row)
    },
  )
}

fn paint_words(name: Str, curve: Curve, max_level: MaxLevel) {
  paint<u16>(
    name,
    curve,
    max_level,
    level => level,
    level => u16(level),
    (table, edit row, edit lights, gain) => {
      table.decode_row(row, edit lights)
      adjust(edit lights, gain)
      table.encode_row(lights, edit row)
    },
  )
}

fn main() {
  paint_bytes("sRGB 8", Curve.srgb())
  paint_bytes("Adobe RGB 8", Curve.adobe_rgb())
  paint_bytes("ProPhoto 8", Curve.prophoto())
  paint_bytes("PNG 2.2", Curve { exponent: Fraction(45_455, 100_000) })
  paint_bytes("ICC 2.2", Curve { exponent: Fraction(65_536, 144_179) })
  paint_words("BT.709 10", Curve.bt709(), 1023)
  paint_words("sRGB 16", Curve.srgb(), 65_535)
  paint_words("Adobe RGB 16", Curve.adobe_rgb(), 65_535)
  paint_words("ProPhoto 16", Curve.prophoto(), 65_535)
}
