// A few things that a paint program would do with the package.
import brightness { Curve, Fraction, Premultiplied, Table }

// Multiplies the light of each sample in a row.
fn expose(table: Table, edit row: [u8], gain: F32) {
  var lights = List.filled(row.size, F32(0.0))
  table.decode_bytes(row, edit lights)
  for edit light in lights { light *= gain }
  table.encode_bytes(lights, edit row)
}

// Blends a row of RGBA pixels over another.
fn blend(srgb: Premultiplied, layer: [u8], edit canvas: [u8]) {
  var over = List.filled(layer.size, F32(0.0)), under = List.filled(canvas.size, F32(0.0))
  srgb.decode_bytes(:rgba, layer, edit over)
  srgb.decode_bytes(:rgba, canvas, edit under)
  for i in 0..under.size { under[i] = over[i] + under[i] * (1.0 - over[i / 4 * 4 + 3]) }
  srgb.encode_bytes(:rgba, under, edit canvas)
}

fn print_row(title: Str, row: [u8]) {
  Console.print("{title.pad_end(20)}{row.map(level => Int(level))}")
}

fn main() {
  srgb = Table(Curve.srgb(), 255)
  mix = (srgb.decode(0) + srgb.decode(255)) / 2.0
  Console.print("Half black and half white is level {srgb.encode(mix)}.")

  var row: List<u8> = [0, 1, 10, 64, 128, 200, 255]
  print_row("A row:", row)
  for _ in 0..1000 { expose(srgb, edit row, 1.0) }
  print_row("1000 round trips:", row)
  expose(srgb, edit row, 2.0)
  print_row("One stop brighter:", row)

  var canvas: List<u8> = [0, 0, 255, 255, 10, 20, 30, 1]
  blend(Premultiplied(srgb), [255, 0, 0, 128, 0, 0, 0, 0], edit canvas)
  print_row("Half red over blue:", canvas)

  mistyped = Curve { ..Curve.srgb(), toe_slope: Fraction(1392, 100) }
  _ = Table(mistyped, 255) catch refusal { Console.print("With a slope of 13.92, {refusal}.") }
}
