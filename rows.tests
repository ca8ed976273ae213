// Tests of what's the same for several kinds of row.
import ./brightness { Curve, NoSuchLevel, Pixel, Premultiplied, Table }
import ./helpers { Rows, panics, premultiplied8 }

fn with_alpha(prepared: Premultiplied, pixel: Pixel) -> [Rows; 2] {
  [:straight(prepared.table, pixel), :premultiplied(prepared, pixel)]
}

test "a row with alpha fails with its highest level, even under alpha 0, and nothing is written" {
  var lights = [F32(9.0); 8]
  levels: List<u16> = [1, 2, 3, 1024, 2000, 0, 0, 0]
  srgb10 = Premultiplied(Table(Curve.srgb(), 1023))
  for rgba in with_alpha(srgb10, :rgba) {
    expect rgba.decode_words(levels, edit lights) fails NoSuchLevel { level: 2000, .. }
    expect rgba.decode_words(levels[..4], edit lights[..4]) fails NoSuchLevel {
      level: 1024,
      max_level: 1023,
    }
  }

  srgb6 = Premultiplied(Table(Curve.srgb(), 63))
  for gray in with_alpha(srgb6, :gray_alpha) {
    expect gray.decode_bytes([1, 64], edit lights[..2]) fails NoSuchLevel {
      level: 64,
      max_level: 63,
    }
  }

  expect lights.all(light => light == 9.0)
}

test "a row with alpha may be empty, but may not have a partial pixel" {
  (pixel, size) = (each(Pixel.all), each(0..=6))
  is_partial = size % pixel.size != 0
  for rows in with_alpha(premultiplied8, pixel) {
    expect panics(() => rows.stored(List.filled(size, F32(0.5))).size) == is_partial
    expect panics(() => rows.loaded(List.filled(size, u16(1))).size) == is_partial
  }
}
