// Tests of what's the same for several kinds of row.
import ./brightness { Curve, NoSuchLevel, Pixel, Premultiplied, Table }
import ./helpers { Rows, panics, premultiplied8, srgb8 }

fn with_alpha(prepared: Premultiplied, pixel: Pixel) -> [Rows; 2] {
  [:straight(prepared.table, pixel), :premultiplied(prepared, pixel)]
}

test "with two levels, a premultiplied color goes by its alpha, and a straight one doesn't" {
  prepared = Premultiplied(Table(Curve.srgb(), 1))
  lights: List<F32> = [0.125, 0.5, 0.1, 0.5, 0.4, 0.49999997]
  expect Rows.premultiplied(prepared, :gray_alpha).stored(lights) == [1, 1, 0, 1, 0, 0]
  expect Rows.straight(prepared.table, :gray_alpha).stored(lights) == [0, 1, 0, 1, 1, 0]
}

test "a 10-bit table can decode a row of bytes" {
  prepared = Premultiplied(Table(Curve.srgb(), 1023))
  expect Rows.straight(prepared.table, :rgba).loaded([255, 0, 128, 255])
    == [0.0505830795, 0.0, 0.0143732643, 0.249266863]
  expect Rows.premultiplied(prepared, :rgba).loaded([255, 0, 128, 255])
    == [0.0126086855, 0.0, 0.00358277839, 0.249266863]
}

test "a row with alpha fails with its highest level, even under alpha 0, and nothing is written" {
  var lights = [F32(9.0); 8]
  levels: List<u16> = [1, 2, 3, 1024, 2000, 0, 0, 0]
  srgb10 = Premultiplied(Table(Curve.srgb(), 1023))
  for rgba in with_alpha(srgb10, :rgba) {
    expect rgba.decode_words(levels, edit lights) fails NoSuchLevel { level: 2000, .. }
    expect rgba.decode_words(levels[..4], edit lights[..4]) fails NoSuchLevel {
      level: 1024,
      max_level: 1023,
    }
  }

  srgb6 = Premultiplied(Table(Curve.srgb(), 63))
  for gray in with_alpha(srgb6, :gray_alpha) {
    expect gray.decode_bytes([1, 64], edit lights[..2]) fails NoSuchLevel {
      level: 64,
      max_level: 63,
    }
  }

  expect lights.all(light => light == 9.0)
}

test "a row with alpha may be empty, but may not have a partial pixel" {
  (pixel, size) = (each(Pixel.all), each(0..=6))
  is_partial = size % pixel.size != 0
  for rows in with_alpha(premultiplied8, pixel) {
    expect panics(() => rows.stored(List.filled(size, F32(0.5))).size) == is_partial
    expect panics(() => rows.loaded(List.filled(size, u16(1))).size) == is_partial
  }
}

test "encoding a plain row panics unless both rows are the same size" {
  (rows, size) = (Rows.plain(srgb8), each(2, 3))
  expect panics(() => rows.encode_words([0.5, 0.5, 0.5], size).size) == (size != 3)
  expect panics(() => rows.encode_bytes([0.5, 0.5, 0.5], size).size) == (size != 3)
}

// Checks that three levels of 200 can't be decoded into this many lights, from words or bytes.
fn Rows.expect_decoding_panics(self, size: Size) {
  for is_bytes in [false, true] {
    expect panics(() => {
      var lights = List.filled(size, F32(9.0))
      if is_bytes {
        @decode_bytes([200, 200, 200], edit lights)
      } else {
        @decode_words([200, 200, 200], edit lights)
      }

      lights.size
    })
  }
}

test "a wrong size or a partial pixel panics, even in a row with a level that's too high" {
  prepared = Premultiplied(Table(Curve.srgb(), 100))
  Rows.plain(prepared.table).expect_decoding_panics(2)
  for gray in with_alpha(prepared, :gray_alpha) { gray.expect_decoding_panics(3) }
}

test "encoding to bytes panics if the table's levels don't fit" {
  prepared = Premultiplied(Table(Curve.srgb(), 256))
  [straight, premultiplied] = with_alpha(prepared, :gray_alpha)
  for rows in [
    Rows.plain(prepared.table),
    :dithered(prepared.table, [7, 7]),
    straight,
    premultiplied,
  ] {
    expect panics(() => rows.encode_bytes([0.0, 0.0], 2).size)
  }
}
