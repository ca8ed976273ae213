// Makes every call on a finished table, once it has checked the requirements in README.md. The
// scripts that release a user's program copy this into it.
import brightness { NoSuchLevel, Pixel, Premultiplied, Table }

// Returns a checksum of all the answers for these lights.
pub fn answers(prepared: Premultiplied, lights: [F32], noise: [u8]) -> u64 fails NoSuchLevel {
  var words = List.filled(lights.size, u16(0)), bytes = List.filled(lights.size, u8(0))
  var decoded = List.filled(lights.size, F32(0.0)), sum = u64(0)
  singles(prepared.table, lights, noise, edit sum)
  plain_rows(prepared.table, lights, noise, edit words, edit bytes, edit decoded, edit sum)
  for pixel in Pixel.all {
    alpha_rows(prepared, pixel, lights, edit words, edit bytes, edit decoded, edit sum)
  }

  sum
}

fn singles(table: Table, lights: [F32], noise: [u8], edit sum: u64) {
  for light in lights {
    level = table.encode(light)
    add([level], [table.decode(level), table.darkest(level)], edit sum)
    for byte in noise { add([table.encode_dithered(light, byte)], [], edit sum) }
  }
}

fn plain_rows(
  table: Table,
  lights: [F32],
  noise: [u8],
  edit words: [u16],
  edit bytes: [u8],
  edit decoded: [F32],
  edit sum: u64,
) {
  size = lights.size
  if noise.size != size or words.size != size or bytes.size != size or decoded.size != size {
    return
  }

  table.encode_row(lights, edit words)
  table.decode_row(words, edit decoded)
  add(words, decoded, edit sum)
  table.encode_dithered_row(lights, noise, edit words)
  add(words, [], edit sum)
  if table.max_level <= 255 {
    table.encode_dithered_bytes(lights, noise, edit bytes)
    add_bytes(bytes, [], edit sum)
    table.encode_bytes(lights, edit bytes)
  }

  table.decode_bytes(bytes, edit decoded)
  add_bytes(bytes, decoded, edit sum)
}

fn alpha_rows(
  prepared: Premultiplied,
  pixel: Pixel,
  lights: [F32],
  edit words: [u16],
  edit bytes: [u8],
  edit decoded: [F32],
  edit sum: u64,
) {
  (table, size) = (prepared.table, lights.size)
  if words.size != size or bytes.size != size or decoded.size != size { return }
  if size % pixel.size != 0 { return }

  table.encode_straight_row(pixel, lights, edit words)
  table.decode_straight_row(pixel, words, edit decoded)
  add(words, decoded, edit sum)
  if table.max_level <= 255 { table.encode_straight_bytes(pixel, lights, edit bytes) }
  table.decode_straight_bytes(pixel, bytes, edit decoded)
  add_bytes(bytes, decoded, edit sum)

  prepared.encode_row(pixel, lights, edit words)
  prepared.decode_row(pixel, words, edit decoded)
  add(words, decoded, edit sum)
  if table.max_level <= 255 { prepared.encode_bytes(pixel, lights, edit bytes) }
  prepared.decode_bytes(pixel, bytes, edit decoded)
  add_bytes(bytes, decoded, edit sum)
}

fn add(levels: [u16], lights: [F32], edit sum: u64) {
  for level in levels { sum = sum *% 31 +% u64(level) }
  for light in lights { sum = sum *% 31 +% u64(light.bits()) }
}

fn add_bytes(levels: [u8], lights: [F32], edit sum: u64) {
  for level in levels { add([u16(level)], [], edit sum) }
  add([], lights, edit sum)
}
