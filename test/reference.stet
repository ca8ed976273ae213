// Compares every boundary and every decoded light of the standard curves, at 1 to 16 bits, with
// those that reference/digests.py worked out another way.
import brightness { Curve, Fraction, Table }
import codec
import sha256

const expected: Str = embed "reference/digests.txt"

fn changes_at_boundary(table: Table, level: u16) -> Bool {
  boundary = table.darkest(level)
  table.encode(boundary) == level and table.encode(boundary.nextafter(0.0)) == level - 1
}

fn describe(curve: Curve, depth: Int) -> Text {
  table = Table(curve, (1 << depth) - 1) catch :skips_level(level) { return "skips {level}" }
  var bytes = List<u8>()
  for level in u16(0)..=u16(table.max_level) {
    bytes.put_le32(table.darkest(level).bits())
    bytes.put_le32(table.decode(level).bits())
    if table.encode(table.decode(level)) != level { return "loses {level}" }
    if level > 0 and not changes_at_boundary(table, level) { return "misplaces {level}" }
  }

  codec.hex(sha256.sha256(bytes)[..8])
}

fn main() -> u8 {
  curves = [
    ("srgb", Curve.srgb()),
    ("bt709", Curve.bt709()),
    ("adobe_rgb", Curve.adobe_rgb()),
    ("prophoto", Curve.prophoto()),
    ("lightness", Curve.lightness()),
    ("png_gamma", Curve { exponent: Fraction(45_455, 100_000) }),
    ("icc_gamma", Curve { exponent: Fraction(65_536, 144_179) }),
  ]

  for (name, curve) in curves {
    for depth in 1..=16 {
      line = "{name} {depth} {describe(curve, depth)}"
      if not expected.lines().has(line) {
        Log.line("this differs from the reference: {line}")
        return 1
      }
    }
  }

  0
}
