# brightness
This Stet package converts between the linear light that a paint program computes with and the pixel levels that a picture stores. A light is an F32 from 0 to 1, and a level has up to 16 bits.

Approximate power functions make colors creep after repeated edits. Here every float gets the level that the exact curve rounds it to, and a level that's decoded and encoded again never changes. Converting only looks things up in a small table, so it's also faster than `pow`.

## Converting a picture
Add the package with `stet add PATH/TO/THIS/FOLDER paint/brightness`. This program doubles the light of a row of 8-bit sRGB:

```stet
import paint/brightness { Curve, Table }

fn main() {
  srgb = Table(Curve.srgb(), 255)  // Build a table once, and keep it.
  Console.print("{srgb.encode(0.5)} {srgb.decode(128)}")  // 188 0.2158605

  var row: List<u8> = [0, 64, 128]
  var lights = List.filled(row.size, F32(0.0))
  srgb.decode_bytes(row, edit lights)
  for edit light in lights { light *= 2.0 }
  srgb.encode_bytes(lights, edit row)
  Console.print("{row.map(level => Int(level))}")  // [0, 90, 176]
}
```

| Call | What it does |
|-|-|
| `Table(curve, max_level)` | Builds a table for the levels from 0 to `max_level`, or fails with a `Refusal`. |
| `encode(light)` | Returns the light's level, and a tie rounds up. Negative light and NaN give 0, and light above 1 gives `max_level`. |
| `decode(level)` | Returns the level's float that's nearest to its exact light, or the darker of two that tie. |
| `darkest(level)` | Returns the first float that encodes to the level. |
| `encode_row(lights, edit levels)` | Encodes a row to u16 levels. |
| `decode_row(levels, edit lights)` | Decodes a row of u16 levels. |

Each call whose name ends in `row`, here and below, has a twin that ends in `bytes` and works on u8 levels. demo/main.stet is a longer example.

### What the calls require
A call panics if one of these isn't met, so check numbers that come from a file.
- A table's `max_level` has to be from 1 to 65,535, and a `Fraction`'s denominator has to be positive.
- All the rows of a call have to be the same size, including its noise. They may be empty.
- A row with alpha has to have whole pixels.
- Encoding to bytes needs a `max_level` of at most 255.

A level above `max_level` doesn't panic, but fails with `NoSuchLevel`. Decoding a row then fails with its highest level, even under alpha 0, and writes nothing.

## Rows with alpha
Alpha mustn't go through the curve, so these rows have their own calls. A pixel is `:rgba` or `:gray_alpha`, with alpha last. Stored pixels are always straight, as in PNG, and alpha has the same highest level as the colors. The F32s can be straight or premultiplied. This program blends one layer over another:

```stet
import paint/brightness { Curve, Premultiplied, Table }

fn main() {
  srgb = Premultiplied(Table(Curve.srgb(), 255))  // Build this once too.
  layer: List<u8> = [255, 0, 0, 128, 0, 0, 0, 0]
  var canvas: List<u8> = [0, 0, 255, 255, 10, 20, 30, 1]

  var over = List.filled(layer.size, F32(0.0)), under = List.filled(canvas.size, F32(0.0))
  srgb.decode_bytes(:rgba, layer, edit over)
  srgb.decode_bytes(:rgba, canvas, edit under)
  for i in 0..under.size { under[i] = over[i] + under[i] * (1.0 - over[i / 4 * 4 + 3]) }
  srgb.encode_bytes(:rgba, under, edit canvas)
  Console.print("{canvas.map(level => Int(level))}")  // [188, 0, 187, 255, 10, 20, 30, 1]
}
```

For straight floats, any Table has `encode_straight_row` and `decode_straight_row`. For premultiplied ones, `Premultiplied(table)` has `encode_row` and `decode_row`. Each takes the kind of pixel first. Use a Premultiplied's `table` for other rows, since going on with your own costs a copy.

- **Alpha** is stored as its exact value times `max_level`, rounded, and a tie goes up. Negative alpha and NaN count as 0, and alpha above 1 as 1. It decodes to the float nearest to its level divided by `max_level`.
- **A straight color** converts as in a plain row, whatever its alpha.
- **A premultiplied color** gets the level of its exact quotient by the float alpha, where alpha above 1 counts as 1. It decodes to the float product of its level's light and the decoded alpha, or if that wouldn't encode back, to the nearest float that does. If alpha's level is 0, the whole pixel is zeros, in both directions.

`Premultiplied` needs every level above 0 to have at least three floats from 0 to 1, and none below 2^-108, so that it can come back under any alpha. Otherwise it fails with `NarrowLevel`, which names the lowest level that doesn't. That refuses a few odd tables that would have worked, but accepts the standard curves and the gammas from 1 to 3 at every bit depth that they have a table for.

## Dithering
A smooth shadow shows bands once it's rounded to 8 bits. To hide them, give each light a byte of noise when you save it. Any table has `encode_dithered(light, noise)`, and `encode_dithered_row(lights, noise, edit levels)`, which is much faster. Rows with alpha can't be dithered.

A light lies between the decoded lights of two levels, and its *share* is how far it lies across that gap. It gets the upper level if its exact share is at least (noise + 1/2) / 256, and otherwise the lower. Negative light and NaN count as 0, and light beyond the first or last decoded light gets that level. So light that's less than 1/512 of its gap from a level's keeps that level, and saving never changes a sample that wasn't edited.

**At 16 bits, your own rounding can still move a dithered level, up or down,** since a float or two can be over 1/512 of a gap. With sRGB, a light can safely be off by 195 floats at 8 bits, 48 at 10 bits and 12 at 12 bits. At 16 bits, one float is too many for about a sixth of the levels, and two for most. Plain encoding leaves about half a gap of room.

## Curves
A curve has a straight toe and then a power:

    signal = toe_slope * light                         if light < toe_end
             (1 + offset) * light^exponent - offset    otherwise
    level  = signal * max_level, rounded

The standard curves are `Curve.srgb()`, `bt709()`, `adobe_rgb()`, `prophoto()` and `lightness()`, which is CIE L*. To write your own, import `Fraction` too. Long terms cost very little, so a gamma from a PNG or ICC file can be used as it is.

```stet
gamma_22 = Curve { exponent: Fraction(10, 22) }
smpte_240m = Curve {
  exponent: Fraction(45, 100),
  offset: Fraction(1115, 10_000),
  toe_slope: Fraction(4),
  toe_end: Fraction(228, 10_000),
}
```

| Refusal | Why |
|-|-|
| `:doubles_back(:toe)` | The toe slopes down. |
| `:doubles_back(:power)` | The offset is below -1. That's refused even if the toe ends at 1, and leaves the power part no room to fall. |
| `:doubles_back(:joint)` | The curve falls where its toe ends. Even sRGB falls a little, so a fall of up to 1/65535 is accepted if it crosses no boundary between levels. sRGB's crosses one for 62 values of `max_level`, from 7,157 up, but not for 32,768 or any bit depth. |
| `:skips_level(level)` | No float rounds to that level, so it couldn't survive a round trip. BT.709 skips one from 13 bits up, and SMPTE 240M from 15. |
| `:exponent_out_of_range` | The exponent isn't positive, or has a term of 2^32 or more. |
| `:toe_end_out_of_range` | The toe ends below 0 or above 1. |

**sRGB as an ICC profile stores it gets no 16-bit table.** A profile rounds sRGB's constants to 65,536ths, and that curve falls across a boundary, so it's refused with `:doubles_back(:joint)`, though it works at up to 15 bits. If a picture's profile is sRGB, use `Curve.srgb()` and not the profile's numbers.

## Constants, and `must not panic`
A Table or a Premultiplied can be a constant, as in `const srgb = Table(Curve.srgb(), 255)`. It's then built with your program, which is slow the first time at 16 bits.

A module that says `must not panic` can make every call on a finished Table or Premultiplied, once it has checked that call's requirements. Build the table in another module, or in a constant. A first release of such a program can take minutes, since it proves much of this package again.

## How it works, and how fast
To place a boundary between levels, the package raises both sides of the curve's formula to whole powers, and compares them as long integers (ruler.stet). To encode, it looks up a float's leading bits, and one addition corrects for a boundary among the floats that share them (buckets.stet).

These times are from bench/main.stet on 2027-01-08, on one core of a shared Xeon with AVX-512. A frame is 4K RGB noise, converted a row at a time. Encoding it to 8 bits with `pow` takes 144 ms.

| sRGB | Table size | Build | Encode a frame | Dither a frame | Decode a frame |
|-|-|-|-|-|-|
| 8 bits | 10 KB | 0.3 ms | 17 ms | 70 ms | 12 ms |
| 16 bits | 0.8 MB | 48 ms | 22 ms | 97 ms | 25 ms |

In bench/alpha.stet, on the same machine and day, rows with alpha took 1.2 to 1.8 times as long as plain ones. Preparing sRGB for premultiplied rows took as long as building its table, and adds 11 KB at 8 bits or 1.3 MB at 16. A curve that's nearly a logarithm, with very long terms, can take seconds to prepare at 16 bits. Your program only decodes bytes with AVX-512 once it's made by `stet release`.

## What's proved, and what's only tested
The claims are in brightness.stet, dither.stet, straight.stet, premultiplied.stet and proved.stet. meaning.stet defines the exact curve for them.

### Proved
- **Curves.** A curve gets no table if its toe or its power part slopes down, or if it falls at the joint by more than is accepted above. It's only refused for a fault that it has, where an offset below -1 always counts as one.
- **Single lights.** For every table and float, `encode`, `decode` and `darkest` give the answers described above, and the last two fail exactly when a level is too high. Decoding a level and encoding it again gives that level. Brighter light never gets a lower level, and a higher level always decodes to brighter light.
- **All rows.** A row converts as its pixels would one at a time, with AVX-512 or without, and never allocates. Decoding fails exactly when a level is too high, and then names the highest and writes nothing.
- **Dithering.** Every light gets the level described above. So with any noise, a decoded light keeps its level, and so does one that's less than 1/512 of a gap from it. Over all 256 noises, the fraction that raise a light is within 1/512 of its share. A dithered level is never more than one away from the plain one, and with the same noise, brighter light never gets a lower level. Dithering one light never allocates.
- **Alpha.** Alpha gets the level described above, and straight colors convert as plain ones do.
- **Premultiplied colors,** supposing that multiplying or dividing floats is never off by more than one float. They convert as described above, so under the same alpha, a brighter color never gets a lower level. On the same supposition, any pixel with alpha comes back from a round trip, except that a premultiplied one with alpha 0 becomes zeros.
- **Every call on a finished table** ends, and doesn't panic if its requirements are met. Those are checked at run time.

### Where the proofs stop
- That floats round so closely, and give exact results for 0 and 1, is only tested. IEEE 754 promises it, and floats.stet states it.
- Which samples of a row make up a pixel, and which of them is its alpha, is only tested. All the rules for rows with alpha rest on that, since the code and the claims use the same functions for it (pixel.stet).
- That alpha decodes to the very nearest float is only tested.
- `Premultiplied` is proved to refuse a table just when its check finds a narrow level. That the check asks for three floats and 2^-108 is only tested, and so is that the standard curves and gammas pass it.
- The code and the claims are proved to read a float's bits as the same number (float_bits.stet). That it's the float's true value is only tested, on every float from 0 to 1. For plain rows, the round trip and the order of levels don't rest on it.
- The claims avoid irrational numbers by raising both sides of the power part's formula to whole powers. That form is proved never to slope down, and to agree with the formula at lights that come as close as you like to any other. The last step, that the two then agree at every light, is left to ordinary algebra.
- Building a Table or a Premultiplied is proved to end, but that it doesn't panic is only tested, and so are its time and memory. So it isn't proved that every curve without a fault gets a table. Indexes and arithmetic are checked at run time where they aren't proved safe.
- The standard curves' constants, and that a Fraction is in its lowest terms, are only tested.
- That a program or a library can be released with a table in a constant, or with `must not panic`, is only tested. Read RELEASES.md before you change a claim or a proof.
- How many floats a dithered light can safely be off by was measured, and only a few cases are tested.
- No claim or test says that a row evaluates no power. Only the benchmarks would show one.

### Tests that don't use the claims' definitions
- test/reference.stet compares every boundary and decoded light of seven curves, at 1 to 16 bits, with a reference worked out in 70-digit decimals.
- test/quotients.stet checks premultiplied colors on both sides of up to about 1,000 boundaries of each of its tables, against the formula's powers in full. Run by hand with `all`, it tries every boundary.
- Generated curves are compared with their formula, and generated rows with a plain version. Curves with the longest terms are walked up to a near tie, and have to build within a test's time.
- slow/every_float.stet, which is run by hand, encodes and dithers all 2^32 floats with six tables.
