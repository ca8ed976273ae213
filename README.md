# brightness
A Stet package that converts between linear light (an F32 from 0 to 1) and stored pixel levels of up to 16 bits. Every float gets the level that the exact curve rounds it to, and a level that's decoded and encoded again never changes, so colors don't creep.

Add it with `stet add PATH/TO/THIS/FOLDER paint/brightness`, and then:

```stet
import paint/brightness { Curve, Table }

fn main() {
  srgb = Table(Curve.srgb(), 255)  // Build a table once, and keep it.
  Console.print("{srgb.encode(0.5)} {srgb.decode(128)}")  // 188 0.2158605

  var row: List<u8> = [0, 64, 128]
  var lights = List.filled(row.size, F32(0.0))
  srgb.decode_bytes(row, edit lights)
  for edit light in lights { light *= 2.0 }
  srgb.encode_bytes(lights, edit row)
  Console.print("{row.map(level => Int(level))}")  // [0, 90, 176]
}
```

A table can also be a top-level constant, as in `const srgb = Table(Curve.srgb(), 255)`, and so can one that's prepared for premultiplied rows. It's then built with your program, which takes some seconds at 16 bits.

demo/main.stet is a longer example, which `stet build demo/main.stet` builds.

| Call | What it does |
|-|-|
| `Table(curve, max_level)` | Builds a table for the levels from 0 to `max_level`, or fails with a `Refusal`. |
| `encode(light)` | Returns a level. A tie rounds up. Negative light and NaN give 0, and light above 1 gives `max_level`. |
| `decode(level)` | Returns the float nearest to the level's exact light, of those that encode to that level. |
| `darkest(level)` | Returns the level's lower boundary. |
| `encode_row(lights, edit levels)`, `decode_row(levels, edit lights)` | Convert a row of u16 levels. The two rows have to be the same size. |
| `encode_bytes`, `decode_bytes` | Do the same for u8 levels. `encode_bytes` requires a `max_level` of at most 255. |

A level above `max_level` fails with `NoSuchLevel`. Every sample in those rows goes through the curve, so rows with alpha have their own calls, below.

A module that says `must not panic` can make every call on a finished Table or Premultiplied, once it has checked that call's requirements. Build and prepare the table somewhere else, or in a constant. A first release of such a program takes up to a minute or so, since it proves much of this package again.

```stet
must not panic

import paint/brightness { Table }

// Returns false if the row can't be saved in these bytes.
pub fn save(table: Table, lights: [F32], edit bytes: [u8]) -> Bool {
  if bytes.size != lights.size or table.max_level > 255 { return false }
  table.encode_bytes(lights, edit bytes)
  true
}
```

## Dithering
A smooth shadow shows bands once it's rounded to 8 bits. To hide them, give each light a byte of noise when you save it:

```stet
import paint/brightness { Curve, Table }

fn main() {
  srgb = Table(Curve.srgb(), 255)
  shadow = List.filled(8, F32(0.01))  // This is about halfway from level 25 to 26.
  noise: List<u8> = [16, 144, 80, 208, 48, 176, 112, 240]

  var row = List.filled(shadow.size, u8(0))
  srgb.encode_dithered_bytes(shadow, noise, edit row)
  Console.print("{row.map(level => Int(level))}")  // [26, 25, 26, 25, 26, 25, 26, 25]
}
```

| Call | What it does |
|-|-|
| `encode_dithered(light, noise)` | Returns one of the two levels whose decoded lights this light lies between. |
| `encode_dithered_row(lights, noise, edit levels)` | Does that for a row of u16 levels. The three rows have to be the same size. |
| `encode_dithered_bytes` | Does the same for u8 levels, and requires a `max_level` of at most 255. |

These work for every table, with no preparation. Rows with alpha can't be dithered yet.

- **A light's share** is how far it lies from the lower level's decoded light to the upper's, as an exact fraction of that gap. It gets the upper level if its share is at least (noise + 1/2) / 256, so a tie goes up. Over all 256 noises, the fraction that raise it is within 1/512 of its share.
- **Light that's less than 1/512 of its gap from a level's decoded light keeps that level,** with any noise. So saving never changes a sample that wasn't edited, or that an edit only rounded a little, and black stays black.
- **At 16 bits, your own rounding can still move a level, up or down,** since a float or two can be over 1/512 of a gap. With sRGB, a light can safely be off by 195 floats at 8 bits, 48 at 10 bits and 12 at 12 bits. At 16 bits, one float is too many for about a sixth of the levels, and two for most. Plain encoding leaves about half a gap of room.
- **Light that's out of range** gets 0 if it's below what level 0 decodes to, and the highest level if it's above what that decodes to. Negative light and NaN count as 0.

## Rows with alpha
A pixel is `:rgba`, which is three colors and then alpha, or `:gray_alpha`. Stored pixels are always straight, as in PNG, and alpha has the same highest level as the colors. The floats can be straight or premultiplied. This loads a layer, blends it over another, and saves the result:

```stet
import paint/brightness { Curve, Premultiplied, Table }

fn main() {
  srgb = Premultiplied(Table(Curve.srgb(), 255))  // Build this once too.
  layer: List<u8> = [255, 0, 0, 128, 0, 0, 0, 0]
  var canvas: List<u8> = [0, 0, 255, 255, 10, 20, 30, 1]

  var over = List.filled(layer.size, F32(0.0)), under = List.filled(canvas.size, F32(0.0))
  srgb.decode_bytes(:rgba, layer, edit over)
  srgb.decode_bytes(:rgba, canvas, edit under)
  for i in 0..under.size { under[i] = over[i] + under[i] * (1.0 - over[i / 4 * 4 + 3]) }
  srgb.encode_bytes(:rgba, under, edit canvas)
  Console.print("{canvas.map(level => Int(level))}")  // [188, 0, 187, 255, 10, 20, 30, 1]
}
```

| Call | What it does |
|-|-|
| A Table's `encode_straight_row(pixel, lights, edit levels)`, `decode_straight_row(pixel, levels, edit lights)` | Convert between straight floats and u16 levels. These work for every table. |
| `Premultiplied(table)` | Prepares a table for premultiplied rows, or fails with `NarrowLevel`. Use its `table` for plain and straight rows, since going on with your own costs a copy. |
| A Premultiplied's `encode_row(pixel, lights, edit levels)`, `decode_row(pixel, levels, edit lights)` | Convert between premultiplied floats and u16 levels. |
| The same names with `bytes` for `row` | Do the same for u8 levels. Encoding requires a `max_level` of at most 255. |

- **Alpha** never goes through the curve. Its level is its exact value times `max_level`, rounded, and a tie goes up. Negative alpha and NaN count as 0, and alpha above 1 as 1. It decodes to the float nearest to its level divided by `max_level`.
- **A straight color** converts as in a plain row, whatever its alpha.
- **A premultiplied color** gets the level of its exact quotient by the float alpha. It decodes to the float product of its level's light and the decoded alpha, or if that wouldn't encode back, to the nearest float that does. If alpha's level is 0, the whole pixel is zeros, in both directions.

A level that's too high fails with `NoSuchLevel` and nothing is written, even under alpha 0. A row with a partial pixel panics, as rows of different sizes do. An empty row is fine.

An odd curve can have a level that no float encodes to under some alpha. So `Premultiplied` requires **every level above 0 to have at least three floats from 0 to 1, and none below 2^-108.** Otherwise it fails with `NarrowLevel { level }`, naming the lowest level that doesn't, and the table's other rows still work. The rule is cautious, so it refuses a few tables that would have worked. It accepts the five standard curves and the pure gammas from 1 to 3, at every bit depth that they have a table for.

## Curves
    signal = toe_slope * light                         if light < toe_end
             (1 + offset) * light^exponent - offset    otherwise
    level  = signal * max_level, rounded

`Curve.srgb()`, `bt709()`, `adobe_rgb()`, `prophoto()` and `lightness()` (CIE L*) are ready to use. Write your own in exact fractions, with `Fraction` imported too:

```stet
gamma_22 = Curve { exponent: Fraction(10, 22) }
smpte_240m = Curve {
  exponent: Fraction(45, 100),
  offset: Fraction(1115, 10_000),
  toe_slope: Fraction(4),
  toe_end: Fraction(228, 10_000),
}
```

`Fraction` panics unless its denominator is positive, and `Table` unless `max_level` is from 1 to 65,535. So check numbers that come from a file, where a gamma could be 0.

**sRGB as an ICC profile stores it gets no 16-bit table.** A profile rounds sRGB's constants to 65,536ths, and that curve falls across a boundary where its toe ends, so it's refused with `:doubles_back(:joint)`, though it works at up to 15 bits. If a picture's profile is sRGB, use `Curve.srgb()` and not the profile's numbers.

| Refusal | Why |
|-|-|
| `:doubles_back(part)` | The `:toe` or the `:power` part slopes down, or the curve falls at the `:joint` between them. sRGB's own rounded constants fall by 0.00000003 there, so a fall of up to 1/65535 is accepted if it crosses no boundary between levels. sRGB's crosses none at any bit depth, but does for 62 other values of `max_level`, from 7,157 up. |
| `:skips_level(level)` | No float rounds to that level, so it couldn't survive a round trip. BT.709 has a jump that does this from 13 bits up. |
| `:exponent_out_of_range` | The exponent isn't positive, or has a term of 2^32 or more. |
| `:toe_end_out_of_range` | The toe ends below 0 or above 1. |

## How it works, and how fast
To place a boundary, the package raises both sides of the curve's inequality to whole powers, and compares them as long integers (ruler.stet). It works out their leading bits first, and more of them only if those can't tell (exact.stet). To encode, it looks up a float's leading bits, and one addition corrects for a boundary among the floats that share them (buckets.stet). Where several boundaries crowd together, as on a very steep curve, it searches for the level instead.

These times are from bench/main.stet, on one core of a shared Xeon, for a 4K RGB frame of noise. Encoding it to 8 bits with `pow` takes 85 ms.

| sRGB | Table size | Build | Encode a frame | Decode a frame |
|-|-|-|-|-|
| 8 bits | 10 KB | 0.2 ms | 8 ms | 8 ms |
| 16 bits | 0.8 MB | 27 ms | 14 ms | 14 ms |

bench/paint.stet is a paint program's work on nine such pictures, with whole rows, brush strokes and single values. It converts 7 billion samples each way in about 7 s.

An 8-bit table decodes bytes with AVX-512 where the processor has it (planes.stet). In a program that adds this package, Stet only allows that in a `stet release`. Without it, an 8-bit picture's work takes about a fifth longer.

The size of the exponent's terms hardly matters, so a gamma from a PNG or ICC file can be used as it is: 65536/144179 takes 0.3 ms at 8 bits. The slowest curves that have been tried, with 32-bit terms and near ties all along them, take about 0.2 s at 16 bits.

A table of over 4,096 levels usually saves memory by not listing its boundaries, and `darkest` then takes about 20 ns to find one.

### Dithered
A row is encoded as usual, and a second pass looks up the decoded lights on both sides of each sample (dither.stet). Its share is then compared with its noise in integers (shares.stet).

These times are from bench/main.stet, for the same 4K RGB frame.

| sRGB | Plain | Dithered | Dithered without AVX-512 |
|-|-|-|-|
| 8 bits | 8 ms | 43 ms | 68 ms |
| 16 bits | 14 ms | 52 ms | 79 ms |

Dithering that frame one light at a time takes about 330 ms, so use rows where you can.

### With alpha
A premultiplied color is divided in floats and looked up (colors.stet). Only if that lands within a float of a boundary is it compared, in integers, with the first quotient of two floats that's past the boundary. `Premultiplied` finds those quotients beforehand (threshold.stet).

These times are from bench/alpha.stet, for a 4K RGBA frame of noise. The machine was about twice as slow as for the times above, so compare them with the plain rows here, which have as many samples.

| sRGB | Plain | Straight | Premultiplied |
|-|-|-|-|
| Encode 8 bits | 21 ms | 27 ms | 31 ms |
| Decode 8 bits | 30 ms | 35 ms | 38 ms |
| Encode 16 bits | 31 ms | 45 ms | 46 ms |
| Decode 16 bits | 37 ms | 45 ms | 49 ms |

Over several runs, gray and RGBA rows took 1.1 to 1.7 times as long as plain ones. Without AVX-512, premultiplied encoding took up to 2.1 times as long. Alphas take a second pass over a row, so rows of only a few pixels, or a whole frame passed as one row, can take up to 3 times as long. Premultiplied rows are slower still for a table whose boundaries crowd, or that decodes a level to within two floats of a boundary, as BT.709 does at 12 bits.

Preparing sRGB for premultiplied rows takes another 0.2 ms and 11 KB at 8 bits, or 45 ms and 1.3 MB at 16 bits. Most curves take about as long as their table did. The slowest that have been tried are nearly logarithms, with 32-bit terms, and take up to 4 s at 16 bits. A Table does none of that work, and only keeps its curve's four fractions for it.

## What's proved, and what's tested
The claims are in brightness.stet, dither.stet, straight.stet, premultiplied.stet and proved.stet, and meaning.stet defines the exact curve for them.

Proved, for every table and every float:
- `encode` gives the level that the exact curve rounds to, with ties, NaN and light that's out of range as described above.
- Decoding a level and encoding it again gives that level. Brighter light never gets a lower level, and a higher level always decodes to brighter light.
- `decode` gives the level's float that's nearest to its exact light, or the darker of two that tie. `darkest` gives the level's first float.
- A row converts as its pixels would singly, in both directions, with AVX-512 or without, and never allocates.
- `decode`, `darkest` and decoding a row fail exactly when a level is too high. A row then fails with its highest level, and nothing is written.
- All those calls end, and none of them panics if its requirements are met.

Proved, for every curve:
- It gets no table if its toe or its power part slopes down. Nor does it if it falls at the joint by more than 1/65535, or across a boundary between levels.
- It's only refused for a fault that it has. If that's `:skips_level`, then no float rounds to the level that's named. An offset below -1 always counts as a fault, even if the toe ends at 1 and leaves the power part no room to fall.

Proved, for dithering with every table, float and noise:
- A light between two levels' decoded lights gets the level that its exact share calls for, and a tie goes up. NaN and light that's out of range get the levels described above.
- Decoding a level and dithering it gives that level. So does any light that's less than 1/512 of its gap from that one, on either side.
- Over all 256 noises, the fraction that raise a light is within 1/512 of its share.
- A dithered level is never more than one away from the plain one. With the same noise, brighter light never gets a lower level.
- A row is dithered as its samples would be singly, so a level depends only on its own light and noise.
- These calls end, never allocate, and don't panic if their requirements are met.

Proved, for every row with alpha:
- Alpha's level is its exact value times `max_level`, rounded. Straight colors convert as plain ones do.
- A pixel's answer depends on nothing but that pixel.
- Decoding fails exactly when a level is too high. It then fails with the highest, and nothing is written.
- These calls end, never allocate, and don't panic if their requirements are met.

Proved, for rows with alpha, supposing that multiplying or dividing floats is never off by more than one float:
- A premultiplied color gets the level of its exact quotient by alpha, where alpha above 1 counts as 1. So under the same alpha, a brighter color never gets a lower level. A pixel whose alpha's level is 0 becomes zeros instead.
- A premultiplied color decodes to the float product if that encodes back, and otherwise to a float next to it that does.
- Decoding a pixel and encoding it again gives the same pixel, straight or premultiplied, apart from those zeros.

Where the proofs stop:
- That floats round so closely, and give exact results for 0 and 1, is only tested. IEEE 754 promises it, and floats.stet states it.
- Which samples of a row make up a pixel, and which of them is its alpha, is only tested. All the rules for rows with alpha rest on that, since the code and the claims use the same functions for it (pixel.stet).
- That alpha decodes to the very nearest float is only tested.
- `Premultiplied` is proved to refuse a table just when its check finds a narrow level. That the check asks for three floats and 2^-108 is only tested, and so is that the standard curves and gammas pass it.
- The code and the claims read a float's bits as a number with the same formula, in `Light.of_float` and `light_of`. That it gives the float's true value isn't proved, but test/float_values.stet tries it on every float from 0 to 1. For plain rows, the round trip and the order of levels don't rest on it.
- The claims avoid irrational numbers by raising both sides of the power part's formula to whole powers. That form is proved never to slope down, and to agree with the formula at lights that come as close as you like to any other. The last step, that the two then agree at every light, is left to ordinary algebra.
- Building a Table or a Premultiplied is proved to end, but that it doesn't panic is only tested, and so are its time and memory. So it isn't proved that every curve without a fault gets a table. Indexes and arithmetic are checked at run time where they aren't proved safe.
- The standard curves' constants, and that a Fraction is in its lowest terms, are only tested.
- A call's requirements are checked at run time, and it panics if one isn't met. Its rows have to be the same size and have whole pixels, and encoding to bytes needs a `max_level` of at most 255.
- That a program or a library can be released with a table in a constant, or with `must not panic`, is only tested. The scripts in test/ try a few calls, and slow/constants.sh and slow/no_panics.sh, which are run by hand, try them all. Run those after changing a claim or a proof, since a user's release proves them in its own way.
- How many floats a dithered light can safely be off by was only measured.
- No claim or test says that a row evaluates no power. Only the benchmarks would show one.

These tests don't use the claims' definitions, so they'd notice a slip in those:
- test/reference.stet compares every boundary and decoded light of the five standard curves and of PNG's and ICC's gamma 2.2, at 1 to 16 bits, with a reference worked out in 70-digit decimals. It also encodes each of those floats, and the one before each boundary.
- test/quotients.stet prepares the five standard curves and five gammas from 1 to 3, at each bit depth. At up to about 1,000 boundaries of each table, it checks the nearest quotient of floats on either side against the formula's powers in full. It also takes every level there and back under some alphas. Built and run by hand with `all`, it tries every boundary.
- Generated curves have their boundaries, decoded lights and refusals compared with their formula, and generated boundaries and rows are compared with a plain version.
- Curves with the longest terms are walked up to a near tie, at a boundary and at the joint, and have to build within a test's time.
- slow/every_float.stet encodes all 2^32 floats with six tables, in rows and singly, and checks each against the boundaries. It also dithers them in rows, with the noise on each side of their shares. It's built and run by hand.
