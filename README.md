# brightness
A Stet package that converts between linear light (an F32 from 0 to 1) and stored pixel levels of up to 16 bits. Every float gets the level that the exact curve rounds it to, and a level that's decoded and encoded again never changes, so colors don't creep.

Add it with `stet add PATH/TO/THIS/FOLDER paint/brightness`, and then:

```stet
import paint/brightness { Curve, Table }

fn main() {
  srgb = Table(Curve.srgb(), 255)  // Build a table once, and keep it.
  Console.print("{srgb.encode(0.5)} {srgb.decode(128)}")  // 188 0.2158605

  var row: List<u8> = [0, 64, 128]
  var lights = List.filled(row.size, F32(0.0))
  srgb.decode_bytes(row, edit lights)
  for edit light in lights { light *= 2.0 }
  srgb.encode_bytes(lights, edit row)
  Console.print("{row.map(level => Int(level))}")  // [0, 90, 176]
}
```

demo/main.stet is a longer example, which `stet build demo/main.stet` builds.

| Call | What it does |
|-|-|
| `Table(curve, max_level)` | Builds a table for the levels from 0 to `max_level`, or fails with a `Refusal`. |
| `encode(light)` | Returns a level. A tie rounds up. Negative light and NaN give 0, and light above 1 gives `max_level`. |
| `decode(level)` | Returns the float nearest to the level's exact light, of those that encode to that level. |
| `darkest(level)` | Returns the level's lower boundary. |
| `encode_row(lights, edit levels)`, `decode_row(levels, edit lights)` | Convert a row of u16 levels. The two rows have to be the same size. |
| `encode_bytes`, `decode_bytes` | Do the same for u8 levels. `encode_bytes` requires a `max_level` of at most 255. |

A level above `max_level` fails with `NoSuchLevel`. Every sample in a row goes through the curve, so keep alpha out of it.

## Curves
    signal = toe_slope * light                         if light < toe_end
             (1 + offset) * light^exponent - offset    otherwise
    level  = signal * max_level, rounded

`Curve.srgb()`, `bt709()`, `adobe_rgb()`, `prophoto()` and `lightness()` (CIE L*) are ready to use. Write your own in exact fractions, with `Fraction` imported too:

```stet
gamma_22 = Curve { exponent: Fraction(10, 22) }
smpte_240m = Curve {
  exponent: Fraction(45, 100),
  offset: Fraction(1115, 10_000),
  toe_slope: Fraction(4),
  toe_end: Fraction(228, 10_000),
}
```

`Fraction` panics unless its denominator is positive, and `Table` unless `max_level` is from 1 to 65,535. So check numbers that come from a file, where a gamma could be 0.

| Refusal | Why |
|-|-|
| `:doubles_back(part)` | The `:toe` or the `:power` part slopes down, or the curve falls at the `:joint` between them. sRGB's own rounded constants fall by 0.00000003 there, so a fall of up to 1/65535 is accepted if it crosses no boundary between levels. sRGB's crosses none at any bit depth, but does for 62 other values of `max_level`, from 7,157 up. |
| `:skips_level(level)` | No float rounds to that level, so it couldn't survive a round trip. BT.709 has a jump that does this from 13 bits up. |
| `:exponent_out_of_range` | The exponent isn't positive, or has a term of 2^32 or more. |
| `:toe_end_out_of_range` | The toe ends below 0 or above 1. |

## How it works, and how fast
To place a boundary, the package raises both sides of the curve's inequality to whole powers, and compares them as long integers (ruler.stet). It works out their leading bits first, and more of them only if those can't tell (exact.stet). To encode, it looks up a float's leading bits, and one addition corrects for a boundary among the floats that share them (buckets.stet). Where several boundaries crowd together, as on a very steep curve, it searches for the level instead.

These times are from bench/main.stet, on one core of a shared Xeon, for a 4K RGB frame of noise. Encoding it to 8 bits with `pow` takes 85 ms.

| sRGB | Table size | Build | Encode a frame | Decode a frame |
|-|-|-|-|-|
| 8 bits | 10 KB | 0.2 ms | 8 ms | 8 ms |
| 16 bits | 0.8 MB | 27 ms | 14 ms | 14 ms |

bench/paint.stet is a paint program's work on nine such pictures, with whole rows, brush strokes and single values. It converts 7 billion samples each way in about 7 s.

An 8-bit table decodes bytes with AVX-512 where the processor has it (planes.stet). In a program that adds this package, Stet only allows that in a `stet release`. Without it, an 8-bit picture's work takes about a fifth longer.

The size of the exponent's terms hardly matters, so a gamma from a PNG or ICC file can be used as it is: 65536/144179 takes 0.3 ms at 8 bits. The slowest curves that have been tried, with 32-bit terms and near ties all along them, take about 0.2 s at 16 bits.

A table of over 4,096 levels usually saves memory by not listing its boundaries, and `darkest` then takes about 20 ns to find one.

## What's proved, and what's tested
The claims are in brightness.stet and proved.stet, and meaning.stet defines the exact curve for them.

Proved, for every table and every float:
- `encode` gives the level that the exact curve rounds to, with ties, NaN and light that's out of range as described above.
- Decoding a level and encoding it again gives that level. Brighter light never gets a lower level, and a higher level always decodes to brighter light.
- `decode` gives the level's float that's nearest to its exact light, or the darker of two that tie. `darkest` gives the level's first float.
- A row converts as its pixels would singly, in both directions, with AVX-512 or without, and never allocates.
- `decode`, `darkest` and decoding a row fail exactly when a level is too high. A row then fails with its highest level, and nothing is written.
- All those calls end, and none of them panics if its requirements are met.

Proved, for every curve:
- It gets no table if its toe or its power part slopes down, or if it falls at the joint by more than 1/65535 or across a boundary.
- It's only refused for a fault that it has. If that's `:skips_level`, then no float rounds to the level that's named. An offset below -1 always counts as a fault, even if the toe ends at 1 and leaves the power part no room to fall.

Where the proofs stop:
- The code and the claims read a float's bits as a number with the same function, `Light.of_float`. That it gives the float's true value isn't proved, but test/float_values.stet tries it on every float from 0 to 1. The round trip and the order of levels don't rest on it.
- The claims state the curve in whole powers. For the exponent p/q, that's proved to agree with the formula at every light that's a fraction to the power q, and never to fall in between. No claim mentions an irrational number.
- Building a table is proved to end, but that it doesn't panic is only tested, and so are its time and memory. Its indexes and arithmetic are checked at run time where they aren't proved safe.
- The standard curves' constants, and that a Fraction is in its lowest terms, are only tested.
- That two rows are the same size, and that `encode_bytes` has a table of bytes, are checked at run time. A call that breaks either one panics.
- No claim or test says that a row evaluates no power. Only the benchmarks would show one.

These tests don't use the claims' definitions, so they'd notice a slip in those:
- test/reference.stet compares every boundary and decoded light of the five standard curves and of PNG's and ICC's gamma 2.2, at 1 to 16 bits, with a reference worked out in 70-digit decimals. It also encodes each of those floats, and the one before each boundary.
- Generated curves have their boundaries, decoded lights and refusals compared with their formula, and generated boundaries and rows are compared with a plain version.
- Curves with the longest terms are walked up to a near tie, at a boundary and at the joint, and have to build within a test's time.
- slow/every_float.stet encodes all 2^32 floats with six tables, in rows and singly, and checks each against the boundaries. It's built and run by hand.
