# Reviews

## 2027-01-08, at 14a7770
**No bug found.**

### What was tried
All of it ran in programs that add the package as a user would.
- About 11,000 generated curves, in a build and in a release, against a separate model in exact fractions and 120-digit decimals. They had terms of up to 63 bits, joints at or near the limit of a fall, and 2 to 65,536 levels. Refusals, sampled boundaries and decoded lights all agreed. So did plain, dithered, straight and premultiplied rows, long and short, with lights at and beside ties, NaN, infinities, -0 and subnormals.
- README.md's examples, its 62 refused sizes of sRGB, and premultiplying the standard curves and 41 gammas from 1 to 3 at each bit depth. BT.2020, DCI and other published forms of sRGB and L* too.
- Empty rows, levels that are too high, one table shared by 64 tasks, and premultiplied and dithered rows in JavaScript and Wasm, whose checksums matched the native build's.
- About 440 curves that were chosen to be slow. The worst took about 0.35 s for a table and 5.6 s to premultiply, where README.md has 0.2 s and 4 s from a faster machine. A premultiplied 4K frame with every color on a boundary took 0.8 s, against 0.06 s for noise.

### For the owner to decide
Each of these follows README.md or NOTES.md, but could hurt a user.
1. **sRGB as an ICC profile stores it gets no 16-bit table.** Rounded to an ICC file's 65,536ths, its constants give the exponent 65536/157286, the offset 3417/62119, the slope 65536/5072 and the toe's end 840367/268435456. That works at 1 to 15 bits, but fails with `:doubles_back(:joint)` at 16, since it falls from level 2650.96 to 2650.25, across a boundary. A program that takes its curve from a picture's profile would have to notice that it's sRGB and use `Curve.srgb()`. That is refused too for 62 values of `max_level`, such as 7,157, though for no bit depth.
2. **Video curves get no 16-bit table.** `Table(Curve.bt709(), 65535)` fails with `:skips_level(5309)`, and BT.709 fails from 13 bits up. README.md's own SMPTE 240M example fails at 15 and 16 bits. The round trip in SPEC.md calls for that, but such pictures can't even be decoded.
3. **One tie doesn't go up, though the dithering ticket says that ties do.** With 8-bit sRGB, `encode_dithered(decode(100), 0)` gives 100, where the ticket's rule gives 101. This is the open question in NOTES.md. The ticket's rule would make untouched colors creep, so I'd keep it as it is.
4. **A damaged file can stop the caller.** A gamma of 0, as in `Fraction(100_000, 0)`, panics. So do a `max_level` of 0, rows of different sizes and a partial pixel. None of them is a failure that can be caught.
5. **Alpha above 1 is cut to 1 before a premultiplied color is divided.** So (1, 0.5, 0.25, 2), which is two opaque layers added together, is stored as (255, 188, 137, 255), and not as the (188, 137, 99, 255) that dividing by 2 would give. The alpha ticket asked for that.

## 2027-01-08, at 94c9da3
**One bug found.** It stops a user's release. No wrong level or light was found.

### Bugs
1. **A program that keeps its table in a `const` can't be released.** Run `stet new DIR tool`, remove the starter's sample files, add the package as README.md says, and make this src/main.stet:

   ```stet
   import paint/brightness { Curve, Table }

   const srgb = Table(Curve.srgb(), 255)

   fn main() { Console.print("{srgb.encode(0.5)}") }
   ```

   - **The right answer:** `stet release` builds a program that prints 188. README.md says to "build a table once, and keep it", and a `const` is how Stet keeps a value for a whole program. Nothing warns against it.
   - **What happened:** `stet build` passes, and its program prints 188. But `stet prove` and `stet release` both fail, on lines that aren't the user's. It's the same with `--fresh --thorough`, or with `decode` for `encode`:

     ```
     deps/paint.brightness/brightness.stet:67: not proved: the prover wasn't run on it, because it leads to an `every` or an `any` over a type whose values depend on this line, or on code that proofs don't look inside. Range over the fields' types instead
     release: FAILED: 2 claims aren't proved (deps/paint.brightness/brightness.stet:67, deps/paint.brightness/buckets.stet:71).
     ```

     So the user only finds out when they come to ship, and the message doesn't mention their `const`. A `const` that holds a `Premultiplied` fails in the same way, at quotients.stet:37.
   - **What does release:** the same table built in `main`, a `const` Curve, a `const` that holds just `Table(…).encode(0.5)`, and a `const` of a user's own type that has an `every` claim.

### What was tried
The last review generated curves, so this one looked at how the package is called.
- Releases of programs that each use just one of the 14 row calls, that keep tables in a Map, a List, an optional or a Frozen, or that say `must terminate` or `must only panic explicitly`. Forging a Fraction is refused, and one row can serve as both noise and levels.
- A released C library that wraps every call, with AVX-512 and without. Rows of 0 to 300 samples, for 125 tables, lay against unreadable pages, while the host flushed subnormals, changed its rounding or trapped float exceptions. All 46 million samples matched a separate model in 128-bit floats, and a level that was too high wrote nothing. Byte rows of over 2^31 samples were right too.
- Every float as a straight alpha, at five sizes of table. Every alpha level decodes to its nearest float, at each `max_level` up to 2,048 and about 1,000 larger ones.
- Every pair of a color and an alpha above 0, premultiplied and back, for sRGB at 8, 10 and 16 bits, Adobe RGB, ProPhoto and L* at 16, and BT.709 at 12.
- 17,920 curves made of extreme terms, such as the lowest and highest Int, at five sizes up to 8 bits, and 3,000 of them at 16. None panicked, and `Premultiplied` refused just those that README.md's rule names. The slowest took 6.4 s to build and premultiply, on a busy machine.
- The two checks that are run by hand, slow/every_float.stet and test/quotients.stet with `all`. Both pass.

### For the owner to decide
1. **With dithering left on, edits that should change nothing make colors creep, and only upward.** With 8-bit sRGB, the float just above `decode(100)` gets 101 with noise 0, but the float just below it gets 100 with any noise. So a rounding error in the caller's arithmetic can raise a level and never lower one. I took 100 samples of each level through 100 rounds of decoding, averaging nine equal lights, as a blur does in a flat area, and dithering with random noise. 6% ended brighter, by up to 3 levels, and none darker. Plain encoding never changed one. Likewise the light 1e-30 gets level 1 with noise 0. That's the ticket's rule, and the exception in NOTES.md only covers a level's very own float. Comparing the share with (noise + 1/2) / 256 would stop it, but would change the ticket's cases.
2. **A module that says `must not panic` can't call `encode` or `encode_row`,** though README.md says that they're proved not to panic. Stet reports that `encode` "may panic", at a guard in buckets.stet or layout.stet, and rejects the release. A caller of `encode` that says `claim never panics` does release. README.md could point users to that.
