# Reviews

## 2027-01-08, at 14a7770
**No bug found.**

### What was tried
All of it ran in programs that add the package as a user would.
- About 11,000 generated curves, in a build and in a release, against a separate model in exact fractions and 120-digit decimals. They had terms of up to 63 bits, joints at or near the limit of a fall, and 2 to 65,536 levels. Refusals, sampled boundaries and decoded lights all agreed. So did plain, dithered, straight and premultiplied rows, long and short, with lights at and beside ties, NaN, infinities, -0 and subnormals.
- README.md's examples, its 62 refused sizes of sRGB, and premultiplying the standard curves and 41 gammas from 1 to 3 at each bit depth. BT.2020, DCI and other published forms of sRGB and L* too.
- Empty rows, levels that are too high, one table shared by 64 tasks, and premultiplied and dithered rows in JavaScript and Wasm, whose checksums matched the native build's.
- About 440 curves that were chosen to be slow. The worst took about 0.35 s for a table and 5.6 s to premultiply, where README.md has 0.2 s and 4 s from a faster machine. A premultiplied 4K frame with every color on a boundary took 0.8 s, against 0.06 s for noise.

### For the owner to decide
Each of these follows README.md or NOTES.md, but could hurt a user.
1. **sRGB as an ICC profile stores it gets no 16-bit table.** Rounded to an ICC file's 65,536ths, its constants give the exponent 65536/157286, the offset 3417/62119, the slope 65536/5072 and the toe's end 840367/268435456. That works at 1 to 15 bits, but fails with `:doubles_back(:joint)` at 16, since it falls from level 2650.96 to 2650.25, across a boundary. A program that takes its curve from a picture's profile would have to notice that it's sRGB and use `Curve.srgb()`. That is refused too for 62 values of `max_level`, such as 7,157, though for no bit depth.
2. **Video curves get no 16-bit table.** `Table(Curve.bt709(), 65535)` fails with `:skips_level(5309)`, and BT.709 fails from 13 bits up. README.md's own SMPTE 240M example fails at 15 and 16 bits. The round trip in SPEC.md calls for that, but such pictures can't even be decoded.
3. **One tie doesn't go up, though the dithering ticket says that ties do.** With 8-bit sRGB, `encode_dithered(decode(100), 0)` gives 100, where the ticket's rule gives 101. This is the open question in NOTES.md. The ticket's rule would make untouched colors creep, so I'd keep it as it is.
4. **A damaged file can stop the caller.** A gamma of 0, as in `Fraction(100_000, 0)`, panics. So do a `max_level` of 0, rows of different sizes and a partial pixel. None of them is a failure that can be caught.
5. **Alpha above 1 is cut to 1 before a premultiplied color is divided.** So (1, 0.5, 0.25, 2), which is two opaque layers added together, is stored as (255, 188, 137, 255), and not as the (188, 137, 99, 255) that dividing by 2 would give. The alpha ticket asked for that.
