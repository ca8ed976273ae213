# Notes

## Open questions
- **Is sRGB "a curve that doubles back"?** Strictly it is. Its published constants are rounded, so it steps down by 0.00000003 where the toe ends, and BT.2020's 12-bit constants step down by 0.000003. Refusing sRGB would make the package useless to a paint program. So a step down at that joint is accepted if it's at most 1/65535, which is one level of the finest table, *and* it crosses no boundary between the levels that were asked for. Any other fall is refused. That includes sRGB's own for 62 values of `max_level`, where some brighter float could get a lower level. The first is 7,157, and none is a whole number of bits, or 32,768.
- **What if a curve jumps over a level?** BT.709 does at 16 bits. No float encodes to that level, so it couldn't survive a round trip, and the table is refused.
- **Does an offset below -1 matter if the toe ends at 1?** The power part is then the single point (1, 1), so the curve doesn't really double back. It's refused as `:doubles_back(:power)` anyway, and an offset of 0 describes the same curve. Accepting it would take a special case in the code and in meaning.stet.
- **Which floats?** F32, which is what paint programs keep their pixels in.

## Rules that must always hold
1. Every float gets the level that the exact curve would round it to.
2. Decoding a level and encoding it again gives the same level, so colors never creep.
3. Brighter light never gets a lower level.
4. A curve that doubles back is refused, and no curve is refused for a fault that it doesn't have, apart from the offset in the question above.
5. A row converts to just what its pixels would one at a time, without evaluating any power.
6. Any curve gets its table or its refusal promptly, however long its terms.

## Other rules
- If a level's exact light is halfway between two floats, it decodes to the darker one.
- If the curve passes a level's signal twice, at an accepted fall, the level decodes to the darker light.
- A curve with an offset and no toe starts below 0. All that light is level 0, which decodes to where the curve crosses 0.
- A signal above 1 gets the highest level. Only a toe that ends in an accepted fall can get there.
