# Notes

## Open questions
None.

## Rules that must always hold
1. Unless it's dithered, every float gets the level that the exact curve would round it to.
2. Decoding a level and encoding it again gives the same level, plainly or dithered with any noise, so colors never creep.
3. Brighter light never gets a lower level, plainly or dithered with the same noise.
4. A curve that doubles back is refused, and no curve is refused for a fault that it doesn't have. The small fall and the offset below are the two exceptions.
5. A row converts to just what its pixels would one at a time, so a pixel's answer never depends on its neighbors or its place. A dithered sample's depends only on its own light and noise. No row evaluates a power or allocates, and nor does dithering one light.
6. Any curve gets its table or its refusal promptly, however long its terms. So does premultiplied use of a table, and only callers who ask for that pay to prepare it.
7. Decoding a pixel with alpha and encoding it again gives the same pixel, except that a premultiplied one with alpha 0 becomes zeros.
8. A premultiplied color that's stored with an alpha above 0 gets the level of its exact quotient by the float alpha. So under the same alpha, a brighter color never gets a lower level.
9. A dithered light that's between the decoded lights of two neighboring levels gets the upper if its exact share of that gap is at least (noise + 1/2) / 256, and otherwise the lower. Negative light and NaN count as 0, and light beyond the first or last decoded light gets that level. This works for every table, with no preparation.
10. A dithered level is never more than one away from the plain level.
11. A light that's less than 1/512 of its gap from a level's decoded light, on either side, keeps that level with any noise.
12. Dithering leans neither way. Over all 256 noises, the fraction that raise a light is within 1/512 of its share.
13. A program can be released with a table in a constant, prepared or not, and gets the same answers from it.
14. A module that says `must not panic` can make every call on a finished table, prepared or not, once it has checked that call's requirements. It gets the same answers too.

## Other rules
- Light and alpha are 32-bit floats.
- A fall at the joint is accepted if it's at most 1/65535 and crosses no boundary between the levels that were asked for. Any other fall is refused.
- That refuses sRGB itself for 62 values of `max_level`. The first is 7,157, and none is a whole number of bits, or 32,768.
- A curve that jumps over a level is refused, as BT.709 is from 13 bits up.
- An offset below -1 is refused as `:doubles_back(:power)`, even if the toe ends at 1 and leaves the power part no room to fall.
- If a level's exact light is halfway between two floats, it decodes to the darker one.
- If the curve passes a level's signal twice, at an accepted fall, the level decodes to the darker light.
- A curve with an offset and no toe starts below 0. All that light is level 0, which decodes to where the curve crosses 0.
- A signal above 1 gets the highest level. Only a toe that ends in an accepted fall can get there.
- A row with a partial pixel panics even if it also has a level that's too high, as rows of different sizes do.
