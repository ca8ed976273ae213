# Notes

## Rules that must always hold
1. **Levels are exact.** Unless it's dithered, every float gets the level that the exact curve would round it to. A premultiplied color that's stored with an alpha above 0 gets the level of its exact quotient by the float alpha.
2. **Colors never creep.** Decoding a level or a pixel and encoding it again gives it back, in any kind of row and with any noise. The one exception is a premultiplied pixel with alpha 0, which becomes zeros.
3. **Brighter light never gets a lower level,** plainly, with the same noise or under the same alpha.
4. **Dithering goes by the exact share.** A light between the decoded lights of two neighboring levels gets the upper if its share of that gap is at least (noise + 1/2) / 256, and otherwise the lower. Negative light and NaN count as 0, and light beyond the first or last decoded light gets that level. So, for every table:
   - a dithered level is never more than one away from the plain level
   - a light that's less than 1/512 of its gap from a level's decoded light, on either side, keeps that level with any noise
   - over all 256 noises, the fraction that raise a light is within 1/512 of its share.
5. **A curve that doubles back is refused,** and no curve is refused for a fault that it doesn't have. README.md gives the two exceptions, which are a small fall at the joint and an offset below -1.
6. **A row converts to just what its pixels would one at a time,** each with its own noise if it's dithered. No row evaluates a power or allocates, and nor does dithering one light.
7. **Any curve gets its table or its refusal promptly,** however long its terms. So does preparing a table for premultiplied rows, which no other call needs or pays for.
8. **A user's program can be released** with a table in a constant, prepared or not. So can one that makes any call on a finished table under `must not panic`, once it has checked that call's requirements. Both get the usual answers.

## Other rules
- If the curve passes a level's signal twice, at an accepted fall, the level decodes to the darker light.
- A curve with an offset and no toe starts below 0. All that light is level 0, which decodes to where the curve crosses 0.
- A signal above 1 gets the highest level. Only a toe that ends in an accepted fall can get there.
- A row of the wrong size, or with a partial pixel, panics even if it also has a level that's too high.
