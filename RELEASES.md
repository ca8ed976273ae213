# What a user's release needs
When a user releases a program, Stet proves much of this package again, in its own way. So a change can pass `stet prove` and every test here, and still stop a user from shipping. The code that avoids that can look redundant, and each piece of it has a comment that starts with `Release workaround` and a number below.

Each pitfall was found by experiment, and a script that *catches* one fails if its workaround is undone. The gate runs the scripts in test/, which make only a few calls. **After changing a claim or a proof, or upgrading Stet, also run `sh slow/constants.sh` and `sh slow/no_panics.sh`,** which make every call.

## With a table in a constant
1. **A table can't have a ProofOnly field.** Stet can't prove the claims of a constant that has one, if building it runs the long-integer code. So Quotients stores its curve, and starts.stet works out the levels' starts from the buckets, since storing those would make a 16-bit table a third larger. test/constant_table.sh and test/constant_premultiplied.sh catch this.

2. **The thresholds can't be built with `List.filled_by`.** A constant Premultiplied then fails at a claim of Buckets, and we don't know why. `Quotients.new` uses a plain loop. test/constant_premultiplied.sh catches this.

## With `must not panic`
3. **A `proved require` can't call code that isn't known to return,** even a closure, and even through a spec function. The release has to prove this package's guards from its claims, and won't use a claim that rests on such a line. It then says that a call such as `encode` may panic. So:
   - `is_boundary` and `rounds_to` read a float with `light_of`, and not `Light.of_float`.
   - `has_usable_exponent()` is stated beside each `rises_through_all`, and not in it.
   - `sum_colors` makes its row a condition of its claim.
   - The two dithered rows each have their own loop.

   test/no_panics.sh catches the first three, and slow/no_panics.sh the last.

4. **A helper has to state the ranges that its guards need.** The release doesn't work them out from the helper's callers, least of all in a library, which anyone may call. That's why `Layout.bucket`, `Buckets.search` and `Threshold.is_reached` require what their callers already ensure. test/no_panics.sh catches the first, and the library in slow/no_panics.sh catches the others.

## In any release
5. **A proof may need more help there than here.** `estimates_of` limits its row's size, which test/constant_premultiplied.sh catches. `Table.start` has four steps that a release may not find for itself, though no script fails without them today. `stet prove --prune` only goes by this package's own proof, so give such a step a comment, which keeps it.

6. **The user waits for a slow proof.** `fill_blocks` and `fill_color_blocks` each have their own walk through the ring. Sharing one made the first release in test/no_panics.sh take about 60% longer. No script fails for being slow, so time that one, with STET_CACHE set to an empty folder.

7. **A function that asks `has_avx512()` has to be proved by itself.** Otherwise the release passes, but without that branch, and 8-bit pictures are slower. So `Palette.fill_bytes` has no `proved require` or `claim same as`. Both scripts in slow/ catch this.
