# Notes

## Open questions about the spec
- "An exact equivalent where possible": deciding that for every pattern takes exponential time. So exactness comes from rewriting rules, and a translation can be marked wider although it matches nothing extra. That only costs a needless second check.
- The spec doesn't say what the size limit counts. Here it's the number of target patterns, and the bytes in each.
- Some targets have no pattern that's wide enough, such as one with no wildcards. The translation then says to fetch everything, and doesn't fail.

## Rules that must always hold
1. A translation never misses a string that my pattern matches.
2. A translation that's marked exact matches nothing extra, and any other says what was lost.
3. A literal character stays literal, even if it's special in the target.
4. A translation fits my size limit, and gets there by widening and never by dropping an alternative.
5. Simplifying my pattern doesn't change what it matches.
6. The second check accepts just the strings that my pattern matches.
