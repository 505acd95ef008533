# Notes

## Open questions about the spec
None.

## Rules that must always hold
A translation is of a pattern or a list. A list's patterns are both those to find and those to leave out.

1. A translation never misses a string that I asked for, so no pattern to leave out matches one. A translation that's marked exact finds nothing more, and any other names at least one loss.
2. A literal character stays literal, even if it's special in the target.
3. A translation's patterns together fit my limits, and the ceiling however large those are. It gets there by widening, and never by dropping an alternative that I asked for.
4. The second check accepts just the strings that my pattern matches, or my list selects.
5. Simplifying my pattern doesn't change what it matches.
6. Each pattern that I get back is one that `parse` accepts in the target's dialect.
7. No pattern that I get back has a U+0000 that I didn't ask for. If any of a list's rules asks for one, the list does.
8. A translation has no number range in it, even for a target that has them. For a target that has a globstar, it has no stars that would meet once its groups were expanded.
9. A number range matches just what its numbers would, typed out as alternatives.
10. Putting a byte order mark before a list's text that has none changes nothing.
11. If all my includes' alternatives start with literal text, `prefix` never gets the whole store while my limits have room for a prefix for each character that they can start with. This gives way to the ceiling of 1,000 characters, where single characters take in all of a large class from elsewhere in the list.
12. With the default limits, a list of up to 100 bytes is translated in a few seconds at most.

## Other rules that a user would notice
- Exactness comes from rewriting rules, since deciding it for every pattern takes exponential time. So a translation can be marked wider although it matches nothing extra, which only costs a needless second check.
- The size limit counts the target patterns, and the bytes in each. There's no ceiling on their total bytes.
- The ceiling of 1,000 characters is on alternatives and patterns. So a target whose classes have no ranges gets a large class as one class that lists its members, if that fits `max_length`.
- If the target has no pattern that's wide enough, as when it has no wildcards, the translation says to fetch everything and doesn't fail.
- In a target that has groups but no escape or classes, a literal `,` or `}` is widened, even outside a group.
- An escape makes any character literal, even an ordinary one. A divider or a closing mark outside a group or a class is literal.
- A pattern is refused if it ends in an escape, leaves a class or a group open, has a backward range, has a run where its dialect allows none, or nests groups over 100 deep.
- Classes have no POSIX names, so `[[:alpha:]]` is a class and then a `]`. That form is never written, and nor is a range that starts with a bare `]`.
- A reserved character that's typed bare is literal. One that's written is escaped, even in a class, unless that class has no escapes.
- Where case is ignored, `[^a]` matches neither "a" nor "A".
- Stars in a row are one run, unless they're a globstar. Stars on both sides of a group's edge are never read as one.
- Stars that would meet are moved into the group, so `{*,a/}*` becomes `{*,a/*}`, or else the later one is written as `{,?*}`, whichever is shorter. A target with no way to say `?` only has the first, which is given up for a long row of such groups, or a very large one. They're then shared among patterns, or widened.
- A translation that would nest groups over 100 deep is shared among patterns, or else widened as `alternatives`.
- `a/**` matches "a/" but not "a". A globstar is refused if a group hides whether it's a whole segment, as in `{a,b/}**` or `{a/**,b}/c`.
- A dialect with a globstar has to have a separator, allow runs anywhere and match whole strings.
- For the ceiling, each alternative of each group counts as it was typed, even a repeat. So `{a,a,{b,c}}` has five.
- Characters or small classes that are typed as alternatives aren't one class, so they can be spelled out even if they match over 1,000 characters together. They aren't if they take in all of a large class from elsewhere in the pattern.
- Classes are spelled out from the start of a pattern. Once they come to more characters than all the patterns could hold, and to over 16,000, the later ones are widened.
- When alternatives don't fit, the earliest are kept apart, and those that start most alike are merged first. The earliest give way if all the patterns can then keep a longer start. That isn't tried for a very large pattern, or where every pattern has a start and no alternatives are named as lost.
- Alternatives are merged either by their starts or by their ends, and a mix of the two isn't tried on the same ones.
- A pattern that's too long keeps its start, or its end if the target can only match suffixes.
- `*`, `*/*` and so on are only given in place of `:everything`, and keep none of the pattern's text.
- A target whose runs go only at the ends gets the longest stretch between runs that it can match. So does one that can only cross separators by its `extent`.
- U+0000 is only avoided when the usual spelling would have one. Classes are then written more tightly, so the same class can be spelled in two ways.
- To stay exact without U+0000, a class is respelled or shared among patterns, but not every spelling is tried. So five `?`s are widened in a target that has only classes, where they'd take 32 patterns of `[^0]` and `0`.
- Once a pattern or a dialect asks for U+0000, it isn't avoided anywhere in that translation.
- If avoiding U+0000 makes an exact pattern too long, its longest classes are split or widened before its end is cut.
- `simplify` returns the pattern as it is if it finds no exact spelling that's as short, both as usual and without a U+0000 that wasn't asked for.

### Number ranges
- The marks that can't be a dot or a digit include a class's marks, and a separator that's a digit. Reserved characters aren't marks, so those can be either.
- `simplify` writes no ranges, like a translation, so `**/**/{1..100}` comes back as it is.
- A range is translated as its numbers would be, typed out from its first end to its last. Only the ceiling differs, so eleven ranges of 1,000 numbers in one group are widened to 10,000 patterns at most.
- An alternative with an escape, a class or a group in it isn't a range, and nor is text outside any group.
- An end's leading zeros count toward its 18 digits.
- A range that's too large is only refused as that once its alternative ends, so `{1..5000` is an unclosed group.
- Literal text that the target would read as a range is written as `1\..3`. With no escape it's `[1]..3`, and with no classes either it's `{1}..3`.
- `simplify` spells a range's numbers out if the pattern is then no longer, so `{1..9}` becomes `[1-9]`.

### Lists
- A line's position doesn't count its `!`. A lone `!` excludes the empty string. A CR that no LF follows is part of the pattern.
- An exclude that overlaps none of the remaining earlier includes isn't sent, and costs no exactness. The same goes for one of its alternatives, and for what a later include brings back whole or another pattern already leaves out.
- If the part of an exclude that matters is larger to write than all of it, and takes more patterns, all of it is sent.
- Covering and overlap are judged cautiously, but patterns whose literal starts or literal ends disagree are always seen to be apart. So `**/*.gz` and a later `logs/**` overlap, and none of the first is sent.
- An include's alternative is dropped if a later exclude covers it, even a single character as in `{a,b}/**`. A member of a class isn't, as in `[ab]/**`.
- One way of combining several groups is dropped too, unless that makes the include larger and the includes then don't fit. Only the first few groups of a long row are compared, and fewer in a long list.
- `:everything` takes no room, so all of `max_patterns` is left for the excludes.
- An exclude is narrowed by dropping alternatives, spellings and members of classes, and never by choosing what a run matches. So nothing of the glob `*.tmp` is sent to `sql_like`.
- Comparing a list's alternatives and searching for its excludes' parts stop after about a second's work, or more for a long list or a large `max_patterns`. From then on no alternative is dropped for being covered, and an exclude is sent whole or not at all. The rules above hold until then.
- The search for an exclude's parts gives up after 64 spellings in a row that can't be sent, but each alternative gets a few tries.
- If the includes have different dialects, a class that one of them would read as a letter or a wildcard is lost under that name.
