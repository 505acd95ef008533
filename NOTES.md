# Notes

## Open questions about the spec
None.

## Rules that must always hold
A translation is of a pattern or a list. A list's patterns are both those to find and those to leave out.

1. A translation never misses a string that I asked for, so no pattern to leave out matches one. A translation that's marked exact finds nothing more, and any other names at least one loss.
2. A literal character stays literal, even if it's special in the target.
3. A translation's patterns together fit my limits, and the ceiling however large those are. It gets there by widening, and never by dropping an alternative that I asked for.
4. The second check accepts just the strings that my pattern matches, or my list selects.
5. Simplifying my pattern doesn't change what it matches.
6. Each pattern that I get back is one that `parse` accepts in the target's dialect.
7. No pattern that I get back has a U+0000 that I didn't ask for. If any of a list's rules asks for one, the list does.
8. A translation has no number range in it, even for a target that has them. For a target that has a globstar, it has no stars that would meet once its groups were expanded.
9. A number range matches just what its numbers would, typed out as alternatives.
10. Putting a byte order mark before a list's text that has none changes nothing.
11. If all my includes' alternatives start with literal text, `prefix` never gets the whole store while my limits have room for a prefix for each character that they can start with. This gives way to the ceiling of 1,000 characters, where single characters take in all of a large class from elsewhere in the list.
12. With the default limits, a list of up to 100 bytes is translated in a few seconds at most.

## Other rules that a user would notice
SPEC.md and README.md give the rest.

### Reading and writing
- A pattern is refused if it ends in an escape, leaves a class or a group open, has a backward range, has a run where its dialect allows none, or nests groups over 100 deep.
- An escape makes any character literal, even an ordinary one. A divider or a closing mark outside a group or a class is literal.
- A reserved character that's typed bare is literal.
- Where case is ignored, `[^a]` matches neither "a" nor "A".
- Stars in a row are one run, unless they're a globstar. Stars on both sides of a group's edge are never read as one.
- `a/**` matches "a/" but not "a". A globstar is refused if a group hides whether it's a whole segment, as in `{a,b/}**` or `{a/**,b}/c`.
- A dialect with a globstar has to have a separator, allow runs anywhere and match whole strings.
- No class is written like `[[:alpha:]]`, or with a range that starts with a bare `]`.
- Stars that would meet are moved into the group, or else the later one is written as `{,?*}`, whichever is shorter. A target with no way to say `?` only has the first, which is given up for a long row of such groups, or a very large one. They're then shared among patterns, or widened.
- `simplify` returns the pattern as it is if it finds no exact spelling that's as short, both as usual and without a U+0000 that wasn't asked for.

### Widening
- A translation can be marked wider although it matches nothing extra, since deciding that for every pattern takes exponential time.
- In a target that has groups but no escape or classes, a literal `,` or `}` is widened, even outside a group.
- A translation that would nest groups over 100 deep is shared among patterns, or else widened as `alternatives`.
- Classes are spelled out from the start of a pattern. Once they come to more characters than all the patterns could hold, and to over 16,000, the later ones are widened.
- When alternatives don't fit, the earliest are kept apart. They give way if all the patterns can then keep a longer start. That isn't tried for a very large pattern, or where every pattern has a start and no alternatives are named as lost.
- Alternatives are merged either by their starts or by their ends, and a mix of the two isn't tried on the same ones.
- A pattern that's too long keeps its start, or its end if the target can only match suffixes. But where a globstar has to be a whole segment, a cut or a merge can lose the segment that it's in, even the first.
- `*`, `*/*` and so on keep none of the pattern's text.
- A target whose runs go only at the ends gets the longest stretch between runs that it can match. So does one that can only cross separators by its `extent`.

### Ceilings
- There's no ceiling on the patterns' total bytes.
- Each alternative of each group counts as it was typed, even a repeat. So `{a,a,{b,c}}` has five.
- A target whose classes have no ranges gets a class of over 1,000 characters as one class that lists its members, if that fits `max_length`.
- Characters or small classes that are typed as alternatives aren't one class, so they can be spelled out even if they match over 1,000 characters together. They aren't if they take in all of a large class from elsewhere in the pattern.

### U+0000
- It's only avoided when the usual spelling would have one. Classes are then written more tightly, so the same class can be spelled in two ways. Once a pattern or a dialect asks for it, it isn't avoided anywhere in that translation.
- To stay exact without it, a class is respelled or shared among patterns, but not every spelling is tried. So five `?`s are widened in a target that has only classes, where they'd take 32 patterns of `[^0]` and `0`.
- If avoiding it makes an exact pattern too long, its longest classes are split or widened before its end is cut.

### Number ranges
- The marks that can't be a dot or a digit include a class's marks. Reserved characters aren't marks, so those can be either.
- A range is translated as if it were typed out from its first end to its last.
- An end's leading zeros count toward its 18 digits.
- A range that's too large is only refused as that once its alternative ends, so `{1..5000` is an unclosed group.
- Literal text that the target would read as a range is written as `1\..3`. With no escape it's `[1]..3`, and with no classes either it's `{1}..3`.
- `simplify` writes no ranges. It spells one's numbers out if the pattern is then no longer, so `{1..9}` becomes `[1-9]`, and `**/**/{1..100}` comes back as it is.

### Lists
- A line's position doesn't count its `!`. A lone `!` excludes the empty string. A CR that no LF follows is part of the pattern.
- If the includes have different dialects, a class that one of them would read as a letter or a wildcard is lost under that name.
- `:everything` takes no room, so all of `max_patterns` is left for the excludes.
- An exclude is narrowed by dropping alternatives, spellings and members of classes, and never by choosing what a run matches. So nothing of the glob `*.tmp` is sent to `sql_like`.
- The search for an exclude's parts gives up after 64 spellings in a row that can't be sent, but each alternative gets a few tries.
- If the part of an exclude that matters is larger to write than all of it, and takes more patterns, all of it is sent.

### Comparing a list's rules
These only hold for the alternatives that are compared. Those of a rule with two large groups aren't. Only the first few groups of a long row are, and fewer in a long list. Once the list's work is used up, no alternative is dropped for being covered, and an exclude is sent whole or not at all.
- Covering and overlap are judged cautiously, but alternatives whose literal starts or literal ends disagree are seen to be apart. So `**/*.gz` and a later `logs/**` overlap, and none of the first is sent.
- An exclude that's seen to overlap none of the remaining earlier includes isn't sent, and costs no exactness. The same goes for one of its alternatives, and for what a later include brings back whole or another pattern already leaves out.
- An include's alternative is dropped if a later exclude covers it, even a single character as in `{a,b}/**`. A member of a class isn't, as in `[ab]/**`. One way of combining several groups is dropped too, unless that makes the include larger and the includes then don't fit.
