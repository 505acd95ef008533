# wildcards
This Stet package rewrites a wildcard pattern for a system that spells its wildcards differently. A filter that someone typed with `*` and `?` may have to run in a database that uses `%` and `_`, or in a store that can only list keys by their prefix. Each such language is a *dialect*. The common ones are built in, and you can describe your own.

A translation is one or several patterns in the target dialect, within a size limit. It never misses a string that your pattern matches. If it's *exact*, it finds nothing more. Otherwise it's *wider*, and you put what it finds through your own pattern, which is the *second check*. The package can also translate a [list of includes and excludes](#lists-of-includes-and-excludes).

## Translate a pattern
In your own Stet project, run `stet add PATH_TO_THIS_FOLDER local/wildcards`. Then save this as src/main.stet, and start it with `stet run src/main.stet`.

```stet
import local/wildcards
import local/wildcards/dialects

fn main() {
  pattern = wildcards.parse("sale_*.csv", dialects.stars)

  // SQL's LIKE can say just the same.
  if pattern.translate(dialects.sql_like) is :exact(:any_of([like])) {
    Console.print("LIKE {like}")
  }

  // A store of prefixes can't, so it gets a wider translation.
  translation = pattern.translate(dialects.prefix)
  match translation.filter() {
    :any_of(prefixes) => Console.print("List the keys that start with {prefixes.join(" or ")}")
    :everything => Console.print("List every key")
  }

  if translation is :wider(_, lost) {
    for loss in lost { Console.print("That's wider, because {loss.explanation}") }
  }

  // Say that the store found these. The second check drops the one that wasn't wanted.
  var found: List<Text> = ["sale_may.csv", "sale_may.pdf"]
  if translation.needs_second_check() { found.retain(key => pattern.matches(key)) }
  Console.print("Found {found.join(", ")}")
}
```

It prints:

```text
LIKE sale\_%.csv
List the keys that start with sale_
That's wider, because the target's wildcards can't go just where the pattern's are
Found sale_may.csv
```

The patterns aren't quoted for SQL or a shell, so pass them as parameters. There's a longer example in demo/main.stet.

## What's proved and what's tested
The proofs cover every pattern, dialect and limit, but only say what a call returns. They rest on one definition of which strings a pattern matches, which is `accepts` in syntax/meaning.stet. The terms below are explained in the [reference](#reference).

These are proved for a pattern:
- The patterns that you get miss nothing that yours matches.
- If the translation is marked exact, they match nothing extra, so your literal characters stay literal. Otherwise it names at least one loss, and `needs_second_check` is true.
- The second check, `matches`, accepts just what your pattern does.
- Each translated pattern is well formed. Its escapes, classes and groups are complete, and its runs are where the target allows them. A reserved character that it uses as a literal is escaped, or is in a class that has no escapes. It has nothing that the target would read as a range of numbers.
- No pattern is longer than `max_length`, or has a U+0000 that you didn't ask for.
- You get no more patterns than `max_patterns` or the ceiling. This is checked on every call, which would panic if it couldn't merge them into few enough. Counting the alternatives that you typed, which can raise the ceiling, is only tested.
- What `simplify` returns matches just what your pattern does, and is no longer.

These are proved for a list:
- The translation finds all that the list selects, so no pattern to leave out matches any of it. If it's marked exact, it finds nothing more. Otherwise it names at least one loss.
- `matches` accepts just what the list selects.
- The rules above on form, length and U+0000 hold for the patterns to find and those to leave out. The rule on their number holds for both kinds together.
- A target that can't exclude gets nothing to leave out.

It's also proved that `Dialect` accepts a syntax just when no character has two meanings, no mark is a letter whose case is ignored, any globstar has the features that it needs, and no mark clashes with its number ranges.

The rest is only tested. The definition itself is compared with an independent matcher, on thousands of made-up dialects in which every mark varies. So are the tables that it shares with the code, which say what each `extent` and `run_places` allows, and which letters differ only by case. The case tables are also compared with the `unicode` package's, for every character. The two SQLite dialects are tested against SQLite itself, on short patterns. Nothing checks that any other dialect describes its engine rightly.

Code that refused every pattern, always fetched everything or never finished would meet the proofs. So these are only tested too, and the [known limits](#known-limits) are exceptions to them:
- A call ends without a panic, and in good time. With the default limits, a list of up to 100 bytes takes a few seconds at most.
- A pattern is refused just when it's invalid or has a range that's too large, with the right problem and position. `parse_list` finds the right rules and refuses the right line, with or without a byte order mark.
- Everyday translations are exact when they can be, and `simplify` finds a simpler spelling. Others may be marked wider although the target could say them exactly, as `part-{000..199}` is for `sqlite_glob`.
- Everyday wider translations are narrow and name the right losses, and any wider one keeps literal characters literal.
- A target that can match all strings is never told to fetch `:everything`, and nor is one that has room for a pattern for each number of separators.
- If all your includes' alternatives start with literal text, `prefix` isn't given the whole store while there's room for a prefix for each character that they can start with.
- In a target whose runs may go anywhere, words that start differently aren't all swallowed by one pattern while there's room for each first character. Nor are words that end differently, while there's room for each last one.
- `parse` accepts each translated pattern, so its groups are at most 100 deep. In a target that has a globstar, it has no stars that would meet.
- A range gets the same translation as its numbers typed out, and a class or a wildcard of over 1,000 characters isn't spelled out.
- A U+0000 that you asked for is passed on.
- A list's includes are translated like one group's alternatives, less those that later excludes cover. An exclude is sent when it can be, in the right order, and one that doesn't matter costs no exactness.

## Known limits
None of these misses a string or wrongly marks a translation as exact. The examples are in `path_glob` with the default limits, unless they say otherwise.
- **Two large groups in a rule aren't compared with other rules.** The list `shard-{000..255}/part-{000..999}`, `!shard-{002..255}/**` selects only two shards, but a `prefix` that can't exclude is asked for all 256.
- **A `max_patterns` over 65 can lose an exclude that fits.** The list `logs/**`, `!logs/{2020..2026}/{01..12}/**` is exact in `sqlite_glob` with a limit of 16 or 65. With 66 it's wider, and only part of the exclude is sent.
- **A cut or a merge can leave just `**` in `path_glob`,** or in another target whose globstar has to be a whole segment. With a `max_length` of 30, `quarterly-report-2026-final-version/x.txt` becomes `**`, although `quarterly-report-2026*/**` would fit.
- **A very large `max_length` is slow, for a target whose classes have no ranges.** For such a target, a `sqlite_like` list of the 300 names `report1.txt` to `report300.txt` takes 0.01 s with a `max_length` of 1,000,000, and over a minute with 2,000,000.
- **`class` can be named as lost where none was typed.** In `sql_like`, the last ten numbers of `shard-{10..29}/**` are merged into `shard-2_/%`, and the loss is named `class` and not `alternatives`.

## Reference
A *run* is a wildcard for any number of characters, such as `*`. A *class* matches one of several characters, as `[a-z]` does, and a *group* matches one of its *alternatives*, as `{jpg,png}` does. A *globstar* is a `**` that also crosses separators, such as `/`.

### Calls
| Call | What it does |
|-|-|
| `Dialect(syntax)` | Declares a dialect. It fails if the syntax is ambiguous. |
| `parse(text, dialect)` | Reads and simplifies a pattern, or fails with the problem and its position. |
| `pattern.translate(target, limits)` | Returns `:exact(filter)` or `:wider(filter, lost)`. You can leave out the limits, which are then `Limits { max_patterns: 16, max_length: 1000 }`. The length is in bytes, for each pattern. |
| `pattern.matches(text)` | Makes the second check, by the rules of the pattern's own dialect. |
| `simplify(text, dialect)` | Tidies a pattern in its own dialect, so the glob `**/**/{b,a,c}.{txt,t*}` becomes `**/[a-c].t*`. |
| `parse_list(text, dialect)` | Reads a list, or fails with the first bad line's number, and its pattern's problem and position. |
| `RuleList([:include(a), :exclude(b)])` | Builds a list from patterns, which can be of different dialects. |
| `list.translate(target, limits, can_exclude)` | Translates a list. Its filter has `find` and the patterns to `leave_out`. With `can_exclude: false`, as for a store that lists prefixes, there are none of those. |
| `list.matches(text)` | Makes the second check, which says whether the list selects a string. |

A pattern's filter, or a list's `find`, is `:any_of(patterns)`, or `:everything` if no pattern of the target was found that's wide enough. That only happens if the target can't match all strings within your limits. If its runs may go anywhere but stop at a separator, you get one pattern for each number of separators that your matches can have instead, such as `*/*` and `*/*/*`, so long as those fit. If there are no patterns, nothing can match. Patterns may overlap, so remove duplicates if you run them one at a time.

`lost` lists some of `literal`, `letter_case`, `any_char`, `class`, `separator`, `wildcard_position`, `alternatives`, `length` and `exclusion`. Each has an `explanation` to show people.

### Dialects
`wildcards/dialects` has `stars`, `path_glob`, `sql_like`, `sqlite_like`, `sqlite_glob`, `prefix` and `literal`. Use the two `LIKE` dialects with `ESCAPE '\'`. To describe another, give a `Syntax` the fields that it needs. For example, `Dialect(Syntax { any_run: '*', run_places: :end })` is a store whose only wildcard is a star at the end.

| Field | Meaning |
|-|-|
| `any_run`, `any_char`, `any_digit` | The wildcards, such as `'*'`, `'?'` and `'#'` |
| `run_places` | Where `any_run` may go: `:anywhere` (the default), `:start`, `:end` or `:both_ends` |
| `extent` | How much of a string a pattern matches: `:whole` (the default), `:prefix`, `:suffix` or `:substring` |
| `classes` | `Classes {}` for `[^a-z]`. Its fields are `open`, `close`, `negators`, `range`, `has_escapes` and `close_starts_range`, which is false if `[]-a]` is three characters, as in SQLite |
| `alternatives` | `Alternatives {}` for `{a,b}`. Its fields are `open`, `divider`, `close` and `has_number_ranges`, which is false by default |
| `escape` | The character that makes the next one literal |
| `reserved` | Other characters that must be escaped when they're written |
| `case` | `:sensitive` (the default), `:ignore_ascii` or `:ignore_unicode` (simple case folding) |
| `separator` | A character that wildcards and classes don't match |
| `globstar` | Lets `**` cross separators, `:anywhere` or only as a `:whole_segment` |

Some engines, such as bash, expand groups first, and would find a `**` in `{*,a/}*`. So for a target that has a globstar, such stars are respelled, as in `{*,a/*}`. `simplify` may leave them as you typed them.

A character is a Unicode code point. A translation is only as right as its dialects, and they can't describe an engine whose `?` matches a byte, or a collation that ignores accents. Nor do the two SQLite dialects know that SQLite reads U+FFFF as U+FFFD.

### Lists of includes and excludes
A list's text has a rule on each line, and a leading `!` marks an exclude. The last rule that matches a string decides, and a string that none matches isn't selected. A list that starts with an exclude acts as if a rule including every string came first. Empty lines are skipped, and nothing is trimmed. One byte order mark, U+FEFF, is skipped at the very start of the text, and isn't counted in positions. Anywhere else, and in a single pattern, it's an ordinary character.

**Each of these can quietly change what a list selects:**
- A list has no comments. In `# secrets`, `!**/*.key` the first line is an include, so the list selects only the name `# secrets`.
- A line's `!` wins over a dialect's escape. If `!` is your escape for `LIKE`, the line `!%abc` excludes `%abc`, although as a single pattern it's the literal text `%abc`.
- `simplify` isn't safe on a list's lines. It turns the include `\!x` into `!x`, which is an exclude.
- `[[:digit:]]` isn't a named class, in a list or anywhere else. It's a class and then a `]`, so `log[[:digit:]]` matches `logd]` and not `log1`. Write `log[0-9]`.

Don't translate an exclude by itself and put `NOT` before it. It may be widened, and then loses strings that no second check can bring back. Translate the whole list:

```stet
import local/wildcards
import local/wildcards/dialects

fn any_like(patterns: [Text]) -> Text {
  if patterns.is_empty() { return "FALSE" }
  patterns.map(_ => `path LIKE ? ESCAPE '\'`).join(" OR ")
}

fn main() {
  list = wildcards.parse_list("src/**\n!src/vendor/**\n!src/*.tmp", dialects.path_glob)
  translation = list.translate(dialects.sql_like)
  filter = translation.filter()
  (find, to_find) = match filter.find {
    :any_of(patterns) => (any_like(patterns), copy patterns)
    :everything => (Text("TRUE"), List<Text>())
  }

  // (path LIKE ? ESCAPE '\') AND NOT (path LIKE ? ESCAPE '\')
  condition = "({find}) AND NOT ({any_like(filter.leave_out)})"
  parameters = to_find + filter.leave_out  // src/% and src/vendor/%
  Console.print("{condition} with {parameters}")

  // LIKE can't say `src/*.tmp`. Say that the query found these. The second check drops src/a.tmp.
  var found: List<Text> = ["src/a.c", "src/a.tmp", "src/old/b.tmp"]
  if translation.needs_second_check() { found.retain(path => list.matches(path)) }
  Console.print("{found}")
}
```

The includes are widened like one group's alternatives, less those that a later exclude covers. Of an exclude, you only get what the target can say exactly and no later include may bring back. If that isn't all of it that matters, `lost` has `exclusion`.

`max_patterns` counts both kinds together. The includes take their room first. Next come the excludes that fit whole, in order, and then parts of the others. The first two [known limits](#known-limits) are exceptions to this and to the paragraph above.

### Ranges of numbers
In `path_glob`, `logs/2026-{01..06}/**` matches six months' folders. A range is an alternative that's just two numbers in ASCII digits with `..` between them. It can be alone in its group or among others, as in `{1..3,7,10..12}`.
- It matches each whole number from one end to the other, both included. The larger may come first.
- If either end has two or more digits and starts with 0, every number is padded with zeros to the longer end's width. So `{08..100}` matches `008` and not `08`.
- A range of over 1,000 numbers, or with an end of over 18 digits, is refused as `range_too_large`, at its first digit.
- There are no signs, steps or ranges of letters. Those stay plain text, so `{-1..1}`, `{1..9..2}` and `{a..e}` match just `-1..1`, `1..9..2` and `a..e`. To match the text `1..3` in a group, type `{1\..3}`.

A translation is as exact as it would be with the numbers typed out, except that a range counts as one alternative for the ceiling. It spells them with classes, groups or several patterns, and never as a range.

To give your own dialect ranges, say `alternatives: Alternatives { has_number_ranges: true }`. One that copies `path_glob`'s `alternatives` has them too. It's refused with `two_meanings` if a dot or an ASCII digit is one of its marks, though its separator may be a dot.

### When alternatives don't fit
The alternatives that start most alike are merged first, since an index can only use a pattern's start. So the list `logs/{2020..2026}/{01..12}/**`, `{images,css,fonts}/**` loses its months and keeps its folders, in either order. If that would still fetch everything, and your limits have room for a pattern for each character that a match can start with, you get those.

Merging two that start differently can swallow the rest, as `%.webp` and `%.xcf` become `%.%`. Those that end alike are then merged instead, as `%.dng` and `%.png` become `%._ng`, if that keeps more patterns apart. A target that can't match an end, such as `prefix`, gains nothing from it.

Neither helps if the alternatives have more first characters than there's room for, and more last characters too. You may then get only what they all share. With room for two, `**/*.{jpg,mp4,webp}` becomes `%.%`, which is every name with a dot, and names `alternatives`. Raise `max_patterns` to keep them apart.

### Ceilings
You can use a huge number to mean no limit. A translation is still widened to stay under these, and names what was lost:
- A `max_patterns` above 10,000 counts as 10,000. If you typed more alternatives than that, in all your groups together, the ceiling is their number instead. A range counts as one. In a list, they're counted over all the rules, and a rule with no group counts as one, as does the rule that's implied before a leading exclude.
- A class or a wildcard that matches over 1,000 characters is never spelled out one character at a time, as alternatives or as patterns.

### U+0000
SQLite stops reading a pattern at U+0000, and many other engines stop there or refuse it. So no translated or simplified pattern contains U+0000, unless your pattern or one of the two dialects contains it, or one of your classes matches that character alone. If one rule of a list asks for it in these ways, the whole list does.

The translation stays exact if the target has another spelling within your limits, even one that's longer or takes more patterns, as `?` can become `[^0]` and `0`. Otherwise it's widened, and names what was lost. A string that contains U+0000 is matched like any other.

A U+0000 that you type is passed on, since some stores use it in their keys. Some engines can't take it, so if yours can't, don't send it a pattern that has one.

### Cost
An everyday pattern takes well under a millisecond to translate. `matches` never backtracks. With the default limits:
- A group of 10,000 names, extensions or words between stars takes about a second at most.
- 10 KB of large classes takes 0.2 s and 25 MB in a target that has groups but no classes. As overlapping alternatives, they can take 3 s.
- 10,000 alternatives that have classes but no literal text, as in `{[ab][cd],[ab][ce]}`, take 6 s.
- Long repetitive text after a star, such as 60 KB of one letter, can take 10 s.
- A range costs what its numbers would typed out, in the second check too. `{1..1000}` takes 0.01 s to read and translate, but each KB of such ranges takes up to a second and 130 MB.

So limit the length of patterns from strangers. Keep the limits small for them too, since large ones are used to stay exact, and the cost grows with the number of patterns times their length. These are with no limit on patterns:

| Pattern | Target | Patterns | Time | Memory |
|-|-|-:|-:|-:|
| `?.c` | `sql_like` | 1 | under 0.01 s | |
| A phrase of 40 characters, from `sqlite_like` | `sql_like` | 8,192 | 0.3 s | 40 MB |
| `[0-9]` 10 times | `sql_like` | 10,000 | 0.5 s | 30 MB |
| A group of 20,000 names | `literal` | 20,000 | 1 s | 50 MB |
| A class of 1,000 characters, 1,400 times | `sql_like` | 1,000 | 6 s | 300 MB |
| `[0-9]` 1,000 times | `sql_like` | 10,000 | 6 s | 1 GB |
| `[0-9]` 2,000 times, so that each pattern is cut | `sql_like` | 10,000 | 45 s | 1 GB |
| 100 alternatives that start with large classes which overlap | `sql_like` | 1 | 17 s | 50 MB |

The last grows with the square of the alternatives. With either limit lifted, a long row of groups that have stars in them, such as `{*a*,b}` 100 times, can also take from seconds to minutes. With no limit on length, a target whose classes have no ranges takes 0.1 s for each class such as `[^a]`, and can be slow for a pattern that has none, as the [known limits](#known-limits) show.

A short list's groups can multiply into far more branches than it has bytes. So comparing them stops after a fixed amount of work, about a second's, and the answer is then wider than it might have been. Work is counted and not timed, so a list gets the same answer on every machine. That amount is allowed again for each 1,000 alternatives that you typed, and each 1,000 of `max_patterns`. With the default limits, the slowest lists of 100 bytes that a search found take 3 or 4 s.

A long list's cost grows with the square of its rules or alternatives. 2,000 everyday rules take 0.1 s, and 20,000 take 1 s, or 5 s with no limit on patterns. Two overlapping groups of 10,000 names take up to 5 s. Groups in a row multiply, so 1,000 rules of twelve groups each, all of which overlap, take over a minute, and several with no limit on patterns. An exclude that's sent in thousands of parts costs about what those patterns do in the table.
