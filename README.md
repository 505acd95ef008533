# wildcards
A Stet package that rewrites a wildcard pattern for another dialect, such as a glob for SQL's `LIKE`, or for a store that only understands prefixes. You get one or several target patterns, within a size limit. They're either exact, or wider and marked as needing a second check.

Add it to your project with `stet add PATH_TO_THIS_FOLDER local/wildcards`.

```stet
import local/wildcards { Dialect, Limits, Syntax }
import local/wildcards/dialects

fn main() {
  pattern = wildcards.parse("sale_*.csv", dialects.stars)

  if pattern.translate(dialects.sql_like) is :exact(:any_of([like])) {
    Console.print(like)  // sale\_%.csv
  }

  // A dialect of your own, whose only wildcard is a star at the end.
  store = Dialect(Syntax { any_run: '*', run_places: :end })
  translation = pattern.translate(store, Limits { max_patterns: 4, max_length: 64 })
  match translation.filter() {
    :any_of(patterns) => Console.print("ask for {patterns.join(" or ")}")  // ask for sale_*
    :everything => Console.print("ask for every key")
  }

  if translation is :wider(_, lost) {
    for loss in lost { Console.print(loss.name) }  // wildcard_position
  }

  // Say that the store found these. The second check leaves ["sale_may.csv"].
  var found: List<Text> = ["sale_may.csv", "sale_may.pdf"]
  if translation.needs_second_check() { found.retain(key => pattern.matches(key)) }
  Console.print("{found}")
}
```

demo/main.stet is a longer example, which runs a glob on a store of prefixes.

## Calls
| Call | What it does |
|-|-|
| `Dialect(syntax)` | Declares a dialect. It fails if the syntax is ambiguous. |
| `parse(text, dialect)` | Reads and simplifies a pattern, or fails with the problem and its position. |
| `pattern.translate(target, limits)` | Returns `:exact(filter)` or `:wider(filter, lost)`. The default limits are 16 patterns of 1,000 bytes each. |
| `pattern.matches(text)` | The second check, by the rules of the pattern's own dialect. |
| `simplify(text, dialect)` | Tidies a pattern in its own dialect, so the glob `**/**/{b,a,c}.{txt,t*}` becomes `**/[a-c].t*`. |

A filter is `:any_of(patterns)`, or `:everything` if no pattern of the target was found that's wide enough. That only happens if the target can't match all strings within your limits. If its runs may go anywhere but stop at a separator, you get one pattern for each number of separators that your matches can have instead, such as `*/*` and `*/*/*`, so long as those fit. No patterns means that nothing can match. Patterns may overlap, so remove duplicates if you run them one at a time. They aren't quoted for SQL or a shell, so pass them as parameters.

`lost` lists some of `literal`, `letter_case`, `any_char`, `class`, `separator`, `wildcard_position`, `alternatives` and `length`. Each has an `explanation` to show people.

## Ceilings
You can use a huge number to mean no limit. A translation is still widened to stay under these, and names what was lost:
- A `max_patterns` above 10,000 counts as 10,000. If you typed more alternatives than that, in all your groups together, the ceiling is their number instead.
- A class or a wildcard that matches over 1,000 characters is never spelled out one character at a time, as alternatives or as patterns.

## Dialects
`wildcards/dialects` has `stars`, `path_glob`, `sql_like`, `sqlite_like`, `sqlite_glob`, `prefix` and `literal`. Use the two `LIKE` dialects with `ESCAPE '\'`. To describe another, give a `Syntax` the fields that it needs:

| Field | Meaning |
|-|-|
| `any_run`, `any_char`, `any_digit` | The wildcards, such as `'*'`, `'?'` and `'#'` |
| `run_places` | Where `any_run` may go: `:anywhere` (the default), `:start`, `:end` or `:both_ends` |
| `extent` | How much of a string a pattern matches: `:whole` (the default), `:prefix`, `:suffix` or `:substring` |
| `classes` | `Classes {}` for `[^a-z]`. Its fields are `open`, `close`, `negators`, `range`, `has_escapes` and `close_starts_range`, which is false if `[]-a]` is three characters, as in SQLite |
| `alternatives` | `Alternatives {}` for `{a,b}`. Its fields are `open`, `divider` and `close` |
| `escape` | The character that makes the next one literal |
| `reserved` | Other characters that must be escaped when they're written |
| `case` | `:sensitive` (the default), `:ignore_ascii` or `:ignore_unicode` (simple case folding) |
| `separator` | A character that wildcards and classes don't match |
| `globstar` | Lets `**` cross separators, `:anywhere` or only as a `:whole_segment` |

Some engines, such as bash, expand groups first, and would find a `**` in `{*,a/}*`. So for a target that has a globstar, such stars are respelled, as in `{*,a/*}`. `simplify` may leave them as you typed them.

A character is a Unicode code point. A translation is only as right as its dialects, and they can't describe an engine whose `?` matches a byte, or a collation that ignores accents.

## U+0000
SQLite stops reading a pattern at U+0000, and many other engines stop there or refuse it. So no translated or simplified pattern contains U+0000, unless your pattern or one of the two dialects contains it, or one of your classes matches that character alone.

The translation stays exact if the target has another spelling within your limits, even one that's longer or takes more patterns, as `?` can become `[^0]` and `0`. Otherwise it's widened, and names what was lost. A string that contains U+0000 is matched like any other.

A U+0000 that you type is passed on, since some stores use it in their keys. Some engines can't take it, so if yours can't, don't send it a pattern that has one.

## What's proved and what's tested
`accepts` in syntax/meaning.stet defines which strings the text of a pattern matches in a dialect. By that definition, these are proved for every pattern, dialect and limit, of the calls that return:
- The patterns that you get miss nothing that yours matches.
- If the translation is marked exact, they match nothing extra, so a literal stays literal. Otherwise it names at least one loss, and `needs_second_check` is true.
- Each translated pattern is well formed. Its escapes, classes and groups are complete, and its runs are where the target allows them. Each reserved character that it uses as a literal is escaped, or is in a class that has no escapes.
- The patterns fit your limits. Their number is checked on every call, and that merging always brings it down far enough is only tested.
- No limit gets you more patterns than the ceiling. Counting the alternatives that you typed is only tested.
- `matches` accepts just what your pattern does.
- What `simplify` returns matches just what your pattern does, and is no longer.
- No pattern that you get has a U+0000 that you didn't ask for.
- `Dialect` accepts a syntax just when no character has two meanings or is a mark whose case is ignored, and any globstar has the features that it needs.

The proofs stop at that definition, and at the tables that it shares with the code: which letters differ only by case, and what each `extent` and `run_places` allows. The case tables are tested against the `unicode` package's folding, for every character. The rest is tested from end to end against an independent matcher, on thousands of made-up dialects in which every mark varies. The two SQLite dialects are tested against SQLite itself, on short patterns. Nothing checks that any other dialect describes its engine rightly.

The proofs would also hold of code that refused every pattern or always fetched everything, and that definition allows any depth of groups and keeps stars apart. So these are only tested:
- A pattern is refused just when it's invalid, with the right problem and position.
- A translation is exact when it can be, a wider one is narrow, and it names the right losses.
- A target that can match all strings is never told to fetch `:everything`, and nor is one that has room for a pattern for each number of separators.
- `parse` accepts each translated pattern, so its groups are at most 100 deep.
- No translation has stars that would meet in a target that has a globstar.
- `simplify` finds a simpler spelling.
- A class or a wildcard of over 1,000 characters isn't spelled out.
- A U+0000 that you asked for is passed on.
- A call ends without a panic.

## Cost
An everyday pattern takes well under a millisecond to translate. `matches` never backtracks. With the default limits:
- A group of 10,000 names, extensions or words between stars takes about a second at most.
- 10 KB of large classes takes 0.2 s and 25 MB in a target that has groups but no classes. As overlapping alternatives, they can take 3 s.
- 10,000 alternatives that have classes but no literal text, as in `{[ab][cd],[ab][ce]}`, take 6 s.
- Long repetitive text after a star, such as 60 KB of one letter, can take 10 s.

So limit the length of patterns from strangers. Keep the limits small for them too, since large ones are used to stay exact, and the cost grows with the number of patterns times their length. These are with no limit on patterns:

| Pattern | Target | Patterns | Time | Memory |
|-|-|-:|-:|-:|
| `?.c` | `sql_like` | 1 | under 0.01 s | |
| A phrase of 40 characters, from `sqlite_like` | `sql_like` | 8,192 | 0.3 s | 40 MB |
| `[0-9]` 10 times | `sql_like` | 10,000 | 0.5 s | 30 MB |
| A group of 20,000 names | `literal` | 20,000 | 1 s | 50 MB |
| A class of 1,000 characters, 1,400 times | `sql_like` | 1,000 | 6 s | 300 MB |
| `[0-9]` 1,000 times | `sql_like` | 10,000 | 6 s | 1 GB |
| `[0-9]` 2,000 times, so that each pattern is cut | `sql_like` | 10,000 | 45 s | 1 GB |
| 100 alternatives that start with large classes which overlap | `sql_like` | 1 | 17 s | 50 MB |

The last grows with the square of the alternatives. With either limit lifted, a long row of groups that have stars in them, such as `{*a*,b}` 100 times, can also take from seconds to minutes. With no limit on length, a target whose classes have no ranges takes 0.1 s for each class such as `[^a]`.
