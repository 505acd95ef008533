# Reviews
Bugs 1, 2, 5 and 7 have since been fixed, and a byte order mark is now skipped. The rest are open.

## 2027-01-09, at bdd5800
Four bugs, all in lists: two are minutes of work on a short list, and two are answers that are wider than README.md and NOTES.md promise. I saw no missed string, no wrong `exact` and no panic.

### What I tried
All through a caller that isn't committed.
- About 90,000 random patterns, lists and simplifications, in the built-in dialects and made-up ones, with limits from 1 to the largest Int. I compared them with a matcher of my own and with their ranges typed out, and checked that what comes back parses and has no range or stars that meet.
- About 70,000 more, each by itself, as an include, as an exclude and as both, and with more room.
- 300 lists with ranges, run in SQLite by `LIKE` and by `GLOB`.
- The edges of ranges and of their dialects, and dates, shards and IP addresses with several ranges in a row.

### Bugs
Rules are in `path_glob`, the target can exclude and the limits are the defaults, unless given.

**1. One short exclude takes minutes, for a target that has groups.**
- Input: the list `!**/run-{1..500}/**/step-{1..500}.log`, to `path_glob`.
- Right: an answer in seconds at most. The pattern by itself takes 0.02 s, and this list takes 0.2 s with `max_patterns: 33`. README.md's only lists that take a minute have 1,000 rules.
- Got: 71 s, for 15 patterns to leave out. It's as slow with the numbers typed out. The 25 bytes `!**/*{1..1000}*{1..1000}*` took 344 s, so README.md's advice to limit the length and keep the limits small doesn't protect a service from its users.

**2. Two or three everyday rules that start with `**/` take most of a minute, for plain targets too.**
- Input: `**/{2000..2026}/{01..12}/{01..31}/**`, `!**/{2000..2023}/{01..12}/{01..31}/**`, to `sql_like`.
- Right: about a second. README.md gives that for 20,000 everyday rules, or a KB of ranges.
- Got: 38 s. `logs/**`, `!**/run-{1..100}/step-{1..100}/**`, `**/run-{1..100}/step-{90..100}/**` took 42 s, to `sql_like` or `prefix`.
- `**/run-{1..100}/step-{1..100}/**`, `!**/run-{1..50}/step-{1..50}/**` took 28 s to `sql_like`, and 15 s to a `prefix` that can't exclude. To `sql_like`, each rule by itself takes under 0.01 s, and the list takes 0.3 s without the leading `**/`.

**3. With two large groups in a rule, the alternatives of even the first aren't compared with other rules.**
- Input: `shard-{000..255}/part-{000..999}`, `!shard-{002..255}/**`, to a `prefix` that can't exclude.
- Right: only prefixes under `shard-000/` and `shard-001/`, and no `exclusion`. NOTES.md says that an include's alternative is dropped if a later exclude covers it, and only excuses the later groups of a long row. With `part-*` in place of the second range, that's the answer.
- Got: `shard-00` to `shard-09`, `shard-1` and `shard-2`, naming `exclusion`. So all 256 shards are listed to find two. With `!shard-{000..255}/**` the list selects nothing, and gets the same twelve prefixes, also with the numbers typed out. With 64 shards it's exact, with none.
- Likewise `shard-123/**`, `!shard-{000..122,124..999}/part-{000..999}` to `sql_like` should be exact, since NOTES.md says that literal starts which disagree are always seen to be apart. It names `exclusion`.

**4. Raising `max_patterns` past 65 can lose an exclude that fits.**
- Input: `logs/**`, `!logs/{2020..2026}/{01..12}/**`, to `sqlite_glob`, with `max_patterns: 66`.
- Right: exact. README.md says that the excludes which fit whole are sent whole, and this one fits in 14 patterns. It's exact with a limit of 16 or 65.
- Got: wider, naming `exclusion`, with 65 single months left out and nothing after `logs/2025/05/`.
- The list `!tmp_%`, from `sql_like` to `path_glob`, is exact with a limit of 16 or 65. With 66, 1,000 or no limit it gets the same pattern, `tmp{?,/}{*,*/**}`, but names `exclusion`.

### For the owner to decide
These are as README.md or NOTES.md says, but could hurt a user.
- **A byte order mark changes a list's first rule, with no warning.** A file saved with one, whose only line is `!**/*.key`, becomes an include and selects no ordinary name. Should `parse_list` drop the mark, or refuse it?
- **An exclude that's nearly right excludes nothing that was meant, and the answer is exact.** That goes for a trailing space, as in `!**/*.key `, for `!log[[:digit:]]`, and for `!d{1..9..2}` and the range in `!e{1, 2..3}`. Should any of these be refused?
- **The second check is slow with a large range.** 10,000 keys took 1.5 s with `logs/{2020..2026}/{01..12}/{01..31}/shard-{000..999}/**`, and 0.02 s with classes and `?`s in their place. That's 25 minutes for ten million keys.
- **A range that one pattern could say is marked wider.** `part-{000..199}` to `sqlite_glob` gets 16 patterns and a needless second check, though it's just `part-[01][0-9][0-9]`.
- **`simplify` isn't safe on a list's lines.** It turns `\!x` into `!x`, which `parse_list` reads as an exclude.

## 2027-01-09, second review, at 32be826
The first review looked at lists' excludes and at ranges, so this one looked at how narrow a wider answer is, at the names of losses, and at case and home-made dialects. Five more bugs: three are answers that fetch everything, or nearly, where a narrow one fits, one is over a minute of work, and one is a wrong loss. I saw no panic, and no missed string or wrong `exact` but for SQLite's reading of U+FFFF, below. The code hasn't changed, so the first review's bugs are still open.

### What I tried
All through a caller that isn't committed, which added the package as README.md says.
- README.md's two examples and the demo, which print what they should.
- About 400,000 path-like patterns, in the built-in dialects and made-up ones, and 600,000 lists whose rules are of mixed dialects. These were only checked for panics and time. Apart from bug 8, the slowest were a few excludes with several classes in a row, which took 6 s or more for a target that has groups but no classes.
- 100,000 patterns for losses that make no sense and literal text that goes missing. Others were given more and more room, and none that was exact stopped being so.
- 50,000 patterns with awkward classes and characters, run in SQLite and in Python's `fnmatch`.
- Groups of 10,000 real file names, lists of 2,000 rules like an ignore file's, with and without case, and groups nested 99 deep.

### Bugs
They're numbered on from the first review's. Patterns are in `path_glob` and the limits are the defaults, unless given. A second check still gives the right strings in each.

**5. Two everyday includes list the whole store, or don't, depending on their order.**
- Input: the list `logs/{2020..2026}/{01..12}/**`, `{images,css,fonts}/**`, to `prefix`.
- Right: prefixes under those four folders. With the rules swapped, or with `max_patterns: 14`, it gets ten: `logs/2020/` to `logs/2026/`, `images/`, `css/` and `fonts/`. README.md says that a wider translation is narrow, and NOTES.md that the earliest alternatives are kept apart and those that start most alike are merged first.
- Got: just the empty prefix, which is every key. To `sql_like` it's just `%s/%`.
- One pattern does it too. `{logs/{2012..2026}/**,{images,css}/**}` gets the empty prefix. To `sqlite_glob` it gets `*s/*`, though it's exact with its two alternatives swapped.
- So does ignoring case. The `sqlite_like` list `logs/%`, `data/%`, `images/%`, `reports/%`, `backup/%` gets the empty prefix, though the ten prefixes `L`, `l`, `D`, `d` and so on would fit.

**6. For a target with a whole-segment globstar, a cut or a merge can drop the start and leave just `**`.**
- Input: a list of 1,000 includes, `customer-N/invoice.pdf` and `customer-N/2026/notes.txt` for each N from 1 to 500, to `path_glob`.
- Right: patterns that start with `customer-`, as every rule does. `customer-{*,*/**}` would do, and `prefix` gets `customer-1` to `customer-9`.
- Got: just `**`, which is everything.
- `quarterly-report-2026-final-version/x.txt` to `path_glob` with `max_length: 30` gets `**` too, as does the `sqlite_like` pattern `quarterly report%` with 64. NOTES.md says that a pattern that's too long keeps its start, and `quarterly-report-2026*/**` fits.
- So does the `sql_like` pattern `sale_2026_01_15_%`, to `path_glob`'s syntax without its `alternatives`. There `sale%` gets `sale*` and `sale*/**`, which would do.

**7. One alternative too many can lose them all.**
- Input: `**/*.{jpg,png,gif,bmp,tiff,webp,svg,ico,heic,avif,raw,cr2,nef,dng,eps,xcf,mp4}`, to `sql_like`. That's 17 extensions, and it's exact without `mp4`.
- Right: most of them kept apart, as NOTES.md says. `%._ng` for two of them and the other 15 as they are would fit.
- Got: just `%.%`, which is every name with a dot in it. `sqlite_glob` gets `*.*`, though it could be exact with `*.[dp]ng`.

**8. With a large `max_length`, plain names take over a minute for a target whose classes have no ranges.**
- Input: the `sqlite_like` list of the 300 lines `report1.txt` to `report300.txt`, with `max_length: 2_000_000` or no limit. The target is `stars`' syntax with `classes: Classes { range: none }`.
- Right: well under a second. With `max_length: 1_000_000` the same answer takes 0.01 s. README.md only warns of 0.1 s for each class such as `[^a]`, and this list has no class.
- Got: 81 s. `shard-{000..255}/**`, from a `path_glob` that ignores case, took 25 s with no limit.

**9. A pattern that has no class is told that it lost a class, and not what it did lose.**
- Input: `logs`, from `stars`' syntax with `case: :ignore_unicode`, to `sql_like`.
- Right: `letter_case`, which `desk*` and `*.json` get. SPEC.md says that a translation says which features were lost.
- Got: `LOG_` and seven more, naming only `class`. So people are shown "a class of characters can't be written in the target within the limits".
- `shard-{10..29}/**` to `sql_like` also names only `class`, where `alternatives` is right. Its last ten were merged into `shard-2_/%`.

### For the owner to decide
These are as README.md or NOTES.md says, but could hurt a user.
- **A comment or a line of spaces above a list of excludes makes it select no ordinary name.** In `# secrets`, `!**/*.key` the comment is an include, so nothing else is included, and the answer is exact. Should README.md say that lists have no comments?
- **A list's `!` wins over a dialect's escape.** dialects.stet suggests `escape: '!'` for `LIKE`. The line `!%abc` is then an exclude of `%abc`, though as a pattern it's the literal text `%abc`. Should `parse_list` refuse such a dialect?
- **SQLite reads U+FFFF as U+FFFD, and the two SQLite dialects don't.** A negated class of just U+FFFD is exact in `sqlite_glob`, but SQLite then misses the string U+FFFF. That's rare, and README.md says that a translation is only as right as its dialects.
