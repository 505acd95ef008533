# Reviews

## 2027-01-09, at bdd5800
Four bugs, all in lists: two are minutes of work on a short list, and two are answers that are wider than README.md and NOTES.md promise. I saw no missed string, no wrong `exact` and no panic.

### What I tried
All through a caller that isn't committed.
- About 90,000 random patterns, lists and simplifications, in the built-in dialects and made-up ones, with limits from 1 to the largest Int. I compared them with a matcher of my own and with their ranges typed out, and checked that what comes back parses and has no range or stars that meet.
- About 70,000 more, each by itself, as an include, as an exclude and as both, and with more room.
- 300 lists with ranges, run in SQLite by `LIKE` and by `GLOB`.
- The edges of ranges and of their dialects, and dates, shards and IP addresses with several ranges in a row.

### Bugs
Rules are in `path_glob`, the target can exclude and the limits are the defaults, unless given.

**1. One short exclude takes minutes, for a target that has groups.**
- Input: the list `!**/run-{1..500}/**/step-{1..500}.log`, to `path_glob`.
- Right: an answer in seconds at most. The pattern by itself takes 0.02 s, and this list takes 0.2 s with `max_patterns: 33`. README.md's only lists that take a minute have 1,000 rules.
- Got: 71 s, for 15 patterns to leave out. It's as slow with the numbers typed out. The 25 bytes `!**/*{1..1000}*{1..1000}*` took 344 s, so README.md's advice to limit the length and keep the limits small doesn't protect a service from its users.

**2. Two or three everyday rules that start with `**/` take most of a minute, for plain targets too.**
- Input: `**/{2000..2026}/{01..12}/{01..31}/**`, `!**/{2000..2023}/{01..12}/{01..31}/**`, to `sql_like`.
- Right: about a second. README.md gives that for 20,000 everyday rules, or a KB of ranges.
- Got: 38 s. `logs/**`, `!**/run-{1..100}/step-{1..100}/**`, `**/run-{1..100}/step-{90..100}/**` took 42 s, to `sql_like` or `prefix`.
- `**/run-{1..100}/step-{1..100}/**`, `!**/run-{1..50}/step-{1..50}/**` took 28 s to `sql_like`, and 15 s to a `prefix` that can't exclude. To `sql_like`, each rule by itself takes under 0.01 s, and the list takes 0.3 s without the leading `**/`.

**3. With two large groups in a rule, the alternatives of even the first aren't compared with other rules.**
- Input: `shard-{000..255}/part-{000..999}`, `!shard-{002..255}/**`, to a `prefix` that can't exclude.
- Right: only prefixes under `shard-000/` and `shard-001/`, and no `exclusion`. NOTES.md says that an include's alternative is dropped if a later exclude covers it, and only excuses the later groups of a long row. With `part-*` in place of the second range, that's the answer.
- Got: `shard-00` to `shard-09`, `shard-1` and `shard-2`, naming `exclusion`. So all 256 shards are listed to find two. With `!shard-{000..255}/**` the list selects nothing, and gets the same twelve prefixes, also with the numbers typed out. With 64 shards it's exact, with none.
- Likewise `shard-123/**`, `!shard-{000..122,124..999}/part-{000..999}` to `sql_like` should be exact, since NOTES.md says that literal starts which disagree are always seen to be apart. It names `exclusion`.

**4. Raising `max_patterns` past 65 can lose an exclude that fits.**
- Input: `logs/**`, `!logs/{2020..2026}/{01..12}/**`, to `sqlite_glob`, with `max_patterns: 66`.
- Right: exact. README.md says that the excludes which fit whole are sent whole, and this one fits in 14 patterns. It's exact with a limit of 16 or 65.
- Got: wider, naming `exclusion`, with 65 single months left out and nothing after `logs/2025/05/`.
- The list `!tmp_%`, from `sql_like` to `path_glob`, is exact with a limit of 16 or 65. With 66, 1,000 or no limit it gets the same pattern, `tmp{?,/}{*,*/**}`, but names `exclusion`.

### For the owner to decide
These are as README.md or NOTES.md says, but could hurt a user.
- **A byte order mark changes a list's first rule, with no warning.** A file saved with one, whose only line is `!**/*.key`, becomes an include and selects no ordinary name. Should `parse_list` drop the mark, or refuse it?
- **An exclude that's nearly right excludes nothing that was meant, and the answer is exact.** That goes for a trailing space, as in `!**/*.key `, for `!log[[:digit:]]`, and for `!d{1..9..2}` and the range in `!e{1, 2..3}`. Should any of these be refused?
- **The second check is slow with a large range.** 10,000 keys took 1.5 s with `logs/{2020..2026}/{01..12}/{01..31}/shard-{000..999}/**`, and 0.02 s with classes and `?`s in their place. That's 25 minutes for ten million keys.
- **A range that one pattern could say is marked wider.** `part-{000..199}` to `sqlite_glob` gets 16 patterns and a needless second check, though it's just `part-[01][0-9][0-9]`.
- **`simplify` isn't safe on a list's lines.** It turns `\!x` into `!x`, which `parse_list` reads as an exclude.
