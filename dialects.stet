// Common dialects. To vary one, start from its syntax, as in
// `Dialect(Syntax { ..dialects.sql_like.syntax, escape: '!' })`.

pub module

import ./wildcards { Alternatives, Classes, Dialect, Syntax }

// What people type in a search box: `*`, `?` and a backslash to escape them.
pub const stars: Dialect = declare(Syntax { any_run: '*', any_char: '?', escape: '\\' })

// Globs for paths, with classes, `{a,b}`, `{1..9}` and `**`. A leading dot is an ordinary
// character.
pub const path_glob: Dialect = declare(Syntax {
  ..stars.syntax,
  classes: Classes { negators: "!^" },
  alternatives: Alternatives { has_number_ranges: true },
  separator: '/',
  globstar: :whole_segment,
})

// SQL's `LIKE … ESCAPE '\'`, where case matters, as it does in Postgres.
pub const sql_like: Dialect = declare(Syntax { any_run: '%', any_char: '_', escape: '\\' })

// SQLite's `LIKE … ESCAPE '\'`, which ignores the case of ASCII letters.
pub const sqlite_like: Dialect = declare(Syntax { ..sql_like.syntax, case: :ignore_ascii })

// SQLite's `GLOB`, which has classes but no escape.
pub const sqlite_glob: Dialect =
  declare(Syntax { any_run: '*', any_char: '?', classes: Classes { close_starts_range: false } })

// A store that lists the keys which start with a given text.
pub const prefix: Dialect = declare(Syntax { extent: :prefix })

// A store that can only look up whole keys.
pub const literal: Dialect = declare(Syntax {})

fn declare(take syntax: Syntax) -> Dialect {
  Dialect(syntax) catch _ { panic("the built-in dialects are valid") }
}
