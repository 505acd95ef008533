// Short ways for tests to ask for a translation, and to say what they expect of it.

import wildcards {
  Alternatives, Classes, Dialect, Limits, ListFilter, ListTranslation, Loss, Pattern, RuleList,
  Syntax, Translation, parse, parse_list,
}
import wildcards/dialects { path_glob, sqlite_glob, stars }
import ./model { Model, without_ranges }

pub const no_limit = 1_000_000_000

// `stars` with groups, and so a dialect that has groups but no classes.
pub fn groups() -> Dialect {
  Dialect(Syntax { ..stars.syntax, alternatives: Alternatives {} })
}

// A dialect whose runs can't cross its separator.
pub fn flat() -> Dialect {
  Dialect(Syntax { ..stars.syntax, classes: Classes {}, separator: '/' })
}

pub fn caseless_glob() -> Dialect { Dialect(Syntax { ..path_glob.syntax, case: :ignore_ascii }) }

pub fn glob(text: Str) -> Pattern { parse(text, path_glob) }

pub fn globs(lines: [Str]) -> RuleList { parse_list(lines.join("\n"), path_glob) }

pub fn from_glob(text: Str, target: Dialect, limits: Limits = Limits {}) -> Translation {
  parse(text, path_glob).translate(target, limits)
}

pub fn from_stars(text: Str, target: Dialect, limits: Limits = Limits {}) -> Translation {
  parse(text, stars).translate(target, limits)
}

pub fn from_sqlite(text: Str, target: Dialect, limits: Limits = Limits {}) -> Translation {
  parse(text, sqlite_glob).translate(target, limits)
}

pub fn room_for(max_patterns: Int) -> Limits { Limits { max_patterns } }

pub fn exact(take patterns: List<Text>) -> Translation { :exact(:any_of(patterns)) }

pub fn wider(take patterns: List<Text>, take lost: List<Loss>) -> Translation {
  :wider(:any_of(patterns), lost)
}

pub fn exact_list(take find: List<Text>, take leave_out: List<Text>) -> ListTranslation {
  :exact(ListFilter { find: :any_of(find), leave_out })
}

pub fn wider_list(
  take find: List<Text>,
  take leave_out: List<Text>,
  take lost: List<Loss> = [:exclusion],
) -> ListTranslation {
  :wider(ListFilter { find: :any_of(find), leave_out }, lost)
}

// The patterns that the target is asked to find, for a list with these lines.
pub fn to_find(
  lines: [Str],
  target: Dialect,
  limits: Limits = Limits {},
  source: Dialect = path_glob,
) -> List<Text> {
  list = parse_list(lines.join("\n"), source)
  :any_of(patterns) = list.translate(target, limits).filter().find else panic("no patterns")
  patterns
}

// Whether the target finds a text by these patterns. The test fails if one of them has a U+0000,
// since an engine may stop reading there.
pub fn finds(patterns: [Text], target: Dialect, text: Str) -> Bool {
  expect not patterns.any(pattern => pattern.contains("\u{0}"))
  patterns.any(pattern => parse(pattern, target).matches(text))
}

// Checks the rules that each translated pattern has to keep, and returns the model's reading of it.
pub fn check_written(written: Str, target: Dialect, limits: Limits) -> Model {
  expect written.size <= limits.max_length
  expect parse(written, target) succeeds

  model = Model(written, target.syntax)
  expect not model.has_bare_reserved() and not model.has_stars_that_meet()
  expect model.branches == Model(written, without_ranges(target.syntax)).branches
  model
}
