// Examples of alternatives that don't all fit, as a user would write them.

import wildcards { Dialect, Limits, parse, parse_list }
import wildcards/dialects { path_glob, prefix, sql_like, sqlite_glob, sqlite_like }

fn to_find(lines: [Str], target: Dialect, source: Dialect = path_glob) -> List<Text> {
  :any_of(patterns) =
    parse_list(lines.join("\n"), source).translate(target).filter().find else panic("no patterns")
  patterns
}

fn finds(patterns: [Text], target: Dialect, text: Str) -> Bool {
  patterns.any(pattern => parse(pattern, target).matches(text))
}

// The patterns that don't start this way, in order.
fn outside(start: Str, patterns: [Text]) -> List<Text> {
  patterns.filter(pattern => not pattern.starts_with(start)).sorted()
}

const months = `logs/{2020..2026}/{01..12}/**`

test "one include's groups don't cost another its folders" {
  assets = `{images,css,fonts}/**`
  lines = each([months, assets], [assets, months])
  expect parse_list(lines.join("\n"), path_glob).translate(prefix).needs_second_check()
  expect outside("logs/202", to_find(lines, prefix)) == ["css/", "fonts/", "images/"]
  expect outside("logs/202", to_find(lines, sql_like)) == ["css/%", "fonts/%", "images/%"]
}

test "nor do one alternative's" {
  (target, end) = each((prefix, ""), (sqlite_glob, "*"))
  :any_of(patterns) = parse(`{logs/{2012..2026}/**,{images,css}/**}`, path_glob)
      .translate(target)
      .filter()
    else panic("no patterns")
  expect outside("logs/20", patterns) == ["css/{end}", "images/{end}"]
}

test "nor do the spellings of a folder whose case is ignored" {
  lines = ["logs/%", "data/%", "images/%", "reports/%", "backup/%"]
  expect parse_list(lines.join("\n"), sqlite_like).translate(prefix).needs_second_check()

  starts = to_find(lines, prefix, sqlite_like)
  expect starts.all(start => start.size > 0 and "LlDdIiRrBb".has(start[0]))
  expect finds(starts, prefix, each("LOGS/a", "Backup/a")) and not finds(starts, prefix, "tmp/a")
}

test "folders are kept apart under a parent too, and keep what comes after them" {
  expect outside("a/logs/202", to_find(["a/{months}", `a/{images,icons,css}/**/*.png`], sql_like))
    == ["a/css/%.png", "a/icons/%.png", "a/images/%.png"]
}
