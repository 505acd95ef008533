// Examples of alternatives that don't all fit, as a user would write them.

import wildcards { Limits, Loss, parse, parse_list }
import wildcards/dialects { path_glob, prefix, sql_like, sqlite_glob, sqlite_like }
import ./helpers { finds, room_for, to_find, wider_list }

// The patterns that don't start this way, in order.
fn outside(start: Str, patterns: [Text]) -> List<Text> {
  patterns.filter(pattern => not pattern.starts_with(start)).sorted()
}

const months = `logs/{2020..2026}/{01..12}/**`

test "one include's groups don't cost another its folders" {
  assets = `{images,css,fonts}/**`
  lines = each([months, assets], [assets, months])
  expect parse_list(lines.join("\n"), path_glob).translate(prefix).needs_second_check()
  expect outside("logs/202", to_find(lines, prefix)) == ["css/", "fonts/", "images/"]
  expect outside("logs/202", to_find(lines, sql_like)) == ["css/%", "fonts/%", "images/%"]
}

test "nor do one alternative's" {
  (target, end) = each((prefix, ""), (sqlite_glob, "*"))
  :any_of(patterns) = parse(`{logs/{2012..2026}/**,{images,css}/**}`, path_glob)
      .translate(target)
      .filter()
    else panic("no patterns")
  expect outside("logs/20", patterns) == ["css/{end}", "images/{end}"]
}

test "nor do the spellings of a folder whose case is ignored" {
  lines = ["logs/%", "data/%", "images/%", "reports/%", "backup/%"]
  expect parse_list(lines.join("\n"), sqlite_like).translate(prefix).needs_second_check()

  starts = to_find(lines, prefix, source: sqlite_like)
  expect starts.all(start => start.size > 0 and "LlDdIiRrBb".has(start[0]))
  expect finds(starts, prefix, each("LOGS/a", "Backup/a")) and not finds(starts, prefix, "tmp/a")
}

test "each first character gets a prefix, but only if they all fit" {
  list = parse_list("logs/%\ndata/%", sqlite_like)
  lost: List<Loss> = [:letter_case, :wildcard_position]
  expect list.translate(prefix, room_for(4)) == wider_list(["L", "l", "D", "d"], [], lost)
  expect list.translate(prefix, room_for(3)) == wider_list([""], [], lost)
}

test "folders are kept apart under a parent too, and keep what comes after them" {
  expect outside("a/logs/202", to_find(["a/{months}", `a/{images,icons,css}/**/*.png`], sql_like))
    == ["a/css/%.png", "a/icons/%.png", "a/images/%.png"]
}

const extensions = "jpg,png,gif,bmp,tiff,webp,svg,ico,heic,avif,raw,cr2,nef,dng,eps,xcf"

test "one extension too many doesn't lose the others" {
  (target, run) = each((sql_like, "%"), (sqlite_glob, "*"))
  expect parse("**/*.\{{extensions}}", path_glob).translate(target) is :exact(_)

  all = "{extensions},mp4".split(',').list()
  lines: List<Text> = each(["**/*.\{{all.join(",")}}"], all.map(end => "**/*.{end}"))
  patterns = to_find(lines.map(line => line[..]), target)
  expect patterns.size <= 16 and all.count(end => patterns.has("{run}.{end}")) >= 12
  expect all.all(end => finds(patterns, target, "a/b.{end}"))
  expect not finds(patterns, target, each("notes.txt", "index.html", "data.json"))
}

test "nor does it lose the other rules" {
  lines = "{extensions},mp4".split(',').map(end => "**/*.{end}") + [".gitignore", "src/**"]
  patterns = to_find(lines.map(line => line[..]), sql_like)
  expect patterns.has(each(".gitignore", "src/%", "%.raw"))
  expect not finds(patterns, sql_like, "notes.txt")
}

test "if neither starts nor ends are alike, the last are merged and may swallow the rest" {
  expect parse(`**/*.{jpg,tiff,webp}`, path_glob).translate(sql_like, Limits { max_patterns: 2 })
    == :wider(:any_of(["%.jpg", "%.____"]), [:alternatives])
  expect parse(`**/*.{jpg,mp4,webp}`, path_glob).translate(sql_like, Limits { max_patterns: 2 })
    == :wider(:any_of(["%.%"]), [:alternatives])
}

test "ends aren't merged for a store that would lose them anyway" {
  expect to_find(["a/\{{extensions},mp4}/**", `b/{x,y,z}/**`], prefix)
    == ["a/", "b/x/", "b/y/", "b/z/"]
}

test "ends aren't merged unless those that end alike would fit" {
  expect to_find([`{r,s}/{1..16}/**`], sql_like) == ["r/1%/%", "r/_/%", "s/1%/%", "s/_/%"]
}

test "rules that lose only a character aren't merged any further" {
  patterns = to_find([`r{1..10}/s{1..10}/**`, `!r{2..10}/s{2..10}/**`], sql_like)
  expect patterns.has("r_/s1/%") and not finds(patterns, sql_like, "r2/s2/a")
}

test "an end is kept even if it's also part of a shared start" {
  pattern = parse(`{bdg,cfff,df,dff,bg,fdbg}/**`, path_glob)
  expect pattern.translate(sql_like, Limits { max_patterns: 2 })
    == :wider(:any_of(["%f/%", "%g/%"]), [:alternatives])
}
