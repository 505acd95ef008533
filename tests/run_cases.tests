// Examples of runs and globstars, in targets that limit where they go or what they cross.

import wildcards { Classes, Dialect, Limits, RunPlaces, Syntax, parse }
import wildcards/dialects
import ./helpers { exact, flat, from_glob, from_stars, groups, no_limit, wider }

test "a globstar also matches no segments at all" {
  expect from_glob("src/**/main.c", dialects.sql_like) == exact(["src/main.c", "src/%/main.c"])
  expect from_glob("src/**/*.c", dialects.sql_like) == exact(["src/%.c"])
}

test "a run that crosses separators is exact in a glob, if there's room" {
  no_groups = Dialect(Syntax { ..dialects.path_glob.syntax, alternatives: none })
  expect from_stars("*.c", no_groups) == exact(["**/*.c"])
  expect from_stars("src/a*", dialects.path_glob) == exact([`src/a{*,*/**}`])
  expect from_stars("src/a*b", no_groups) == exact(["src/a*b", "src/a*/**/*b"])
  expect from_stars("src/a*b", no_groups, Limits { max_patterns: 1 })
    == wider(["src/**/*b"], [:wildcard_position, :alternatives])
}

test "an implied run absorbs a written one that's next to it" {
  suffixes =
    Dialect(Syntax { ..dialects.stars.syntax, run_places: :start, extent: :suffix, separator: '.' })
  expect parse("*?a", suffixes).translate(suffixes) == exact(["?a"])
}

test "a leading run stays first when the wildcard after it becomes a choice" {
  suffixes = Dialect(Syntax { any_char: '?', extent: :suffix, separator: '/' })
  expect from_stars("*?a", suffixes) == exact(["?a", "/a"])
}

test "a run stays last when the wildcard before it becomes a choice" {
  store = Dialect(Syntax { any_char: '?', extent: each(:prefix, :substring), separator: '/' })
  expect from_stars("?*", store) == exact(["?", "/"])
  expect from_stars("?*", Dialect(Syntax { any_run: '*', run_places: :end, classes: Classes {} }))
    == exact(["[^0]*", "0*"])
}

test "a store of prefixes keeps the start of a pattern, even if its own star stops at separators" {
  store = Dialect(Syntax {
    any_run: '*',
    run_places: each(RunPlaces.all),
    extent: :prefix,
    separator: '/',
  })

  expect from_stars("logs/*.gz", store) == wider(["logs/"], [:wildcard_position])
  expect from_glob("a/**/report/**", store) == wider(["a/"], [:wildcard_position])
}

test "a star that stops at separators is kept where it can be" {
  stars = Syntax { any_run: '*', separator: '/' }
  expect from_glob("a/*/b/**/c", Dialect(Syntax { ..stars, extent: :prefix }))
    == wider(["a/*/b/"], [:wildcard_position])
  expect from_glob("a/**/*.gz", Dialect(Syntax { ..stars, extent: :suffix }))
    == wider([".gz"], [:wildcard_position])
  expect from_glob("a/b*.json", Dialect(Syntax { ..stars, run_places: :both_ends }))
    == wider(["a/b*"], [:wildcard_position])
}

test "a merge or a cut that takes in a separator doesn't fetch everything" {
  expect from_glob(`{ab/cd,xyz/w}`, flat(), Limits { max_patterns: 1 })
    == wider(["*/*"], [:alternatives])
  expect from_glob("reports/2026/summary.csv", flat(), Limits { max_length: 12 })
    == wider(["*/*/*"], [:length])

  paths = List.filled_by(17, at => "{Char('a' + u8(at))}{"x".repeat(at)}/{at}")
  expect from_glob(`{` + paths.join(",") + "}", flat()) == wider(["*/*"], [:alternatives])
}

test "each number of separators gets a pattern, if they all fit" {
  expect from_glob(`{a/b,xyz/w,c/d/e/f}`, flat(), Limits { max_patterns: 2, max_length: 7 })
      .filter()
    is :any_of([_, _])
  expect from_stars("a???", flat(), Limits { max_patterns: 4 })
    == wider(["*", "*/*", "*/*/*", "*/*/*/*"], [:separator])
  expect from_stars("a???", flat(), Limits { max_patterns: 3 }).filter() == :everything
  expect from_glob(`{a/b,c/d/e}`, flat(), Limits { max_patterns: 1 }).filter() == :everything
  expect from_glob("ab/cd/ef", flat(), Limits { max_length: 4 }).filter() == :everything
}

test "stars aren't written where they'd meet once the groups were expanded" {
  one = Limits { max_patterns: 1 }
  expect from_glob(`{*,a/}*`, dialects.path_glob, each(Limits {}, one)) == exact([`{*,a/*}`])
  expect from_glob(`*{,a/}*`, dialects.path_glob, one) == exact([`{*,*a/*}`])

  :exact(:any_of([glob])) =
    parse(`*{*/,a/,b*}`, groups()).translate(dialects.path_glob, one) else panic("not exact")
  expect not glob.contains(`*{*`) and not glob.contains(`*{{`)
}

test "a long row of groups whose stars meet is respelled without multiplying it out" {
  glob = `{b,*a*}`.repeat(40)
  expect from_glob(glob, dialects.path_glob, Limits { max_length: each(1000, no_limit) })
    == exact([`{b,*a*}` + `{b,{,?*}a*}`.repeat(39)])
}

test "stars that meet are only widened if no respelling fits" {
  (glob, target) = (`{a/,bc/,*}*`, dialects.path_glob)
  expect from_glob(glob, target, Limits { max_patterns: 1, max_length: 12 })
    == exact([`{a/*,bc/*,*}`])
  expect from_glob(glob, target, Limits { max_length: 11 }) is :exact(:any_of([_, _]))
  expect from_glob(glob, target, Limits { max_patterns: 1, max_length: 11 }).needs_second_check()
}

test "a target with no globstar keeps stars that meet" {
  target = Dialect(Syntax { ..dialects.path_glob.syntax, globstar: none })
  expect from_glob(`{*,a/}*`, target) == exact([`{*,a/}*`])
}
