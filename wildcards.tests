import ./dialects
import ./tests/helpers {
  caseless_glob, exact, finds, from_glob, from_sqlite, from_stars, groups, no_limit, wider,
}

test "a pattern matches by the rules of its own dialect" {
  pictures = parse(`photos/**/[!.]*.{jpg,png}`, dialects.path_glob)
  expect pictures.matches(each("photos/é.jpg", "photos/2026/05/a.b.png"))
  expect not pictures.matches(each("photos/.a.jpg", "photos/a.JPG", "photos/a/.png"))
  expect parse("é_b", dialects.sqlite_like).matches("é🙂B")
  expect not parse("é_b", dialects.sqlite_like).matches("É🙂B")
}

test "stars become percent signs, and literals stay literal" {
  expect from_stars("report-??.*", dialects.sql_like) == exact(["report-__.%"])
  expect from_stars(`100%_\*\\*`, dialects.sql_like) == exact([`100\%\_*\\%`])
  expect from_stars(`[\?]*`, dialects.sqlite_glob) == exact(["[[][?]]*"])
}

test "a store of prefixes gets what comes before the first wildcard" {
  expect from_stars("logs/*", dialects.prefix) == exact(["logs/"])
  expect from_stars("logs/*.gz", dialects.prefix) == wider(["logs/"], [:wildcard_position])
  expect from_glob(`{eu,us}/202[56]/**`, dialects.prefix)
    == exact(["eu/2025/", "eu/2026/", "us/2025/", "us/2026/"])
}

test "a globstar also matches no segments at all" {
  expect from_glob("src/**/main.c", dialects.sql_like) == exact(["src/main.c", "src/%/main.c"])
  expect from_glob("src/**/*.c", dialects.sql_like) == exact(["src/%.c"])
}

test "a pattern that another covers is left out, with its losses" {
  one = Limits { max_patterns: 1 }
  expect from_glob(`{a,a/b}{/**,/c}`, dialects.prefix, one) == exact(["a/"])
}

test "alternatives that don't fit are widened" {
  pictures = `**/*.{jpg,jpeg,png}`
  expect from_glob(pictures, dialects.sql_like, Limits { max_patterns: 3 })
    == exact(["%.jpg", "%.jpeg", "%.png"])
  expect from_glob(pictures, dialects.sql_like, Limits { max_patterns: 2 })
    == wider(["%.jp%g", "%.png"], [:alternatives])
  expect from_glob(pictures, dialects.sql_like, Limits { max_length: 4 })
    == wider(["%.j%", "%.p%"], [:length])
}

test "a group that's too long is shared among patterns" {
  expect from_glob(`{one,two,six,ten}`, dialects.path_glob, Limits { max_length: 9 })
    == exact([`{one,two}`, `{six,ten}`])
}

test "2^100 alternatives are never listed" {
  many = `{ab,cd}`.repeat(100)
  expect from_glob(many, dialects.path_glob) == exact([many])
  expect from_glob(many, dialects.sql_like, Limits { max_patterns: 2 })
    == wider(["ab" + "_".repeat(198), "cd" + "_".repeat(198)], [:alternatives])
}

test "a target with no pattern that's wide enough is asked for everything" {
  expect from_stars("a*", dialects.literal) == :wider(:everything, [:wildcard_position])
  expect from_stars("*", dialects.literal) == :exact(:everything)
  expect from_stars("a*", Dialect(Syntax { any_run: '*', separator: '/' }))
    == :wider(:everything, [:separator])
}

test "only a wider translation needs a second check, whatever its filter" {
  target = each(dialects.prefix, dialects.literal)
  expect from_stars("a*b", target).needs_second_check()
  expect not from_stars("*", target).needs_second_check()
}

expect from_glob("a[/]*", dialects.prefix) == exact([])
expect from_stars("", dialects.sql_like) == exact([""])

test "a run that crosses separators is exact in a glob, if there's room" {
  no_groups = Dialect(Syntax { ..dialects.path_glob.syntax, alternatives: none })
  expect from_stars("*.c", no_groups) == exact(["**/*.c"])
  expect from_stars("src/a*", dialects.path_glob) == exact([`src/a{*,*/**}`])
  expect from_stars("src/a*b", no_groups) == exact(["src/a*b", "src/a*/**/*b"])
  expect from_stars("src/a*b", no_groups, Limits { max_patterns: 1 })
    == wider(["src/**/*b"], [:wildcard_position, :alternatives])
}

test "a pattern is simplified in its own dialect" {
  expect simplify(`%%_%\a`, dialects.sql_like) == "_%a"
  expect simplify(`**/**/{b,a,c}.{txt,t*}`, dialects.path_glob) == "**/[a-c].t*"
}

test "a pattern with no simpler spelling is left as it is" {
  text = each("", "a?*", "a[/]")
  expect simplify(text, dialects.path_glob) == text
}

test "an implied run absorbs a written one that's next to it" {
  suffixes =
    Dialect(Syntax { ..dialects.stars.syntax, run_places: :start, extent: :suffix, separator: '.' })
  expect parse("*?a", suffixes).translate(suffixes) == exact(["?a"])
}

test "a leading run stays first when the wildcard after it becomes a choice" {
  suffixes = Dialect(Syntax { any_char: '?', extent: :suffix, separator: '/' })
  expect from_stars("*?a", suffixes) == exact(["?a", "/a"])
}

test "a negated class can stand in for a missing wildcard" {
  no_ranges = Dialect(Syntax { classes: Classes { range: none } })
  expect from_stars("a?", no_ranges) == exact(["a[^0]", "a0"])
}

test "a leading `]` starts no range in SQLite's GLOB" {
  expect from_sqlite("[]-_]", dialects.sql_like) == exact(["-", "]", `\_`])
  expect from_sqlite("[]-.]", dialects.sql_like) == exact(["-", ".", "]"])
  expect from_sqlite("[]--/]", dialects.sql_like) == exact(["-", ".", "/", "]"])
  expect simplify("[^]-a]", dialects.sqlite_glob) == "[^]a-]"
}

expect from_glob("[]-_]", dialects.sql_like) == exact(["]", "^", `\_`])

test "a store of prefixes keeps the start of a pattern, even if its own star stops at separators" {
  store = Dialect(Syntax {
    any_run: '*',
    run_places: each(RunPlaces.all),
    extent: :prefix,
    separator: '/',
  })

  expect from_stars("logs/*.gz", store) == wider(["logs/"], [:wildcard_position])
  expect from_glob("a/**/report/**", store) == wider(["a/"], [:wildcard_position])
}

test "a star that stops at separators is kept where it can be" {
  stars = Syntax { any_run: '*', separator: '/' }
  expect from_glob("a/*/b/**/c", Dialect(Syntax { ..stars, extent: :prefix }))
    == wider(["a/*/b/"], [:wildcard_position])
  expect from_glob("a/**/*.gz", Dialect(Syntax { ..stars, extent: :suffix }))
    == wider([".gz"], [:wildcard_position])
  expect from_glob("a/b*.json", Dialect(Syntax { ..stars, run_places: :both_ends }))
    == wider(["a/b*"], [:wildcard_position])
}

test "a run stays last when the wildcard before it becomes a choice" {
  store = Dialect(Syntax { any_char: '?', extent: each(:prefix, :substring), separator: '/' })
  expect from_stars("?*", store) == exact(["?", "/"])
  expect from_stars("?*", Dialect(Syntax { any_run: '*', run_places: :end, classes: Classes {} }))
    == exact(["[^0]*", "0*"])
}

test "a long pattern that ends in an empty class doesn't use up the stack" {
  set_time_limit(120s)
  expect from_glob("a".repeat(2_000_000) + "[/]", dialects.sql_like) == exact([])
}

// Ten thousand different words of letters.
fn group_of(before: Str, after: Str) -> Text {
  words = List.filled_by(10_000, number => {
    Text.from_chars(number.zero_pad(4).bytes.map(digit => Char(digit - '0' + 'a')))
  })

  `{` + words.map(word => "{before}{word}{after}").join(",") + "}"
}

test "many extensions are quickly widened to a prefix" {
  expect from_glob(group_of("*.", ""), dialects.prefix).filter() == :any_of([""])
}

test "many names whose case is ignored are quickly widened" {
  expect parse(group_of("customer", ""), caseless_glob()).translate(dialects.sql_like).filter()
    == :any_of(["_".repeat(12)])
}

test "many words between wildcards are read quickly" {
  expect parse(group_of("*", "*"), dialects.path_glob).matches("xjihgx")
}

test "a wildcard isn't spelled out, whatever the limits" {
  expect from_glob("?.c", dialects.sql_like, Limits { max_patterns: no_limit })
    == wider(["_.c"], [:separator])
  expect from_glob("?.c", groups(), Limits { max_length: no_limit }) == wider(["?.c"], [:separator])
}

test "a class is only spelled out if it has at most 1,000 characters" {
  limits = Limits { max_patterns: no_limit }
  expect from_glob("[\u{100}-\u{4e7}]", dialects.sql_like, limits) is :exact(:any_of(patterns))
    and patterns.size == 1000
  expect from_glob("[\u{100}-\u{4e8}]", dialects.sql_like, limits) == wider(["_"], [:class])
}

test "characters that are typed as alternatives stay exact, however many there are" {
  chars = List.filled_by(1100, at => "{Char.of(u32(0x4e00 + at)) else panic("no surrogate")}")
  group =
    each(`{` + chars.join(",") + "}", "\{[{chars[0]}-{chars[599]}],[{chars[600]}-{chars[1099]}]}")
  expect from_glob(group, dialects.literal, Limits { max_patterns: no_limit }) == exact(chars)
}

test "a pattern with many groups is still split if a run takes them in" {
  expect from_glob(`{a*,b*}` + `{cd,ef}`.repeat(20), dialects.prefix)
    == wider(["a", "b"], [:separator, :wildcard_position])
}

fn flat() -> Dialect {
  Dialect(Syntax { ..dialects.stars.syntax, classes: Classes {}, separator: '/' })
}

test "a merge or a cut that takes in a separator doesn't fetch everything" {
  expect from_glob(`{ab/cd,xyz/w}`, flat(), Limits { max_patterns: 1 })
    == wider(["*/*"], [:alternatives])
  expect from_glob("reports/2026/summary.csv", flat(), Limits { max_length: 12 })
    == wider(["*/*/*"], [:length])

  paths = List.filled_by(17, at => "{Char('a' + u8(at))}{"x".repeat(at)}/{at}")
  expect from_glob(`{` + paths.join(",") + "}", flat()) == wider(["*/*"], [:alternatives])
}

test "each number of separators gets a pattern, if they all fit" {
  expect from_glob(`{a/b,xyz/w,c/d/e/f}`, flat(), Limits { max_patterns: 2, max_length: 7 })
      .filter()
    is :any_of([_, _])
  expect from_stars("a???", flat(), Limits { max_patterns: 4 })
    == wider(["*", "*/*", "*/*/*", "*/*/*/*"], [:separator])
  expect from_stars("a???", flat(), Limits { max_patterns: 3 }).filter() == :everything
  expect from_glob(`{a/b,c/d/e}`, flat(), Limits { max_patterns: 1 }).filter() == :everything
  expect from_glob("ab/cd/ef", flat(), Limits { max_length: 4 }).filter() == :everything
}

test "stars aren't written where they'd meet once the groups were expanded" {
  one = Limits { max_patterns: 1 }
  expect from_glob(`{*,a/}*`, dialects.path_glob, each(Limits {}, one)) == exact([`{*,a/*}`])
  expect from_glob(`*{,a/}*`, dialects.path_glob, one) == exact([`{*,*a/*}`])

  :exact(:any_of([glob])) =
    parse(`*{*/,a/,b*}`, groups()).translate(dialects.path_glob, one) else panic("not exact")
  expect not glob.contains(`*{*`) and not glob.contains(`*{{`)
}

test "a long row of groups whose stars meet is respelled without multiplying it out" {
  glob = `{b,*a*}`.repeat(40)
  expect from_glob(glob, dialects.path_glob, Limits { max_length: each(1000, no_limit) })
    == exact([`{b,*a*}` + `{b,{,?*}a*}`.repeat(39)])
}

test "stars that meet are only widened if no respelling fits" {
  (glob, target) = (`{a/,bc/,*}*`, dialects.path_glob)
  expect from_glob(glob, target, Limits { max_patterns: 1, max_length: 12 })
    == exact([`{a/*,bc/*,*}`])
  expect from_glob(glob, target, Limits { max_length: 11 }) is :exact(:any_of([_, _]))
  expect from_glob(glob, target, Limits { max_patterns: 1, max_length: 11 }).needs_second_check()
}

test "a target with no globstar keeps stars that meet" {
  target = Dialect(Syntax { ..dialects.path_glob.syntax, globstar: none })
  expect from_glob(`{*,a/}*`, target) == exact([`{*,a/}*`])
}

test "a pattern that's nested 100 deep doesn't come back too deep to parse" {
  (glob, bs) = (`{a,b`.repeat(100) + "[xy]" + "}".repeat(100), "b".repeat(100))
  limits = Limits { max_patterns: each(16, 1) }
  :any_of(patterns) = from_glob(glob, groups(), limits).filter() else panic("no patterns")
  for pattern in patterns { expect parse(pattern, groups()) succeeds }
  for text in ["a", "ba", "{bs}x", "{bs}y"] { expect finds(patterns, groups(), text) }
}

test "a pattern that needs no more than 100 groups stays in one piece" {
  glob = `{a,b`.repeat(99) + "[xy]" + "}".repeat(99)
  expect from_glob(glob, groups()) is :exact(:any_of([_]))
}
