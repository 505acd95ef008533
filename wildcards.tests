import ./dialects
import ./tests/helpers { exact, from_glob, from_sqlite, from_stars, glob, wider }

test "a pattern matches by the rules of its own dialect" {
  pictures = parse(`photos/**/[!.]*.{jpg,png}`, dialects.path_glob)
  expect pictures.matches(each("photos/é.jpg", "photos/2026/05/a.b.png"))
  expect not pictures.matches(each("photos/.a.jpg", "photos/a.JPG", "photos/a/.png"))
  expect parse("é_b", dialects.sqlite_like).matches("é🙂B")
  expect not parse("é_b", dialects.sqlite_like).matches("É🙂B")
}

test "stars become percent signs, and literals stay literal" {
  expect from_stars("report-??.*", dialects.sql_like) == exact(["report-__.%"])
  expect from_stars(`100%_\*\\*`, dialects.sql_like) == exact([`100\%\_*\\%`])
  expect from_stars(`[\?]*`, dialects.sqlite_glob) == exact(["[[][?]]*"])
}

test "a group's mark that can't be escaped is widened, even outside a group" {
  target = Dialect(Syntax { any_run: '*', any_char: '?', alternatives: Alternatives {} })
  expect parse(each("a,b", "a}b"), dialects.literal).translate(target) == wider(["a?b"], [:literal])
}

test "a store of prefixes gets what comes before the first wildcard" {
  expect from_stars("logs/*", dialects.prefix) == exact(["logs/"])
  expect from_stars("logs/*.gz", dialects.prefix) == wider(["logs/"], [:wildcard_position])
  expect from_glob(`{eu,us}/202[56]/**`, dialects.prefix)
    == exact(["eu/2025/", "eu/2026/", "us/2025/", "us/2026/"])
}

test "a target with no pattern that's wide enough is asked for everything" {
  expect from_stars("a*", dialects.literal) == :wider(:everything, [:wildcard_position])
  expect from_stars("*", dialects.literal) == :exact(:everything)
  expect from_stars("a*", Dialect(Syntax { any_run: '*', separator: '/' }))
    == :wider(:everything, [:separator])
}

test "only a wider translation needs a second check, whatever its filter" {
  target = each(dialects.prefix, dialects.literal)
  expect from_stars("a*b", target).needs_second_check()
  expect not from_stars("*", target).needs_second_check()
}

expect from_glob("a[/]*", dialects.prefix) == exact([])
expect from_stars("", dialects.sql_like) == exact([""])

test "a pattern is simplified in its own dialect" {
  expect simplify(`%%_%\a`, dialects.sql_like) == "_%a"
  expect simplify(`**/**/{b,a,c}.{txt,t*}`, dialects.path_glob) == "**/[a-c].t*"
}

test "a pattern with no simpler spelling is left as it is" {
  text = each("", "a?*", "a[/]")
  expect simplify(text, dialects.path_glob) == text
}

test "a negated class can stand in for a missing wildcard" {
  no_ranges = Dialect(Syntax { classes: Classes { range: none } })
  expect from_stars("a?", no_ranges) == exact(["a[^0]", "a0"])
}

test "a leading `]` starts no range in SQLite's GLOB" {
  expect from_sqlite("[]-_]", dialects.sql_like) == exact(["-", "]", `\_`])
  expect from_sqlite("[]-.]", dialects.sql_like) == exact(["-", ".", "]"])
  expect from_sqlite("[]--/]", dialects.sql_like) == exact(["-", ".", "/", "]"])
  expect simplify("[^]-a]", dialects.sqlite_glob) == "[^]a-]"
}

expect from_glob("[]-_]", dialects.sql_like) == exact(["]", "^", `\_`])

test "classes have no POSIX names" {
  pattern = glob("log[[:digit:]]")
  expect pattern.matches("logd]") and not pattern.matches("log1")
  expect pattern.translate(dialects.literal)
    == exact(["log:]", "log[]", "logd]", "logg]", "logi]", "logt]"])
}
