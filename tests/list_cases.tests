// Examples of lists, as a user would write them.

import wildcards {
  Classes, Dialect, Syntax, Limits, ListError, ListFilter, ListTranslation, Loss, PatternError,
  RuleList, parse, parse_list,
}
import wildcards/dialects { literal, path_glob, sql_like, sqlite_glob, sqlite_like }

fn globs(lines: [Str]) -> RuleList { parse_list(lines.join("\n"), path_glob) }

test "the last rule that matches decides" {
  list = globs(["logs/**", "!**/*.gz", "!logs/tmp/**", "logs/2026/keep.gz"])
  expect list.matches(each("logs/2026/keep.gz", "logs/a.txt"))
  expect not list.matches(each("logs/b.gz", "logs/tmp/a.txt", "a.txt"))
}

test "a list that starts with an exclude selects the rest" {
  list = globs([`!{*.tmp,build/**}`])
  expect list.matches(each("src/a.tmp", "a.c", ""))
  expect not list.matches(each("a.tmp", "build/a.c"))
}

expect not globs([]).matches(each("", "a"))

test "each rule matches by its own dialect" {
  list = RuleList([:include(parse("src/", dialects.prefix)), :exclude(parse("%.tmp", sqlite_like))])

  expect list.matches("src/a.c")
  expect not list.matches(each("src/a.TMP", "SRC/a.c"))
}

test "the first bad line is refused, with its pattern's problem and position" {
  expect parse(`a{b`, path_glob) fails PatternError { problem: :unclosed_group, position: 1 }

  expect parse_list("*.c\r\n\r\n!a\{b\n" + each("", "["), path_glob) fails ListError {
    line: 3,
    problem: :unclosed_group,
    position: 1,
  }
}

expect "{ListError { line: 3, problem: :unclosed_class, position: 0 }}"
  == "line 3: the class isn't closed, at position 0"

test "only a line's first `!` marks an exclude" {
  expect globs([`\!x`]).matches("!x")
  expect not globs([`\!x`]).matches(each("x", "y", `\!x`))
  expect globs(["!!x"]).matches("x") and not globs(["!!x"]).matches("!x")
  expect globs(["!"]).matches("x") and not globs(["!"]).matches("")
}

test "empty lines are skipped, and nothing is trimmed" {
  list = parse_list("\n\r\n a \r\n#b\r\r\nc\rd\n \ne\r", path_glob)
  expect list.matches(each(" a ", "#b\r", "c\rd", " ", "e\r"))
  expect not list.matches(each("", "a", "#b", "c", "e"))
  expect globs(["\u{feff}a"]).matches("\u{feff}a") and not globs(["\u{feff}a"]).matches("a")
  expect globs(["", "!a"]).matches("b")
}

fn exact(take find: List<Text>, take leave_out: List<Text>) -> ListTranslation {
  :exact(ListFilter { find: :any_of(find), leave_out })
}

fn wider(
  take find: List<Text>,
  take leave_out: List<Text>,
  take lost: List<Loss> = [:exclusion],
) -> ListTranslation {
  :wider(ListFilter { find: :any_of(find), leave_out }, lost)
}

fn room_for(max_patterns: Int) -> Limits { Limits { max_patterns } }

expect globs([]).translate(each(sql_like, literal)) == exact([], [])

test "includes share the limits" {
  list = globs(["src/**", "lib/**", "src/gen/**"])
  expect list.translate(sql_like) == exact(["src/%", "lib/%"], [])
  expect list.translate(sql_like, room_for(1)) == wider(["___/%"], [], [:alternatives])
  expect list.translate(path_glob, room_for(1)) == exact([`{src/**,lib/**}`], [])
}

test "an include's losses are named by its own dialect" {
  list = RuleList([:include(parse("1?", path_glob)), :include(parse("a%", sqlite_like))])
  expect list.translate(sql_like) == wider(["1_", "A%", "a%"], [], [:separator])
  expect list.translate(sql_like, room_for(1)) is :wider(_, lost) and not lost.has(:class)
}

test "an exclude isn't widened" {
  expect globs(["!*.tmp"]).translate(sql_like) == wider(["%"], [])
}

test "a list asks for U+0000 if any of its rules does" {
  no_negators = Dialect(Syntax { any_char: '?', classes: Classes { negators: "" } })
  class = "[^\u{2}-\u{10ffff}]"
  expect parse_list(class, sqlite_glob).translate(no_negators) == wider(["?"], [], [:class])
  expect parse_list("{class}\n!ab\u{0}", sqlite_glob).translate(no_negators).filter().find
    == :any_of(["[\u{0}\u{1}]"])
}

fn to_find(lines: [Str], target: Dialect, limits: Limits = Limits {}) -> List<Text> {
  :any_of(patterns) = globs(lines).translate(target, limits).filter().find else panic("no patterns")
  patterns
}

test "an include that a later exclude covers isn't asked for" {
  expect to_find(["src/**", "test/a/*.c", "!test/**"], sql_like) == ["src/%"]
  expect to_find(["src/**", "test/**", `!{docs,test}/**`], sql_like) == ["src/%"]
  expect to_find(["src/**", "build/a", "x/build/**", "!**/build/**"], sql_like) == ["src/%"]
  expect to_find(["src/**", "!test/**", "test/a"], sql_like) == ["src/%", "test/a"]
}

test "nor is an alternative of one" {
  expect to_find([`{app,lib,test}/**`, "!test/**"], path_glob) == [`{app,lib}/**`]
  expect to_find([`{a,b,c}/**`, "!b/**"], sqlite_glob) == ["[ac]/*"]
  expect to_find([`{src,lib}/**/*.{c,h,tmp}`, "!**/*.tmp"], sqlite_glob)
    == ["src/*.[ch]", "lib/*.[ch]"]
  expect to_find([`{src,lib}/{a,bc}`, "!lib/a"], sql_like) == ["src/a", "src/bc", "lib/bc"]
}

expect to_find(["log-[0-9][0-9]", "!log-20"], sqlite_glob) == ["log-[0-9][0-9]"]

test "an include isn't widened to do without one way of combining its groups" {
  glob = `{ab,cd}{ef,gh}{ij,kl}`
  expect to_find([glob, "!abefij"], path_glob, Limits { max_patterns: 1, max_length: glob.size })
    == [glob]
}
