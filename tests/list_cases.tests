// Examples of lists, as a user would write them.

import wildcards { ListError, PatternError, RuleList, parse, parse_list }
import wildcards/dialects

fn globs(lines: [Str]) -> RuleList { parse_list(lines.join("\n"), dialects.path_glob) }

test "the last rule that matches decides" {
  list = globs(["logs/**", "!**/*.gz", "!logs/tmp/**", "logs/2026/keep.gz"])
  expect list.matches(each("logs/2026/keep.gz", "logs/a.txt"))
  expect not list.matches(each("logs/b.gz", "logs/tmp/a.txt", "a.txt"))
}

test "a list that starts with an exclude selects the rest" {
  list = globs([`!{*.tmp,build/**}`])
  expect list.matches(each("src/a.tmp", "a.c", ""))
  expect not list.matches(each("a.tmp", "build/a.c"))
}

expect not globs([]).matches(each("", "a"))

test "each rule matches by its own dialect" {
  list = RuleList([
    :include(parse("src/", dialects.prefix)),
    :exclude(parse("%.tmp", dialects.sqlite_like)),
  ])

  expect list.matches("src/a.c")
  expect not list.matches(each("src/a.TMP", "SRC/a.c"))
}

test "the first bad line is refused, with its pattern's problem and position" {
  expect parse(`a{b`, dialects.path_glob) fails PatternError {
    problem: :unclosed_group,
    position: 1,
  }

  expect parse_list("*.c\r\n\r\n!a\{b\n" + each("", "["), dialects.path_glob) fails ListError {
    line: 3,
    problem: :unclosed_group,
    position: 1,
  }
}

expect "{ListError { line: 3, problem: :unclosed_class, position: 0 }}"
  == "line 3: the class isn't closed, at position 0"

test "only a line's first `!` marks an exclude" {
  expect globs([`\!x`]).matches("!x")
  expect not globs([`\!x`]).matches(each("x", "y", `\!x`))
  expect globs(["!!x"]).matches("x") and not globs(["!!x"]).matches("!x")
  expect globs(["!"]).matches("x") and not globs(["!"]).matches("")
}

test "empty lines are skipped, and nothing is trimmed" {
  list = parse_list("\n\r\n a \r\n#b\r\r\nc\rd\n \ne\r", dialects.path_glob)
  expect list.matches(each(" a ", "#b\r", "c\rd", " ", "e\r"))
  expect not list.matches(each("", "a", "#b", "c", "e"))
  expect globs(["\u{feff}a"]).matches("\u{feff}a") and not globs(["\u{feff}a"]).matches("a")
  expect globs(["", "!a"]).matches("b")
}
