// Examples of lists, as a user would write them.

import wildcards {
  Dialect, Syntax, Limits, ListError, ListFilter, PatternError, RuleList, parse, parse_list,
  simplify,
}
import wildcards/dialects { literal, path_glob, prefix, sql_like, sqlite_glob, sqlite_like, stars }
import ./helpers { caseless_glob, exact, exact_list, flat, globs, room_for, to_find, wider_list }

test "the last rule that matches decides" {
  list = globs(["logs/**", "!**/*.gz", "!logs/tmp/**", "logs/2026/keep.gz"])
  expect list.matches(each("logs/2026/keep.gz", "logs/a.txt"))
  expect not list.matches(each("logs/b.gz", "logs/tmp/a.txt", "a.txt"))
}

test "a list that starts with an exclude selects the rest" {
  list = globs([`!{*.tmp,build/**}`])
  expect list.matches(each("src/a.tmp", "a.c", ""))
  expect not list.matches(each("a.tmp", "build/a.c"))
}

expect not globs([]).matches(each("", "a"))

test "each rule matches by its own dialect" {
  list = RuleList([:include(parse("src/", prefix)), :exclude(parse("%.tmp", sqlite_like))])

  expect list.matches("src/a.c")
  expect not list.matches(each("src/a.TMP", "SRC/a.c"))
}

test "the first bad line is refused, with its pattern's problem and position" {
  expect parse(`a{b`, path_glob) fails PatternError { problem: :unclosed_group, position: 1 }

  expect parse_list("*.c\r\n\r\n!a\{b\n" + each("", "["), path_glob) fails ListError {
    line: 3,
    problem: :unclosed_group,
    position: 1,
  }
}

expect "{ListError { line: 3, problem: :unclosed_class, position: 0 }}"
  == "line 3: the class isn't closed, at position 0"

test "only a line's first `!` marks an exclude" {
  expect globs([`\!x`]).matches("!x")
  expect not globs([`\!x`]).matches(each("x", "y", `\!x`))
  expect globs(["!!x"]).matches("x") and not globs(["!!x"]).matches("!x")
  expect globs(["!"]).matches("x") and not globs(["!"]).matches("")
}

test "a line's `!` wins over a dialect's escape" {
  source = Dialect(Syntax { ..sql_like.syntax, escape: '!' })
  expect parse_list("!%abc", source).translate(sql_like) == exact_list(["%"], ["%abc"])
  expect parse("!%abc", source).translate(sql_like) == exact([`\%abc`])
}

test "simplifying a line can turn an include into an exclude" {
  expect simplify(`\!x`, path_glob) == "!x"
}

test "empty lines are skipped, and nothing is trimmed" {
  list = parse_list("\n\r\n a \r\n#b\r\r\nc\rd\n \ne\r", path_glob)
  expect list.matches(each(" a ", "#b\r", "c\rd", " ", "e\r"))
  expect not list.matches(each("", "a", "#b", "c", "e"))
  expect globs(["", "!a"]).matches("b")
}

test "a list has no comments, so one above its excludes is its only include" {
  list = globs(["# secrets", "!**/*.key"])
  expect list.translate(sql_like) == exact_list(["# secrets"], [])
  expect not list.matches("a.c")
}

expect globs([]).translate(each(sql_like, literal)) == exact_list([], [])

const byte_order_mark = "\u{feff}"

test "a byte order mark isn't part of the first rule" {
  keys = globs(["{byte_order_mark}!**/*.key"])
  expect keys.translate(sql_like) == exact_list(["%"], ["%.key"])
  expect keys.matches("a.c") and not keys.matches(each("a.key", "x/a.key"))
  expect globs(["{byte_order_mark}src/**", "lib/**"]).translate(prefix)
    == exact_list(["src/", "lib/"], [])
}

test "a byte order mark isn't counted in positions, and is no rule by itself" {
  expect globs([byte_order_mark + `a{b`]) fails ListError {
    line: 1,
    problem: :unclosed_group,
    position: 1,
  }

  expect globs([byte_order_mark]).translate(sql_like) == exact_list([], [])
  expect not globs([byte_order_mark]).matches(each("", byte_order_mark))
}

test "anywhere else, U+FEFF is an ordinary character" {
  marked = "{byte_order_mark}x"
  list = globs([each("\n", byte_order_mark) + marked])
  expect list.translate(literal) == exact_list([marked], [])
  expect list.matches(marked) and not list.matches("x")
  expect parse(marked, path_glob).matches(marked) and not parse(marked, path_glob).matches("x")
}

test "includes share the limits" {
  list = globs(["src/**", "lib/**", "src/gen/**"])
  expect list.translate(sql_like) == exact_list(["src/%", "lib/%"], [])
  expect list.translate(sql_like, room_for(1)) == wider_list(["___/%"], [], [:alternatives])
  expect list.translate(path_glob, room_for(1)) == exact_list([`{src/**,lib/**}`], [])
}

test "an include's losses are named by its own dialect" {
  list = RuleList([:include(parse("1?", path_glob)), :include(parse("a%", sqlite_like))])
  expect list.translate(sql_like) == wider_list(["1_", "A%", "a%"], [], [:separator])
  expect list.translate(sql_like, room_for(1)) is :wider(_, lost) and not lost.has(:class)
}

test "an exclude isn't widened" {
  expect globs(["!*.tmp"]).translate(sql_like) == wider_list(["%"], [])
}

test "an include that a later exclude covers isn't asked for" {
  expect to_find(["src/**", "test/a/*.c", "!test/**"], sql_like) == ["src/%"]
  expect to_find(["src/**", "test/**", `!{docs,test}/**`], sql_like) == ["src/%"]
  expect to_find(["src/**", "build/a", "x/build/**", "!**/build/**"], sql_like) == ["src/%"]
  expect to_find(["src/**", "!test/**", "test/a"], sql_like) == ["src/%", "test/a"]
}

test "nor is an alternative of one" {
  expect to_find([`{app,lib,test}/**`, "!test/**"], path_glob) == [`{app,lib}/**`]
  expect to_find([`{a,b,c}/**`, "!b/**"], sqlite_glob) == ["[ac]/*"]
  expect to_find([`{src,lib}/**/*.{c,h,tmp}`, "!**/*.tmp"], sqlite_glob)
    == ["src/*.[ch]", "lib/*.[ch]"]
  expect to_find([`{src,lib}/{a,bc}`, "!lib/a"], sql_like) == ["src/a", "src/bc", "lib/bc"]
}

expect to_find(["log-[0-9][0-9]", "!log-20"], sqlite_glob) == ["log-[0-9][0-9]"]

test "an include isn't widened to do without one way of combining its groups" {
  glob = `{ab,cd}{ef,gh}{ij,kl}`
  expect to_find([glob, "!abefij"], path_glob, Limits { max_patterns: 1, max_length: glob.size })
    == [glob]
}

test "excludes that the target can say are left out" {
  list = globs(["src/**", "!**/*.tmp", "!src/vendor/**", "!docs/**"])
  expect list.translate(sql_like) == exact_list(["src/%"], ["%.tmp", "src/vendor/%"])
  expect list.translate(sqlite_like) == wider_list(["src/%"], [], [:letter_case, :exclusion])
  expect list.matches(each("src/A.TMP", "src/Vendor/x"))
}

test "what a later include may bring back isn't left out" {
  expect globs(["logs/**", "!**/*.gz", "!logs/tmp/**", "logs/2026/keep.gz"]).translate(sql_like)
    == wider_list(["logs/%"], ["logs/tmp/%"])
}

test "a later include brings back nothing once it's covered itself" {
  expect globs(["a/**", "!a/b/**", "a/b/c", "!a/b/c"]).translate(sql_like)
    == exact_list(["a/%"], ["a/b/%"])
}

test "a target that can't exclude gets nothing to leave out" {
  lines = [`{app,lib,test}/**`, "!test/**"]
  expect globs(lines).translate(prefix, can_exclude: false) == exact_list(["app/", "lib/"], [])

  longer = globs(lines[..] + ["!lib/old/**"])
  expect longer.translate(prefix, can_exclude: false) == wider_list(["app/", "lib/"], [])
  expect longer.translate(prefix) == exact_list(["app/", "lib/"], ["lib/old/"])
}

test "an exclude that decides nothing isn't sent, and costs no exactness" {
  exclude = each("!docs/*.md", "!*.tmp", "!src", "!src/a/*\nsrc/a/**")
  expect globs(["src/**", exclude]).translate(sql_like) == exact_list(["src/%"], [])
  expect globs(["**/*.c", "!**/a*.h"]).translate(sql_like) == exact_list(["%.c"], [])
  expect globs(["src/**", "!lib/a/**", "lib/b/**"]).translate(sql_like)
    == exact_list(["src/%", "lib/b/%"], [])
  expect globs(["src/**", `!{docs/*.md,src/gen/**}`]).translate(sql_like)
    == exact_list(["src/%"], ["src/gen/%"])
}

test "an exclude that another leaves out costs no room and no exactness" {
  expect globs(["!**/*.tmp", each("!**/*.tmp", "!*.tmp"), "!a"]).translate(sql_like, room_for(3))
    == exact_list(["%"], ["%.tmp", "a"])
  expect globs(["!*.tmp", "!**/*.tmp"]).translate(sql_like) == exact_list(["%"], ["%.tmp"])
}

test "an exclude is sent as it was typed if that takes fewer patterns" {
  expect globs(["a1/**", "b2/**", `!{a,b}{1,2}/x`]).translate(sqlite_glob, room_for(3))
    == exact_list(["a1/*", "b2/*"], ["[ab][12]/x"])
}

expect globs(["!**"]).translate(each(sql_like, literal)) == exact_list([], [])

test "fetching everything takes no room" {
  expect globs(["!a"]).translate(literal, room_for(1))
    == :exact(ListFilter { find: :everything, leave_out: ["a"] })
}

test "the includes take their room first" {
  list = globs([`{src,lib}/**`, `!**/*.{bak,old,swp}`, "!**/*.tmp"])
  expect list.translate(sql_like, room_for(6))
    == exact_list(["src/%", "lib/%"], ["%.bak", "%.old", "%.swp", "%.tmp"])
  expect list.translate(sql_like, room_for(1))
    == wider_list(["___/%"], [], [:alternatives, :exclusion])
}

test "an exclude that's too long isn't cut" {
  expect globs(["src/**", "!src/generated/**"]).translate(sql_like, Limits { max_length: 8 })
    == wider_list(["src/%"], [])
}

test "an exclude gets the room that a pattern for each number of separators leaves" {
  list = globs(["reports/2026/*.csv", "!*/*/a.csv"])
  expect list.translate(flat(), Limits { max_patterns: 2, max_length: 12 })
    == wider_list(["*/*/*"], ["*/*/a.csv"], [:length])
  expect list.translate(flat(), Limits { max_patterns: 1, max_length: 12 })
    == wider_list(["*/*/*"], [], [:length, :exclusion])
}

const spellings: List<Text> = [
  "%.TMP", "%.TMp", "%.TmP", "%.Tmp", "%.tMP", "%.tMp", "%.tmP", "%.tmp",
]

expect parse_list("!%.tmp", sqlite_like).translate(sql_like) == exact_list(["%"], spellings)

test "the alternatives of an exclude that the target can say are sent" {
  expect globs([`!{*.tmp,build/**}`]).translate(sql_like) == wider_list(["%"], ["build/%"])
  expect globs(["!**/build/**"]).translate(prefix) == wider_list([""], ["build/"])
  expect globs(["!x[1a]"]).translate(sqlite_like) == wider_list(["%"], [])
  expect globs(["!0[1a]"]).translate(sqlite_like) == wider_list(["%"], ["01"])
}

test "so are those that no later include may bring back" {
  expect globs([`!{src,lib}/**/*.{o,a}`, "src/keep.o"]).translate(sql_like)
    == wider_list(["%"], ["src/%.a", "lib/%.a", "lib/%.o"])
  expect globs([`!{a,b,c}/**`, "a/keep"]).translate(sqlite_glob) == wider_list(["*"], ["[bc]/*"])

  list = RuleList([:exclude(parse("%.tmp", sqlite_like)), :include(parse("a.TMP", path_glob))])
  expect list.translate(sql_like) == wider_list(["%"], spellings[1..])
}

test "an exclude's globstar is only sent where no later include may bring it back" {
  list = globs(["!**/build/**", "docs/keep.txt"])
  expect list.translate(sql_like) == wider_list(["%"], ["build/%"])
  expect list.matches(each("docs/keep.txt", "a.c")) and not list.matches("x/build/a")
}

test "the parts of an exclude share a pattern if the target has groups" {
  target = Dialect(Syntax { ..sql_like.syntax, alternatives: wildcards.Alternatives {} })
  expect globs([`!{a/**,*.x,bc/**,*.y}`]).translate(target, room_for(2))
    == wider_list(["%"], [`{a/%,bc/%}`])
}

test "excludes that fit whole come before parts of the others" {
  expect globs([`{src,lib}/**`, `!**/*.{bak,old,swp}`, "!**/*.tmp"])
      .translate(sql_like, room_for(4))
    == wider_list(["src/%", "lib/%"], ["%.tmp", "%.bak"])
  expect globs([`!{a1,a2,a3}`, `!{b1,b2,b3}`]).translate(sql_like, room_for(3))
    == wider_list(["%"], ["a1", "a2"])
}

test "as many spellings are sent as there's room for" {
  expect parse_list("!%.tmp", sqlite_like).translate(sql_like, room_for(5))
    == wider_list(["%"], spellings[..4])
  expect parse_list("!" + "a".repeat(100), sqlite_like).translate(sql_like).filter().leave_out.size
    == 15
}

test "spellings that overlap no include take no room" {
  list = RuleList([:include(parse("src/**", path_glob)), :exclude(parse("src/gen/%", sqlite_like))])
  expect list.translate(sql_like) is :exact(filter) and filter.leave_out.size == 8
}

test "an alternative that's hopeless doesn't keep the next from being sent" {
  set_time_limit(120s)
  hopeless = `{ab,cd}`.repeat(40)
  expect globs(["!\{{hopeless},a/**}"]).translate(sql_like, Limits { max_length: 20 })
    == wider_list(["%"], ["a/%"])
}

test "branches that are spelled alike are only sent once" {
  set_time_limit(120s)
  leave_out =
    globs(["!" + `{a,aa}`.repeat(40)]).translate(sql_like, room_for(64)).filter().leave_out
  expect leave_out.size > 1 and Set.of(leave_out).size == leave_out.size
}

test "an alternative that was spelled out in a group isn't sent again by itself" {
  target = Dialect(Syntax { ..sql_like.syntax, alternatives: wildcards.Alternatives {} })
  expect parse_list(`!{ab,*.x,cd}`, caseless_glob()).translate(target)
    == wider_list(["%"], [`{{A,a}{B,b},{C,c}{D,d}}`])
}

test "spellings that can't be sent don't end the search while others can" {
  list = RuleList([:exclude(parse("%abcdefghij", sqlite_like)), :include(parse("*IJ", stars))])
  expect list.translate(sql_like, room_for(2000)).filter().leave_out.size == 768
}

test "an exclude with 2^70 spellings in a glob is sent in part" {
  no_groups = Dialect(Syntax { ..path_glob.syntax, alternatives: none })
  expect parse_list("!" + "a%".repeat(70), sql_like).translate(no_groups, room_for(66))
      is :wider(filter, [:exclusion])
    and filter.leave_out.size == 65
}
