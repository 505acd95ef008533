// Examples of number ranges, as a user would write them.

import wildcards {
  Alternatives, Classes, Dialect, Limits, ListError, ListFilter, PatternError, Syntax, parse,
  parse_list, simplify,
}
import wildcards/dialects { literal, path_glob, prefix, sql_like }
import ./helpers { exact, exact_list, glob, globs }

fn with_ranges(syntax: Syntax) -> Dialect {
  Dialect(Syntax { ..syntax, alternatives: Alternatives { has_number_ranges: true } })
}

test "literal text isn't written as a range" {
  (syntax, written) = each(
    (Syntax { escape: '\\', classes: Classes {} }, `{10\..3000,ab}`),
    (Syntax { escape: '\\', separator: '.' }, `{10\..3000,ab}`),
    (Syntax { escape: '\\', reserved: "." }, `{10\.\.3000,ab}`),
    (Syntax { classes: Classes {}, separator: '.' }, `{[1]0..3000,ab}`),
    (Syntax {}, `{{1}0..3000,ab}`),
  )

  target = with_ranges(syntax)
  expect parse(`{10\..3000,ab}`, path_glob).translate(target) == exact([written])
  expect parse_list("10..3000\nab", literal).translate(target).filter().find == :any_of([written])
}

test "text that's no range where it stands is written bare" {
  text = each("1..3", `{1..3x,ab}`, `{a..e,1..9..2,-1..1}`, `1..{30,40}`)
  expect parse(text, path_glob).translate(path_glob) == exact([text])
}

test "simplifying doesn't make a range of literal text" {
  expect simplify(each(`{1[.].3,ab}`, `{1.{.}3,ab}`, `{\1.\.3,ab}`), path_glob) == `{1\..3,ab}`
  expect simplify(`{1\..3}`, path_glob) == "1..3"
}

test "a target without ranges gets such text as it is" {
  target = Dialect(Syntax { escape: '\\', alternatives: Alternatives {} })
  expect parse(`{1\..3,ab}`, path_glob).translate(target) == exact([`{1..3,ab}`])
}

test "keeping text literal doesn't nest groups too deep" {
  target = with_ranges(Syntax {})
  pattern = parse(`{ab,c`.repeat(99) + `{ab,1\..3` + "}".repeat(100), path_glob)
  :exact(:any_of(patterns)) = pattern.translate(target) else panic("it should be exact")
  for written in patterns { expect parse(written, target) succeeds }
  expect patterns.any(written => parse(written, target).matches("c".repeat(99) + "1..3"))
}

// All that a pattern matches.
fn matched_by(text: Str) -> List<Text> {
  :exact(:any_of(texts)) = glob(text).translate(literal) else panic("it should be exact")
  expect texts.all(each => glob(text).matches(each))
  texts
}

test "a range of months becomes prefixes" {
  expect glob(`logs/2026-{01..06}/**`).translate(prefix)
    == exact(List.filled_by(6, at => "logs/2026-0{at + 1}/"))
}

test "a range is spelled out if there's room, and is otherwise widened" {
  (logs, names) = (glob(`log{1..12}.txt`), List.filled_by(12, at => "log{at + 1}.txt"))
  expect names.all(name => logs.matches(name))
  expect not logs.matches(each("log0.txt", "log01.txt", "log13.txt", "log1..12.txt"))
  expect logs.translate(sql_like) == exact(names)
  expect logs.translate(sql_like, Limits { max_patterns: 1 }) is :wider(:any_of([like]), _)
    and names.all(name => parse(like, sql_like).matches(name))
}

test "a large range keeps what its numbers start with" {
  :wider(:any_of(starts), _) =
    glob(`part-{00000..00199}`).translate(prefix) else panic("it should be wider")
  expect starts.size <= 16 and starts.all(start => start.starts_with("part-00"))
  for number in 0..200 {
    expect starts.any(start => "part-{number.zero_pad(5)}".starts_with(start))
  }
}

test "numbers are padded only if an end is" {
  expect glob(`{08..100}`).matches(each("008", "099", "100"))
  expect not glob(`{08..100}`).matches(each("8", "08"))
  expect glob(`{0..10}`).matches(each("0", "10")) and not glob(`{0..10}`).matches("00")
  expect matched_by(`{9..010}`) == ["009", "010"]
  expect matched_by(`{0..00}`) == ["00"]
}

test "the larger end may come first" {
  expect matched_by(`{3..1}`) == ["1", "2", "3"]
  expect matched_by(`{10..09}`) == ["10", "09"]
  expect matched_by(`{5..5}`) == ["5"]
}

test "a range can be among other alternatives, at any depth" {
  expect matched_by(`day{1..3,7,10..12}`)
    == ["day1", "day2", "day3", "day7", "day10", "day11", "day12"]
  expect matched_by(`{ab,c{1..2},10..11}`) == ["ab", "c1", "c2", "10", "11"]
  expect glob(`{`.repeat(100) + "1..2" + "}".repeat(100)).matches("2")
}

test "a range has 1,000 numbers at most" {
  expect glob(each(`{1..1000}`, `{1000..1}`)).matches("1000")
  expect glob(
    each(`x{5,1..1001}`, `x{5,1000..0}`, `é{5,0..999999999999999999,6}`)
  ) fails PatternError { problem: :range_too_large, position: 4 }
  expect glob(`{1..5000`) fails PatternError { problem: :unclosed_group, position: 0 }
  expect parse_list("a\n" + `!{1..1001}`, path_glob) fails ListError {
    line: 2,
    problem: :range_too_large,
    position: 1,
  }
}

test "an end has 18 digits at most" {
  expect matched_by(`{100000000000000000..100000000000000001}`)
    == ["100000000000000000", "100000000000000001"]
  text = each(
    `{1000000000000000000..1000000000000000001}`,
    `{1..0000000000000000002}`,
    `{99999999999999999999999..1}`,
  )

  expect glob(text) fails PatternError { problem: :range_too_large, position: 1 }
}

test "signs, steps and letters stay plain text" {
  text = each("a..e", "1..9..2", "-1..1")
  expect matched_by("\{{text}}") == [text]
  expect not glob("\{{text}}").matches(each("a", "c", "1", "3", "0", "-1"))
}

test "only a whole alternative of bare digits and dots is a range" {
  expect matched_by(each("1..3", `{1\..3}`, `{\1..3}`, `{1..[3]}`, `{{1}..3}`, `{1..3{}}`))
    == ["1..3"]
  expect matched_by(`a,1..3}`) == [`a,1..3}`]
}

test "a dialect of my own has ranges only if I say so" {
  metrics = Syntax { any_run: '*', separator: '.', alternatives: Alternatives {} }
  expect parse(`web{1..2}.*`, with_ranges(metrics)).matches("web2.cpu")
  expect not parse(`web{1..2}.*`, Dialect(metrics)).matches("web2.cpu")
  expect parse(`web{1..2000}.*`, Dialect(metrics)).matches("web1..2000.cpu")
  expect with_ranges(Syntax { any_char: '.' }) fails :two_meanings('.')
}

test "a range is never written, even for a target that has them" {
  expect glob(`{1..12}`).translate(path_glob) == exact([`{[1-9],10,11,12}`])
}

test "a range is simplified if its numbers have a spelling that's as short" {
  expect simplify(`**/**/{1..5,3..9}`, path_glob) == "**/[1-9]"
  expect simplify(`a{05..5}`, path_glob) == "a05"
  expect simplify(`a{1..1000}`, path_glob) == `a{1..1000}`
  expect simplify(`**/**/{1..100}`, path_glob) == `**/**/{1..100}`
}

test "the numbers that a later exclude covers aren't asked for" {
  expect globs([`logs/{2020..2026}/**`, `!logs/{2020..2023}/**`])
      .translate(prefix, can_exclude: false)
    == exact_list(["logs/2024/", "logs/2025/", "logs/2026/"], [])
}

test "a range of single digits is taken apart as alternatives are, and isn't a class" {
  expect globs([`{0..9}/**`, `!{1..8}/**`]).translate(prefix, can_exclude: false)
      is :exact(ListFilter { find: :any_of(found), leave_out: [] })
    and found.sorted() == ["0/", "9/"]
}

test "an exclude's numbers are left out" {
  expect globs(["logs/**", `!logs/{2020..2023}/**`]).translate(sql_like)
    == exact_list(["logs/%"], ["logs/2020/%", "logs/2021/%", "logs/2022/%", "logs/2023/%"])
}

test "an exclude's range is sent whole if its numbers cover each other until they fit" {
  list = parse_list(`!{299..10}*`, with_ranges(Syntax { any_run: '*' }))
  expect list.translate(sql_like, Limits { max_patterns: 100 })
    == exact_list(["%"], List.filled_by(90, at => "{99 - at}%"))
}
