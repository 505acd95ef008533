// Examples of number ranges, as a user would write them.

import wildcards {
  Alternatives, Classes, Dialect, Limits, Syntax, Translation, parse, parse_list, simplify,
}
import wildcards/dialects { literal, path_glob }

fn exact(take patterns: List<Text>) -> Translation { :exact(:any_of(patterns)) }

fn with_ranges(syntax: Syntax) -> Dialect {
  Dialect(Syntax { ..syntax, alternatives: Alternatives { has_number_ranges: true } })
}

test "literal text isn't written as a range" {
  (syntax, written) = each(
    (Syntax { escape: '\\', classes: Classes {} }, `{10\..3000,ab}`),
    (Syntax { escape: '\\', separator: '.' }, `{10\..3000,ab}`),
    (Syntax { escape: '\\', reserved: "." }, `{10\.\.3000,ab}`),
    (Syntax { classes: Classes {}, separator: '.' }, `{[1]0..3000,ab}`),
    (Syntax {}, `{{1}0..3000,ab}`),
  )

  target = with_ranges(syntax)
  expect parse(`{10\..3000,ab}`, path_glob).translate(target) == exact([written])
  expect parse_list("10..3000\nab", literal).translate(target).filter().find == :any_of([written])
}

test "text that's no range where it stands is written bare" {
  text = each("1..3", `{1..3x,ab}`, `{a..e,1..9..2,-1..1}`, `1..{30,40}`)
  expect parse(text, path_glob).translate(with_ranges(path_glob.syntax)) == exact([text])
}

test "simplifying doesn't make a range of literal text" {
  glob = with_ranges(path_glob.syntax)
  expect simplify(each(`{1[.].3,ab}`, `{1.{.}3,ab}`, `{\1.\.3,ab}`), glob) == `{1\..3,ab}`
  expect simplify(`{1\..3}`, glob) == "1..3"
}

test "a target without ranges gets such text as it is" {
  target = Dialect(Syntax { escape: '\\', alternatives: Alternatives {} })
  expect parse(`{1\..3,ab}`, path_glob).translate(target) == exact([`{1..3,ab}`])
}

test "keeping text literal doesn't nest groups too deep" {
  target = with_ranges(Syntax {})
  pattern = parse(`{ab,c`.repeat(99) + `{ab,1\..3` + "}".repeat(100), path_glob)
  :exact(:any_of(patterns)) = pattern.translate(target) else panic("it should be exact")
  for written in patterns { expect parse(written, target) succeeds }
  expect patterns.any(written => parse(written, target).matches("c".repeat(99) + "1..3"))
}
