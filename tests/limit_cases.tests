// Examples of the limits and the ceilings, and of patterns that are very large or deep.

import wildcards { Limits, parse }
import wildcards/dialects
import ./helpers { caseless_glob, exact, finds, from_glob, groups, no_limit, wider }

test "a pattern that another covers is left out, with its losses" {
  one = Limits { max_patterns: 1 }
  expect from_glob(`{a,a/b}{/**,/c}`, dialects.prefix, one) == exact(["a/"])
}

test "alternatives that don't fit are widened" {
  pictures = `**/*.{jpg,jpeg,png}`
  expect from_glob(pictures, dialects.sql_like, Limits { max_patterns: 3 })
    == exact(["%.jpg", "%.jpeg", "%.png"])
  expect from_glob(pictures, dialects.sql_like, Limits { max_patterns: 2 })
    == wider(["%.jp%g", "%.png"], [:alternatives])
  expect from_glob(pictures, dialects.sql_like, Limits { max_length: 4 })
    == wider(["%.j%", "%.p%"], [:length])
}

test "a group that's too long is shared among patterns" {
  expect from_glob(`{one,two,six,ten}`, dialects.path_glob, Limits { max_length: 9 })
    == exact([`{one,two}`, `{six,ten}`])
}

test "a wildcard isn't spelled out, whatever the limits" {
  expect from_glob("?.c", dialects.sql_like, Limits { max_patterns: no_limit })
    == wider(["_.c"], [:separator])
  expect from_glob("?.c", groups(), Limits { max_length: no_limit }) == wider(["?.c"], [:separator])
}

test "a class is only spelled out if it has at most 1,000 characters" {
  limits = Limits { max_patterns: no_limit }
  expect from_glob("[\u{100}-\u{4e7}]", dialects.sql_like, limits) is :exact(:any_of(patterns))
    and patterns.size == 1000
  expect from_glob("[\u{100}-\u{4e8}]", dialects.sql_like, limits) == wider(["_"], [:class])
}

test "characters that are typed as alternatives stay exact, however many there are" {
  chars = List.filled_by(1100, at => "{Char.of(u32(0x4e00 + at)) else panic("no surrogate")}")
  group =
    each(`{` + chars.join(",") + "}", "\{[{chars[0]}-{chars[599]}],[{chars[600]}-{chars[1099]}]}")
  expect from_glob(group, dialects.literal, Limits { max_patterns: no_limit }) == exact(chars)
}

test "2^100 alternatives are never listed" {
  many = `{ab,cd}`.repeat(100)
  expect from_glob(many, dialects.path_glob) == exact([many])
  expect from_glob(many, dialects.sql_like, Limits { max_patterns: 2 })
    == wider(["ab" + "_".repeat(198), "cd" + "_".repeat(198)], [:alternatives])
}

test "a pattern with many groups is still split if a run takes them in" {
  expect from_glob(`{a*,b*}` + `{cd,ef}`.repeat(20), dialects.prefix)
    == wider(["a", "b"], [:separator, :wildcard_position])
}

test "a long pattern that ends in an empty class doesn't use up the stack" {
  set_time_limit(120s)
  expect from_glob("a".repeat(2_000_000) + "[/]", dialects.sql_like) == exact([])
}

// Ten thousand different words of letters.
fn group_of(before: Str, after: Str) -> Text {
  words = List.filled_by(10_000, number => {
    Text.from_chars(number.zero_pad(4).bytes.map(digit => Char(digit - '0' + 'a')))
  })

  `{` + words.map(word => "{before}{word}{after}").join(",") + "}"
}

test "many extensions are quickly widened to a prefix" {
  expect from_glob(group_of("*.", ""), dialects.prefix).filter() == :any_of([""])
}

test "many names whose case is ignored are quickly widened" {
  expect parse(group_of("customer", ""), caseless_glob()).translate(dialects.sql_like).filter()
    == :any_of(["_".repeat(12)])
}

test "many words between wildcards are read quickly" {
  expect parse(group_of("*", "*"), dialects.path_glob).matches("xjihgx")
}

test "a pattern that's nested 100 deep doesn't come back too deep to parse" {
  (glob, bs) = (`{a,b`.repeat(100) + "[xy]" + "}".repeat(100), "b".repeat(100))
  limits = Limits { max_patterns: each(16, 1) }
  :any_of(patterns) = from_glob(glob, groups(), limits).filter() else panic("no patterns")
  for pattern in patterns { expect parse(pattern, groups()) succeeds }
  for text in ["a", "ba", "{bs}x", "{bs}y"] { expect finds(patterns, groups(), text) }
}

test "a pattern that needs no more than 100 groups stays in one piece" {
  glob = `{a,b`.repeat(99) + "[xy]" + "}".repeat(99)
  expect from_glob(glob, groups()) is :exact(:any_of([_]))
}
