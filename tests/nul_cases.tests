// Examples of U+0000, which is only written if it was asked for.

import wildcards { Alternatives, Classes, Dialect, Limits, Syntax, parse, parse_list, simplify }
import wildcards/dialects
import ./helpers {
  exact, exact_list, finds, from_glob, from_sqlite, from_stars, room_for, wider, wider_list,
}

const nul: Char = '\u{0}'

test "a class that matches U+0000 is written without it" {
  :exact(:any_of([glob])) = from_sqlite("*[^ -~]*", dialects.sqlite_glob) else panic("not exact")
  expect finds([glob], dialects.sqlite_glob, each("café.txt", "a\u{0}"))
  expect not finds([glob], dialects.sqlite_glob, each("cafe.txt", "a]^-b", ""))
}

test "a path glob loses nothing more for being written without U+0000" {
  :wider(:any_of([glob]), [:separator]) =
    from_glob("**/*[! -~]*", dialects.sqlite_glob) else panic("only the separator should be lost")
  expect finds([glob], dialects.sqlite_glob, "docs/café.txt")
  expect not finds([glob], dialects.sqlite_glob, "docs/cafe.txt")
}

test "a class that leaves out U+0000 is written without it" {
  :exact(:any_of([glob])) =
    from_sqlite("[!-\u{10ffff}]x", dialects.sqlite_glob) else panic("not exact")
  expect finds([glob], dialects.sqlite_glob, each("ax", "]x"))
  expect not finds([glob], dialects.sqlite_glob, each(" x", "\u{0}x"))
}

expect simplify("[\u{1}-\u{10ffff}]x", dialects.sqlite_glob) == "[\u{1}-\u{10ffff}]x"

test "a class that can't be written without U+0000 is widened" {
  no_negators = Dialect(Syntax { any_run: '*', any_char: '?', classes: Classes { negators: "" } })
  expect from_sqlite("[^a]x", no_negators) == wider(["?x"], [:class])
  expect from_sqlite("[^\u{2}-\u{10ffff}]x", dialects.sql_like) == wider(["_x"], [:class])
}

test "a missing wildcard takes more patterns, and not a U+0000" {
  target = Dialect(Syntax { any_run: '*', classes: Classes {} })
  :exact(:any_of(patterns)) = from_stars("a?c", target) else panic("not exact")
  expect finds(patterns, target, each("abc", "a0c", "a\u{0}c"))
  expect not finds(patterns, target, each("ac", "abbc"))
}

test "each missing wildcard doubles the patterns, until they don't fit" {
  target = Dialect(Syntax { classes: Classes {} })
  :exact(:any_of(patterns)) = from_stars("????", target) else panic("not exact")
  expect patterns.size == 16 and finds(patterns, target, each("a0b0", "0000", "abc\u{0}"))
  expect from_stars("?????", target) == :wider(:everything, [:any_char, :wildcard_position])
}

test "a U+0000 that was asked for is passed on" {
  expect from_stars("user\u{0}*", dialects.prefix) == exact(["user\u{0}"])
  expect from_glob("\{\u{0},a}", dialects.sql_like) == exact(["\u{0}", "a"])
  expect from_glob("\{[!\u{1}-\u{10ffff}],a}", dialects.sql_like) == exact(["\u{0}", "a"])

  fields = Dialect(Syntax { any_char: '?', separator: '\u{0}' })
  expect from_stars("a?", fields) == exact(["a?", "a\u{0}"])
  expect parse("a?", fields).translate(dialects.sqlite_glob) == exact(["a[^\u{0}]"])
}

test "a dialect asks for U+0000 by having it as any of its marks" {
  plain = Syntax { any_char: '?', classes: Classes { negators: "" } }
  marked = Dialect(
    each(
      Syntax { ..plain, any_run: nul },
      Syntax { ..plain, any_char: nul },
      Syntax { ..plain, any_digit: nul },
      Syntax { ..plain, escape: nul },
      Syntax { ..plain, reserved: "+{nul}" },
      Syntax { ..plain, alternatives: Alternatives { open: nul } },
      Syntax { ..plain, alternatives: Alternatives { divider: nul } },
      Syntax { ..plain, alternatives: Alternatives { close: nul } },
    )
  )

  // Without a negator, this class can only be exact by listing U+0000.
  class = "[^\u{2}-\u{10ffff}]"
  expect from_sqlite(class, Dialect(plain)) == wider(["?"], [:class])
  expect from_sqlite(class, marked) is :exact(:any_of([_]))

  source = Dialect(Syntax { ..marked.syntax, classes: Classes {} })
  expect parse(class, source).translate(Dialect(plain)) == exact(["[{nul}\u{1}]"])
}

test "so does a dialect that has it as a mark of its classes" {
  classes = each(
    Classes { open: nul },
    Classes { close: nul },
    Classes { range: nul },
    Classes { negators: "^{nul}" },
  )

  source = Dialect(Syntax { any_char: '?', classes })
  no_negators = Dialect(Syntax { classes: Classes { negators: "" }, escape: '\\' })
  expect parse("?", source).translate(no_negators) == exact(["[{nul}-\u{10ffff}]"])
}

test "a spelling that never needed U+0000 isn't affected by avoiding it" {
  expect from_sqlite("*[^0-9]*", dialects.sqlite_glob) == exact(["*[^0-9]*"])
  expect from_sqlite("[0-z]", dialects.sqlite_glob) == exact([`[]0-\_-z^]`])
  expect from_sqlite("abc[^ -~]", dialects.sqlite_glob, Limits { max_length: 11 })
    == wider(["abc*"], [:length])
  expect simplify("[^ -~]**abcdefg", dialects.sqlite_glob) == "[^ -~]**abcdefg"
}

test "a class that avoids U+0000 spans marks and separators, so that it still fits" {
  expect from_sqlite("*[^ -~]*", dialects.sqlite_glob, Limits { max_patterns: 1, max_length: 13 })
    == exact(["*[^ -~]*"])

  (text, dialect) = ("[\u{1}-\u{10ffff}]x", each(dialects.sqlite_glob, dialects.path_glob))
  limits = Limits { max_patterns: 1, max_length: text.size }
  expect parse(text, dialect).translate(dialect, limits) == exact([text])
  expect simplify("{text}**", dialect) == "{text}*"
}

test "a class that's too long without U+0000 is shared among patterns" {
  consonants = "[\u{1}-`b-df-hj-\u{10ffff}]"
  expect from_sqlite(consonants, dialects.sqlite_glob, Limits { max_length: 12 })
    == exact(["[\u{1}-`b-df-h]", "[j-\u{10ffff}]"])
  expect from_sqlite("[^ -`b-df-hj-~]", dialects.sqlite_glob, Limits { max_length: 14 })
    == exact(["[^ -`b-df-~]", "i"])

  // The class would fit by itself, but not with what's around it.
  expect from_sqlite("name-{consonants}*", dialects.sqlite_glob, Limits { max_length: 18 })
    == exact(["name-[\u{1}-`b-df-h]*", "name-[j-\u{10ffff}]*"])
}

test "if it can't be shared, the class is widened and the rest is kept" {
  expect from_sqlite("[\u{1}-\u{10ffff}].txt", dialects.sqlite_glob, Limits { max_length: 8 })
    == wider(["?.txt"], [:class])
}

test "a list asks for U+0000 if any of its rules does" {
  no_negators = Dialect(Syntax { any_char: '?', classes: Classes { negators: "" } })
  class = "[^\u{2}-\u{10ffff}]"
  expect parse_list(class, dialects.sqlite_glob).translate(no_negators)
    == wider_list(["?"], [], [:class])
  expect parse_list("{class}\n!ab\u{0}", dialects.sqlite_glob).translate(no_negators).filter().find
    == :any_of(["[\u{0}\u{1}]"])
}

test "an exclude is written without a U+0000 that wasn't asked for" {
  target = Dialect(Syntax { any_run: '*', classes: Classes {} })
  expect parse_list("!a?", dialects.sqlite_glob).translate(target)
    == exact_list(["*"], ["a[^0]", "a0"])
  expect parse_list("!a\u{0}", dialects.sqlite_glob).translate(target)
    == exact_list(["*"], ["a\u{0}"])
}

test "so is the part of an exclude that there's room for" {
  target = Dialect(Syntax { any_run: '*', classes: Classes {} })
  expect parse_list("!a?", dialects.sqlite_glob).translate(target, room_for(2))
    == wider_list(["*"], ["a[^0]"])
}
