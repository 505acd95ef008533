import ../dialects { literal, path_glob, sql_like, sqlite_glob, sqlite_like }
import ../tree/sketch { set_of }
import ./dialect { Dialect, Syntax }
import ./reading { read_pattern }

fn spelling(set: CharSet, dialect: Dialect, max_length: Int, allows_nul: Bool = true) -> Text? {
  Text.from_chars(try spell_set(set, Target(dialect, allows_nul), max_length))
}

fn spell(members: Str, dialect: Dialect) -> Text? { spelling(set_of(members), dialect, 100) }

fn spell_without_nul(members: Str, dialect: Dialect) -> Text? {
  spelling(set_of(members), dialect, 100, allows_nul: false)
}

expect spell("%", sql_like) == `\%` and spell("*", sql_like) == "*"
expect spell("*", sqlite_glob) == "[*]" and spell("[", sqlite_glob) == "[[]"
expect spell("*", Dialect(Syntax { any_run: '*' })) is none
expect spell("+", Dialect(Syntax { reserved: "+-", escape: '!' })) == "!+"

test "a reserved character is escaped in a class too, unless the class alone has to protect it" {
  syntax = Syntax { reserved: "+", escape: '!', classes: Classes {} }
  expect spell("+a", Dialect(syntax)) == "[!+a]"
  expect spell("+a", Dialect(Syntax { ..syntax, classes: Classes { has_escapes: false } }))
    == "[+a]"
  expect spell("+", Dialect(Syntax { ..syntax, escape: none })) == "[+]"
}

expect spell("Aa", sqlite_like) == "a" and spell("A", sqlite_like) is none
expect spell("ab", literal) is none and spell("a/", path_glob) is none

expect spell("abcxy", path_glob) == "[a-cxy]" and spell("!]", path_glob) == `[\!\]]`
expect spell("-^]a", sqlite_glob) == "[]a^-]" and spell("^-", sqlite_glob) == "[-^]"
expect spelling(set_of("a/").complement(), path_glob, 100) == "[!a]"
expect spelling(set_of("aceg"), path_glob, 5) is none

test "where U+0000 is banned, a mark is only listed by itself if it would end a range" {
  expect spell_without_nul(`[\]^_`, sqlite_glob) == "[[-_]"
  expect spell_without_nul(`Z[\]^`, sqlite_glob) == `[]Z-\^]`
  expect spell_without_nul("\u{0}", sqlite_glob) == "[^\u{1}-\u{10ffff}]"
  expect spell_without_nul("\u{0}", sql_like) is none
}

test "every class of awkward characters reads back" {
  dialect =
    Dialect(Syntax { classes: Classes { range: each('-', none) }, escape: each('\\', none) })
  allows_nul = each(true, false)
  awkward = `,-.[\]^_`.char_list()
  for bits in 1..256 {
    var members = ""
    for at in 0..8 {
      if (bits >> at) & 1 == 1 { members.push_char(awkward[at]) }
    }

    for set in [set_of(members), set_of(members).complement()] {
      expect spelling(set, dialect, 100, allows_nul) is some(text)
        and read_pattern(text, dialect) == :one(set)
    }
  }
}
