import ../dialects { literal, path_glob, prefix, stars }
import ../syntax/dialect { Syntax }
import ../tree/sketch { tree }

fn short(text: Str, dialect: Dialect, max_length: Int) -> Text? {
  target = Target.usual(dialect)
  found = finished(draft(Rewrite { node: tree(text) }, target, max_length), target, max_length)
  expect found.meaning.lost.has(:length)
  found.text
}

expect short("abcdef", stars, 4) == "abc*" and short("abcdef", stars, 1) == "*"
expect short("abcdef%", prefix, 4) == "abcd"
expect short("%abcdef", Dialect(Syntax { extent: :suffix }), 4) == "cdef"

test "a cut never splits an escape or a character" {
  expect short(`ab\cd`, stars, 4) == "ab*"
  expect short("abécd", stars, 4) == "ab*"
}

test "the run that ends a cut pattern crosses separators only if it has to" {
  expect short("src/abcdef", path_glob, 7) == "src/ab*"
  expect short("src/abcdef/g", path_glob, 7) == "src/**"
}

test "there's no pattern if even a wildcard won't fit" {
  expect short("abcdef", literal, 4) is none
  expect short("a/b", path_glob, 1) is none
}

test "a tree is only trimmed if it can't possibly fit" {
  expect trimmed(tree("%abc%"), stars, 3) == Rewrite { node: tree("%abc%") }
  expect trimmed(tree("abcd"), stars, 3) == Rewrite { node: tree("abc%"), lost: [:length] }
}
