import ../dialects
import ../tree/sketch { set_of }
import ./dialect { Syntax }

fn kinds(text: Str, dialect: Dialect) -> List<Kind> {
  tokenize(text, dialect).map(token => token.kind)
}

expect kinds(`\%%*`, dialects.sql_like) == [:literal('%'), :star, :literal('*')]

expect kinds(`,{***,}}`, dialects.path_glob)
  == [:literal(','), :open, :double_star, :divider, :close, :literal('}')]

test "a class's own marks are members where they could mean nothing else" {
  (class, members) = each(
    ("[a-c]", "abc"),
    ("[]a]", "]a"),
    ("[-a]", "-a"),
    ("[a-]", "-a"),
    ("[a^[]", "a^["),
    (`[\]`, `\`),
  )
  expect kinds(class, dialects.sqlite_glob) == [:set(set_of(members))]
}

expect kinds(`[a\-c\]]`, dialects.path_glob) == [:set(set_of("a-c]"))]

test "no class matches the separator" {
  expect kinds("[.-0]", dialects.path_glob) == [:set(set_of(".0"))]
  expect kinds(each("[!a]", "[^a]"), dialects.path_glob) == [:set(set_of("a/").complement())]
}

test "a negated class leaves out both cases where case is ignored" {
  caseless = Dialect(Syntax { classes: Classes {}, case: :ignore_ascii })
  expect kinds("[^a]", caseless) == [:set(set_of("aA").complement())]
}

test "an error says what's wrong and where" {
  expect kinds(`é\`, dialects.stars) fails PatternError { problem: :dangling_escape, position: 1 }
  expect kinds("[az-a]", dialects.path_glob) fails PatternError {
    problem: :backward_range,
    position: 2,
  }

  expect kinds(each("a[", "a[]", "a[!]", "a[b-"), dialects.path_glob) fails PatternError {
    problem: :unclosed_class,
    position: 1,
  }
}
