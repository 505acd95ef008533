import ../dialects { path_glob, sql_like, sqlite_like }
import ../syntax/census { take_census }
import ../syntax/dialect { Alternatives, Dialect, Syntax }
import ../syntax/reading { read_pattern }
import ../syntax/target { Target }
import ../syntax/writing { write_pattern }
import ../tests/helpers { caseless_glob }

// The target is given groups, so that the result can be written as one pattern.
fn narrow(glob: Str, syntax: Syntax, ways: Int = 10_000) -> Text {
  (census, dialect) =
    (take_census(glob, path_glob), Dialect(Syntax { ..syntax, alternatives: Alternatives {} }))
  target = Target.usual(dialect)
  lowering = Lowering {
    sources: [path_glob],
    large_sets: census.large_sets,
    target,
    max_class_length: 100,
    max_options: 1,
    max_spelled: 0,
  }

  write_pattern(narrowed(read_pattern(glob, path_glob), ways, lowering), target, 100) else "nothing"
}

test "what the target can't say is dropped" {
  expect narrow(`{*.tmp,a/**,?}`, sql_like.syntax) == "a/%"
  expect narrow("**/a", sql_like.syntax) == `{,%/}a`
  expect narrow("[a%b]", Syntax { any_run: '%' }) == `{a,b}`
}

test "a target that ignores case only gets a letter that's there in every case" {
  expect narrow("[1aAb]", sqlite_like.syntax) == `{1,a}`
  expect narrow("[!a]", caseless_glob().syntax) == "[!Aa]"
  expect narrow("1a", each(sqlite_like.syntax, caseless_glob().syntax)) == "nothing"
}

test "later choices keep one option once there are enough spellings" {
  expect narrow(`[12][34]{ab,cd}[56]`, sql_like.syntax, ways: 4) == `{1,2}{3,4}ab5`
}

test "a class of over 1,000 characters isn't spelled out, even if fewer are left of it" {
  expect narrow("[a\u{4e00}-\u{51e7}]", sqlite_like.syntax) == "nothing"
}
