import ../dialects
import ../tree/sketch { tree, trees }
import ./dialect { Syntax }

fn read_glob(text: Str) -> Node { read_pattern(text, dialects.path_glob) }

expect read_pattern("a**?", dialects.stars) == tree("a_%")
expect read_pattern("ab", dialects.prefix) == tree("ab%")
expect read_pattern("a#", Dialect(Syntax { any_digit: '#', extent: :substring })) == tree("%a#%")
expect read_glob(`{ab,{cd,}}`) == :choice(trees(["ab", "cd", ""]))

test "a globstar counts only as a whole segment" {
  (text, meaning) = each(
    ("**", "%"),
    ("a/**", "a/%"),
    ("**/a", "@a"),
    ("a/**/**/b", "a/@b"),
    ("**/*.c", "%.c"),
    ("a**/b", "a*/b"),
    ("**a", "*a"),
  )
  expect read_glob(text) == tree(meaning)
}

test "a globstar can count anywhere, or nowhere" {
  paths = Syntax { any_run: '*', separator: '/' }
  expect read_pattern("a**b", Dialect(paths)) == tree("a*b")
  expect read_pattern("a**b", Dialect(Syntax { ..paths, globstar: :anywhere })) == tree("a%b")
}

test "a globstar in a group looks at what's around the group" {
  expect read_glob(`{a/**,**/b,c/**}`) == :choice(trees(["a/%", "@b", "c/%"]))
  expect read_glob(`x{**/a}`) == tree("x*/a") and read_glob(`{a/**}x`) == tree("a/*x")
  expect read_glob(each(`{a,b/}**`, `**{/a,b}`, `{a/**,b}/c`)) fails PatternError {
    problem: :unclear_globstar,
    ..,
  }
}

test "a wildcard is refused where its dialect has none" {
  trailing = Dialect(Syntax { any_run: '*', run_places: :end })
  expect read_pattern("ab*", trailing) == tree("ab%")
  expect read_pattern("a*b", trailing) fails PatternError { problem: :misplaced_run, position: 1 }
}

expect read_glob(`a{b,{c}`) fails PatternError { problem: :unclosed_group, position: 1 }

test "groups can be nested 100 deep" {
  expect read_glob(`{`.repeat(100) + "a" + `}`.repeat(100)) == tree("a")
  expect read_glob(`{`.repeat(101) + "a" + `}`.repeat(101)) fails PatternError {
    problem: :too_deep,
    position: 100,
  }
}
