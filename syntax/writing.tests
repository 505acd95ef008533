import ../dialects { path_glob, prefix, sql_like, stars }
import ../tree/sketch { tree, trees }
import ./dialect { Alternatives, Syntax }
import ./reading { read_pattern }

fn write(node: Node, dialect: Dialect) -> Text? { write_pattern(node, Target.usual(dialect), 100) }

expect write(tree("a_%"), stars) == "a?*"
expect write(tree("ab%"), prefix) == "ab" and write(tree("%"), prefix) == ""

test "a glob is written as it was read" {
  text = each("", "**", "a/**", "**/*.c", "a/**/b?", `{a/**,**/b}`, `x{ab,}[!c]\*`)
  expect write(read_pattern(text, path_glob), path_glob) == text
}

test "two runs aren't written side by side, where they'd be read as a globstar" {
  expect write(tree(each("**", "a/**/b")), path_glob) is none
}

test "nor are runs that would meet once the groups were expanded" {
  text = each(`{*,a/}*`, `*{*/,a}`, `*{,a/}{,b/}*`, `{a*,b}{c,{*d,e}f}`)
  expect write(read_pattern(text, path_glob), path_glob) is none
}

test "what a dialect can't say isn't written" {
  expect write(tree(each("ab", "a%b%")), prefix) is none
  expect write(tree(each("a%", "a@b", "_")), path_glob) is none
  expect write(each(tree("*"), :choice(trees(["ab", "cd"]))), sql_like) is none

  trailing = Dialect(Syntax { any_run: '*', run_places: :end, alternatives: Alternatives {} })
  expect write(each(tree("%a"), :choice(trees(["a%", "bc"]))), trailing) is none
}
