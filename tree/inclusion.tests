import ./sketch { tree, trees }

test "a wider tree includes a narrower one, and not the other way round" {
  (wide, narrow) = each(
    ("#", "7"),
    ("%", "*"),
    ("a*", "a"),
    ("a*", "ab*"),
    ("*ab", "aab"),
    ("%x", "@x"),
    ("%", "a/b"),
  )
  expect includes(tree(wide), tree(narrow))
  expect not includes(tree(narrow), tree(wide))
}

expect not includes(tree("*"), tree("a/b")) and not includes(tree("*x"), tree("@x"))
expect includes(:choice(trees(["a*", "b*"])), :choice(trees(["bb", "aa"])))
expect not includes(tree("a*"), :choice(trees(["aa", "bb"])))
