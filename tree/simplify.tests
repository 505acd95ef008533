import ./sketch { parts, tree, trees }

test "wildcards that are side by side are merged" {
  (long, short) = each(
    ("a***b", "a*b"),
    ("*%*", "%"),
    ("*?*?", "??*"),
    ("@@x", "@x"),
    ("a/@*x", "a/%x"),
    ("@%@", "%"),
  )
  expect sequence(parts(long)) == tree(short)
}

test "wildcards that differ about the separator stay as they are" {
  text = each("%?", "*_", "@?", "*@x")
  expect sequence(parts(text)) == tree(text)
}

expect sequence(trees(["a*", "", "*b"])) == tree("a*b")
expect sequence([:choice(trees(["", "ab"])), tree("*")]) == tree("*")
expect sequence([tree("ab"), one(CharSet.empty()), tree("c")]) == :choice([])

expect choice(trees(["ab", "cd", "a*", "cd"])) == :choice(trees(["cd", "a*"]))
expect choice([:choice(trees(["a", "b"])), tree("a")]) == :choice(trees(["a", "b"]))
expect choice_with_class(trees(["b", "a", "c"])) == :one(CharSet.range('a', 'c'))
