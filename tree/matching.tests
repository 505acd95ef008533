fn letter(char: Char) -> Node { :one(CharSet.single(char)) }

fn accepts(node: Node, text: Str) -> Bool { matches(node, text.char_list()) }

expect accepts(:sequence([]), "") and not accepts(:sequence([]), "a")
expect not accepts(:choice([]), "")

test "a run stops at a character that's outside its set" {
  node = Node.sequence([:run(CharSet.range('a', 'z')), :choice([letter('z'), letter('1')])])
  expect accepts(node, each("z", "abz", "zz1"))
  expect not accepts(node, each("", "ab", "a/z", "11"))
}

test "segments are matched whole" {
  node = Node.sequence([letter('/'), :segments('/'), letter('x')])
  expect accepts(node, each("/x", "/a/x", "/a/b/x", "//x"))
  expect not accepts(node, each("x", "/ax", "/a/bx"))
}

test "a pattern that would make a matcher backtrack is quick" {
  node = Node.sequence(List.filled(100, Node.sequence([:run(CharSet.full()), letter('a')])))
  expect not accepts(node, "a".repeat(500) + "b")
}
