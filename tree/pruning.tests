import ./sketch { tree, trees }

expect are_needed(trees(["ab", "cd", "a*", "cd"])) == [false, true, true, false]
expect are_needed(trees(["ab", "?b", "a", ""])) == [false, true, true, true]

test "many names are pruned quickly" {
  names = List.filled_by(10_000, number => tree("user{number}"))
  expect are_needed(names + [tree("user1*")]).count(is_needed => not is_needed) == 1111
}

test "many extensions are pruned quickly" {
  extensions = List.filled_by(10_000, number => tree("*.x{number}"))
  expect are_needed(extensions + [tree("*7")]).count(is_needed => not is_needed) == 1000
}
