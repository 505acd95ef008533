import ./sketch { parts, tree, trees }

fn are_apart(first: Str, second: Str) -> Bool {
  answer = edges_of(tree(first)).are_apart_from(edges_of(tree(second)))
  expect edges_of(tree(second)).are_apart_from(edges_of(tree(first))) == answer
  answer
}

test are_apart {
  "src/%", "docs/%"   => true
  "src/%", "src/a%"   => false
  "%.gz", "a/%.txt"   => true
  "%.gz", "a/keep.gz" => false
  "#a%", "_b%"        => true
  "#%", "a%"          => true
  "#%", "1%"          => false
  "a", "aa"           => true
  "", "%a"            => true
  "", "%"             => false
  "*.tmp", "src/%"    => true
  "*.tmp", "%/_"      => true
  "@x", "a/%"         => false
}

test "a choice has a set for each position that all of its options have" {
  edges = edges_of(:sequence([Node.choice(trees(["ab", "cde"]))] + parts("/%")))
  expect edges.are_apart_from(edges_of(tree(each("b%", "ac%"))))
  expect not edges.are_apart_from(edges_of(tree(each("ab/", "cde/x"))))
}
