import ./sketch { tree }

fn are_apart(first: Str, second: Str) -> Bool {
  answer = edges_of(tree(first)).are_apart_from(edges_of(tree(second)))
  expect edges_of(tree(second)).are_apart_from(edges_of(tree(first))) == answer
  answer
}

test are_apart {
  "src/%", "docs/%"   => true
  "src/%", "src/a%"   => false
  "%.gz", "a/%.txt"   => true
  "%.gz", "a/keep.gz" => false
  "#a%", "_b%"        => true
  "#%", "a%"          => true
  "#%", "1%"          => false
  "a", "aa"           => true
  "", "%a"            => true
  "", "%"             => false
  "*.tmp", "src/%"    => true
  "*.tmp", "%/_"      => true
  "@x", "a/%"         => false
}
