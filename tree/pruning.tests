import random
import ./sketch { parts, tree, trees }

expect are_needed(trees(["ab", "cd", "a*", "cd"])) == [false, true, true, false]
expect are_needed(trees(["ab", "?b", "a", ""])) == [false, true, true, true]

test "many names are pruned quickly" {
  names = List.filled_by(10_000, number => tree("user{number}"))
  expect are_needed(names + [tree("user1*")]).count(is_needed => not is_needed) == 1111
}

test "many extensions are pruned quickly" {
  extensions = List.filled_by(10_000, number => tree("*.x{number}"))
  expect are_needed(extensions + [tree("*7")]).count(is_needed => not is_needed) == 1000
}

test "many trees that differ first in a class are pruned quickly" {
  nodes = List.filled_by(2000, number => {
    class = CharSet.range('a', Char.of(u32(0x100 + number)) else panic("it's below the surrogates"))
    Node.sequence(parts("%") + [Node.one(class)] + parts("{number}.%"))
  })

  expect are_needed(nodes + [tree("%xa1999.%")]).find(false) == 2000
}

test "the indexes find each tree that another includes" (seed: Int) {
  var rng = random.new(seed)
  symbols = "aaabb/*%?".char_list()
  nodes = List.filled_by(rng.below(200), _ => {
    tree(Text.from_chars(List.filled_by(rng.below(7) + 4, _ => symbols[rng.below(symbols.size)])))
  })

  expect_none_includes_another(nodes)
}

test "they also find it among cases, classes and choices" (seed: Int) {
  var rng = random.new(seed)
  class = Node.one(CharSet.range('a', 'b'))
  caseless = Node.one(CharSet.single('a').union(CharSet.single('A')))
  choices = [Node.choice(trees(["A", "a"])), :choice(trees(["b", "a*"]))]
  kinds = parts("aAaAb/*%?@") + [class, caseless] + choices
  nodes = List.filled_by(150, _ => {
    options = List.filled_by(rng.below(2) + 1, _ => {
      middle = List.filled_by(rng.below(3) + 4, _ => kinds[rng.below(kinds.size)])
      Node.sequence(parts("%") + middle + parts("%"))
    })

    if options is [only] { only } else { Node.choice(options) }
  })

  expect_none_includes_another(nodes)
}

fn expect_none_includes_another(nodes: [Node]) {
  is_needed = are_needed(nodes)
  for at, node in nodes {
    for other in 0..nodes.size {
      if other != at and is_needed[at] and is_needed[other] {
        expect not includes(nodes[other], node)
      }
    }
  }
}
