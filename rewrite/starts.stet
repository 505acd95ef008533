// How a tree's matches start, which is all that a store of prefixes or an index can use.

import ../syntax/census { Census }
import ../syntax/dialect { Dialect, wildcard_chars }
import ../tree/chars { CharSet }
import ../tree/nodes { Node, covers, spans }

// Every branch has at least this many characters before its first wildcard.
internal fn shortest_start(node: Node, target: Dialect) -> Int {
  match node {
    :one(set) => if set.has_all(wildcard_chars(target)) { 0 } else { 1 }
    :run(_) | :segments(_) => 0
    :choice(options) => options.map(option => shortest_start(option, target)).min() else 0
    :sequence(parts) => {
      end = parts.find_where(part => part is not :one(_) or shortest_start(part, target) == 0)
        else return parts.size
      end + shortest_start(parts[end], target)
    }
  }
}

// Widens a tree to all that starts with a character that it can start with. Returns none if it can
// be empty or start with a run, or if there are more than `max_chars` of them.
internal fn by_first_char(node: Node, census: Census, max_chars: Int) -> Node? {
  claim if result is some(wider) { covers(wider, node) }

  first = try first_char_of(node, census)
  if first.is_optional or first.chars.count() > max_chars { return none }
  options = first.chars.members().map(char => Node.one(CharSet.single(char)))
  :sequence([:choice(options), :run(CharSet.full())])
}

type FirstChar { chars: CharSet = CharSet.empty(), is_optional: Bool }

spec fn FirstChar.is_true_of(self, node: Node) -> Bool {
  every text: List<Char>, from: Int, to: Int {
    if spans(node, text, from, to) {
      if from == to { @is_optional } else { @chars.holds(text[from]) }
    }
  }
}

// Returns none if it may be a run's, or one of a class that's never spelled out.
fn first_char_of(node: Node, census: Census) -> FirstChar? {
  claim if result is some(first) { first.is_true_of(node) }

  match node {
    :one(set) if not census.is_too_large(set) => FirstChar { chars: set, is_optional: false }
    :one(_) | :run(_) | :segments(_) => none
    :sequence(parts) => {
      var first = FirstChar { is_optional: true }
      for at, part in parts {
        invariant first.is_true_of(:sequence(parts[..at]))

        if not first.is_optional { continue }
        next = try first_char_of(part, census)
        first = FirstChar { ..next, chars: first.chars.union(next.chars) }
      }

      first
    }
    :choice(options) => {
      var all = List<FirstChar>()
      for option in options { all.push(try first_char_of(option, census)) }
      FirstChar {
        chars: CharSet.union_of(all.map(first => first.chars)),
        is_optional: all.any(first => first.is_optional),
      }
    }
  }
}
