// How a tree's matches start, which is all that a store of prefixes or an index can use.

import ../syntax/census { LargeSets, is_too_large }
import ../syntax/dialect { Dialect, wildcard_chars }
import ../tree/chars { CharSet }
import ../tree/nodes { Node, covers, spans }

// Every branch has at least this many characters before its first wildcard.
internal fn shortest_start(node: Node, target: Dialect) -> Int {
  start_of(node, wildcard_chars(target)).size
}

// It's whole if no branch has a wildcard.
type Start { size: Int = 0, is_whole: Bool }

fn start_of(node: Node, wildcard: CharSet) -> Start {
  match node {
    :one(set) if not set.has_all(wildcard) => Start { size: 1, is_whole: true }
    :one(_) | :run(_) | :segments(_) => Start { is_whole: false }
    :sequence(parts) => {
      var size = 0
      for part in parts {
        start = start_of(part, wildcard)
        size += start.size
        if not start.is_whole { return Start { size, is_whole: false } }
      }

      Start { size, is_whole: true }
    }
    :choice(options) => {
      all = options.map(option => start_of(option, wildcard))
      Start {
        size: all.map(start => start.size).min() else 0,
        is_whole: all.all(start => start.is_whole),
      }
    }
  }
}

// Widens a tree to all that starts with a character that it can start with. Returns none if it can
// be empty or start with a run, or if there are more than `max_chars` of them.
internal fn by_first_char(node: Node, large_sets: LargeSets, max_chars: Int) -> Node? {
  claim if result is some(wider) { covers(wider, node) }

  first = try first_char_of(node, large_sets)
  if first.is_optional or first.chars.count() > max_chars { return none }
  options = first.chars.members().map(char => Node.one(CharSet.single(char)))
  (start, rest) = (Node.choice(options), Node.run(CharSet.full()))
  prove every text: List<Char>, from: Int, to: Int {
    if spans(node, text, from, to) {
      spans(:one(first.chars), text, from, from + 1) and spans(rest, text, from + 1, to)
    }
  }

  :sequence([start, rest])
}

type FirstChar { chars: CharSet = CharSet.empty(), is_optional: Bool }

spec fn FirstChar.is_true_of(self, node: Node) -> Bool {
  every text: List<Char>, from: Int, to: Int {
    if spans(node, text, from, to) {
      if from == to { @is_optional } else { @chars.holds(text[from]) }
    }
  }
}

// Returns none if it may be a run's, or one of a class that's never spelled out.
fn first_char_of(node: Node, large_sets: LargeSets) -> FirstChar? {
  claim if result is some(first) { first.is_true_of(node) }

  match node {
    :one(set) if not is_too_large(set, large_sets) => FirstChar { chars: set, is_optional: false }
    :one(_) | :run(_) | :segments(_) => none
    :sequence(parts) => {
      var first = FirstChar { is_optional: true }
      for at, part in parts {
        invariant first.is_true_of(:sequence(parts[..at]))

        if not first.is_optional { continue }
        next = try first_char_of(part, large_sets)
        first = FirstChar { ..next, chars: CharSet.union_of([first.chars, next.chars]) }
      }

      first
    }
    :choice(options) => {
      var all = List<FirstChar>()
      for at, option in options {
        invariant all.size == at and every i in 0..at { all[i].is_true_of(options[i]) }

        all.push(try first_char_of(option, large_sets))
      }

      FirstChar {
        chars: CharSet.union_of(all.map(first => first.chars)),
        is_optional: all.any(first => first.is_optional),
      }
    }
  }
}
