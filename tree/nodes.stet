// A pattern as a tree that belongs to no dialect, and what such a tree means. Case handling and
// separators have already been worked into its sets.

import ./chars { CharSet }

pub type Node =
  // One character of the set.
  | one(CharSet)
  // Any number of characters of the set.
  | run(CharSet)
  // Any number of whole segments that each end with this separator, as `**/` matches.
  | segments(Char)
  | sequence(List<Node>)
  | choice(List<Node>)

// One end of a sequence.
pub type Side = start | end

// Whether a node matches text[from..to]. This is the definition that every claim rests on.
pub spec fn spans(node: Node, text: [Char], from: Int, to: Int) -> Bool {
  if not (0 <= from <= to <= text.size) { return false }

  match node {
    :one(set) => to == from + 1 and set.holds(text[from])
    :run(set) => every at in from..to { set.holds(text[at]) }
    :segments(separator) => from == to or text[to - 1] == separator
    :sequence(parts) => spans_in_order(parts, text, from, to)
    :choice(options) => any option in options { spans(option, text, from, to) }
  }
}

pub spec fn spans_in_order(parts: [Node], text: [Char], from: Int, to: Int) -> Bool {
  if not (0 <= from <= to <= text.size) { return false }
  if parts.size == 0 { return from == to }

  any middle in from..=to {
    spans_in_order(parts[..parts.size - 1], text, from, middle)
      and spans(parts[parts.size - 1], text, middle, to)
  }
}

pub spec fn any_spans(options: [Node], text: [Char], from: Int, to: Int) -> Bool {
  any option in options { spans(option, text, from, to) }
}

// Whether a node matches the whole of a text.
pub spec fn takes(node: Node, text: [Char]) -> Bool { spans(node, text, 0, text.size) }

// Whether `wide` matches all that `narrow` does.
pub spec fn covers(wide: Node, narrow: Node) -> Bool {
  every text: List<Char>, from: Int, to: Int {
    if spans(narrow, text, from, to) { spans(wide, text, from, to) }
  }
}

pub spec fn covers_in_order(wide: [Node], narrow: [Node]) -> Bool {
  every text: List<Char>, from: Int, to: Int {
    if spans_in_order(narrow, text, from, to) { spans_in_order(wide, text, from, to) }
  }
}

pub spec fn is_equivalent(a: Node, b: Node) -> Bool { covers(a, b) and covers(b, a) }

pub spec fn is_equivalent_in_order(a: [Node], b: [Node]) -> Bool {
  covers_in_order(a, b) and covers_in_order(b, a)
}

// Whether `both` matches just what `first` and then `second` do.
pub spec fn is_pair(both: Node, first: Node, second: Node) -> Bool {
  every text: List<Char>, from: Int, to: Int {
    spans(both, text, from, to) == any middle in from..=to {
      spans(first, text, from, middle) and spans(second, text, middle, to)
    }
  }
}
