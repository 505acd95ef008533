// Facts about what trees match, which the other modules' proofs use.

import ./chars { CharSet }
import ./nodes {
  Node, covers, covers_in_order, is_equivalent, is_equivalent_in_order, is_pair, spans,
  spans_in_order,
}

pub proof fn run_covers_parts(set: CharSet, parts: [Node]) {
  require every part in parts { covers(:run(set), part) }
  claim every text: List<Char>, from: Int, to: Int {
    if spans_in_order(parts, text, from, to) { spans(:run(set), text, from, to) }
  }

  if parts.size > 0 { run_covers_parts(set, parts[..parts.size - 1]) }
}

pub proof fn joined(front: [Node], back: [Node]) {
  claim every text: List<Char>, from: Int, to: Int {
    spans_in_order(front + back, text, from, to) == any middle in from..=to {
      spans_in_order(front, text, from, middle) and spans_in_order(back, text, middle, to)
    }
  }

  if back.size > 0 {
    joined(front, back[..back.size - 1])
    prove (front + back)[..front.size + back.size - 1] == front + back[..back.size - 1]
  }
}

// The last part and the one after it can be replaced by a node that matches just what they do.
pub proof fn last_two(parts: [Node], next: Node, both: Node) {
  require parts.size > 0 and is_pair(both, parts[parts.size - 1], next)
  claim is_equivalent_in_order(parts[..parts.size - 1] + [both], parts + [next])
}

pub proof fn sequence_of_two(first: Node, second: Node) {
  claim is_pair(:sequence([first, second]), first, second)
}

pub proof fn run_commutes_with_one(set: CharSet) {
  claim is_pair(:sequence([:one(set), :run(set)]), :run(set), :one(set))

  sequence_of_two(:one(set), :run(set))
  prove every text: List<Char>, from: Int, to: Int {
    if from < to and spans(:run(set), text, from, to) {
      spans(:one(set), text, from, from + 1)
        and spans(:run(set), text, from + 1, to)
        and spans(:run(set), text, from, to - 1)
        and spans(:one(set), text, to - 1, to)
    }
  }
}

pub proof fn segments_then_run(separator: Char, set: CharSet) {
  require every char: Char { char == separator or set.holds(char) }
  claim is_pair(:run(CharSet.full()), :segments(separator), :run(set))

  prove every text: List<Char>, from: Int, to: Int {
    if 0 <= from <= to <= text.size {
      any middle in from..=to {
        spans(:segments(separator), text, from, middle) and spans(:run(set), text, middle, to)
      }
    }
  }
}

pub proof fn part_by_part(wide: [Node], narrow: [Node]) {
  require wide.size == narrow.size and every at, part in wide { covers(part, narrow[at]) }
  claim covers_in_order(wide, narrow)

  if wide.size > 0 {
    part_by_part(wide[..wide.size - 1], narrow[..narrow.size - 1])
  }
}

pub proof fn side_by_side(wide_front: [Node], front: [Node], wide_back: [Node], back: [Node]) {
  require covers_in_order(wide_front, front) and covers_in_order(wide_back, back)
  claim covers_in_order(wide_front + wide_back, front + back)

  joined(wide_front, wide_back)
  joined(front, back)
}

pub proof fn replaced(parts: [Node], from: Int, to: Int, wider: Node) {
  require 0 <= from <= to <= parts.size and covers_in_order([wider], parts[from..to])
  claim covers_in_order(parts[..from] + [wider] + parts[to..], parts)

  side_by_side(parts[..from] + [wider], parts[..from] + parts[from..to], parts[to..], parts[to..])
}

pub proof fn same_end(parts: [Node], from: Int, end: Node) {
  require 0 <= from <= parts.size and is_equivalent(end, :sequence(parts[from..]))
  claim is_equivalent_in_order(parts[..from] + [end], parts)

  side_by_side(parts[..from], parts[..from], [end], parts[from..])
}

// A sequence matches with `either` in its middle just when it does with `left` or `right` there.
pub proof fn distributes(front: [Node], either: Node, left: [Node], right: [Node], back: [Node]) {
  require every text: List<Char>, from: Int, to: Int {
    spans(either, text, from, to)
      == (spans_in_order(left, text, from, to) or spans_in_order(right, text, from, to))
  }

  claim every text: List<Char>, from: Int, to: Int {
    spans_in_order(front + [either] + back, text, from, to)
      == (spans_in_order(front + left + back, text, from, to)
        or spans_in_order(front + right + back, text, from, to))
  }

  joined(front, [either])
  joined(front, left)
  joined(front, right)
  joined(front + [either], back)
  joined(front + left, back)
  joined(front + right, back)
}

pub proof fn in_the_middle(front: [Node], wide: Node, narrow: Node, back: [Node]) {
  claim if covers(wide, narrow) {
    covers_in_order(front + [wide] + back, front + [narrow] + back)
  }

  if covers(wide, narrow) { side_by_side(front, front, [wide], [narrow]) }
}

// A text is all inside a set, or has a first character that's outside it.
pub proof fn stays_or_leaves(inside: CharSet, outside: CharSet, full: CharSet) {
  require every char: Char {
    full.holds(char) and (inside.holds(char) or outside.holds(char))
  }

  claim every text: List<Char>, from: Int, to: Int {
    if 0 <= from <= to <= text.size and not spans(:run(inside), text, from, to) {
      spans_in_order([:run(inside), :one(outside), :run(full)], text, from, to)
    }
  } by {
    at = first_outside(inside, text, from, to)
    prove spans_in_order([:run(inside)], text, from, at)
    prove spans_in_order([:run(inside), :one(outside)], text, from, at + 1)
  }
}

spec fn first_outside(set: CharSet, text: [Char], from: Int, to: Int) -> Int {
  require 0 <= from <= to <= text.size
  claim from <= result <= to and (result == to or not set.holds(text[result]))
  claim every at in from..result { set.holds(text[at]) }

  if from == to or not set.holds(text[from]) { return from }
  first_outside(set, text, from + 1, to)
}
