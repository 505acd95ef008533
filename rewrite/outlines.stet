// Where no run can cross a separator, an outline such as `*/*/*` matches every string that has just
// that many. So a tree can be widened to one outline for each number that its matches can have.

import ../syntax/dialect { Dialect, has_runs_anywhere, wildcard_chars }
import ../tree/chars { CharSet }
import ../tree/nodes { Node, covers, spans, spans_in_order }

// Returns none if the target has no outlines, or they wouldn't fit.
internal fn outlines_of(node: Node, target: Dialect, max_patterns: Int, max_length: Int) -> Node? {
  claim if result is some(outlines) { covers(outlines, node) }

  if not has_runs_anywhere(target) { return none }
  (star, separator) = (try target.syntax.any_run, try target.syntax.separator)
  if star.utf8_size() > max_length { return none }

  max_count = (max_length - star.utf8_size()) / (separator.utf8_size() + star.utf8_size())
  counts = try Counter { separator, max_count, max_patterns }.counts(node)
  outlines = counts.keys().sorted().map(count => outline(count, separator, wildcard_chars(target)))
  prove every count in counts {
    any each in outlines { is_outline(each, count, separator) }
  }

  :choice(outlines)
}

// How many separators there are before a position.
spec fn tally(text: [Char], at: Int, separator: Char) -> Int {
  decreases at

  if not (0 < at <= text.size) { return 0 }
  tally(text, at - 1, separator) + if text[at - 1] == separator { 1 } else { 0 }
}

// Whether each of a tree's matches has one of these numbers of separators.
spec fn are_counts(counts: Set<Int>, node: Node, separator: Char) -> Bool {
  every text: List<Char>, from: Int, to: Int {
    if spans(node, text, from, to) {
      counts.has(tally(text, to, separator) - tally(text, from, separator))
    }
  }
}

type Counter { separator: Char, max_count: Int, max_patterns: Int }

// Returns none if there are too many numbers, or one is too large.
fn Counter.counts(self, node: Node) -> Set<Int>? {
  claim if result is some(counts) { are_counts(counts, node, @separator) }

  var counts = Set<Int>()
  match node {
    :one(set) => {
      if set.has(@separator) { counts.add(1) }
      if not CharSet.single(@separator).has_all(set) { counts.add(0) }
    }
    :run(set) if not set.has(@separator) => {
      proof none_inside(set, @separator)
      counts.add(0)
    }
    :run(_) | :segments(_) => return none
    :sequence(parts) => {
      counts.add(0)
      for at, part in parts {
        invariant are_counts(counts, :sequence(parts[..at]), @separator)

        counts = sums(counts, try @counts(part))
        if not @fits(counts) { return none }
      }
    }
    :choice(options) => for at, option in options {
      invariant every i in 0..at { are_counts(counts, options[i], @separator) }

      counts.add_all(try @counts(option))
    }
  }

  if @fits(counts) { counts } else { none }
}

fn Counter.fits(self, counts: Set<Int>) -> Bool {
  counts.size <= @max_patterns and counts.all(count => count <= @max_count)
}

fn sums(first: Set<Int>, second: Set<Int>) -> Set<Int> {
  claim every a in first, b in second { result.has(a + b) }

  var found = Set<Int>()
  for a in first {
    for b in second { found.add(a + b) }
  }

  found
}

proof fn none_inside(set: CharSet, separator: Char) {
  require not set.holds(separator)
  claim every text: List<Char>, from: Int, to: Int {
    if spans(:run(set), text, from, to) {
      tally(text, to, separator) == tally(text, from, separator)
    }
  }
}

// Whether a tree matches all that has this many separators.
spec fn is_outline(node: Node, count: Int, separator: Char) -> Bool {
  every text: List<Char>, from: Int, to: Int {
    if 0 <= from <= to <= text.size
        and tally(text, to, separator) - tally(text, from, separator) == count {
      spans(node, text, from, to)
    }
  }
}

fn outline(count: Int, separator: Char, inside: CharSet) -> Node {
  proved require every char: Char { inside.holds(char) == (char != separator) }
  claim is_outline(result, count, separator)

  edge = CharSet.single(separator)
  var parts: List<Node> = [:run(inside)]
  for done in 0..count {
    invariant is_outline(:sequence(parts), done, separator)

    proof one_more_segment(parts, done, separator, edge, inside)
    parts.push(:one(edge))
    parts.push(:run(inside))
  }

  :sequence(parts)
}

proof fn one_more_segment(
  parts: [Node],
  count: Int,
  separator: Char,
  edge: CharSet,
  inside: CharSet,
) {
  spec longer = parts + [:one(edge)] + [:run(inside)]

  require count >= 0 and is_outline(:sequence(parts), count, separator)
  require edge.holds(separator) and every char: Char { inside.holds(char) == (char != separator) }

  claim every text: List<Char>, from: Int, to: Int {
    if 0 <= from <= to <= text.size
        and tally(text, to, separator) - tally(text, from, separator) == count + 1 {
      spans_in_order(longer, text, from, to)
    }
  } by {
    start = segment_start(text, from, to, separator)
    prove spans(:sequence(parts), text, from, start - 1)
    prove spans_in_order(parts + [:one(edge)], text, from, start)
    prove spans(:run(inside), text, start, to)
  }
}

// Where the last segment of text[from..to] starts.
spec fn segment_start(text: [Char], from: Int, to: Int, separator: Char) -> Int {
  require 0 <= from <= to <= text.size
  claim from <= result <= to and (result == from or text[result - 1] == separator)
  claim tally(text, result, separator) == tally(text, to, separator)
  claim every at in result..to { text[at] != separator }

  if from == to or text[to - 1] == separator { return to }
  segment_start(text, from, to - 1, separator)
}
