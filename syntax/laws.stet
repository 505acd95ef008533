// Facts that tie the text of a pattern to a tree, which the proofs of reading and writing share.

import ../tree/laws as tree_laws
import ../tree/nodes { Node, is_pair, spans, spans_in_order }
import ./dialect { Syntax }
import ./meaning { Cursor, PatternText, accepts, beginning }

// Whether a pattern and a tree match the same strings.
pub spec fn stands_for(pattern: [Char], syntax: Syntax, node: Node) -> Bool {
  every text: List<Char> {
    accepts(pattern, syntax, text) == spans(node, text, 0, text.size)
  }
}

// Whether the whole pieces between two cursors match just what the node does.
pub spec fn means(pattern: PatternText, start: Cursor, end: Cursor, node: Node) -> Bool {
  opaque

  claim if result {
    start.depth == end.depth
      and (start.depth <= 0 or pattern.option_end(start.at) == pattern.option_end(end.at))
  }

  start.depth == end.depth
    and (start.depth <= 0 or pattern.option_end(start.at) == pattern.option_end(end.at))
    and every text: List<Char>, from: Int, to: Int {
      pattern.rest_spans(start, text, from, to) == any middle in from..=to {
        spans(node, text, from, middle) and pattern.rest_spans(end, text, middle, to)
      }
    }
}

pub spec fn is_piece(pattern: PatternText, piece: Cursor, node: Node) -> Bool {
  every text: List<Char>, from: Int, to: Int {
    pattern.piece_spans(piece, text, from, to) == spans(node, text, from, to)
  }
}

// Whether the rest of an alternative, or of the pattern, matches just what the node does.
pub spec fn is_rest(pattern: PatternText, start: Cursor, node: Node) -> Bool {
  every text: List<Char>, from: Int, to: Int {
    pattern.rest_spans(start, text, from, to) == spans(node, text, from, to)
  }
}

pub proof fn one_piece(pattern: PatternText, piece: Cursor, node: Node) {
  require pattern.syntax.is_unambiguous()
  require not pattern.ends_option(piece.at, piece.depth) and is_piece(pattern, piece, node)
  claim means(pattern, piece, pattern.next_piece(piece), node)

  stays_in_option(pattern, piece)
}

proof fn stays_in_option(pattern: PatternText, piece: Cursor) {
  require pattern.syntax.is_unambiguous() and not pattern.ends_option(piece.at, piece.depth)
  claim piece.depth <= 0
    or pattern.option_end(piece.at) == pattern.option_end(pattern.next_piece(piece).at)

  end = pattern.token_end(piece.at)
  separator_is_plain(pattern, end)
}

proof fn separator_is_plain(pattern: PatternText, at: Int) {
  require pattern.syntax.is_unambiguous()
  claim if pattern.is_separator(at) { pattern.symbol(at) is :plain | :escape }
}

pub proof fn in_a_row(
  pattern: PatternText,
  start: Cursor,
  middle: Cursor,
  end: Cursor,
  first: Node,
  second: Node,
  both: Node,
) {
  require means(pattern, start, middle, first) and means(pattern, middle, end, second)
  require is_pair(both, first, second)
  claim means(pattern, start, end, both)
}

pub proof fn up_to_the_end(pattern: PatternText, start: Cursor, end: Cursor, node: Node) {
  require means(pattern, start, end, node) and pattern.ends_option(end.at, end.depth)
  claim is_rest(pattern, start, node)
  claim start.depth <= 0 or pattern.option_end(start.at) == end.at
}

// Adds the last of a sequence's parts.
pub proof fn one_more(
  pattern: PatternText,
  start: Cursor,
  middle: Cursor,
  end: Cursor,
  parts: [Node],
) {
  require 0 < parts.size <= Size.max_items()

  spec front = Node.sequence(parts[..parts.size - 1])
  spec last = parts[parts.size - 1]

  require means(pattern, start, middle, front) and means(pattern, middle, end, last)

  claim means(pattern, start, end, :sequence(parts))

  in_a_row(pattern, start, middle, end, front, last, :sequence(parts))
}

pub spec fn is_margin(parts: [Node], is_open: Bool) -> Bool {
  if not is_open { return parts.size == 0 }
  parts is [:run(set)] and every char: Char { set.holds(char) }
}

// A dialect's extent is the same as a run at each end that it leaves open.
pub proof fn with_extent(pattern: PatternText, front: [Node], written: [Node], back: [Node]) {
  spec extent = pattern.syntax.extent

  require written.size <= Size.max_items() and is_rest(pattern, beginning(), :sequence(written))
  require is_margin(front, extent.has_open_start) and is_margin(back, extent.has_open_end)

  claim every text: List<Char> {
    accepts(pattern.chars, pattern.syntax, text)
      == spans_in_order(front + written + back, text, 0, text.size)
  }

  prove every text: List<Char>, from: Int, to: Int {
    spans_in_order(front, text, from, to)
      == (0 <= from <= to <= text.size and (from == to or extent.has_open_start))
  }

  prove every text: List<Char>, from: Int, to: Int {
    spans_in_order(back, text, from, to)
      == (0 <= from <= to <= text.size and (from == to or extent.has_open_end))
  }

  tree_laws.joined(front, written)
  tree_laws.joined(front + written, back)
  prove every text: List<Char>, from: Int, to: Int {
    if spans_in_order(front, text, 0, from)
        and spans_in_order(written, text, from, to)
        and spans_in_order(back, text, to, text.size) {
      accepts(pattern.chars, pattern.syntax, text)
    }
  }
}
