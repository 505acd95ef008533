// What it takes for some characters to mean a tree, in whatever pattern they're put.

import ../tree/chars { CharSet }
import ../tree/laws as tree_laws
import ../tree/nodes { Node, is_equivalent, is_pair, spans }
import ./dialect { Alternatives, Syntax }
import ./laws { means }
import ./letter_case { alike_both_ways }
import ./meaning {
  Cursor, PatternText, beginning, first_option, is_number_range, is_well_formed, symbol_of,
}
import ./spelling_laws { has_at, has_both, is_token_for, spells }
import ./writing { Place }

// Whether what's written from `start` to `end` is in such a place.
spec fn is_at(pattern: PatternText, start: Cursor, end: Int, place: Place) -> Bool {
  (if place.is_in_group { start.depth > 0 } else { start.depth == 0 })
    and (start.at == 0 or place.is_in_group or not place.starts_pattern)
    and (start.starts_segment or not place.starts_segment)
    and (pattern.ends_pattern(end, start.depth) or not place.ends_pattern)
    and (pattern.symbol(end) != :stars or place.may_precede_star)
}

spec fn legally_means(pattern: PatternText, start: Cursor, end: Cursor, node: Node) -> Bool {
  means(pattern, start, end, node)
    and (pattern.is_rest_legal(start) or not pattern.is_rest_legal(end))
}

spec fn is_read_as(
  pattern: PatternText,
  start: Cursor,
  end: Int,
  node: Node,
  ends_segment: Bool,
) -> Bool {
  legally_means(pattern, start, Cursor { ..start, at: end, starts_segment: true }, node)
    or (not ends_segment
      and legally_means(pattern, start, Cursor { ..start, at: end, starts_segment: false }, node))
}

// Whether these characters are legal in this place, and match just what the node does. With
// `ends_segment`, what follows them also starts a segment.
pub spec fn says(
  written: [Char],
  node: Node,
  place: Place,
  ends_segment: Bool,
  syntax: Syntax,
) -> Bool {
  opaque

  every pattern: PatternText, start: Cursor {
    if is_put(pattern, start, written, place, syntax) {
      is_read_as(pattern, start, start.at + written.size, node, ends_segment)
    }
  }
}

spec fn is_put(
  pattern: PatternText,
  start: Cursor,
  written: [Char],
  place: Place,
  syntax: Syntax,
) -> Bool {
  pattern.syntax == syntax
    and has_at(pattern, start.at, written)
    and is_at(pattern, start, start.at + written.size, place)
}

// Returns the cursor after what was written.
spec fn read_back(
  pattern: PatternText,
  start: Cursor,
  written: [Char],
  node: Node,
  place: Place,
  ends_segment: Bool,
) -> Cursor {
  require says(written, node, place, ends_segment, pattern.syntax)
  require is_put(pattern, start, written, place, pattern.syntax)
  claim result.at == start.at + written.size and (result.starts_segment or not ends_segment)
  claim legally_means(pattern, start, result, node)

  end = Cursor { ..start, at: start.at + written.size, starts_segment: true }
  if legally_means(pattern, start, end, node) {
    end
  } else {
    Cursor { ..end, starts_segment: false }
  }
}

// Whether a node is the separator, or whole segments.
pub spec fn is_segment_end(node: Node, syntax: Syntax) -> Bool {
  match node {
    :one(set) => syntax.separator is some(separator)
      and every char: Char { set.holds(char) == (char == separator) }
    :segments(_) => true
    else => false
  }
}

pub spec fn starts_without_star(written: [Char], syntax: Syntax) -> Bool {
  written.size > 0 and symbol_of(written[0], syntax) != :stars
}

pub proof fn says_less(
  written: [Char],
  node: Node,
  place: Place,
  ends_segment: Bool,
  syntax: Syntax,
) {
  require says(written, node, place, ends_segment, syntax)
  claim says(written, node, place, false, syntax)
}

pub proof fn says_the_same(written: [Char], node: Node, same: Node, place: Place, syntax: Syntax) {
  require says(written, node, place, false, syntax) and is_equivalent(node, same)
  claim says(written, same, place, false, syntax)
}

pub proof fn says_nothing(place: Place, syntax: Syntax) {
  claim says([], :sequence([]), place, place.starts_segment, syntax)
}

pub proof fn says_one(written: [Char], set: CharSet, place: Place, syntax: Syntax) {
  spec ends_segment = is_segment_end(:one(set), syntax)

  require syntax.is_unambiguous() and spells(written, set, syntax)

  claim says(written, :one(set), place, ends_segment, syntax)
  claim starts_without_star(written, syntax)

  prove every pattern: PatternText, start: Cursor {
    if is_put(pattern, start, written, place, syntax) {
      is_read_as(pattern, start, start.at + written.size, :one(set), ends_segment)
    }
  } by {
    token_read(pattern, start, written.size, set)
  }
}

proof fn token_read(pattern: PatternText, start: Cursor, size: Int, set: CharSet) {
  require pattern.syntax.is_unambiguous() and is_token_for(pattern, start, size, set)
  require pattern.symbol(start.at) is :plain | :escape | :any_char | :any_digit | :class
  claim is_read_as(
    pattern,
    start,
    start.at + size,
    :one(set),
    is_segment_end(:one(set), pattern.syntax),
  )

  if is_segment_end(:one(set), pattern.syntax) and pattern.syntax.separator is some(separator) {
    prove pattern.token_holds(start.at, separator)
    if pattern.literal(start.at) is some(char) { prove pattern.token_holds(start.at, char) }
  }

  laws.one_piece(pattern, start, :one(set))
}

// Runs

proof fn stars_found(pattern: PatternText, at: Int, written: [Char], count: Int) {
  require pattern.syntax.is_unambiguous() and has_at(pattern, at, written)
  require 1 <= count <= min(2, written.size) and pattern.symbol(at + count) != :stars
  require written[0] == pattern.syntax.any_run and written[count - 1] == written[0]
  claim pattern.symbol(at) == :stars and pattern.token_end(at) == at + count
  claim not pattern.is_separator(at)

  prove pattern.symbol(at + count - 1) == :stars
  prove pattern.stars_end(at + count) == at + count
}

pub proof fn says_star(star: Char, set: CharSet, place: Place, syntax: Syntax) {
  spec places = syntax.run_places

  require syntax.is_unambiguous() and star == syntax.any_run and not place.may_precede_star
  require every char: Char { set.holds(char) == (char != syntax.separator) }
  require places == :anywhere
    or (not place.is_in_group
      and ((places.has_start and place.starts_pattern) or (places.has_end and place.ends_pattern)))

  claim says([star], :run(set), place, false, syntax)

  prove every pattern: PatternText, start: Cursor {
    if is_put(pattern, start, [star], place, syntax) {
      is_read_as(pattern, start, start.at + 1, :run(set), false)
    }
  } by {
    stars_found(pattern, start.at, [star], 1)
    laws.one_piece(pattern, start, :run(set))
  }
}

pub proof fn says_globstar(star: Char, set: CharSet, place: Place, syntax: Syntax) {
  require syntax.is_unambiguous() and star == syntax.any_run and not place.may_precede_star
  require every char: Char { set.holds(char) }
  require syntax.globstar == :anywhere
    or (syntax.globstar == :whole_segment and place.starts_segment and place.ends_pattern)
  claim says([star, star], :run(set), place, false, syntax)

  prove every pattern: PatternText, start: Cursor {
    if is_put(pattern, start, [star, star], place, syntax) {
      is_read_as(pattern, start, start.at + 2, :run(set), false)
    }
  } by {
    stars_found(pattern, start.at, [star, star], 2)
    laws.one_piece(pattern, start, :run(set))
  }
}

pub proof fn says_segments(star: Char, separator: Char, place: Place, syntax: Syntax) {
  spec written = [star, star, separator]

  require syntax.is_unambiguous() and star == syntax.any_run and separator == syntax.separator
  require syntax.globstar == :whole_segment and place.starts_segment

  claim says(written, :segments(separator), place, true, syntax)

  prove syntax.outer_meanings(separator) <= 1
  prove every pattern: PatternText, start: Cursor {
    if is_put(pattern, start, written, place, syntax) {
      is_read_as(pattern, start, start.at + 3, :segments(separator), true)
    }
  } by {
    stars_found(pattern, start.at, written, 2)
    prove pattern.reach(start) == :whole_segments and pattern.is_token_legal(start)
    laws.one_piece(pattern, start, :segments(separator))
  }
}

// Sequences

// Something that's written, what it means, and the place that it's written for.
pub spec data Saying { written: List<Char>, node: Node, place: Place, ends_segment: Bool }

pub spec fn Saying.holds(self, syntax: Syntax) -> Bool {
  says(@written, @node, @place, @ends_segment, syntax)
}

// Whether the two are in their places when they're put side by side in this one.
pub spec fn share_place(front: Saying, back: Saying, place: Place, syntax: Syntax) -> Bool {
  front.place
      == Place { ..place, ends_pattern: false, may_precede_star: front.place.may_precede_star }
    and (front.place.may_precede_star or starts_without_star(back.written, syntax))
    and back.place == Place {
      ..place,
      starts_pattern: back.place.starts_pattern,
      starts_segment: back.place.starts_segment,
    }
    and (not back.place.starts_pattern or (place.starts_pattern and front.written.size == 0))
    and (not back.place.starts_segment or front.ends_segment)
}

pub proof fn says_both(front: Saying, back: Saying, both: Node, place: Place, syntax: Syntax) {
  spec written = front.written + back.written

  require front.holds(syntax) and back.holds(syntax)
  require share_place(front, back, place, syntax)
  require is_pair(both, front.node, back.node)

  claim says(written, both, place, back.ends_segment, syntax)

  prove every pattern: PatternText, start: Cursor {
    if is_put(pattern, start, written, place, syntax) {
      is_read_as(pattern, start, start.at + written.size, both, back.ends_segment)
    }
  } by {
    spec middle =
      read_back(pattern, start, front.written, front.node, front.place, front.ends_segment)
    spec end = read_back(pattern, middle, back.written, back.node, back.place, back.ends_segment)
    laws.in_a_row(pattern, start, middle, end, front.node, back.node, both)
  }
}

pub proof fn says_segments_and_star(
  segments: [Char],
  star: Char,
  separator: Char,
  inside: CharSet,
  full: CharSet,
  place: Place,
  syntax: Syntax,
) {
  spec front = Saying {
    written: segments,
    node: :segments(separator),
    place: Place { ..place, ends_pattern: false, may_precede_star: true },
    ends_segment: true,
  }

  require syntax.is_unambiguous()
    and syntax.globstar is not none
    and star == syntax.any_run
    and separator == syntax.separator
  require every char: Char {
    full.holds(char) and inside.holds(char) == (char != separator)
  }

  require front.holds(syntax) and not place.may_precede_star

  claim says(segments + [star], :run(full), place, false, syntax)

  spec back = Saying {
    written: [star],
    node: :run(inside),
    place: Place { ..place, starts_pattern: false },
    ends_segment: false,
  }

  says_star(star, inside, back.place, syntax)
  tree_laws.segments_then_run(separator, inside)
  says_both(front, back, :run(full), place, syntax)
}

// Groups

// Whether these characters are alternatives of a group in this place, which between them match just
// what the node does.
pub spec fn says_options(written: [Char], node: Node, place: Place, syntax: Syntax) -> Bool {
  opaque

  every pattern: PatternText, start: Cursor {
    if is_put_in_group(pattern, start, written, place, syntax) {
      are_read_as(pattern, start, start.at + written.size, node)
    }
  }
}

spec fn is_put_in_group(
  pattern: PatternText,
  start: Cursor,
  written: [Char],
  place: Place,
  syntax: Syntax,
) -> Bool {
  is_put(pattern, start, written, place, syntax)
    and start.depth > 0
    and pattern.symbol(start.at + written.size) is :divider | :close
}

spec fn are_read_as(pattern: PatternText, start: Cursor, end: Int, node: Node) -> Bool {
  has_more = pattern.symbol(end) == :divider
  next = Cursor { ..start, at: end + 1 }
  pattern.group_end(start.at) == pattern.group_end(end)
    and (pattern.are_options_legal(start) or (has_more and not pattern.are_options_legal(next)))
    and every text: List<Char>, from: Int, to: Int {
      pattern.options_span(start, text, from, to)
        == (spans(node, text, from, to)
          or (has_more and pattern.options_span(next, text, from, to)))
    }
}

proof fn options_read_back(
  pattern: PatternText,
  start: Cursor,
  written: [Char],
  node: Node,
  place: Place,
) {
  require says_options(written, node, place, pattern.syntax)
  require is_put_in_group(pattern, start, written, place, pattern.syntax)
  claim are_read_as(pattern, start, start.at + written.size, node)
}

pub proof fn says_option(option: Saying, alone: Node, syntax: Syntax) {
  require option.holds(syntax) and is_equivalent(alone, option.node)
  require not is_number_range(option.written, syntax)
  claim says_options(option.written, alone, option.place, syntax)

  prove every pattern: PatternText, start: Cursor {
    if is_put_in_group(pattern, start, option.written, option.place, syntax) {
      are_read_as(pattern, start, start.at + option.written.size, alone)
    }
  } by {
    spec end =
      read_back(pattern, start, option.written, option.node, option.place, option.ends_segment)
    laws.up_to_the_end(pattern, start, end, option.node)
    prove pattern.option_end(end.at) == end.at and pattern.is_rest_legal(end)
  }
}

pub proof fn says_either(
  front: [Char],
  first: Node,
  divider: Char,
  back: [Char],
  second: Node,
  either: Node,
  place: Place,
  syntax: Syntax,
) {
  spec written = front + [divider] + back

  require says_options(front, first, place, syntax) and says_options(back, second, place, syntax)
  require symbol_of(divider, syntax) == :divider
  require every text: List<Char>, from: Int, to: Int {
    spans(either, text, from, to) == (spans(first, text, from, to) or spans(second, text, from, to))
  }

  claim says_options(written, either, place, syntax)

  prove every pattern: PatternText, start: Cursor {
    if is_put_in_group(pattern, start, written, place, syntax) {
      are_read_as(pattern, start, start.at + written.size, either)
    }
  } by {
    spec between = start.at + front.size
    prove pattern.symbol(between) == :divider and pattern.option_end(between) == between
    options_read_back(pattern, Cursor { ..start, at: between + 1 }, back, second, place)
    prove pattern.group_end(between) == pattern.group_end(start.at + written.size)
    options_read_back(pattern, start, front, first, place)
  }
}

pub proof fn group_marks(group: Alternatives, syntax: Syntax) {
  require syntax.is_unambiguous() and syntax.alternatives == group
  claim symbol_of(group.open, syntax) == :open
  claim symbol_of(group.divider, syntax) == :divider
  claim symbol_of(group.close, syntax) == :close

  prove syntax.outer_meanings(group.open) <= 1
  prove syntax.outer_meanings(group.divider) <= 1
  prove syntax.outer_meanings(group.close) <= 1
}

pub proof fn says_group(
  group: Alternatives,
  options: [Char],
  node: Node,
  place: Place,
  syntax: Syntax,
) {
  spec written = [group.open] + options + [group.close]
  spec inside = Place { ..place, is_in_group: true, may_precede_star: false }

  require syntax.is_unambiguous() and syntax.alternatives == group
  require says_options(options, node, inside, syntax)

  claim says(written, node, place, false, syntax) and starts_without_star(written, syntax)

  group_marks(group, syntax)
  prove every pattern: PatternText, start: Cursor {
    if is_put(pattern, start, written, place, syntax) {
      is_read_as(pattern, start, start.at + written.size, node, false)
    }
  } by {
    spec close = start.at + 1 + options.size
    prove pattern.symbol(start.at) == :open and pattern.symbol(close) == :close
    prove pattern.option_end(close) == close and pattern.group_end(close) == close + 1
    options_read_back(pattern, first_option(start), options, node, inside)
    group_read(pattern, start, close, node)
  }
}

proof fn group_read(pattern: PatternText, start: Cursor, close: Int, node: Node) {
  require pattern.syntax.is_unambiguous()
    and pattern.symbol(start.at) == :open
    and pattern.symbol(close) == :close
  require pattern.group_end(close) == close + 1
    and are_read_as(pattern, first_option(start), close, node)
  claim is_read_as(pattern, start, close + 1, node, false)

  prove pattern.token_end(start.at) == start.at + 1

  laws.one_piece(pattern, start, node)
}

// Whole patterns

pub proof fn says_pattern(written: [Char], node: Node, place: Place, syntax: Syntax) {
  require says(written, node, place, false, syntax) and not place.is_in_group
  claim is_well_formed(written, syntax)
  claim laws.is_rest(PatternText { chars: written, syntax }, beginning(), node)

  spec pattern = PatternText { chars: written, syntax }
  spec end = read_back(pattern, beginning(), written, node, place, false)
  laws.up_to_the_end(pattern, beginning(), end, node)
}
