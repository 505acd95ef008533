// Writes a tree as a pattern that means just the same.

import ../tree/chars { CharSet }
import ../tree/measures { nesting }
import ../tree/nodes { Node }
import ../tree/simplify { parts_of }
import ./dialect { Dialect, segment_separator, wildcard_chars }
import ./groups { max_nesting }
import ./laws { stands_for }
import ./meaning { PatternText, is_number_range, is_well_formed }
import ./number_ranges { as_number_range }
import ./spelling { spell_protected, spell_set }
import ./stars { stars_of }
import ./target { Target, keeps_ban }
import ./writing_laws { Saying, is_segment_end, says, says_options, starts_without_star }

// Where a node stands in the pattern that's being written.
internal data Place {
  is_in_group: Bool,
  starts_pattern: Bool,
  starts_segment: Bool,
  ends_pattern: Bool,
  may_precede_star: Bool,
}

type Writer { target: Target, max_class_length: Int, can_nest_deeper: Bool }

// Whether a pattern can be given to an engine of this dialect, and matches just what the tree does.
pub spec fn is_written_for(pattern: [Char], node: Node, target: Target) -> Bool {
  is_well_formed(pattern, target.dialect.syntax)
    and stands_for(pattern, target.dialect.syntax, node)
    and keeps_ban(pattern, target)
}

// Returns none if the dialect can't say this in one pattern.
pub fn write_pattern(node: Node, target: Target, max_class_length: Int) -> Text? {
  claim if result is some(text) { is_written_for(text.chars.remaining(), node, target) }

  (dialect, depth) = (target.dialect, nesting(node))
  if depth > max_nesting { return none }
  if dialect.syntax.globstar is not none and stars_of(node).meet { return none }

  // The wildcards that the dialect implies have to be there, and aren't written.
  parts = parts_of(node)
  from = if dialect.syntax.extent.has_open_start { 1 } else { 0 }
  to = if dialect.syntax.extent.has_open_end { parts.size - 1 } else { parts.size }
  if to < from or not are_all_open(parts[..from]) or not are_all_open(parts[to..]) { return none }

  whole = Place {
    is_in_group: false,
    starts_pattern: true,
    starts_segment: true,
    ends_pattern: true,
    may_precede_star: false,
  }

  writer = Writer { target, max_class_length, can_nest_deeper: depth < max_nesting }
  written = try writer.write_sequence(parts[from..to], whole)
  spec pattern = PatternText { chars: written, syntax: dialect.syntax }
  proof writing_laws.says_pattern(written, :sequence(parts[from..to]), whole, dialect.syntax)
  proof laws.with_extent(pattern, parts[..from], parts[from..to], parts[to..])
  text_of(written)
}

fn are_all_open(parts: [Node]) -> Bool {
  claim if result and parts.size <= 1 { laws.is_margin(parts, parts.size == 1) }

  parts.all(part => part is :run(set) and set.is_full())
}

fn text_of(chars: [Char]) -> Text {
  claim result.chars.remaining() == chars

  text = Text.from_chars(chars)
  prove text.char_list().map(char => Int(u32(char))) == chars.map(char => Int(u32(char)))
  text
}

// Whether what comes after this node starts a segment, as a whole-segment globstar has to.
pub fn ends_segment(node: Node, dialect: Dialect) -> Bool {
  claim if result { is_segment_end(node, dialect.syntax) }

  separator = segment_separator(dialect) else return false
  node == :one(CharSet.single(separator)) or node == :segments(separator)
}

fn may_start_with_star(node: Node) -> Bool { node is not :one(_) | :choice(_) }

spec fn Writer.wrote(self, written: [Char], node: Node, place: Place) -> Bool {
  says(written, node, place, is_segment_end(node, @target.dialect.syntax), @target.dialect.syntax)
    and keeps_ban(written, @target)
}

// allow(may-not-terminate): each call is on a part of the tree, or on a group of one character,
// which can't look like a range.
fn Writer.write(self, node: Node, place: Place) -> List<Char>? {
  claim if result is some(written) { @wrote(written, node, place) }
  claim if result is some(written) {
    may_start_with_star(node) or starts_without_star(written, @target.dialect.syntax)
  }

  match node {
    :one(set) => {
      written = try spell_set(set, @target, @max_class_length)
      proof writing_laws.says_one(written, set, place, @target.dialect.syntax)
      written
    }
    :run(set) => @write_run(set, place)
    :segments(separator) => @write_segments(separator, place)
    :sequence(parts) => @write_sequence(parts, place)
    :choice(options) => @write_choice(options, place)
  }
}

// `protected` is the position of a part that mustn't be written bare.
fn Writer.write_sequence(self, parts: [Node], place: Place, protected: Int? = none) -> List<Char>? {
  claim if result is some(written) { @wrote(written, :sequence(parts), place) }

  spec syntax = @target.dialect.syntax
  var written = List<Char>()
  spec var is_after_segment = place.starts_segment
  proof writing_laws.says_nothing(place.before(parts, 0), syntax)
  for at, part in parts {
    // What's written so far says the parts so far, given what may come next.
    invariant says(
      written,
      :sequence(parts[..at]),
      place.before(parts, at),
      is_after_segment,
      syntax,
    )
    invariant if at == 0 {
      written.size == 0 and is_after_segment == place.starts_segment
    } else {
      is_after_segment == is_segment_end(parts[at - 1], syntax)
    }

    so_far = place.before(parts, at + 1)
    own = Place {
      ..so_far,
      starts_pattern: place.starts_pattern and at == 0,
      starts_segment: if at == 0 {
        place.starts_segment
      } else {
        ends_segment(parts[at - 1], @target.dialect)
      },
    }

    more = try if at == protected { @write_protected(part, own) } else { @write(part, own) }
    spec front = Saying {
      written,
      node: :sequence(parts[..at]),
      place: place.before(parts, at),
      ends_segment: is_after_segment,
    }

    spec back = Saying {
      written: more,
      node: part,
      place: own,
      ends_segment: is_segment_end(part, syntax),
    }

    proof writing_laws.says_both(front, back, :sequence(parts[..at + 1]), so_far, syntax)
    spec is_after_segment = back.ends_segment
    written.append(more)
  }

  proof writing_laws.says_less(written, :sequence(parts), place, is_after_segment, syntax)
  written
}

// The place of what comes before `parts[at]`, in a sequence that has this place.
fn Place.before(self, parts: [Node], at: Int) -> Place {
  next = parts.get(at) else return self
  Place { ..self, ends_pattern: false, may_precede_star: may_start_with_star(next) }
}

fn Writer.write_choice(self, options: [Node], place: Place) -> List<Char>? {
  claim if result is some(written) {
    @wrote(written, :choice(options), place)
      and starts_without_star(written, @target.dialect.syntax)
  }

  group = try @target.dialect.syntax.alternatives
  if options.is_empty() { return none }

  spec syntax = @target.dialect.syntax
  proof writing_laws.group_marks(group, syntax)
  inside = Place { ..place, is_in_group: true, may_precede_star: false }
  var written = List<Char>()
  for at, option in options {
    invariant if at == 0 {
      written.size == 0
    } else {
      says_options(written, :choice(options[..at]), inside, syntax)
    }

    more = try @write_option(option, inside)
    spec saying = Saying {
      written: more,
      node: option,
      place: inside,
      ends_segment: is_segment_end(option, syntax),
    }

    if at == 0 {
      proof writing_laws.says_option(saying, :choice(options[..1]), syntax)
      written = more
    } else {
      proof writing_laws.says_option(saying, option, syntax)
      proof writing_laws.says_either(
        written,
        :choice(options[..at]),
        group.divider,
        more,
        option,
        :choice(options[..at + 1]),
        inside,
        syntax,
      )
      written.push(group.divider)
      written.append(more)
    }
  }

  proof writing_laws.says_group(group, written, :choice(options), place, syntax)
  [group.open] + written + [group.close]
}

// Writes one of a group's alternatives, so that literal text such as `1..3` isn't read as a range.
fn Writer.write_option(self, option: Node, place: Place) -> List<Char>? {
  claim if result is some(written) {
    @wrote(written, option, place) and not is_number_range(written, @target.dialect.syntax)
  }

  bare = try @write(option, place)
  first_dot = as_number_range(bare, @target.dialect)?.first.size else return bare
  :sequence(parts) = option else return none

  // Some engines give `\1` a meaning of its own, and no class matches a dot that's the separator.
  protected = if @target.dialect.syntax.escape is none { 0 } else { first_dot }
  written = try @write_sequence(parts, place, protected)
  if as_number_range(written, @target.dialect) is none { written } else { none }
}

// Writes a character as `\.` or `[1]`, or failing those as `{1}`.
fn Writer.write_protected(self, node: Node, place: Place) -> List<Char>? {
  claim if result is some(written) {
    @wrote(written, node, place) and starts_without_star(written, @target.dialect.syntax)
  }

  :one(set) = node else return none
  if spell_protected(set, @target, @max_class_length) is some(written) {
    proof writing_laws.says_one(written, set, place, @target.dialect.syntax)
    return written
  }

  // A group would hide a separator from a globstar.
  if not @can_nest_deeper or not wildcard_chars(@target.dialect).has_all(set) { return none }
  group = try @write_choice([node], place)
  proof writing_laws.says_the_same(group, :choice([node]), node, place, @target.dialect.syntax)
  group
}

fn Writer.write_run(self, set: CharSet, place: Place) -> List<Char>? {
  claim if result is some(written) { @wrote(written, :run(set), place) }

  syntax = @target.dialect.syntax
  star = try syntax.any_run
  is_first = place.starts_pattern and not place.is_in_group
  is_last = place.ends_pattern and not place.is_in_group

  // Two runs side by side would be read as one, which could be a globstar.
  if place.may_precede_star or not syntax.run_places.allows(is_first, is_last) { return none }
  inside = wildcard_chars(@target.dialect)
  if set == inside {
    proof writing_laws.says_star(star, set, place, syntax)
    return [star]
  }

  if not set.is_full() { return none }
  globstar = try syntax.globstar
  if globstar == :anywhere or (place.starts_segment and place.ends_pattern) {
    proof writing_laws.says_globstar(star, set, place, syntax)
    return [star, star]
  }

  // Elsewhere it takes whole segments, and then the start of another.
  separator = try syntax.separator
  front = Place { ..place, ends_pattern: false, may_precede_star: true }
  segments = try @write_segments(separator, front)
  proof writing_laws.says_segments_and_star(segments, star, separator, inside, set, place, syntax)
  segments + [star]
}

fn Writer.write_segments(self, separator: Char, place: Place) -> List<Char>? {
  claim if result is some(written) { @wrote(written, :segments(separator), place) }

  if segment_separator(@target.dialect) != separator or not place.starts_segment { return none }
  star = try @target.dialect.syntax.any_run
  proof writing_laws.says_segments(star, separator, place, @target.dialect.syntax)
  [star, star, separator]
}
