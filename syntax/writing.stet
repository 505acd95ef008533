// Writes a tree as a pattern that means just the same.

import ../tree/chars { CharSet }
import ../tree/nodes { Node }
import ../tree/simplify { parts_of }
import ./dialect { Dialect, segment_separator, wildcard_chars }
import ./spelling { spell_set }

// Where a node stands in the pattern that's being written.
type Place { is_in_group: Bool, starts_pattern: Bool, starts_segment: Bool, ends_pattern: Bool }

type Writer { dialect: read Dialect, max_class_length: Int }

// Returns none if the dialect can't say this in one pattern.
pub fn write_pattern(node: Node, dialect: Dialect, max_class_length: Int) -> Text? {
  // The wildcards that the dialect implies have to be there, and aren't written.
  var parts = parts_of(node)
  anything = Node.run(CharSet.full())
  if dialect.syntax.extent.has_open_end and parts.pop() != anything { return none }
  if dialect.syntax.extent.has_open_start and (parts.is_empty() or parts.remove(0) != anything) {
    return none
  }

  whole = Place {
    is_in_group: false,
    starts_pattern: true,
    starts_segment: true,
    ends_pattern: true,
  }

  Writer { dialect, max_class_length }.write_sequence(parts, whole)
}

// Whether what comes after this node starts a segment, as a whole-segment globstar has to.
pub fn ends_segment(node: Node, dialect: Dialect) -> Bool {
  separator = segment_separator(dialect) else return false
  node == :one(CharSet.single(separator)) or node == :segments(separator)
}

fn Writer.write(self, node: Node, place: Place) -> Text? {
  match node {
    :one(set) => Text.from_chars(try spell_set(set, @dialect, @max_class_length))
    :run(set) => @write_run(set, place)
    :segments(separator) => @write_segments(separator, place)
    :sequence(parts) => @write_sequence(parts, place)
    :choice(options) => @write_choice(options, Place { ..place, is_in_group: true })
  }
}

fn Writer.write_sequence(self, parts: [Node], place: Place) -> Text? {
  var text = ""
  for at, part in parts {
    text += try @write(part, Place {
      is_in_group: place.is_in_group,
      starts_pattern: place.starts_pattern and at == 0,
      starts_segment: if at == 0 {
        place.starts_segment
      } else {
        ends_segment(parts[at - 1], @dialect)
      },
      ends_pattern: place.ends_pattern and at == parts.size - 1,
    })
  }

  text
}

fn Writer.write_choice(self, options: [Node], place: Place) -> Text? {
  group = try @dialect.syntax.alternatives
  if options.is_empty() { return none }

  var texts = List<Text>()
  for option in options { texts.push(try @write(option, place)) }
  "{group.open}{texts.join("{group.divider}")}{group.close}"
}

fn Writer.write_run(self, set: CharSet, place: Place) -> Text? {
  syntax = @dialect.syntax
  star = try syntax.any_run
  is_first = place.starts_pattern and not place.is_in_group
  is_last = place.ends_pattern and not place.is_in_group
  if not syntax.run_places.allows(is_first, is_last) { return none }
  if set == wildcard_chars(@dialect) { return "{star}" }
  if not set.is_full() { return none }

  match try syntax.globstar {
    :anywhere => "{star}{star}"
    :whole_segment if place.starts_segment and place.ends_pattern => "{star}{star}"
    :whole_segment => "{try @write_segments(try syntax.separator, place)}{star}"
  }
}

fn Writer.write_segments(self, separator: Char, place: Place) -> Text? {
  if segment_separator(@dialect) != separator or not place.starts_segment { return none }
  star = try @dialect.syntax.any_run
  "{star}{star}{separator}"
}
