// Replaces each literal, class and wildcard with what the target has for it.

import ../syntax/census { LargeSets, is_too_large }
import ../syntax/dialect { Dialect, digits, segment_separator, wildcard_chars }
import ../syntax/letter_case { cases_of, with_other_cases }
import ../syntax/spelling { spell_set }
import ../syntax/target { Target }
import ../tree/chars { CharSet, most_cases, nul }
import ../tree/nodes { Node, covers, is_equivalent }
import ./losses { Loss, Rewrite, any_of, are_faithful, blurred, in_order, widened }

internal data Lowering {
  sources: [read Dialect],
  large_sets: read LargeSets,
  target: Target,
  max_class_length: Int,
  // How many alternatives may stand in for one class.
  max_options: Int,
  // Once about this many characters have been spelled out, the classes that are left are widened.
  max_spelled: Int,
}

internal fn Lowering.lower(self, node: Node) -> Rewrite {
  claim result.is_faithful_to(node)

  var spelled = 0
  @lower_node(node, edit spelled)
}

// `spelled` counts the characters that have been spelled out so far.
fn Lowering.lower_node(self, node: Node, edit spelled: Int) -> Rewrite {
  claim result.is_faithful_to(node)

  match node {
    :one(set) => {
      cased = with_other_cases(set, @target.dialect.syntax.case)
      widened(node, :one(cased), :letter_case).then(@lower_set(cased, edit spelled))
    }
    :run(_) => widened(node, blurred(node, @target.dialect), :separator)
    :segments(separator) => @lower_segments(separator, edit spelled)
    :sequence(parts) => in_order(@lower_each(parts, edit spelled))
    :choice(options) => any_of(@lower_each(options, edit spelled))
  }
}

fn Lowering.lower_each(self, nodes: [Node], edit spelled: Int) -> List<Rewrite> {
  claim are_faithful(result, nodes)

  var lowered = List<Rewrite>()
  for node in nodes { lowered.push(@lower_node(node, edit spelled)) }
  lowered
}

// allow(may-not-terminate): what replaces the segments has none of its own.
fn Lowering.lower_segments(self, separator: Char, edit spelled: Int) -> Rewrite {
  claim result.is_faithful_to(:segments(separator))

  if segment_separator(@target.dialect) == separator {
    return Rewrite { node: :segments(separator) }
  }

  @lower_node(without_globstar(separator), edit spelled)
}

internal fn without_globstar(separator: Char) -> Node {
  claim is_equivalent(result, :segments(separator))

  (anything, end) = (Node.run(CharSet.full()), Node.one(CharSet.single(separator)))
  :choice([:sequence([]), :sequence([anything, end])])
}

fn Lowering.lower_set(self, set: CharSet, edit spelled: Int) -> Rewrite {
  claim result.is_faithful_to(:one(set))

  if @exactly(set, edit spelled) is some(node) { return Rewrite { node } }
  widened(:one(set), @wildcard_for(set, edit spelled), @feature_of(set))
}

// Returns a tree that the target can write and that matches just this set, if there is one.
internal fn Lowering.exactly(self, set: CharSet, edit spelled: Int) -> Node? {
  claim if result is some(node) { is_equivalent(node, :one(set)) }

  if @can_spell(set) { return :one(set) }
  pieces = try (@split_in_two(set)
    else @split_into_classes(set)
    else @split_into_literals(set, edit spelled))
  :choice(pieces.map(piece => Node.one(piece)))
}

spec fn make_up(pieces: [CharSet], set: CharSet) -> Bool {
  every char: Char {
    set.holds(char) == any piece in pieces { piece.holds(char) }
  }
}

// Splits off the separator, which no class can match. If there's none it tries a zero, since a
// target with neither `?` nor ranges can still match any character as `[^0]` or `0`.
fn Lowering.split_in_two(self, set: CharSet) -> List<CharSet>? {
  claim if result is some(pieces) { make_up(pieces, set) }

  char = @target.dialect.syntax.separator else '0'
  if @max_options < 2 or not set.has(char) { return none }
  odd = CharSet.single(char)
  rest = set.without(odd)
  if @can_spell(rest) and @can_spell(odd) { [rest, odd] } else { none }
}

// A tight class that's too long can still be exact as several.
fn Lowering.split_into_classes(self, set: CharSet) -> List<CharSet>? {
  claim if result is some(pieces) { make_up(pieces, set) }

  if not @target.style.has_tight_classes or @target.dialect.syntax.classes?.range is none {
    return none
  }

  pieces = try @split_by(set, (rest, _) => @longest_class(rest))

  // Classes that are this short would spell the set out.
  if set.count() <= pieces.size * most_cases and is_too_large(set, @large_sets) {
    none
  } else {
    pieces
  }
}

// As many of a set's ranges as one class can hold, and at least the first. A separator comes last.
fn Lowering.longest_class(self, set: CharSet) -> CharSet {
  listable = set.without(wildcard_chars(@target.dialect).complement())
  var ranges = listable.ranges().map(((first, last)) => CharSet.range(first, last))
  if ranges.is_empty() { return set }

  // The class that matches U+0000 is negated, so it gets shorter by taking in the last range too.
  if ranges.size > 1 and set.has(nul) and set.has('\u{10ffff}') {
    ranges[0] = ranges[0].union(ranges[ranges.size - 1])
    ranges.truncate(ranges.size - 1)
  }

  var fitting = 1, too_many = ranges.size + 1
  while too_many - fitting > 1 {
    count = (fitting + too_many) / 2
    if @can_spell(@class_of(ranges[..count])) { fitting = count } else { too_many = count }
  }

  @class_of(ranges[..fitting])
}

fn Lowering.class_of(self, ranges: [CharSet]) -> CharSet {
  with_other_cases(CharSet.union_of(ranges), @target.dialect.syntax.case)
}

fn Lowering.split_into_literals(self, set: CharSet, edit spelled: Int) -> List<CharSet>? {
  claim if result is some(pieces) { make_up(pieces, set) }

  if set.count().ceil_div(most_cases) > @max_options or spelled > @max_spelled { return none }
  if is_too_large(set, @large_sets) { return none }

  // An attempt that fails can cost as much as one that doesn't.
  spelled += min(set.count(), @max_options)
  @split_by(set, (_, first) => cases_of(first, @target.dialect.syntax.case))
}

// `next_piece` is given what's left of the set, and its first member.
fn Lowering.split_by(
  self,
  set: CharSet,
  next_piece: fn(CharSet, Char) -> CharSet,
) -> List<CharSet>? {
  claim if result is some(pieces) { make_up(pieces, set) }

  var pieces = List<CharSet>(), rest = copy set
  while rest.first() is some(first) {
    invariant every char: Char {
      set.holds(char) == (rest.holds(char) or any piece in pieces { piece.holds(char) })
    }

    decreases @max_options - pieces.size

    next = next_piece(rest, first)
    if pieces.size >= @max_options or not set.has_all(next) or not @can_spell(next) { return none }

    rest = rest.without(next)
    pieces.push(next)
  }

  pieces
}

// The narrowest of the target's wildcards that matches all of the set.
fn Lowering.wildcard_for(self, set: CharSet, edit spelled: Int) -> Node {
  claim covers(result, :one(set))

  for wider in [digits(@target.dialect), wildcard_chars(@target.dialect)] {
    if wider.has_all(set) and @can_spell(wider) { return :one(wider) }
  }

  if not wildcard_chars(@target.dialect).has_all(set)
      and @exactly(CharSet.full(), edit spelled) is some(node) {
    return node
  }

  blurred(:one(set), @target.dialect)
}

internal fn Lowering.can_spell(self, set: CharSet) -> Bool {
  spell_set(set, @target, @max_class_length) is not none
}

// The feature of a source that a set stands for.
fn Lowering.feature_of(self, set: CharSet) -> Loss {
  if @sources.any(source => set.has_all(wildcard_chars(source))) {
    return if @can_spell(wildcard_chars(@target.dialect)) { :separator } else { :any_char }
  }

  first = set.first() else panic("a simplified tree has no empty sets")
  if cases_of(first, @target.dialect.syntax.case) == set { return :literal }
  is_letter = @sources.any(source => cases_of(first, source.syntax.case) == set)
  if is_letter { :letter_case } else { :class }
}
