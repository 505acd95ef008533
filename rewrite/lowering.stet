// Replaces each literal, class and wildcard with what the target has for it.

import ../syntax/dialect { Dialect, digits, segment_separator, wildcard_chars }
import ../syntax/letter_case { cases_of, with_other_cases }
import ../syntax/spelling { spell_set }
import ../tree/chars { CharSet, most_cases }
import ../tree/nodes { Node, covers, is_equivalent }
import ./losses { Loss, Rewrite, any_of, blurred, in_order, widened }

internal data Lowering {
  source: read Dialect,
  target: read Dialect,
  max_class_length: Int,
  // How many alternatives may stand in for one class.
  max_options: Int,
}

internal fn Lowering.lower(self, node: Node) -> Rewrite {
  claim result.is_faithful_to(node)

  match node {
    :one(set) => {
      cased = with_other_cases(set, @target.syntax.case)
      widened(node, :one(cased), :letter_case).then(@lower_set(cased))
    }
    :run(_) => widened(node, blurred(node, @target), :separator)
    :segments(separator) => @lower_segments(separator)
    :sequence(parts) => in_order(parts.map(part => @lower(part)))
    :choice(options) => any_of(options.map(option => @lower(option)))
  }
}

// allow(may-not-terminate): what replaces the segments has none of its own.
fn Lowering.lower_segments(self, separator: Char) -> Rewrite {
  claim result.is_faithful_to(:segments(separator))

  if segment_separator(@target) == separator { return Rewrite { node: :segments(separator) } }
  @lower(without_globstar(separator))
}

fn without_globstar(separator: Char) -> Node {
  claim is_equivalent(result, :segments(separator))

  (anything, end) = (Node.run(CharSet.full()), Node.one(CharSet.single(separator)))
  :choice([:sequence([]), :sequence([anything, end])])
}

fn Lowering.lower_set(self, set: CharSet) -> Rewrite {
  claim result.is_faithful_to(:one(set))

  if @exactly(set) is some(node) { return Rewrite { node } }
  widened(:one(set), @wildcard_for(set), @feature_of(set))
}

// Returns a tree that the target can write and that matches just this set, if there is one.
fn Lowering.exactly(self, set: CharSet) -> Node? {
  claim if result is some(node) { is_equivalent(node, :one(set)) }

  if @can_spell(set) { return :one(set) }
  pieces = try (@split_in_two(set) else @split_into_literals(set))
  :choice(pieces.map(piece => Node.one(piece)))
}

spec fn make_up(pieces: [CharSet], set: CharSet) -> Bool {
  every char: Char {
    set.holds(char) == any piece in pieces { piece.holds(char) }
  }
}

// Splits off the separator, which no class can match. If there's none it tries a zero, since a
// target with neither `?` nor ranges can still match any character as `[^0]` or `0`.
fn Lowering.split_in_two(self, set: CharSet) -> List<CharSet>? {
  claim if result is some(pieces) { make_up(pieces, set) }

  char = @target.syntax.separator else '0'
  if @max_options < 2 or not set.has(char) { return none }
  odd = CharSet.single(char)
  rest = set.without(odd)
  if @can_spell(rest) and @can_spell(odd) { [rest, odd] } else { none }
}

fn Lowering.split_into_literals(self, set: CharSet) -> List<CharSet>? {
  claim if result is some(pieces) { make_up(pieces, set) }

  if set.count().ceil_div(most_cases) > @max_options { return none }

  var pieces = List<CharSet>(), rest = copy set
  while rest.first() is some(first) {
    invariant every char: Char {
      set.holds(char) == (rest.holds(char) or any piece in pieces { piece.holds(char) })
    }

    decreases @max_options - pieces.size

    literal = cases_of(first, @target.syntax.case)
    if pieces.size >= @max_options or not set.has_all(literal) or not @can_spell(literal) {
      return none
    }

    rest = rest.without(literal)
    pieces.push(literal)
  }

  pieces
}

// The narrowest of the target's wildcards that matches all of the set.
fn Lowering.wildcard_for(self, set: CharSet) -> Node {
  claim covers(result, :one(set))

  for wider in [digits(@target), wildcard_chars(@target)] {
    if wider.has_all(set) and @can_spell(wider) { return :one(wider) }
  }

  if not wildcard_chars(@target).has_all(set) and @exactly(CharSet.full()) is some(node) {
    return node
  }

  blurred(:one(set), @target)
}

fn Lowering.can_spell(self, set: CharSet) -> Bool {
  spell_set(set, @target, @max_class_length) is not none
}

// The feature of the source that a set stands for.
fn Lowering.feature_of(self, set: CharSet) -> Loss {
  if set.has_all(wildcard_chars(@source)) {
    return if @can_spell(wildcard_chars(@target)) { :separator } else { :any_char }
  }

  first = set.first() else panic("a simplified tree has no empty sets")
  if cases_of(first, @target.syntax.case) == set { return :literal }
  if cases_of(first, @source.syntax.case) == set { :letter_case } else { :class }
}
