// Keeps the spellings of a tree that the target has the marks for. This is lowering for an exclude,
// which loses what it can't say where a pattern would be widened.

import ../syntax/census { is_too_large }
import ../syntax/dialect { segment_separator }
import ../syntax/letter_case { cases_of, with_other_cases }
import ../tree/chars { CharSet }
import ../tree/laws
import ../tree/measures { branch_count }
import ../tree/nodes { Node, covers }
import ../tree/simplify { choice, sequence }
import ./losses { blurred }
import ./lowering { Lowering, without_globstar }

// Once a branch can be spelled in about this many `ways`, its later choices keep only one option.
// allow(may-not-terminate): each call is on a part of the tree, or on one that has no segments.
internal fn narrowed(node: Node, ways: Int, lowering: Lowering) -> Node {
  claim covers(node, result)

  match node {
    :one(set) => narrowed_set(set, ways, lowering)
    :run(_) => if blurred(node, lowering.target.dialect) == node { node } else { :choice([]) }
    :segments(separator) if segment_separator(lowering.target.dialect) == separator => node
    :segments(separator) => narrowed(without_globstar(separator), ways, lowering)
    :sequence(parts) => {
      var kept = List<Node>(), left = ways
      for part in parts {
        narrow = narrowed(part, left, lowering)
        count = branch_count(narrow)
        if count == 0 { return :choice([]) }
        left = left.ceil_div(count)
        kept.push(narrow)
      }

      proof laws.part_by_part(parts, kept)
      sequence(kept)
    }
    :choice(options) => {
      var kept = List<Node>()
      for option in options {
        narrow = narrowed(option, ways, lowering)
        if narrow is :choice([]) { continue }
        if ways == 1 { return narrow }
        kept.push(narrow)
      }

      choice(kept)
    }
  }
}

fn narrowed_set(set: CharSet, ways: Int, lowering: Lowering) -> Node {
  claim covers(:one(set), result)

  if lowering.can_spell(set) { return :one(set) }

  // A target that ignores case can't match a letter without its other cases.
  case = lowering.target.dialect.syntax.case
  closed = if with_other_cases(set, case) == set {
    copy set
  } else {
    set.without(with_other_cases(set.complement(), case))
  }

  if closed.is_empty() { return :choice([]) }

  is_large = is_too_large(set, lowering.large_sets)
  max_options = min(ways, if is_large { 2 } else { set.count() })
  var spelled = 0
  if Lowering { ..lowering, max_options }.exactly(closed, edit spelled) is some(node) {
    return node
  }

  if is_large { return :choice([]) }

  var literals = List<Node>()
  for char in closed.members() {
    invariant every literal in literals { covers(:one(set), literal) }

    cases = cases_of(char, case)
    if set.has_all(cases) and lowering.can_spell(cases) { literals.push(:one(cases)) }
    if literals.size == ways { break }
  }

  choice(literals)
}
