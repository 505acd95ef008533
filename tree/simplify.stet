// Builds sequences and choices in their simplest form, without changing what they match. Given
// simple children, each builder returns a simple tree.

import ./chars { CharSet }
import ./inclusion { includes, stays_within }
import ./laws
import ./nodes {
  Node, any_spans, is_equivalent, is_equivalent_in_order, is_pair, spans, spans_in_order,
}
import ./pruning { are_needed, only_where }

pub fn sequence(parts: [Node]) -> Node {
  claim every text: List<Char>, from: Int, to: Int {
    spans(result, text, from, to) == spans_in_order(parts, text, from, to)
  }

  var simple = List<Node>()
  for at, part in parts {
    invariant is_equivalent_in_order(simple, parts[..at])

    append(edit simple, part)
  }

  if simple is [only] { only } else { :sequence(simple) }
}

// The parts that a node matches one after another.
pub fn parts_of(take node: Node) -> List<Node> {
  claim every text: List<Char>, from: Int, to: Int {
    spans_in_order(result, text, from, to) == spans(old node, text, from, to)
  }

  match take node {
    :sequence(parts) => parts
    other => [other]
  }
}

// allow(may-not-terminate): each rewrite removes a part, or moves a run to the right.
fn append(edit parts: List<Node>, next: Node) {
  claim is_equivalent_in_order(parts, old parts + [next])

  // One node can absorb any number of parts, so this is a loop and doesn't use the stack.
  var pending = copy next
  while pending is not :sequence(_)
      and parts.last() is some(last)
      and simpler_pair(last, pending) is some(simpler) {
    invariant is_equivalent_in_order(parts + [pending], old parts + [next])

    proof laws.last_two(parts, pending, simpler)
    parts.truncate(parts.size - 1)
    pending = simpler
  }

  if pending is :sequence(inner) {
    spec front = parts
    for at, part in inner {
      invariant is_equivalent_in_order(parts, front + inner[..at])

      append(edit parts, part)
    }

    proof laws.joined(front, inner)
  } else {
    parts.push(pending)
  }
}

// Returns a better way to say `first` and then `second`, if there is one.
fn simpler_pair(first: Node, second: Node) -> Node? {
  claim if result is some(simpler) { is_pair(simpler, first, second) }

  if first is :choice([]) or second is :choice([]) { return :choice([]) }
  if absorbs(first, second) { return first }
  if absorbs(second, first) { return second }

  match (first, second) {
    // `*?` becomes `?*`, so that the runs of `*?*` meet.
    (:run(many), :one(single)) if many == single => {
      proof laws.run_commutes_with_one(many)
      :sequence([second, first])
    }
    // `**/*` matches anything.
    (:segments(separator), :run(set)) if set.union(CharSet.single(separator)).is_full() => {
      proof laws.segments_then_run(separator, set)
      :run(CharSet.full())
    }
    else => none
  }
}

// Whether a node matches the same with `neighbor` on either side of it as it does alone.
fn absorbs(node: Node, neighbor: Node) -> Bool {
  claim if result {
    is_pair(node, node, neighbor) and is_pair(node, neighbor, node)
  }

  match node {
    :run(set) => can_be_empty(neighbor) and stays_within(neighbor, set)
    :segments(_) => neighbor == node
    else => false
  }
}

pub fn can_be_empty(node: Node) -> Bool {
  claim if result {
    every text: List<Char>, at: Int {
      if 0 <= at <= text.size { spans(node, text, at, at) }
    }
  }

  node is :segments(_) or includes(node, :sequence([]))
}

// Leaves out each option that another includes.
pub fn choice(options: [Node]) -> Node {
  claim every text: List<Char>, from: Int, to: Int {
    spans(result, text, from, to) == any_spans(options, text, from, to)
  }

  var flat = List<Node>()
  add_options(edit flat, options)
  kept = only_where(are_needed(flat), flat)
  if kept is [only] { only } else { :choice(kept) }
}

fn add_options(edit flat: List<Node>, options: [Node]) {
  claim every text: List<Char>, from: Int, to: Int {
    any_spans(flat, text, from, to)
      == (any_spans(old flat, text, from, to) or any_spans(options, text, from, to))
  }

  for option in options {
    if option is :choice(inner) { add_options(edit flat, inner) } else { flat.push(option) }
  }
}

// Like `choice`, but it also gathers the options that are one character long into a single set.
pub fn choice_with_class(options: [Node]) -> Node {
  claim every text: List<Char>, from: Int, to: Int {
    spans(result, text, from, to) == any_spans(options, text, from, to)
  }

  class =
    CharSet.union_of(options.map(option => if option is :one(set) { set } else { CharSet.empty() }))
  choice([one(class)] + options.filter(option => option is not :one(_)))
}

pub fn one(take set: CharSet) -> Node {
  claim is_equivalent(result, :one(old set))

  if set.is_empty() { :choice([]) } else { :one(set) }
}
