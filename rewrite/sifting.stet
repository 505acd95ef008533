// Drops some of a rule's alternatives, by how they compare with the branches of other rules.

import ../tree/edges { Edges, edges_of }
import ../tree/factoring { Factors, factored }
import ../tree/laws
import ../tree/measures { node_count }
import ../tree/nodes { Node, takes }
import ../tree/simplify { choice_with_class, parts_of, sequence }
import ./branching { Branch, Branches, any_covers, any_takes, near, near_edges, typed_halves }
import ./effort { Effort }
import ./halving { are_halves }
import ./rules { RuleTree }

// Whether to keep an alternative that one of the branches covers, one that's apart from them all,
// and one that may be neither.
internal table Sieve | keeps_covered: Bool | keeps_apart: Bool | keeps_unsure: Bool {
  not_covered        | false               | true              | true
  not_apart          | true                | false             | true
  apart              | false               | true              | false
}

spec fn Sieve.sifts(self, kept: Node, node: Node, others: [Frozen<Branch>]) -> Bool {
  every text: List<Char> {
    is_wanted = takes(node, text)
      and if any_takes(others, text) { @keeps_covered } else { @keeps_apart }
    if @keeps_unsure {
      (not is_wanted or takes(kept, text)) and (not takes(kept, text) or takes(node, text))
    } else {
      not takes(kept, text) or is_wanted
    }
  }
}

// `node` is the rule's tree, or some of it. It comes back just as it was if nothing is dropped.
internal fn sifted(
  node: Node,
  rule: RuleTree,
  others: [Frozen<Branch>],
  sieve: Sieve,
  edit effort: Effort,
) -> Node {
  claim sieve.sifts(result, node, others)

  if others.is_empty() { return kept_if(sieve.keeps_apart, node) }
  sift(node, rule, others, sieve, effort.room_to_split(node), chosen_for: none, edit effort)
}

// `chosen_for` is the edges that the others are already known to be near.
fn sift(
  node: Node,
  rule: RuleTree,
  others: [Frozen<Branch>],
  sieve: Sieve,
  room: Int,
  chosen_for: Edges?,
  edit effort: Effort,
) -> Node {
  decreases room
  claim sieve.sifts(result, node, others)

  effort.spend(:sifted_node, node_count(node))

  // Splitting a group that's between two runs leaves the edges as they were.
  edges = edges_of(node)
  are_chosen = chosen_for == edges
  fewer = if are_chosen { Branches() } else { near_edges(others, edges, edit effort) }
  rivals = if are_chosen { others } else { fewer[..] }
  if rivals.is_empty() { return kept_if(sieve.keeps_apart, node) }
  if effort.is_spent() { return kept_if(sieve.keeps_unsure, node) }
  if any_covers(rivals, node, edit effort) { return kept_if(sieve.keeps_covered, node) }

  (first, second) = typed_halves(node, rule, room) else return kept_if(sieve.keeps_unsure, node)
  left = sift(first, rule, rivals, sieve, room / 2, edges, edit effort)
  right = sift(second, rule, rivals, sieve, room / 2, edges, edit effort)
  if left == first and right == second { node } else { rejoined(left, right) }
}

fn kept_if(is_kept: Bool, node: Node) -> Node {
  if is_kept { node } else { :choice([]) }
}

// Says what the halves start and end with only once, so `a/x` and `bc/x` are `{a,bc}/x` again.
fn rejoined(first: Node, second: Node) -> Node {
  claim are_halves((first, second), result)

  if first is :choice([]) { return second }
  if second is :choice([]) { return first }

  (a, b) = (parts_of(first), parts_of(second))
  Factors { start, left, right, end } = factored(a, b)
  either = choice_with_class([sequence(left), sequence(right)])
  proof laws.distributes(start, either, left, right, end)
  sequence(start + [either] + end)
}

// Whether `sifted` would find all of a tree covered. This stops at the first alternative that
// isn't.
internal fn is_covered(
  node: Node,
  rule: RuleTree,
  others: [Frozen<Branch>],
  room: Int,
  edit effort: Effort,
) -> Bool {
  decreases room
  claim if result {
    every text: List<Char> {
      if takes(node, text) { any_takes(others, text) }
    }
  }

  if node is :choice([]) { return true }
  rivals = near(others, node, edit effort)
  if rivals.is_empty() or effort.is_spent() { return false }
  if any_covers(rivals, node, edit effort) { return true }

  (first, second) = typed_halves(node, rule, room) else return false
  is_covered(first, rule, rivals, room / 2, edit effort)
    and is_covered(second, rule, rivals, room / 2, edit effort)
}
