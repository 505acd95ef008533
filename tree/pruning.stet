// Finds which of many trees are needed, without comparing every pair of them.

import unicode
import ./chars { most_cases }
import ./inclusion { includes }
import ./nodes { Node, covers }

// Returns false for each tree that another includes. Of equal trees, the first is needed.
pub fn are_needed(nodes: [Node]) -> List<Bool> {
  claim result.size == nodes.size and cover_the_rest(result, nodes)

  by_start = EdgeIndex(nodes.map(node => literal_edge(node, :start)))
  by_end = EdgeIndex(nodes.map(node => literal_edge(node, :end)))
  var is_needed = List.filled(nodes.size, true)
  for at, node in reverse nodes {
    // A tree is only dropped for one that's still needed, so two can't drop each other.
    invariant is_needed.size == nodes.size and cover_the_rest(is_needed, nodes)

    (same_start, same_end) = (by_start.rivals(at), by_end.rivals(at))
    rivals = if same_start.size <= same_end.size { same_start } else { same_end }
    if rivals.any(rival => rival != at and is_needed[rival] and includes(nodes[rival], node)) {
      is_needed[at] = false
    }
  }

  is_needed
}

pub spec fn cover_the_rest(is_needed: [Bool], nodes: [Node]) -> Bool {
  every node in nodes {
    any at, wider in nodes { is_needed.get(at) == true and covers(wider, node) }
  }
}

pub fn only_where<T: Copy + Equal>(is_needed: [Bool], items: [T]) -> List<T> {
  require is_needed.size == items.size
  claim every item in result { items.has(item) }
  claim every at, item in items {
    if is_needed[at] { result.has(item) }
  }

  var kept = List<T>()
  for at, item in items {
    if is_needed[at] { kept.push(item) }
  }

  kept
}

// Files trees by the literal text at one of their ends.
type EdgeIndex { edges: List<List<Char>>, sizes: Set<Int>, by_edge: Map<List<Char>, List<Int>> }

fn EdgeIndex.new(take edges: List<List<Char>>) -> EdgeIndex {
  var by_edge = Map<List<Char>, List<Int>>()
  for at, edge in edges { by_edge.get_or_insert(edge, []).push(at) }
  EdgeIndex { sizes: Set.of(edges.map(edge => edge.size)), edges, by_edge }
}

// The trees that might include this one, because its literal text begins with theirs.
fn EdgeIndex.rivals(self, at: Int) -> List<Int> {
  edge = @edges[at]
  var rivals = List<Int>()
  for size in @sizes {
    if size <= edge.size and @by_edge.get(edge[..size]) is some(found) { rivals.extend(found) }
  }

  rivals
}

type Side = start | end

// The literal text at one end of a tree, from the outside in.
fn literal_edge(node: Node, side: Side) -> List<Char> {
  :sequence(parts) = node else return [literal_of(node) else return []]
  var edge = List<Char>()
  for step in 0..parts.size {
    at = if side == :start { step } else { parts.size - 1 - step }
    edge.push(literal_of(parts[at]) else break)
  }

  edge
}

// The character that a node matches, if it matches only one apart from case.
fn literal_of(node: Node) -> Char? {
  :one(set) = node else return none
  if set.count() > most_cases { return none }
  folded = unicode.fold_char(try set.first())
  if set.members().all(char => unicode.fold_char(char) == folded) { folded } else { none }
}
