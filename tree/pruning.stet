// Finds which of many trees are needed, without comparing every pair of them.

import unicode
import ./chars { most_cases }
import ./inclusion { includes }
import ./nodes { Node, covers }

// Returns false for each tree that another includes. Of equal trees, the first is needed.
pub fn are_needed(nodes: [Node]) -> List<Bool> {
  claim result.size == nodes.size and cover_the_rest(result, nodes)

  index = StartIndex(nodes)
  var is_needed = List.filled(nodes.size, true)
  for at, node in reverse nodes {
    // A tree is only dropped for one that's still needed, so two can't drop each other.
    invariant is_needed.size == nodes.size and cover_the_rest(is_needed, nodes)

    if index.rivals(at)
        .any(rival => rival != at and is_needed[rival] and includes(nodes[rival], node)) {
      is_needed[at] = false
    }
  }

  is_needed
}

pub spec fn cover_the_rest(is_needed: [Bool], nodes: [Node]) -> Bool {
  every node in nodes {
    any at, wider in nodes { is_needed.get(at) == true and covers(wider, node) }
  }
}

pub fn only_where<T: Copy + Equal>(is_needed: [Bool], items: [T]) -> List<T> {
  require is_needed.size == items.size
  claim every item in result { items.has(item) }
  claim every at, item in items {
    if is_needed[at] { result.has(item) }
  }

  var kept = List<T>()
  for at, item in items {
    if is_needed[at] { kept.push(item) }
  }

  kept
}

// Files trees by the literal text that they start with.
type StartIndex { starts: List<List<Char>>, sizes: Set<Int>, by_start: Map<List<Char>, List<Int>> }

fn StartIndex.new(nodes: [Node]) -> StartIndex {
  starts = nodes.map(node => literal_start(node))
  var by_start = Map<List<Char>, List<Int>>()
  for at, start in starts { by_start.get_or_insert(start, []).push(at) }
  StartIndex { sizes: Set.of(starts.map(start => start.size)), starts, by_start }
}

// The trees that might include this one, because its literal start begins with theirs.
fn StartIndex.rivals(self, at: Int) -> List<Int> {
  start = @starts[at]
  var rivals = List<Int>()
  for size in @sizes {
    if size <= start.size and @by_start.get(start[..size]) is some(found) { rivals.extend(found) }
  }

  rivals
}

fn literal_start(node: Node) -> List<Char> {
  :sequence(parts) = node else return [literal_of(node) else return []]
  var start = List<Char>()
  for part in parts { start.push(literal_of(part) else break) }
  start
}

// The character that a node matches, if it matches only one apart from case.
fn literal_of(node: Node) -> Char? {
  :one(set) = node else return none
  if set.count() > most_cases { return none }
  folded = unicode.fold_char(try set.first())
  if set.members().all(char => unicode.fold_char(char) == folded) { folded } else { none }
}
