// Finds which of many trees are needed, without comparing every pair of them.

import unicode
import ./chars { most_cases }
import ./inclusion { includes }
import ./nodes { Node, covers }

// Comparing a tree with this many others is quicker than looking for its windows.
const few = 64

// Returns false for each tree that another includes. Of equal trees, the first is needed.
pub fn are_needed(nodes: [Node]) -> List<Bool> {
  claim result.size == nodes.size and cover_the_rest(result, nodes)

  by_start = EdgeIndex(nodes.map(node => literal_edge(node, :start)))
  by_end = EdgeIndex(nodes.map(node => literal_edge(node, :end)))
  by_window = if nodes.size > few {
    WindowIndex(nodes.map(node => literal_windows(node)))
  } else {
    none
  }

  var is_needed = List.filled(nodes.size, true)
  for at, node in reverse nodes {
    // A tree is only dropped for one that's still needed, so two can't drop each other.
    invariant is_needed.size == nodes.size and cover_the_rest(is_needed, nodes)

    var rivals = fewer(by_start.rivals(at), by_end.rivals(at))
    if count(rivals) > few and by_window is some(index) { rivals = fewer(rivals, index.rivals(at)) }
    if rivals.any(
      filed => filed.any(rival => rival != at and is_needed[rival] and includes(nodes[rival], node))
    ) {
      is_needed[at] = false
    }
  }

  is_needed
}

pub spec fn cover_the_rest(is_needed: [Bool], nodes: [Node]) -> Bool {
  every node in nodes {
    any at, wider in nodes { is_needed.get(at) == true and covers(wider, node) }
  }
}

pub fn only_where<T: Copy + Equal>(is_needed: [Bool], items: [T]) -> List<T> {
  require is_needed.size == items.size
  claim every item in result { items.has(item) }
  claim every at, item in items {
    if is_needed[at] { result.has(item) }
  }

  var kept = List<T>()
  for at, item in items {
    if is_needed[at] { kept.push(item) }
  }

  kept
}

// The positions of some trees, borrowed from an index, since one list may have nearly all of them.
type Rivals = List<[Int]>

fn count(rivals: Rivals) -> Int { rivals.sum(filed => filed.size) }

fn fewer(take first: Rivals, take second: Rivals) -> Rivals {
  if count(first) <= count(second) { first } else { second }
}

// Files trees by the literal text at one of their ends.
type EdgeIndex { edges: List<List<Char>>, sizes: Set<Int>, by_edge: Map<List<Char>, List<Int>> }

fn EdgeIndex.new(take edges: List<List<Char>>) -> EdgeIndex {
  var by_edge = Map<List<Char>, List<Int>>()
  for at, edge in edges { by_edge.get_or_insert(edge, []).push(at) }
  EdgeIndex { sizes: Set.of(edges.map(edge => edge.size)), edges, by_edge }
}

// The trees that might include this one, because its literal text begins with theirs.
fn EdgeIndex.rivals(self, at: Int) -> Rivals {
  edge = @edges[at]
  var rivals = Rivals()
  for size in @sizes {
    if size <= edge.size and @by_edge.get(edge[..size]) is some(found) { rivals.push(found) }
  }

  rivals
}

type Side = start | end

// The literal text at one end of a tree, from the outside in.
fn literal_edge(node: Node, side: Side) -> List<Char> {
  :sequence(parts) = node else return [literal_of(node) else return []]
  var edge = List<Char>()
  for step in 0..parts.size {
    at = if side == :start { step } else { parts.size - 1 - step }
    edge.push(literal_of(parts[at]) else break)
  }

  edge
}

// Files each tree by the rarest of its windows, for those such as `*word*` whose ends don't differ.
type WindowIndex { windows: List<List<Window>>, by_window: Map<Window, List<Int>> }

// The literal text that starts at some part of a tree, up to `window_size` characters.
type Window = List<Char>

const window_size = 6

fn WindowIndex.new(take windows: List<List<Window>>) -> WindowIndex {
  var counts = Map<Window, Int>(), by_window = Map<Window, List<Int>>()
  for own in windows {
    for window in own { counts.increment(window) }
  }

  for at, own in windows {
    rarest = own.find_min_by(
      window => (counts.get(window) else panic("each window was counted"), -window.size)
    )
    by_window.get_or_insert(if rarest is some(found) { own[found][..] } else { [] }, []).push(at)
  }

  WindowIndex { windows, by_window }
}

// The trees that might include this one, because its literal text contains their window.
fn WindowIndex.rivals(self, at: Int) -> Rivals {
  var keys = Set<Window>()
  keys.add([])
  for window in @windows[at] {
    for size in 1..=window.size {
      if @by_window.has(window[..size]) { keys.add(window[..size]) }
    }
  }

  var rivals = Rivals()
  for key in keys {
    if @by_window.get(key) is some(found) { rivals.push(found) }
  }

  rivals
}

fn literal_windows(node: Node) -> List<Window> {
  literals = if node is :sequence(parts) {
    parts.map(part => literal_of(part))
  } else {
    [literal_of(node)]
  }

  var windows = List<Window>()
  for from in 0..literals.size {
    var window = Window()
    for literal in literals[from..].first_items(window_size) { window.push(literal else break) }
    if not window.is_empty() { windows.push(window) }
  }

  windows
}

// The character that a node matches, if it matches only one apart from case.
fn literal_of(node: Node) -> Char? {
  // A letter whose case is ignored becomes a choice, in a target that has no better way to say it.
  if node is :choice(options) {
    literal = try literal_of(try options.first())
    return if options[1..].all(option => literal_of(option) == literal) { literal } else { none }
  }

  :one(set) = node else return none
  if set.count() > most_cases { return none }
  folded = unicode.fold_char(try set.first())
  if set.members().all(char => unicode.fold_char(char) == folded) { folded } else { none }
}
