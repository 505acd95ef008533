// Finds which of many trees are needed, without comparing every pair of them.

import unicode
import ./chars { CharSet, most_cases }
import ./inclusion { includes }
import ./nodes { Node, Side, covers }

// Comparing a tree with this many others is quicker than looking up its parts.
const few = 64

// Returns false for each tree that another includes. Of equal trees, the first is needed.
pub fn are_needed(nodes: [Node]) -> List<Bool> {
  claim result.size == nodes.size and cover_the_rest(result, nodes)

  by_start = EdgeIndex(nodes.map(node => literal_edge(node, :start)))
  by_end = EdgeIndex(nodes.map(node => literal_edge(node, :end)))
  by_parts = if nodes.size > few { PartIndex(nodes) } else { none }

  var is_needed = List.filled(nodes.size, true)
  for at in reverse 0..nodes.size {
    // A tree is only dropped for one that's still needed, so two can't drop each other.
    invariant is_needed.size == nodes.size and cover_the_rest(is_needed, nodes)

    rivals = fewer(by_start.rivals(at), by_end.rivals(at))
    is_covered = if count(rivals) > few and by_parts is some(index) {
      index.has_stand_in(at, nodes, is_needed)
    } else {
      rivals.any(filed => filed.any(rival => stands_in(rival, at, nodes, is_needed)))
    }

    if is_covered { is_needed[at] = false }
  }

  is_needed
}

fn stands_in(rival: Int, at: Int, nodes: [Node], is_needed: [Bool]) -> Bool {
  rival != at and is_needed[rival] and includes(nodes[rival], nodes[at])
}

pub spec fn cover_the_rest(is_needed: [Bool], nodes: [Node]) -> Bool {
  every node in nodes {
    any at, wider in nodes { is_needed.get(at) == true and covers(wider, node) }
  }
}

pub fn only_where<T: Copy + Equal>(is_needed: [Bool], items: [T]) -> List<T> {
  require is_needed.size == items.size
  claim every item in result { items.has(item) }
  claim every at, item in items {
    if is_needed[at] { result.has(item) }
  }

  var kept = List<T>()
  for at, item in items {
    if is_needed[at] { kept.push(item) }
  }

  kept
}

// The positions of some trees, borrowed from an index, since one list may have nearly all of them.
type Rivals = List<[Int]>

fn count(rivals: Rivals) -> Int { rivals.sum(filed => filed.size) }

fn fewer(take first: Rivals, take second: Rivals) -> Rivals {
  if count(first) <= count(second) { first } else { second }
}

// Files trees by the literal text at one of their ends.
type EdgeIndex { edges: List<List<Char>>, sizes: Set<Int>, by_edge: Map<List<Char>, List<Int>> }

fn EdgeIndex.new(take edges: List<List<Char>>) -> EdgeIndex {
  var by_edge = Map<List<Char>, List<Int>>()
  for at, edge in edges { by_edge.get_or_insert(edge, []).push(at) }
  EdgeIndex { sizes: Set.of(edges.map(edge => edge.size)), edges, by_edge }
}

// The trees that might include this one, because its literal text begins with theirs.
fn EdgeIndex.rivals(self, at: Int) -> Rivals {
  edge = @edges[at]
  var rivals = Rivals()
  for size in @sizes {
    if size <= edge.size and @by_edge.get(edge[..size]) is some(found) { rivals.push(found) }
  }

  rivals
}

// The literal text at one end of a tree, from the outside in.
fn literal_edge(node: Node, side: Side) -> List<Char> {
  :sequence(parts) = node else return [literal_of(node) else return []]
  var edge = List<Char>()
  for step in 0..parts.size {
    at = if side == :start { step } else { parts.size - 1 - step }
    edge.push(literal_of(parts[at]) else break)
  }

  edge
}

// Files trees by their parts in order, for those such as `*word*` whose ends don't tell them apart.
type PartIndex { forks: List<Fork> }

// Some trees that start with the same parts. Each is filed here, or under the part that's next.
type Fork {
  follows_run: Bool,
  // Each of the trees has at least this many parts that are single characters.
  least_singles: Int,
  filed: List<Int> = [],
  // The next parts and their forks, by each part's `literal_of`.
  onward: Map<Char?, List<(Node, Int)>> = Map(),
}

// A tree or one of its options, and how many of its parts lead to the fork that it has reached.
type Entry { at: Int, node: read Node, singles: Int, done: Int = 0 }

// A fork with no more trees than this isn't divided.
const max_filed = 4

fn PartIndex.new(nodes: [Node]) -> PartIndex {
  var all = List<Entry>(), pending = Deque<(List<Entry>, Bool)>(), forks = List<Fork>()
  for at, node in nodes { all.append(entries_of(node, at)) }
  pending.push_back((all, false))

  // allow(may-not-terminate): each pass uses up a part of each entry that it passes on.
  while pending.pop_front() is some((entries, follows_run)) {
    var fork = Fork { follows_run, least_singles: entries.map(entry => entry.singles).min() else 0 }
    var by_part = Map<Node, List<Entry>>()
    for entry in entries {
      if entries.size > max_filed and part_at(entry.node, entry.done) is some(next) {
        // Parts that aren't literal are tried one by one, so a run stands for all but a few.
        is_lumped = by_part.size >= few and literal_of(next) is none and not by_part.has(next)
        singles = if is_lumped { entry.singles - 1 } else { entry.singles }
        by_part.get_or_insert(if is_lumped { :run(CharSet.full()) } else { next }, [])
          .push(Entry { ..entry, singles, done: entry.done + 1 })
      } else {
        fork.filed.push(entry.at)
      }
    }

    for part, sharing in by_part {
      pending.push_back((sharing, part is :run(_)))
      fork.onward.get_or_insert(literal_of(part), []).push((part, forks.size + pending.size))
    }

    forks.push(fork)
  }

  PartIndex { forks }
}

fn entries_of(node: Node, at: Int) -> List<Entry> {
  match node {
    :choice(options) => options.flat_map(option => entries_of(option, at))
    :sequence(parts) => [Entry { at, node, singles: parts.count(part => part is :one(_)) }]
    else => [Entry { at, node, singles: 0 }]
  }
}

// Looks among the trees whose first parts line up with this one's.
fn PartIndex.has_stand_in(self, wanted: Int, nodes: [Node], is_needed: [Bool]) -> Bool {
  claim if result {
    any rival, wider in nodes {
      rival != wanted and is_needed.get(rival) == true and covers(wider, nodes[wanted])
    }
  }

  // Whatever includes a choice includes its first option.
  node = first_option(nodes[wanted])

  // Each step has a fork, how many of this tree's parts led there, and how many of them all are
  // still able to line up with single characters. One that a run takes isn't.
  singles = if node is :sequence(parts) { parts.count(part => part is not :run(_)) } else { 1 }
  var pending: List<(Int, Int, Int)> = [(0, 0, singles)]
  var seen = Set<(Int, Int, Int)>(), reached = Set<Int>()

  // allow(may-not-terminate): no step is taken twice.
  while pending.pop() is some((at, done, spare)) {
    fork = @forks[at]
    if spare < fork.least_singles or not seen.add((at, done, spare)) { continue }
    if reached.add(at) and fork.filed.any(rival => stands_in(rival, wanted, nodes, is_needed)) {
      return true
    }

    own = part_at(node, done)
    if fork.follows_run and own is some(taken) {
      pending.push((at, done + 1, if taken is :run(_) { spare } else { spare - 1 }))
    }

    literal = if own is some(part) { literal_of(part) } else { none }
    for key in [none, literal].first_items(if literal is none { 1 } else { 2 }) {
      for (part, next) in fork.onward.get(key) else continue {
        if part is :run(_) {
          pending.push((next, done, spare))
        } else if own is some(narrow) and includes(part, narrow) {
          pending.push((next, done + 1, spare))
        }
      }
    }
  }

  false
}

pub fn first_option(node: Node) -> read Node {
  if node is :choice(options) and options.size > 0 { first_option(options[0]) } else { node }
}

fn part_at(node: Node, at: Int) -> read Node? {
  if node is :sequence(parts) { return parts.get(at) }
  if at == 0 { node } else { none }
}

// A tree only includes another if these are among the other's, in the same order.
pub fn literals_of(node: Node) -> List<Char> {
  :sequence(parts) = node else return [literal_of(node) else return []]
  parts.filter_map(part => literal_of(part))
}

// The character that a node matches, if it matches only one apart from case.
fn literal_of(node: Node) -> Char? {
  // A letter whose case is ignored becomes a choice, in a target that has no better way to say it.
  if node is :choice(options) {
    literal = try literal_of(try options.first())
    return if options[1..].all(option => literal_of(option) == literal) { literal } else { none }
  }

  :one(set) = node else return none
  if set.count() > most_cases { return none }
  folded = unicode.fold_char(try set.first())
  if set.members().all(char => unicode.fold_char(char) == folded) { folded } else { none }
}
