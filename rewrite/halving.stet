// Splits a tree in two at one of its choices.

import ../syntax/dialect { Dialect }
import ../tree/laws
import ../tree/measures { node_count }
import ../tree/nodes { Node, is_equivalent, spans }
import ../tree/simplify { parts_of, sequence }

// Choices in a row multiply, so a tree's pieces may only come to this many times its own nodes, and
// some to spare. One group of any size fits, unless the text around it is far longer than its
// alternatives.
const max_growth = 16
const min_spare_nodes = 1000

// About how many nodes the pieces may have, when a tree that has `size` is multiplied out.
internal fn room_for_pieces(size: Int, spare_nodes: Int = min_spare_nodes) -> Int {
  max_growth * size + max(spare_nodes, min_spare_nodes)
}

// Returns two trees that each have half of one choice's options, or none if there's no choice.
internal fn halves(node: Node, target: Dialect) -> (Node, Node)? {
  claim if result is some(both) { are_halves(both, node) }

  parts = parts_of(node)
  at = try choice_to_split(parts, target)
  :choice(options) = parts[at] else return none
  split_at(parts, at, halves_of_choice(options))
}

// Multiplies a tree's choices out from its start, until the pieces come to about `room` nodes.
internal fn spread_out(node: Node, room: Int) -> Node {
  decreases room
  claim is_equivalent(result, node)

  if room <= 0 or node_count(node) > room { return node }
  parts = parts_of(node)
  at = parts.find_where(part => part is :choice(_)) else return node
  :choice(options) = parts[at] else return node
  (first, second) = split_at(parts, at, halves_of_choice(options))
  :choice([spread_out(first, room / 2), spread_out(second, room / 2)])
}

internal spec fn are_halves(both: (Node, Node), node: Node) -> Bool {
  every text: List<Char>, from: Int, to: Int {
    spans(node, text, from, to) == (spans(both.0, text, from, to) or spans(both.1, text, from, to))
  }
}

internal fn halves_of_choice(options: [Node]) -> (Node, Node) {
  claim are_halves(result, :choice(options))

  (regrouped(options[..options.size / 2]), regrouped(options[options.size / 2..]))
}

// Puts each half of one part in that part's place.
internal fn split_at(parts: [Node], at: Int, both: (Node, Node)) -> (Node, Node) {
  require 0 <= at < parts.size
  proved require are_halves(both, parts[at])
  claim are_halves(result, :sequence(parts))

  (front, back) = (parts[..at], parts[at + 1..])
  proof laws.distributes(front, parts[at], [both.0], [both.1], back)
  (sequence(front + [both.0] + back), sequence(front + [both.1] + back))
}

// With groups, splitting the largest choice saves the most. Without them every choice has to go,
// and starting with the first keeps the patterns in order.
fn choice_to_split(parts: [Node], target: Dialect) -> Int? {
  if target.syntax.alternatives is none { return parts.find_where(part => part is :choice(_)) }
  parts.find_max_by(part => if part is :choice(_) { node_count(part) } else { 0 })
}

// Some of a simplified choice's options need no more simplifying.
fn regrouped(options: [Node]) -> Node {
  if options is [only] { only } else { :choice(options) }
}
