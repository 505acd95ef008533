// Bounds the work on a list. Its rules' branches multiply, and each is compared with the others',
// so a few dozen bytes could take minutes. Work is counted and not timed, so that a list gets the
// same answer on every machine.

import ../tree/measures { node_count }
import ../tree/nodes { Node }
import ./halving { room_for_pieces }

// Each cost is about the nanoseconds that it was measured to take, rounded up.
internal table Work | cost: Int {
  // Comparing a branch's edges with a tree's, each set that those have, and each gap in a set.
  edges             | 48
  edge_set          | 4
  edge_gap          | 10
  // Comparing their literals, and then each two of their nodes.
  literals          | 8
  node_pair         | 10
  // Making a branch, and each of its nodes.
  branch            | 3000
  branch_node       | 300
  // Each node of a tree that's sifted.
  sifted_node       | 150
  // Each range of characters in a tree that's tried as one pattern.
  fitted_range      | 4000
}

// About a second, for a short list with small limits.
const allowance = 1_500_000_000

// A list gets the allowance again for each this many alternatives and patterns.
const size_per_allowance = 1000

// A list's rules share this many nodes for their branches, beyond what their own sizes earn them.
const spare_nodes_per_list = 200_000

pub type Effort { left: Int, spare_nodes_per_rule: Int }

// `size` is the alternatives that were typed, and the patterns that there's room for.
pub fn Effort.new(rule_count: Int, size: Int) -> Effort {
  Effort {
    left: allowance + size * (allowance / size_per_allowance),
    spare_nodes_per_rule: spare_nodes_per_list / max(rule_count, 1),
  }
}

// A rule's tree, or some of it, is only taken apart until the pieces have about this many nodes.
internal fn Effort.room_to_split(self, node: Node) -> Int {
  room_for_pieces(node_count(node), @spare_nodes_per_rule)
}

internal fn Effort.spend(edit self, work: Work, count: Int) { @left -= work.cost * count }

// From then on nothing is taken apart, and an exclude is sent whole or not at all.
internal fn Effort.is_spent(self) -> Bool { @left <= 0 }
