// Puts branches in groups, by how alike they are at one side: their start or their end.

import ../tree/factoring { shared_size }
import ../tree/nodes { Node, Side }
import ../tree/simplify { parts_of }

// Sorts branches by their characters from one side, so that those which are alike are neighbors.
internal fn sorted_from(side: Side, branches: [Node]) -> List<Node> {
  claim (every branch in branches { result.has(branch) })
    and every branch in result { branches.has(branch) }

  branches.sorted_by(branch => sort_key(branch, side))
}

fn sort_key(branch: Node, side: Side) -> List<Char> {
  chars = parts_of(branch).filter_map(part => if part is :one(set) { set.first() } else { none })
  if side == :start { chars } else { chars.reversed() }
}

// The place before sorted[at], and how many parts the neighbors there share at that side.
type Seam { at: Int, shared: Int }

// The weakest come first, which are those that share the least. The earlier of two wins a tie.
fn seams_of(sorted: [Node], side: Side) -> List<Seam> {
  List
    .filled_by(sorted.size - 1, before => Seam {
      at: before + 1,
      shared: shared_size(parts_of(sorted[before]), parts_of(sorted[before + 1]), side),
    })
    .sorted_by(seam => seam.shared)
}

// Divides sorted branches at their weakest seams. A head is the position of a group's first branch.
internal fn group_heads(sorted: [Node], side: Side, max_groups: Int) -> Set<Int> {
  if sorted.is_empty() { return Set() }
  Set.of([0] + seams_of(sorted, side).first_items(max_groups - 1).map(seam => seam.at))
}

// How many different ways sorted branches go on, after what they all share at that side.
internal fn fork_count(sorted: [Node], side: Side) -> Int {
  seams = seams_of(sorted, side)
  1 + seams.count(seam => seam.shared == seams[0].shared)
}

// Of the neighbors that are in one group, takes the two that share the shortest start. Returns
// whether each branch has that start too, or none if no group has two branches.
internal fn have_weakest_start(sorted: [Node], heads: Set<Int>) -> List<Bool>? {
  claim if result is some(answers) { answers.size == sorted.size }

  weakest = try seams_of(sorted, :start).first_where(seam => not heads.has(seam.at))
  parts = parts_of(sorted[weakest.at])
  sorted.map(branch => shared_size(parts_of(branch), parts, :start) >= weakest.shared)
}
