// Merges similar alternatives into wider ones, until a tree has few enough branches. A branch is
// one way to pick an option from each choice.

import ../syntax/dialect { Dialect }
import ../tree/factoring { Factors, factored }
import ../tree/laws
import ../tree/measures { branch_count }
import ../tree/nodes { Node, Side, any_spans, covers, is_equivalent }
import ../tree/pruning { only_where }
import ../tree/simplify { choice, parts_of, sequence }
import ./grouping { fork_count, group_heads, have_weakest_start, sorted_from }
import ./losses { Rewrite, any_of, blurred, in_order, widened }
import ./lowering { Lowering }
import ./placing { place_runs }

// `lowering` is for the sets that merging makes, and mustn't turn them back into alternatives.
internal fn limit_branches(node: Node, budget: Int, lowering: Lowering) -> Rewrite {
  require budget >= 1 and lowering.max_options == 1
  claim result.is_faithful_to(node)

  var done = List<Rewrite>(), left = budget
  match node {
    :one(_) | :run(_) | :segments(_) => Rewrite { node }
    // Earlier choices are served first, since an index can only use the start of a pattern.
    :sequence(parts) => {
      for part in parts {
        limited = limit_branches(part, left, lowering)
        left /= branch_count(limited.node)
        done.push(limited)
      }

      in_order(done)
    }
    :choice(options) if options.size > budget => merge_into(options, budget, lowering)
    :choice(options) => {
      for at, option in options {
        limited = limit_branches(option, left - (options.size - at - 1), lowering)
        left -= branch_count(limited.node)
        done.push(limited)
      }

      any_of(done)
    }
  }
}

// Merges the options into at most `budget` branches.
fn merge_into(options: [Node], budget: Int, lowering: Lowering) -> Rewrite {
  claim result.is_faithful_to(:choice(options))

  singles = any_of(options.map(option => limit_branches(option, 1, lowering)))
  :choice(branches) = singles.node else return singles
  sorted = sorted_from(:start, branches)
  heads = group_heads(sorted, :start, budget)
  by_starts = merge_groups(sorted, heads, :start, lowering)
  if by_starts.lost.is_empty() { return singles.then(by_starts) }

  // Branches that have only their start in common merge into a run, which swallows their neighbors.
  kept = surviving(by_starts.node, lowering.target.dialect)
  if kept < min(budget, sorted.size)
      and merge_by_ends(sorted, heads, lowering) is some(by_ends)
      and surviving(by_ends.node, lowering.target.dialect) > kept {
    return singles.then(by_ends)
  }

  singles.then(by_starts)
}

// How many branches would still be apart in the target, which may not be able to keep their ends.
fn surviving(merged: Node, target: Dialect) -> Int {
  :choice(branches) = merged else return 1
  branch_count(choice(branches.map(branch => sequence([place_runs(branch, target).node]))))
}

// The weakest merge would swallow all the branches that have its start. So those are merged by
// their ends instead, into as many groups as they had. Returns none unless each end can have its
// own.
fn merge_by_ends(sorted: [Node], heads: Set<Int>, lowering: Lowering) -> Rewrite? {
  claim if result is some(merged) { merged.is_faithful_to(:choice(sorted)) }

  is_swallowed = try have_weakest_start(sorted, heads)
  room = heads.count(head => is_swallowed[head])
  if room < 2 { return none }

  swallowed = sorted_from(:end, only_where(is_swallowed, sorted))
  if fork_count(swallowed, :end) > room { return none }

  others = only_where(is_swallowed.map(each => not each), sorted)
  merged: List<Rewrite> = [
    merge_groups(others, group_heads(others, :start, heads.size - room), :start, lowering),
    merge_groups(swallowed, group_heads(swallowed, :end, room), :end, lowering),
  ]

  prove every branch in sorted { others.has(branch) or swallowed.has(branch) }
  spec halves: List<Node> = [:choice(others), :choice(swallowed)]
  prove is_equivalent(:choice(halves), :choice(sorted))
  any_of(merged)
}

// Merges each group into one branch. `side` is the one that they were grouped by.
fn merge_groups(branches: [Node], heads: Set<Int>, side: Side, lowering: Lowering) -> Rewrite {
  claim result.is_faithful_to(:choice(branches))

  var merged = List<Node>(), is_exact = true
  for at, branch in branches {
    invariant every text: List<Char>, from: Int, to: Int {
      if any_spans(branches[..at], text, from, to) { any_spans(merged, text, from, to) }
    }

    invariant every text: List<Char>, from: Int, to: Int {
      if is_exact and any_spans(merged, text, from, to) {
        any_spans(branches[..at], text, from, to)
      }
    }

    if not heads.has(at) and merged.pop() is some(group) {
      both = merge_two(group, branch, lowering.target.dialect, side)
      is_exact = is_exact and both.lost.is_empty()
      merged.push(both.node)
    } else {
      merged.push(branch)
    }
  }

  // A set that a lossy merge made was never in the pattern, so it isn't reported as a lost class.
  lowered = lowering.lower(choice(merged))
  if is_exact { lowered } else { Rewrite { node: lowered.node, lost: [:alternatives] } }
}

// Keeps what two branches start and end with, and finds one way to match what's between.
fn merge_two(first: Node, second: Node, target: Dialect, favored: Side) -> Rewrite {
  claim result.is_faithful_to(:choice([first, second]))

  (a, b) = (parts_of(first), parts_of(second))
  Factors { start, left, right, end } = factored(a, b, favored)
  middle = merge_middles(left, right, target)

  spec either = Node.choice([:sequence(left), :sequence(right)])
  proof laws.distributes(start, either, left, right, end)
  proof laws.in_the_middle(start, middle.node, either, end)
  proof laws.in_the_middle(start, either, middle.node, end)
  Rewrite { node: sequence(start + [middle.node] + end), lost: middle.lost }
}

fn merge_middles(left: [Node], right: [Node], target: Dialect) -> Rewrite {
  claim result.is_faithful_to(:choice([:sequence(left), :sequence(right)]))

  if left is [:one(a)] and right is [:one(b)] { return Rewrite { node: :one(a.union(b)) } }
  either = Node.choice([:sequence(left), :sequence(right)])
  widened(either, by_position(left, right) else blurred(either, target), :alternatives)
}

// Merges `jpg` and `png` into `[jp][np]g`. Returns none unless both have the same fixed length.
fn by_position(left: [Node], right: [Node]) -> Node? {
  claim if result is some(both) {
    covers(both, :sequence(left)) and covers(both, :sequence(right))
  }

  if left.size != right.size { return none }
  var parts = List<Node>()
  for at in 0..left.size {
    :one(a) = left[at] else return none
    :one(b) = right[at] else return none
    parts.push(:one(a.union(b)))
  }

  proof laws.part_by_part(parts, left)
  proof laws.part_by_part(parts, right)
  :sequence(parts)
}
