// Takes a rule's tree apart at its alternatives, so that they can be compared with other rules'.
//
// What may be done for each branch or piece of a rule counts its work, and so edits an `Effort`.
// What's only done a few times for each rule doesn't, and has a name that starts with `uncounted`.

import ../tree/chars { CharSet }
import ../tree/edges { Edges, edges_of }
import ../tree/inclusion { includes_counting }
import ../tree/measures { node_count }
import ../tree/nodes { Node, takes }
import ../tree/pruning { first_option, literals_of }
import ../tree/simplify { parts_of }
import ./effort { Effort }
import ./halving { are_halves, halves_of_choice, split_at }
import ./lowering { without_globstar }
import ./rules { RuleTree }

// One way to pick an option from each choice, or from the first few if there are too many ways.
internal type Branch { pub readonly node: Node, pub readonly edges: Edges, literals: List<Char> }
  claim every text: List<Char> {
    if takes(@node, text) { @edges.allow(text) }
  }

internal type Branches = List<Frozen<Branch>>

internal spec fn any_takes(branches: [Frozen<Branch>], text: [Char]) -> Bool {
  any branch in branches { takes(branch.node, text) }
}

// `node` is the rule's tree, or some of it. Once the effort is spent, it's left as one branch.
internal fn branches_of(node: Node, rule: RuleTree, edit effort: Effort) -> Branches {
  claim every text: List<Char> { any_takes(result, text) == takes(node, text) }

  room = if effort.is_spent() { 0 } else { effort.room_to_split(node) }
  branches = uncounted_branches_of(node, rule, room)
  effort.spend(:branch, branches.size)
  effort.spend(:branch_node, branches.sum(branch => node_count(branch.node)))
  branches
}

// Splits a tree until its branches have about `room` nodes.
internal fn uncounted_branches_of(node: Node, rule: RuleTree, room: Int) -> Branches {
  claim every text: List<Char> { any_takes(result, text) == takes(node, text) }

  var branches = Branches()
  add_branches(edit branches, node, rule, room)
  branches
}

fn add_branches(edit branches: Branches, node: Node, rule: RuleTree, room: Int) {
  decreases room
  claim every text: List<Char> {
    any_takes(branches, text) == (any_takes(old branches, text) or takes(node, text))
  }

  if node is :choice([]) { return }
  var both = typed_halves(node, rule, room)
  if both is none {
    branches.push(Frozen.of(Branch { node, edges: edges_of(node), literals: literals_of(node) }))

    // `includes` only sees that `**/a` covers `a` or `b/a` once that's spelled out too.
    both = globstar_halves(node, room)
  }

  (first, second) = both else return
  add_branches(edit branches, first, rule, room / 2)
  add_branches(edit branches, second, rule, room / 2)
}

// Splits a tree at the first of the rule's groups, even one that has been gathered into a set.
internal fn typed_halves(node: Node, rule: RuleTree, room: Int) -> (Node, Node)? {
  claim if result is some(both) { room > 0 and are_halves(both, node) }

  if room <= 0 or node_count(node) > room { return none }
  parts = parts_of(node)
  for at, part in parts {
    both = match part {
      :choice(options) if options.size > 1 => halves_of_choice(options)
      :one(set) => halves_of_set(set, rule) else continue
      else => continue
    }

    return split_at(parts, at, both)
  }

  none
}

fn halves_of_set(set: CharSet, rule: RuleTree) -> (Node, Node)? {
  claim if result is some(both) { are_halves(both, :one(set)) }

  sets = try rule.census.gathered_into(set, rule.source.syntax.case)
  (left, right) = (CharSet.union_of(sets[..sets.size / 2]), CharSet.union_of(sets[sets.size / 2..]))
  if left.is_empty() or left.union(right) != set { return none }
  (:one(left), :one(right))
}

fn globstar_halves(node: Node, room: Int) -> (Node, Node)? {
  claim if result is some(both) { room > 0 and are_halves(both, node) }

  if room <= 0 or node_count(node) > room { return none }
  parts = parts_of(node)
  at = try parts.find_where(part => part is :segments(_))
  :segments(separator) = parts[at] else return none
  :choice(options) = without_globstar(separator) else return none
  split_at(parts, at, halves_of_choice(options))
}

// The branches that a tree may have a match in common with.
internal fn near(branches: [Frozen<Branch>], node: Node, edit effort: Effort) -> Branches {
  claim every text: List<Char> {
    if takes(node, text) { any_takes(result, text) == any_takes(branches, text) }
  }

  claim every branch in result { branches.has(branch) }

  if branches.is_empty() { return [] }
  effort.spend(:sifted_node, node_count(node))
  near_edges(branches, edges_of(node), edit effort)
}

internal fn near_edges(branches: [Frozen<Branch>], edges: Edges, edit effort: Effort) -> Branches {
  claim every text: List<Char> {
    if edges.allow(text) { any_takes(result, text) == any_takes(branches, text) }
  }

  claim every branch in result { branches.has(branch) }

  found = branches.filter(branch => not branch.edges.are_apart_from(edges))
  effort.spend(:edges, branches.size)
  effort.spend(:edge_set, found.sum(branch => branch.edges.set_count() + edges.set_count()))
  effort.spend(:edge_gap, branches.size * (edges.range_count() - edges.set_count()))
  found
}

// Whether one of the branches is seen to match all that a tree does.
internal fn any_covers(branches: [Frozen<Branch>], node: Node, edit effort: Effort) -> Bool {
  claim if result {
    every text: List<Char> {
      if takes(node, text) { any_takes(branches, text) }
    }
  }

  // Whatever includes a choice includes its first option.
  literals = literals_of(first_option(node))
  var steps = 0
  at = branches.find_where(branch => {
    are_among(branch.literals, literals) and includes_counting(branch.node, node, edit steps)
  })

  effort.spend(:literals, at else branches.size)
  effort.spend(:node_pair, steps)
  at is not none
}

// Whether `chars` has all the wanted ones, in the same order.
fn are_among(wanted: [Char], chars: [Char]) -> Bool {
  var found = 0
  for at, char in chars {
    if found == wanted.size or wanted.size - found > chars.size - at { break }
    if char == wanted[found] { found += 1 }
  }

  found == wanted.size
}

internal spec fn are_branches_by_rule(
  by_rule: [Branches],
  rules: [RuleTree],
  is_include: Bool,
) -> Bool {
  by_rule.size == rules.size and every at, rule in rules {
    every text: List<Char> {
      any_takes(by_rule[at], text) == (rule.is_include == is_include and takes(rule.node, text))
    }
  }
}

// The branches of each rule of one kind. A rule of the other kind gets none.
internal fn uncounted_branches_by_rule(
  rules: [RuleTree],
  is_include: Bool,
  effort: Effort,
) -> List<Branches> {
  claim are_branches_by_rule(result, rules, is_include)

  rules.map(rule => if rule.is_include == is_include {
    uncounted_branches_of(rule.node, rule, effort.room_to_split(rule.node))
  } else {
    []
  })
}

// Like `near`, for the branches of several rules.
internal fn uncounted_near(by_rule: [Branches], node: Node) -> Branches {
  claim every text: List<Char> {
    if takes(node, text) {
      any_takes(result, text) == any branches in by_rule { any_takes(branches, text) }
    }
  }

  edges = edges_of(node)
  var found = Branches()
  for branches in by_rule {
    for branch in branches {
      if not branch.edges.are_apart_from(edges) { found.push(branch) }
    }
  }

  found
}
