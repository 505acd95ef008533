// Plain measures of a tree's size and shape.

import ./nodes { Node }

pub fn node_count(node: Node) -> Int {
  match node {
    :one(_) | :run(_) | :segments(_) => 1
    :sequence(children) | :choice(children) => 1 + children.sum(child => node_count(child))
  }
}

// A branch is one way to pick an option from each choice. This is only for trees that are within a
// budget, since others can have too many to count.
pub fn branch_count(node: Node) -> Int {
  match node {
    :one(_) | :run(_) | :segments(_) => 1
    :choice(options) => options.sum(option => branch_count(option))
    :sequence(parts) => {
      var count = 1
      for part in parts { count *= branch_count(part) }
      count
    }
  }
}

// The ranges of characters in all of a tree's sets. A run counts as one.
pub fn range_count(node: Node) -> Int {
  match node {
    :one(set) => set.range_count()
    :run(_) | :segments(_) => 1
    :sequence(children) | :choice(children) => children.sum(child => range_count(child))
  }
}

// How many choices deep a tree goes.
pub fn nesting(node: Node) -> Int {
  var deepest = 0
  if node is :sequence(children) | :choice(children) {
    for child in children { deepest = max(deepest, nesting(child)) }
  }

  if node is :choice(_) { deepest + 1 } else { deepest }
}

pub fn has_run(node: Node) -> Bool {
  match node {
    :one(_) => false
    :run(_) | :segments(_) => true
    :sequence(children) | :choice(children) => children.any(child => has_run(child))
  }
}
