// How a tree's matches start, which is all that a store of prefixes or an index can use.

import ../syntax/dialect { Dialect, wildcard_chars }
import ../tree/nodes { Node }

// Every branch has at least this many characters before its first wildcard.
internal fn shortest_start(node: Node, target: Dialect) -> Int {
  match node {
    :one(set) => if set.has_all(wildcard_chars(target)) { 0 } else { 1 }
    :run(_) | :segments(_) => 0
    :choice(options) => options.map(option => shortest_start(option, target)).min() else 0
    :sequence(parts) => {
      end = parts.find_where(part => part is not :one(_) or shortest_start(part, target) == 0)
        else return parts.size
      end + shortest_start(parts[end], target)
    }
  }
}
