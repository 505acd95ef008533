// What every stage of a translation returns: a tree that's at least as wide as the one that it was
// given, and the features that were lost on the way.

import ../syntax/dialect { Dialect, wildcard_chars }
import ../tree/chars { CharSet }
import ../tree/inclusion { includes, stays_within }
import ../tree/laws
import ../tree/nodes { Node, covers }
import ../tree/simplify

pub table Loss      | explanation: Str {
  literal           | "a literal character can't be escaped in the target"
  letter_case       | "the target handles case differently"
  any_char          | "the target has no wildcard for just one character"
  class             | "a class of characters can't be written in the target within the limits"
  separator         | "the target's wildcards treat separators differently"
  wildcard_position | "the target's wildcards can't go just where the pattern's are"
  alternatives      | "alternatives were merged to fit the limits"
  length            | "a pattern was cut short to fit the length limit"
  exclusion         | "an exclude couldn't be sent whole"
}

pub data Rewrite { node: Node, lost: List<Loss> = [] }

// A rewrite misses nothing, and matches nothing extra unless it reports a loss.
internal spec fn Rewrite.is_faithful_to(self, original: Node) -> Bool {
  covers(@node, original) and (@lost.size > 0 or covers(original, @node))
}

// A later rewrite is faithful to an earlier one, and doesn't forget that it lost something.
internal spec fn Rewrite.follows(self, earlier: Rewrite) -> Bool {
  @is_faithful_to(earlier.node) and (@lost.size > 0 or earlier.lost.size == 0)
}

// Reports the loss unless the wider tree turns out to match nothing more.
internal fn widened(original: Node, take wider: Node, loss: Loss) -> Rewrite {
  proved require covers(wider, original)
  claim result.is_faithful_to(original)

  Rewrite { lost: if includes(original, wider) { [] } else { [loss] }, node: wider }
}

// Follows this rewrite with one of its result.
internal fn Rewrite.then(self, take next: Rewrite) -> Rewrite {
  claim result.node == old next.node
  claim (result.lost.size > 0) == (@lost.size > 0 or old next.lost.size > 0)

  for loss in @lost { _ = next.lost.push_unique(loss) }
  next
}

// Lists each of the rewrites' losses once, in the order that they're declared.
pub fn lost_by(rewrites: [Rewrite]) -> List<Loss> {
  claim result.size > 0 or every rewrite in rewrites { rewrite.lost.size == 0 }

  all = rewrites.flat_map(rewrite => rewrite.lost)
  Loss.all.filter(loss => all.has(loss))
}

// Joins the rewrites of a sequence's parts.
internal fn in_order(rewrites: [Rewrite]) -> Rewrite {
  claim every parts: List<Node> {
    if are_faithful(rewrites, parts) { result.is_faithful_to(:sequence(parts)) }
  }

  nodes = rewrites.map(rewrite => rewrite.node)
  joined = Rewrite { node: simplify.sequence(nodes), lost: lost_by(rewrites) }
  prove every parts: List<Node> {
    if are_faithful(rewrites, parts) { joined.is_faithful_to(:sequence(parts)) }
  } by {
    laws.part_by_part(nodes, parts)
    if joined.lost.size == 0 { laws.part_by_part(parts, nodes) }
  }

  joined
}

// Joins the rewrites of a choice's options.
internal fn any_of(rewrites: [Rewrite]) -> Rewrite {
  claim every options: List<Node> {
    if are_faithful(rewrites, options) { result.is_faithful_to(:choice(options)) }
  }

  Rewrite { node: simplify.choice(rewrites.map(rewrite => rewrite.node)), lost: lost_by(rewrites) }
}

internal spec fn are_faithful(rewrites: [Rewrite], originals: [Node]) -> Bool {
  rewrites.size == originals.size
    and every at, rewrite in rewrites { rewrite.is_faithful_to(originals[at]) }
}

// The run that stands in for a node in the target. It only crosses separators if it has to.
internal fn blurred(node: Node, target: Dialect) -> Node {
  claim covers(result, node)

  :run(
    if stays_within(node, wildcard_chars(target)) { wildcard_chars(target) } else { CharSet.full() }
  )
}
