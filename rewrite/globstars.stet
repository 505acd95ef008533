// A whole-segment globstar can't start partway through a segment. But a run that does either stays
// in that segment or leaves it, so `a%` is exactly `a{*,*/**}`.

import ../syntax/dialect { Dialect, segment_separator }
import ../syntax/writing { ends_segment }
import ../tree/chars { CharSet }
import ../tree/laws
import ../tree/nodes { Node, is_equivalent }

internal fn align_globstars(node: Node, target: Dialect, starts_segment: Bool = true) -> Node {
  claim is_equivalent(result, node)

  separator = segment_separator(target) else return node
  match node {
    :run(set) if set.is_full() and not starts_segment => stay_or_leave(separator)
    :one(_) | :run(_) | :segments(_) => node
    :choice(options) =>
      :choice(options.map(option => align_globstars(option, target, starts_segment)))
    :sequence(parts) => {
      var aligned = List<Node>()
      for at, part in parts {
        invariant aligned.size == at and every i in 0..at { is_equivalent(aligned[i], parts[i]) }

        is_at_start = if at == 0 { starts_segment } else { ends_segment(parts[at - 1], target) }
        aligned.push(align_globstars(part, target, is_at_start))
      }

      proof laws.part_by_part(aligned, parts)
      proof laws.part_by_part(parts, aligned)
      :sequence(aligned)
    }
  }
}

fn stay_or_leave(separator: Char) -> Node {
  claim is_equivalent(result, :run(CharSet.full()))

  edge = CharSet.single(separator)
  inside = edge.complement()
  proof laws.stays_or_leaves(inside, edge, CharSet.full())
  :choice([:run(inside), :sequence([:run(inside), :one(edge), :run(CharSet.full())])])
}
