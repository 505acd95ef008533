// What all the stages of a translation work from.

import ../syntax/census { LargeSets }
import ../syntax/dialect { Dialect }
import ../syntax/target { Target }
import ../tree/nodes { Node }
import ./dividing { are_fitted, are_true_to_trees }
import ./drafts { Draft }
import ./limits { Limits }
import ./lowering { Lowering }

// A tree that's to be fitted to a target.
pub data Job {
  node: read Node,
  // The dialects that the tree was read from, by which its losses are named.
  sources: List<read Dialect>,
  large_sets: read LargeSets,
  target: Target,
  // These are already under the ceiling.
  limits: Limits,
  // Without this, a class can be as long as a whole pattern.
  max_class_length: Int? = none,
}

pub spec fn Job.is_done_by(self, drafts: [Draft]) -> Bool {
  are_fitted(drafts, @node, @limits) and are_true_to_trees(drafts, @target)
}

// How many branches might fit. A target that has groups can hold many in one pattern.
internal fn Job.max_branches(self) -> Int {
  has_groups = @target.dialect.syntax.alternatives is not none
  if has_groups { max(@limits.max_patterns, @limits.max_length) } else { @limits.max_patterns }
}

// `max_options` is how many alternatives may stand in for one class.
internal fn Job.lowering(self, max_options: Int) -> Lowering {
  Lowering {
    sources: @sources,
    large_sets: @large_sets,
    target: @target,
    max_class_length: @max_class_length else @limits.max_length,
    max_options,
    // A character that's spelled out takes at least a byte. Small limits aren't worth the saving.
    max_spelled: max(@limits.total_bytes(), Limits {}.total_bytes()),
  }
}
