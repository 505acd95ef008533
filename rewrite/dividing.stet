// Divides a tree among patterns that fit the limits.

import ../syntax/dialect { Dialect }
import ../syntax/target { Target }
import ../tree/measures { has_run }
import ../tree/nodes { Node, covers, spans }
import ../tree/pruning { are_needed, only_where }
import ../tree/simplify { can_be_empty }
import ./drafts { Draft, draft, finished }
import ./halving { halves }
import ./limits { Limits }
import ./losses { Rewrite }
import ./placing { place_runs }

// Pieces often turn out to be covered by others, as `a` and `ab` are when they become prefixes. So
// a tree is split into this many times the limit before its alternatives are merged.
const slack = 4

// The drafts miss nothing, and each one that reports no loss matches nothing extra.
pub spec fn stand_for(drafts: [Draft], node: Node) -> Bool {
  (every text: List<Char>, from: Int, to: Int {
    if spans(node, text, from, to) {
      any each in drafts { spans(each.meaning.node, text, from, to) }
    }
  }) and every each in drafts { is_honest(each.meaning, node) }
}

spec fn is_honest(piece: Rewrite, whole: Node) -> Bool {
  piece.lost.size > 0 or covers(whole, piece.node)
}

pub spec fn are_fitted(drafts: [Draft], node: Node, limits: Limits) -> Bool {
  stand_for(drafts, node)
    and drafts.size <= limits.max_patterns
    and every each in drafts { each.is_finished(limits.max_length) }
}

pub spec fn are_true_to_trees(drafts: [Draft], target: Target) -> Bool {
  every each in drafts { each.is_true_to_tree(target) }
}

internal spec fn keeps_losses(piece: Rewrite, whole: Rewrite) -> Bool {
  piece.lost.size > 0 or whole.lost.size == 0
}

// Returns none if the tree needs too many patterns.
internal fn divide(whole: Rewrite, target: Target, limits: Limits) -> List<Draft>? {
  claim if result is some(drafts) {
    stand_for(drafts, whole.node) and drafts.size <= limits.max_patterns and every each in drafts {
      keeps_losses(each.meaning, whole) and each.is_finished(limits.max_length)
    }
  }

  claim if result is some(drafts) { are_true_to_trees(drafts, target) }

  drafts =
    (try split(whole, target, limits)).map(attempt => finished(attempt, target, limits.max_length))

  // A draft that's left out takes its losses with it, since the one that covers it has its own.
  needed = only_where(are_needed(drafts.map(each => each.meaning.node)), drafts)
  if needed.size <= limits.max_patterns { needed } else { none }
}

// Splits a tree at its choices until each piece fits or has no choice left. Returns none as soon as
// there are far too many pieces.
fn split(whole: Rewrite, target: Target, limits: Limits) -> List<Draft>? {
  claim if result is some(drafts) {
    stand_for(drafts, whole.node) and every each in drafts { keeps_losses(each.meaning, whole) }
  }

  claim if result is some(drafts) { are_true_to_trees(drafts, target) }

  var pending: List<Rewrite> = [whole], drafts = List<Draft>()

  // allow(may-not-terminate): each pass finishes a piece or replaces it with two smaller ones.
  while pending.pop() is some(next) {
    invariant every text: List<Char>, from: Int, to: Int {
      if spans(whole.node, text, from, to) {
        (any each in drafts { spans(each.meaning.node, text, from, to) })
          or any each in pending { spans(each.node, text, from, to) }
      }
    }

    invariant every each in pending { is_honest(each, whole.node) and keeps_losses(each, whole) }
    invariant are_true_to_trees(drafts, target)

    if (drafts.size + pending.size) / slack >= limits.max_patterns { return none }
    if next.node is :choice([]) { continue }

    piece = next.then(place_runs(next.node, target.dialect))
    if is_hopeless(piece.node, target.dialect, limits) { return none }

    attempt = draft(piece, target, limits.max_length)
    if not attempt.fits(limits.max_length)
        and halves(piece.node, target.dialect) is some((first, second)) {
      pending.push(Rewrite { node: second, lost: piece.lost })
      pending.push(Rewrite { node: first, lost: piece.lost })
    } else {
      drafts.push(attempt)
    }
  }

  drafts
}

// Whether a tree is sure to have far too many pieces. To find that out by splitting a long one
// would take gigabytes.
fn is_hopeless(node: Node, target: Dialect, limits: Limits) -> Bool {
  :sequence(parts) = node else return false

  // A run can take in other choices once its own is split, and any run can absorb an empty one.
  if parts.any(part => part is :choice(_) and has_run(part)) { return false }
  sizes = parts.filter_map(part => if part is :choice(options) and not can_be_empty(part) {
    options.size
  } else {
    none
  })

  // Each split doubles the pieces, so some piece keeps all but a few of these choices whole.
  var kept = sizes.sorted(), pieces = 1
  while pieces <= slack * limits.max_patterns and kept.pop() is not none { pieces *= 2 }
  kept.sum() > if target.syntax.alternatives is none { 0 } else { limits.max_length }
}
