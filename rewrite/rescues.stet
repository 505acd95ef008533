// Looks for narrower drafts, where the stages gave up more of a pattern than they had to. Each
// rescue returns none if it doesn't apply, or does no better.

import ../tree/measures { nesting, node_count }
import ../tree/simplify { choice }
import ./dividing { are_fitted, are_true_to_trees, divide, keeps_losses }
import ./drafts { Draft }
import ./halving { room_for_pieces, spread_out }
import ./job { Job }
import ./limits { Limits }
import ./losses { Loss, Rewrite, lost_by }
import ./merging { limit_branches }
import ./outlines { outlines_of }
import ./starts { by_first_char, shortest_start }

// A tree isn't multiplied out to more nodes than this, since that's only to merge it better.
const max_spread = 100_000

// Choices are served in turn, so an early one's fine points can take the room that a later one
// needed to keep its start. This merges all the branches side by side, in case that does better.
internal fn with_longer_starts(
  job: Job,
  whole: Rewrite,
  budget: Int,
  drafts: [Draft],
) -> List<Draft>? {
  require budget >= 1
  claim if result is some(longer) {
    are_fitted(longer, whole.node, job.limits)
      and are_true_to_trees(longer, job.target)
      and every each in longer { keeps_losses(each.meaning, whole) }
  }

  // Only an alternative that has choices of its own can take another's room.
  size = node_count(whole.node)
  if nesting(whole.node) < 2 or size > max_spread { return none }

  // Unless a start is gone, it's not worth merging what was only widened a character at a time.
  dialect = job.target.dialect
  start = shortest_start(:choice(drafts.map(each => each.meaning.node)), dialect)
  lost = lost_by(drafts.map(each => each.meaning))
  if lost.is_empty() or (start > 0 and not lost.has(:alternatives)) { return none }
  if shortest_start(whole.node, dialect) <= start { return none }

  spread = choice([spread_out(whole.node, min(room_for_pieces(size), max_spread))])
  merged = limit_branches(spread, budget, job.lowering(max_options: 1))
  longer = try divide(whole.then(merged), job.target, job.limits)
  is_longer = longer.all(each => shortest_start(each.meaning.node, dialect) > start)
  if is_longer { longer } else { none }
}

// If the target has no pattern that's wide enough, returns the tree's outlines, if those fit.
// `lost_earlier` is what had been lost before the tree was divided.
internal fn outlined(job: Job, drafts: [Draft], lost_earlier: [Loss]) -> List<Draft>? {
  claim if result is some(outlines) { job.is_done_by(outlines) }

  everything = try drafts.first_where(each => each.text is none)
  Limits { max_patterns, max_length } = job.limits
  outlines = try outlines_of(job.node, job.target.dialect, max_patterns, max_length)

  // That draft blames the separator for the run that it couldn't write, which is no longer needed.
  lost = everything.meaning.lost.filter(loss => loss != :separator or lost_earlier.has(loss))
  wider = Rewrite { node: outlines, lost: if lost.is_empty() { [:separator] } else { lost } }
  divide(wider, job.target, job.limits)
}

// If the drafts would fetch everything, returns one for each character that the tree can start
// with, if those fit. Any stage may have lost the start, so this goes back to the tree itself.
internal fn with_first_chars(job: Job, drafts: [Draft]) -> List<Draft>? {
  claim if result is some(starts) { job.is_done_by(starts) }

  lost = (try drafts.first_where(each => each.matches_everything())).meaning.lost
  if lost.is_empty() { return none }

  wider = Rewrite {
    node: try by_first_char(job.node, job.large_sets, job.limits.max_patterns),
    lost,
  }

  lowered = wider.then(job.lowering(job.max_branches()).lower(wider.node))
  starts = try divide(lowered, job.target, job.limits)
  if starts.any(each => each.matches_everything()) { none } else { starts }
}
