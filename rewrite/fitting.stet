// Runs the stages of a translation, and divides the result among patterns that fit the limits.

import ../syntax/census { LargeSets }
import ../syntax/dialect { Dialect }
import ../syntax/target { Target }
import ../tree/chars { CharSet }
import ../tree/measures { nesting, node_count }
import ../tree/nodes { Node }
import ../tree/simplify { choice, parts_of }
import ./dividing { are_fitted, are_true_to_trees, divide, keeps_losses }
import ./drafts { Draft, trimmed }
import ./globstars { align_globstars }
import ./halving { room_for_pieces, spread_out }
import ./limits { Limits }
import ./losses { Loss, Rewrite, lost_by }
import ./lowering { Lowering }
import ./merging { limit_branches }
import ./outlines { outlines_of }
import ./placing { place_runs, run_outward }
import ./starts { by_first_char, shortest_start }

// A tree isn't multiplied out to more nodes than this, since that's only to merge it better.
const max_spread = 100_000

// `sources` are the dialects that the tree was read from. A caller that has no use for a wider
// answer can say `is_hasty`, and may get a far wider one sooner.
pub fn fit(
  node: Node,
  sources: [Dialect],
  large_sets: LargeSets,
  target: Target,
  limits: Limits,
  is_hasty: Bool = false,
) -> List<Draft> {
  claim are_fitted(result, node, limits) and are_true_to_trees(result, target)

  // A ban changes what fits, so it's only imposed on a translation that turns out to need it.
  lenient = Target.usual(target.dialect)
  usual = run_stages(node, sources, large_sets, lenient, limits, limits.max_length, is_hasty)
  if not target.style.bans_nul or not usual.any(each => each.has_nul()) { return usual }

  drafts = run_stages(node, sources, large_sets, target, limits, limits.max_length, is_hasty)

  // The search runs the stages many times, so it's only made where exactness is at stake.
  was_exact = usual.all(each => each.meaning.lost.is_empty())
  if not was_exact or not is_cut(drafts) { return drafts }
  with_shorter_classes(node, sources, large_sets, target, limits) else drafts
}

fn is_cut(drafts: [Draft]) -> Bool { drafts.any(each => each.meaning.lost.has(:length)) }

// Finds the longest that classes can be and still leave room for the rest of the pattern.
fn with_shorter_classes(
  node: Node,
  sources: [Dialect],
  large_sets: LargeSets,
  target: Target,
  limits: Limits,
) -> List<Draft>? {
  claim if result is some(drafts) {
    are_fitted(drafts, node, limits) and are_true_to_trees(drafts, target)
  }

  var best: List<Draft>? = none, fitting = 0, too_long: Int = limits.max_length
  while too_long - fitting > 1 {
    length = (fitting + too_long) / 2
    drafts = run_stages(node, sources, large_sets, target, limits, length)
    if is_cut(drafts) { too_long = length } else { (best, fitting) = (drafts, length) }
  }

  best
}

fn run_stages(
  node: Node,
  sources: [Dialect],
  large_sets: LargeSets,
  target: Target,
  limits: Limits,
  max_class_length: Int,
  is_hasty: Bool = false,
) -> List<Draft> {
  claim are_fitted(result, node, limits) and are_true_to_trees(result, target)

  // A target that has groups can hold many alternatives in one pattern.
  has_groups = target.dialect.syntax.alternatives is not none
  var budget = if has_groups {
    max(limits.max_patterns, limits.max_length)
  } else {
    limits.max_patterns
  }

  // A character that's spelled out takes at least a byte. Small limits aren't worth the saving.
  max_spelled = max(limits.total_bytes(), Limits {}.total_bytes())
  lowering = Lowering {
    sources,
    large_sets,
    target,
    max_class_length,
    max_options: budget,
    max_spelled,
  }

  lowered = lowering.lower(:sequence(run_outward(parts_of(node), target.dialect)))
  placed = lowered.then(place_runs(align_globstars(lowered.node, target.dialect), target.dialect))
  whole = placed.then(trimmed(placed.node, target.dialect, limits.max_length))
  if divide(whole, target, limits) is some(drafts) {
    return outlined(node, drafts, whole.lost, target, limits)
      else with_first_chars(node, drafts, lowering, limits)
      else drafts
  }

  // How many branches fit in a pattern's groups depends on their lengths, so try fewer and fewer.
  merging = Lowering { ..lowering, max_options: 1 }
  loop {
    decreases budget

    merged = whole.then(limit_branches(whole.node, budget, merging))
    if is_hasty and not merged.lost.is_empty() {
      return [Draft { meaning: Rewrite { ..merged, node: :run(CharSet.full()) }, text: none }]
    }

    if divide(merged, target, limits) is some(in_turn) {
      if is_hasty { return in_turn }
      drafts = with_longer_starts(whole, in_turn, budget, merging, limits) else in_turn
      return outlined(node, drafts, merged.lost, target, limits)
        else with_first_chars(node, drafts, lowering, limits)
        else drafts
    }

    if budget <= limits.max_patterns { panic("each branch needs only one pattern") }
    budget = max(budget / 2, limits.max_patterns)
  }
}

// Choices are served in turn, so an early one's fine points can take the room that a later one
// needed to keep its start. This merges all the branches side by side, in case that does better.
fn with_longer_starts(
  whole: Rewrite,
  drafts: [Draft],
  budget: Int,
  merging: Lowering,
  limits: Limits,
) -> List<Draft>? {
  require budget >= 1 and merging.max_options == 1
  claim if result is some(longer) {
    are_fitted(longer, whole.node, limits)
      and are_true_to_trees(longer, merging.target)
      and every each in longer { keeps_losses(each.meaning, whole) }
  }

  // Only an alternative that has choices of its own can take another's room.
  size = node_count(whole.node)
  if nesting(whole.node) < 2 or size > max_spread { return none }

  // Unless a start is gone, it's not worth merging what was only widened a character at a time.
  start = shortest_start(:choice(drafts.map(each => each.meaning.node)), merging.target.dialect)
  lost = lost_by(drafts.map(each => each.meaning))
  if lost.is_empty() or (start > 0 and not lost.has(:alternatives)) { return none }
  if shortest_start(whole.node, merging.target.dialect) <= start { return none }

  room = min(room_for_pieces(size), max_spread)
  merged = limit_branches(choice([spread_out(whole.node, room)]), budget, merging)
  longer = try divide(whole.then(merged), merging.target, limits)
  is_longer = longer.all(each => shortest_start(each.meaning.node, merging.target.dialect) > start)
  if is_longer { longer } else { none }
}

// If the drafts would fetch everything, returns the tree's outlines in their place, if those fit.
fn outlined(
  node: Node,
  drafts: [Draft],
  lost_earlier: [Loss],
  target: Target,
  limits: Limits,
) -> List<Draft>? {
  claim if result is some(outlines) {
    are_fitted(outlines, node, limits) and are_true_to_trees(outlines, target)
  }

  everything = try drafts.first_where(each => each.text is none)
  outlines = try outlines_of(node, target.dialect, limits.max_patterns, limits.max_length)

  // That draft blames the separator for the run that it couldn't write, which is no longer needed.
  lost = everything.meaning.lost.filter(loss => loss != :separator or lost_earlier.has(loss))
  divide(
    Rewrite { node: outlines, lost: if lost.is_empty() { [:separator] } else { lost } },
    target,
    limits,
  )
}

// If the drafts would fetch everything, returns one for each character that the tree can start
// with, if those fit. Any stage may have lost the start, so this goes back to the tree itself.
fn with_first_chars(
  node: Node,
  drafts: [Draft],
  lowering: Lowering,
  limits: Limits,
) -> List<Draft>? {
  claim if result is some(starts) {
    are_fitted(starts, node, limits) and are_true_to_trees(starts, lowering.target)
  }

  lost = (try drafts.first_where(each => each.matches_everything())).meaning.lost
  if lost.is_empty() { return none }

  wider = Rewrite { node: try by_first_char(node, lowering.large_sets, limits.max_patterns), lost }
  starts = try divide(wider.then(lowering.lower(wider.node)), lowering.target, limits)
  if starts.any(each => each.matches_everything()) { none } else { starts }
}
