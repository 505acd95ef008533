// Runs the stages of a translation, and divides the result among patterns that fit the limits.

import ../syntax/target { Target }
import ../tree/chars { CharSet }
import ../tree/simplify { parts_of }
import ./dividing { divide }
import ./drafts { Draft, trimmed }
import ./globstars { align_globstars }
import ./job { Job }
import ./losses { Rewrite }
import ./merging { limit_branches }
import ./placing { place_runs, run_outward }
import ./rescues { outlined, with_first_chars, with_longer_starts }

// A caller that has no use for a wider answer can say `is_hasty`, and may get a far wider one
// sooner.
pub fn fit(job: Job, is_hasty: Bool = false) -> List<Draft> {
  claim job.is_done_by(result)

  // A ban changes what fits, so it's only imposed on a translation that turns out to need it.
  usual = run_stages(Job { ..job, target: Target.usual(job.target.dialect) }, is_hasty)
  if not job.target.style.bans_nul or not usual.any(each => each.has_nul()) { return usual }

  drafts = run_stages(job, is_hasty)

  // The search runs the stages many times, so it's only made where exactness is at stake.
  was_exact = usual.all(each => each.meaning.lost.is_empty())
  if not was_exact or not is_cut(drafts) { return drafts }
  with_shorter_classes(job) else drafts
}

fn is_cut(drafts: [Draft]) -> Bool { drafts.any(each => each.meaning.lost.has(:length)) }

// Finds the longest that classes can be and still leave room for the rest of the pattern.
fn with_shorter_classes(job: Job) -> List<Draft>? {
  claim if result is some(drafts) { job.is_done_by(drafts) }

  var best: List<Draft>? = none, fitting = 0, too_long: Int = job.limits.max_length
  while too_long - fitting > 1 {
    length = (fitting + too_long) / 2
    drafts = run_stages(Job { ..copy job, max_class_length: length })
    if is_cut(drafts) { too_long = length } else { (best, fitting) = (drafts, length) }
  }

  best
}

fn run_stages(job: Job, is_hasty: Bool = false) -> List<Draft> {
  claim job.is_done_by(result)

  (target, dialect, limits) = (job.target, job.target.dialect, job.limits)
  var budget = job.max_branches()
  lowered = job.lowering(budget).lower(:sequence(run_outward(parts_of(job.node), dialect)))
  placed = lowered.then(place_runs(align_globstars(lowered.node, dialect), dialect))
  whole = placed.then(trimmed(placed.node, dialect, limits.max_length))
  if divide(whole, target, limits) is some(drafts) {
    return outlined(job, drafts, whole.lost) else with_first_chars(job, drafts) else drafts
  }

  // How many branches fit in a pattern's groups depends on their lengths, so try fewer and fewer.
  loop {
    decreases budget

    merged = whole.then(limit_branches(whole.node, budget, job.lowering(max_options: 1)))
    if is_hasty and not merged.lost.is_empty() {
      return [Draft { meaning: Rewrite { ..merged, node: :run(CharSet.full()) }, text: none }]
    }

    if divide(merged, target, limits) is some(in_turn) {
      if is_hasty { return in_turn }
      drafts = with_longer_starts(job, whole, budget, in_turn) else in_turn
      return outlined(job, drafts, merged.lost) else with_first_chars(job, drafts) else drafts
    }

    if budget <= limits.max_patterns { panic("each branch needs only one pattern") }
    budget = max(budget / 2, limits.max_patterns)
  }
}
