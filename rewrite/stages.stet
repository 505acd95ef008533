// The stages of a translation, in order.

import ../tree/simplify { parts_of }
import ./dividing { divide }
import ./drafts { Draft, trimmed }
import ./globstars { align_globstars }
import ./job { Job }
import ./losses { Loss, Rewrite }
import ./merging { limit_branches }
import ./placing { place_runs, run_outward }
import ./rescues { outlined, with_first_chars, with_longer_starts }

// Rewrites the tree for the target, and divides it among patterns. Its alternatives are merged if
// that takes too many, and drafts that would fetch everything are rescued if they can be.
internal fn run_stages(job: Job) -> List<Draft> {
  claim job.is_done_by(result)

  whole = rewritten(job)
  division = divided(job, whole) else merged_and_divided(job, whole)
  rescued(job, division)
}

// Like `run_stages`, for a caller that has no use for a wider answer. It saves time by giving up at
// the first merge that loses something.
internal fn run_stages_hastily(job: Job) -> List<Draft>? {
  claim if result is some(drafts) { job.is_done_by(drafts) }

  whole = rewritten(job)
  division = divided(job, whole) else return merged_without_loss(job, whole)
  rescued(job, division)
}

// Uses only the marks that the target has, with runs where it allows them, and no more parts than a
// pattern could hold.
fn rewritten(job: Job) -> Rewrite {
  claim result.is_faithful_to(job.node)

  dialect = job.target.dialect
  reordered = run_outward(parts_of(job.node), dialect)
  lowered = job.lowering(job.max_branches()).lower(:sequence(reordered))
  placed = lowered.then(place_runs(align_globstars(lowered.node, dialect), dialect))
  placed.then(trimmed(placed.node, dialect, job.limits.max_length))
}

// Drafts that fit the limits, and what had been lost before the tree was divided among them.
type Division { drafts: List<Draft>, lost_earlier: List<Loss> }

// Returns none if the tree needs too many patterns.
fn divided(job: Job, whole: Rewrite) -> Division? {
  proved require whole.is_faithful_to(job.node)
  claim if result is some(division) { job.is_done_by(division.drafts) }

  Division { drafts: try divide(whole, job.target, job.limits), lost_earlier: whole.lost }
}

fn merged_and_divided(job: Job, whole: Rewrite) -> Division {
  proved require whole.is_faithful_to(job.node)
  claim job.is_done_by(result.drafts)

  for budget in branch_budgets(job) {
    var division = divided(job, merged(job, whole, budget)) else continue
    if with_longer_starts(job, whole, budget, division.drafts) is some(longer) {
      division.drafts = longer
    }

    return division
  }

  panic("each branch needs only one pattern")
}

fn merged_without_loss(job: Job, whole: Rewrite) -> List<Draft>? {
  proved require whole.is_faithful_to(job.node)
  claim if result is some(drafts) { job.is_done_by(drafts) }

  for budget in branch_budgets(job) {
    fewer = merged(job, whole, budget)
    if not fewer.lost.is_empty() { break }
    if divided(job, fewer) is some(division) { return division.drafts }
  }

  none
}

// How many branches fit in a pattern's groups depends on their lengths, so fewer and fewer are
// tried, down to one for each pattern.
fn branch_budgets(job: Job) -> List<Int> {
  var budgets = List<Int>(), budget = job.max_branches()
  while budget > job.limits.max_patterns {
    budgets.push(budget)
    budget /= 2
  }

  budgets + [job.limits.max_patterns]
}

fn merged(job: Job, whole: Rewrite, budget: Int) -> Rewrite {
  claim result.follows(whole)

  whole.then(limit_branches(whole.node, budget, job.lowering(max_options: 1)))
}

fn rescued(job: Job, take division: Division) -> List<Draft> {
  proved require job.is_done_by(division.drafts)
  claim job.is_done_by(result)

  outlined(job, division.drafts, division.lost_earlier)
    else with_first_chars(job, division.drafts)
    else division.drafts
}
