// Fits a tree to a target, in one or two tries. A ban on U+0000 changes what fits, so the first try
// is in the usual style, and the ban is only imposed on a translation that turns out to need it.

import ../syntax/target { Target }
import ../tree/chars { nul }
import ./drafts { Draft }
import ./job { Job }
import ./stages { run_stages, run_stages_hastily }

pub fn fit(job: Job) -> List<Draft> {
  claim job.is_done_by(result)

  impose_ban(job, first_try(job))
}

pub fn first_try(job: Job) -> List<Draft> {
  claim in_usual_style(job).is_done_by(result)

  run_stages(in_usual_style(job))
}

// Keeps the first try's drafts, unless they have a U+0000 that's banned.
pub fn impose_ban(job: Job, take usual: List<Draft>) -> List<Draft> {
  proved require in_usual_style(job).is_done_by(usual)
  claim job.is_done_by(result)

  if not breaks_ban(usual, job.target) { return usual }

  drafts = run_stages(job)
  with_shorter_classes(job, usual, drafts) else drafts
}

// Like `fit`, for a caller that has no use for a wider answer. It may return none in place of one.
internal fn fit_hastily(job: Job) -> List<Draft>? {
  claim if result is some(drafts) { job.is_done_by(drafts) }

  usual = try run_stages_hastily(in_usual_style(job))
  if not breaks_ban(usual, job.target) { return usual }

  drafts = try run_stages_hastily(job)
  with_shorter_classes(job, usual, drafts) else drafts
}

fn in_usual_style(job: Job) -> Job { Job { ..job, target: Target.usual(job.target.dialect) } }

fn breaks_ban(drafts: [Draft], target: Target) -> Bool {
  target.style.bans_nul
    and drafts.any(each => each.text is some(text) and text.chars.any(char => char == nul))
}

// If the ban has cut a translation that was exact, finds the longest that classes can be and still
// leave room for the rest. That runs the stages many times, so it isn't done for any other.
fn with_shorter_classes(job: Job, usual: [Draft], with_ban: [Draft]) -> List<Draft>? {
  claim if result is some(drafts) { job.is_done_by(drafts) }

  was_exact = usual.all(each => each.meaning.lost.is_empty())
  if not was_exact or not is_cut(with_ban) { return none }

  var best: List<Draft>? = none, fitting = 0, too_long: Int = job.limits.max_length
  while too_long - fitting > 1 {
    length = (fitting + too_long) / 2
    drafts = run_stages(Job { ..copy job, max_class_length: length })
    if is_cut(drafts) { too_long = length } else { (best, fitting) = (drafts, length) }
  }

  best
}

fn is_cut(drafts: [Draft]) -> Bool { drafts.any(each => each.meaning.lost.has(:length)) }
