// Widens a pattern until its runs are only where the target allows them.

import ../syntax/dialect {
  Dialect, can_open_end, can_open_start, has_runs_anywhere, segment_separator, wildcard_chars,
}
import ../syntax/writing { ends_segment }
import ../tree/chars { CharSet }
import ../tree/inclusion { stays_within }
import ../tree/laws
import ../tree/nodes { Node, covers, covers_in_order, is_equivalent_in_order }
import ../tree/simplify { parts_of, sequence }
import ./losses { Rewrite, blurred, widened }

// This doesn't look inside choices, since they're split up if they can't be written. The result
// isn't simplified, which could move its runs again.
internal fn place_runs(node: Node, target: Dialect) -> Rewrite {
  claim result.is_faithful_to(node)

  var parts = parts_of(node)
  if segment_separator(target) is not none {
    parts = at_segment_starts(parts, target)
  } else if not has_runs_anywhere(target) {
    parts = at_ends(if can_open_start(target) { run_first(parts) } else { parts }, target)
  } else if target.syntax.extent != :whole {
    parts = at_ends(parts, target)
  }

  moved(node, parts)
}

// Adds the runs that the target implies, such as the one at the end of every prefix.
internal fn add_implied_runs(node: Node, target: Dialect) -> Rewrite {
  claim result.is_faithful_to(node)

  extent = target.syntax.extent
  var parts = parts_of(node)
  if extent.has_open_start {
    to = if parts.first() is some(:run(_)) { 1 } else { 0 }
    widen_range(edit parts, 0, to, :run(CharSet.full()))
  }

  if extent.has_open_end {
    // One run can't stand for both ends.
    is_spare = parts.last() is some(:run(_)) and (parts.size > 1 or not extent.has_open_start)
    from = if is_spare { parts.size - 1 } else { parts.size }
    widen_range(edit parts, from, parts.size, :run(CharSet.full()))
  }

  moved(node, parts)
}

fn moved(original: Node, take parts: List<Node>) -> Rewrite {
  proved require covers(:sequence(parts), original)
  claim result.is_faithful_to(original)

  lost = widened(sequence([original]), sequence(parts), :wildcard_position).lost
  Rewrite { node: :sequence(parts), lost }
}

// Has each run that crosses separators take in the start of its segment, so `a/b%c` is `a/%c`.
fn at_segment_starts(parts: [Node], target: Dialect) -> List<Node> {
  claim covers_in_order(result, parts)

  var placed = List<Node>()
  for at, part in parts {
    invariant covers_in_order(placed, parts[..at])

    placed.push(part)
    if part is :run(set) and set.is_full() {
      start = (placed.find_last_where(earlier => ends_segment(earlier, target)) else -1) + 1
      widen_range(edit placed, start, placed.size, part)
    }
  }

  placed
}

// A run can't pass the `?` before it once that has become a choice. So this moves it beforehand, to
// the ends that the target can leave open.
internal fn run_outward(parts: [Node], target: Dialect) -> List<Node> {
  claim is_equivalent_in_order(result, parts)

  if not can_open_start(target) { return parts }
  (extent, reordered) = (target.syntax.extent, run_first(parts))
  if not extent.has_open_end or reordered.last() == parts.last() { return reordered }

  // The pattern is like `??*`, and needs its run for the end that the target always leaves open.
  at_both_ends = reordered + parts.last_items(1)
  if extent.has_open_start and sequence(at_both_ends) == sequence(parts) {
    at_both_ends
  } else {
    parts
  }
}

// Turns `?*a` back into `*?a`.
fn run_first(parts: [Node]) -> List<Node> {
  claim is_equivalent_in_order(result, parts)

  at = parts.find_where(part => part is :run(_)) else return parts
  reordered = [parts[at]] + parts[..at] + parts[at + 1..]
  if sequence(reordered) == sequence(parts) { reordered } else { parts }
}

// Keeps the longest stretch between runs that the target can, and blurs what's around it. If it
// can keep none, the parts are returned as they are, and can't be written.
fn at_ends(parts: [Node], target: Dialect) -> List<Node> {
  claim covers_in_order(result, parts)

  // A run that's implied can stand for any parts, but one that's written may stop at a separator.
  extent = target.syntax.extent
  first_crossing = parts.find_where(part => not fits_in_run(part, target)) else parts.size
  last_crossing = parts.find_last_where(part => not fits_in_run(part, target)) else -1
  (from, to) = stretches(parts, target)
      .filter(
        ((first, end)) => (first == 0 or can_open_start(target))
          and (end == parts.size or can_open_end(target))
      )
      .min_by(((first, end)) => {
        can_be_written = (extent.has_open_start or first <= first_crossing)
          and (extent.has_open_end or end > last_crossing)
        (not can_be_written, first - end)
      })
    else return parts
  keep_only(parts, from, to, target)
}

// Whether the widest run that the target can write matches all that a part does.
fn fits_in_run(part: Node, target: Dialect) -> Bool {
  target.syntax.globstar is not none or stays_within(part, wildcard_chars(target))
}

// Where each stretch of parts starts and ends, including the empty ones. They're divided by the
// runs that the target can't have in the middle of a pattern.
fn stretches(parts: [Node], target: Dialect) -> List<(Int, Int)> {
  var found = List<(Int, Int)>(), from = 0
  for at, part in parts {
    if part is :run(_) and not (has_runs_anywhere(target) and fits_in_run(part, target)) {
      found.push((from, at))
      from = at + 1
    }
  }

  found + [(from, parts.size)]
}

// Replaces whatever is on each side of parts[from..to] with a run.
internal fn keep_only(parts: [Node], from: Int, to: Int, target: Dialect) -> List<Node> {
  require 0 <= from <= to <= parts.size
  claim covers_in_order(result, parts)

  var kept = copy parts
  if to < parts.size {
    widen_range(edit kept, to, parts.size, blurred(:sequence(parts[to..]), target))
  }

  if from > 0 {
    widen_range(edit kept, 0, from, blurred(:sequence(kept[..from]), target))
  }

  kept
}

fn widen_range(edit parts: List<Node>, from: Int, to: Int, wider: Node) {
  require 0 <= from <= to <= parts.size
  proved require covers(wider, :sequence(parts[from..to]))
  claim covers_in_order(parts, old parts)

  proof laws.replaced(parts, from, to, wider)
  after = parts.split_off(to)
  parts.truncate(from)
  parts.push(wider)
  parts.append(after)
}
