// Tells whether one tree matches all that another does. The full question takes exponential time,
// so this only compares their shapes. A yes is always right, and a no may just be cautious.

import ./chars { CharSet }
import ./laws
import ./nodes { Node, covers, covers_in_order }

pub fn includes(wide: Node, narrow: Node) -> Bool {
  claim if result { covers(wide, narrow) }

  var steps = 0
  includes_counting(wide, narrow, edit steps)
}

// Counts the nodes and ranges that it compares, since the trees' sizes say little about that.
pub fn includes_counting(wide: Node, narrow: Node, edit steps: Int) -> Bool {
  claim if result { covers(wide, narrow) }

  steps += if narrow is :one(set) { set.range_count() } else { 1 }
  if wide == narrow or (wide is :run(set) and set.is_full()) { return true }
  if narrow is :choice(options) {
    return options.all(option => includes_counting(wide, option, edit steps))
  }

  match wide {
    :one(set) => narrow is :one(other) and set.has_all(other)
    :run(set) => stays_within(narrow, set)
    :segments(_) => false
    :choice(options) => options.any(option => includes_counting(option, narrow, edit steps))
    :sequence(parts) => if narrow is :sequence(others) {
      lines_up(parts, others, edit steps)
    } else {
      lines_up(parts, [copy narrow], edit steps)
    }
  }
}

// Pairs the parts off from the left. When that fails, the latest run takes one more narrow part.
fn lines_up(wide: [Node], narrow: [Node], edit steps: Int) -> Bool {
  claim if result { covers_in_order(wide, narrow) }

  // Each part but a run needs one of its own. Finding that out later can take a long time.
  if wide.size > narrow.size and wide.count(part => part is not :run(_)) > narrow.size {
    return false
  }

  var used: Size = 0, done: Size = 0, used_at_run: Size = 0, done_at_run: Size = 0
  while used < wide.size or done < narrow.size {
    invariant used_at_run == 0 or wide[used_at_run - 1] is :run(_)
    invariant covers_in_order(wide[..used], narrow[..done])
    invariant covers_in_order(wide[..used_at_run], narrow[..done_at_run])
    decreases (narrow.size - done_at_run, wide.size - used)

    if used < wide.size and wide[used] is :run(_) {
      used += 1
      (used_at_run, done_at_run) = (used, done)
    } else if used < wide.size
        and done < narrow.size
        and includes_counting(wide[used], narrow[done], edit steps) {
      used += 1
      done += 1
    } else if used_at_run > 0
        and done_at_run < narrow.size
        and includes_counting(wide[used_at_run - 1], narrow[done_at_run], edit steps) {
      done_at_run += 1
      (used, done) = (used_at_run, done_at_run)
    } else {
      return false
    }
  }

  true
}

// Whether every character that the node can match is in the set.
pub fn stays_within(node: Node, set: CharSet) -> Bool {
  claim if result { covers(:run(set), node) }

  match node {
    :one(other) | :run(other) => set.has_all(other)
    :segments(_) => set.is_full()
    :sequence(inner) | :choice(inner) => {
      all_stay = inner.all(child => stays_within(child, set))
      if all_stay {
        proof laws.run_covers_parts(set, inner)
      }

      all_stay
    }
  }
}
