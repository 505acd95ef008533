// Turns one tree into one target pattern, and cuts it short if it has to.

import ../syntax/dialect { Dialect, can_open_end }
import ../syntax/target { Target }
import ../syntax/writing { is_written_for, write_pattern }
import ../tree/chars { CharSet }
import ../tree/nodes { Node }
import ../tree/simplify { can_be_empty, parts_of, sequence }
import ./losses { Loss, Rewrite, widened }
import ./placing { add_implied_runs, keep_only, place_runs }
import ./respelling { write_respelled }

// A pattern and what it means. The text is none if the target can't say it.
pub data Draft { meaning: Rewrite, text: Text? }

// The text, if there is one, is a pattern of the target that matches just what the tree does.
pub spec fn Draft.is_true_to_tree(self, target: Target) -> Bool {
  if @text is some(text) {
    is_written_for(text.chars.remaining(), @meaning.node, target)
  } else {
    true
  }
}

// A finished draft has a text that fits, unless it matches everything.
pub spec fn Draft.is_finished(self, max_length: Int) -> Bool {
  if @text is some(text) { text.size <= max_length } else { @meaning.node == :run(CharSet.full()) }
}

fn Draft.is_longer_than(self, max_length: Int) -> Bool {
  @text is some(text) and text.size > max_length
}

internal fn Draft.fits(self, max_length: Int) -> Bool {
  @text is some(text) and text.size <= max_length
}

internal fn Draft.matches_everything(self) -> Bool { @meaning.node is :run(set) and set.is_full() }

// Returns the drafts' patterns, if each has one and has lost nothing.
pub fn exact_texts(drafts: [Draft]) -> List<Text>? {
  claim if result is some(texts) {
    texts.size == drafts.size
      and every at, each in drafts { each.text == texts[at] and each.meaning.lost.size == 0 }
  }

  var texts = List<Text>()
  for each in drafts {
    if not each.meaning.lost.is_empty() { return none }
    texts.push(try each.text)
  }

  texts
}

// Drafts a tree whose runs have been placed.
internal fn draft(placed: Rewrite, target: Target, max_length: Int) -> Draft {
  claim result.meaning.follows(placed) and result.is_true_to_tree(target)

  opened = placed.then(add_implied_runs(placed.node, target.dialect))
  Draft {
    meaning: Rewrite { node: sequence([opened.node]), lost: opened.lost },
    text: write_pattern(opened.node, target, max_length)
      else write_respelled(opened.node, target, max_length),
  }
}

// Keeps as much of a draft as fits, and has a run match the rest. If that can't be written either,
// the result matches everything and has no text.
internal fn finished(attempt: Draft, target: Target, max_length: Int) -> Draft {
  proved require attempt.is_true_to_tree(target)
  claim result.meaning.follows(attempt.meaning) and result.is_finished(max_length)
  claim result.is_true_to_tree(target)

  if attempt.fits(max_length) { return attempt }

  branch = attempt.meaning
  parts = parts_of(branch.node)

  // Each part takes at least a byte, apart from a run that the target implies.
  var fitting = 0, too_many = min(parts.size - 2, max_length) + 2
  while too_many - fitting > 1 {
    count = (fitting + too_many) / 2
    is_too_long =
      draft(cut(parts, count, target.dialect), target, max_length).is_longer_than(max_length)
    if is_too_long { too_many = count } else { fitting = count }
  }

  longest = draft(branch.then(cut(parts, fitting, target.dialect)), target, max_length)
  if longest.fits(max_length) { return longest }

  loss = obstacle(attempt, target.dialect)
  Draft { meaning: branch.then(widened(branch.node, :run(CharSet.full()), loss)), text: none }
}

// Why no part of a draft can be written.
fn obstacle(attempt: Draft, target: Dialect) -> Loss {
  if attempt.text is not none { return :length }
  has_runs_that_stop = target.syntax.any_run is not none and target.syntax.separator is not none
  if has_runs_that_stop { :separator } else { :wildcard_position }
}

// Cuts a tree whose shortest match is already too long to spell, so that later stages don't work on
// parts that could never be kept.
internal fn trimmed(node: Node, target: Dialect, max_length: Int) -> Rewrite {
  claim result.is_faithful_to(node)

  parts = parts_of(node)
  if parts.count(part => not can_be_empty(part)) <= max_length { return Rewrite { node } }
  cut(parts, max_length, target)
}

// Keeps `count` parts, from the start unless the target can only match a string's end.
fn cut(parts: [Node], count: Int, target: Dialect) -> Rewrite {
  claim result.is_faithful_to(:sequence(parts))

  from = if can_open_end(target) { 0 } else { parts.size - count }
  short = sequence(keep_only(parts, from, from + count, target))
  widened(:sequence(parts), short, :length).then(place_runs(short, target))
}
