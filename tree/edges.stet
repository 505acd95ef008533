// Tells quickly that two trees have no match in common, from how their matches start and end. A yes
// is always right, and a no may just be cautious.

import ./chars { CharSet }
import ./laws
import ./nodes { Node, covers, spans, spans_in_order, takes }

// What all of a tree's matches are known to have.
pub type Edges {
  ends: Ends,
  // The characters that they're made of.
  chars: CharSet,
}

pub spec fn Edges.allow(self, text: [Char]) -> Bool {
  @ends.allow(text, 0, text.size) and every char in text { @chars.holds(char) }
}

pub fn Edges.set_count(self) -> Int { @ends.start.size + @ends.end.size }

pub fn Edges.range_count(self) -> Int {
  @ends.start.sum(set => set.range_count()) + @ends.end.sum(set => set.range_count())
}

pub fn edges_of(node: Node) -> Edges {
  claim every text: List<Char> {
    if takes(node, text) { result.allow(text) }
  }

  Edges { ends: ends_of(node), chars: chars_in(node) }
}

// The first characters of some matches, and their last ones. If they're whole, each list has all.
type Ends { start: List<CharSet> = [], end: List<CharSet> = [], are_whole: Bool }

spec fn Ends.allow(self, text: [Char], from: Int, to: Int) -> Bool {
  0 <= from <= to <= text.size
    and is_at(@start, text, from, to, from)
    and is_at(@end, text, from, to, to - @end.size)
    and (not @are_whole or @start.size == @end.size == to - from)
}

// Whether the characters from `first` on are in these sets, and inside text[from..to].
spec fn is_at(sets: [CharSet], text: [Char], from: Int, to: Int, first: Int) -> Bool {
  0 <= from <= first
    and first + sets.size <= to <= text.size
    and every at in first..first + sets.size { sets[at - first].holds(text[at]) }
}

fn ends_of(node: Node) -> Ends {
  claim every text: List<Char>, from: Int, to: Int {
    if spans(node, text, from, to) { result.allow(text, from, to) }
  }

  match node {
    :one(set) => Ends { start: [set], end: [set], are_whole: true }
    :run(_) | :segments(_) => Ends { are_whole: false }
    :sequence(parts) => {
      var ends = Ends { are_whole: true }
      for at, part in parts {
        invariant every text: List<Char>, from: Int, to: Int {
          if spans_in_order(parts[..at], text, from, to) { ends.allow(text, from, to) }
        }

        ends.add(ends_of(part))
      }

      ends
    }
    :choice(options) => ends_of_any(options.map(option => ends_of(option)))
  }
}

fn Ends.add(edit self, next: Ends) {
  claim every text: List<Char>, from: Int, middle: Int, to: Int {
    if (old self).allow(text, from, middle) and next.allow(text, middle, to) {
      @allow(text, from, to)
    }
  }

  if @are_whole { @start.extend(next.start) }
  if not next.are_whole { @end.clear() }
  @end.extend(next.end)
  @are_whole = @are_whole and next.are_whole
}

// With a set for each position, a few alternatives are still apart from most other patterns.
fn ends_of_any(all: [Ends]) -> Ends {
  claim every text: List<Char>, from: Int, to: Int {
    if any ends in all { ends.allow(text, from, to) } { result.allow(text, from, to) }
  }

  start_size = all.map(ends => ends.start.size).min() else 0
  end_size = all.map(ends => ends.end.size).min() else 0
  Ends {
    start: unions(all.map(ends => ends.start[..start_size]), start_size),
    end: unions(all.map(ends => ends.end[ends.end.size - end_size..]), end_size),
    are_whole: start_size == end_size
      and all.all(ends => ends.are_whole and ends.start.size == start_size),
  }
}

fn unions(rows: [[CharSet]], size: Size) -> List<CharSet> {
  claim result.size == size

  List.filled_by(size, at => CharSet.union_of(rows.map(row => row[at])))
}

fn chars_in(node: Node) -> CharSet {
  claim covers(:run(result), node)

  match node {
    :one(set) | :run(set) => set
    :segments(_) => CharSet.full()
    :sequence(children) | :choice(children) => {
      all = CharSet.union_of(children.map(child => chars_in(child)))
      proof laws.run_covers_parts(all, children)
      all
    }
  }
}

pub fn Edges.are_apart_from(self, other: Edges) -> Bool {
  claim if result {
    every text: List<Char> { not (@allow(text) and other.allow(text)) }
  }

  (a, b) = (@ends, other.ends)
  (start_size, end_size) = (min(a.start.size, b.start.size), min(a.end.size, b.end.size))
  disagree(a.start[..start_size], b.start[..start_size])
    or disagree(a.end[a.end.size - end_size..], b.end[b.end.size - end_size..])
    or @need_more_than(other)
    or other.need_more_than(self)
}

fn disagree(first: [CharSet], second: [CharSet]) -> Bool {
  require first.size == second.size

  for at, set in first {
    if not set.meets(second[at]) { return true }
  }

  false
}

// Whether these edges are longer than the other's matches, or have a character that those lack.
fn Edges.need_more_than(self, other: Edges) -> Bool {
  (other.ends.are_whole and max(@ends.start.size, @ends.end.size) > other.ends.start.size)
    or (not other.chars.is_full()
      and (@ends.start.any(set => not set.meets(other.chars))
        or @ends.end.any(set => not set.meets(other.chars))))
}
