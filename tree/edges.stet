// Tells quickly that two trees have no match in common, from how their matches start and end. A yes
// is always right, and a no may just be cautious.

import ./chars { CharSet }
import ./laws
import ./nodes { Node, covers, spans, spans_in_order, takes }
import ./simplify { parts_of }

// What all of a tree's matches are known to have.
pub type Edges {
  // Their first characters, and their last ones from the outside in.
  start: List<CharSet>,
  end: List<CharSet>,
  // Whether `start` is all that there is.
  is_whole: Bool,
  // The characters that they're made of.
  chars: CharSet,
}

pub spec fn Edges.allow(self, text: [Char]) -> Bool {
  @start.size <= text.size
    and @end.size <= text.size
    and (not @is_whole or @start.size == text.size)
    and (every at, set in @start { set.holds(text[at]) })
    and (every at, set in @end { set.holds(text[text.size - 1 - at]) })
    and every char in text { @chars.holds(char) }
}

pub fn edges_of(node: Node) -> Edges {
  claim every text: List<Char> {
    if takes(node, text) { result.allow(text) }
  }

  parts = parts_of(node)
  (start, end) = (leading_sets(parts), leading_sets(parts.reversed()))
  Edges { is_whole: start.size == parts.size, start, end, chars: chars_in(node) }
}

fn leading_sets(parts: [Node]) -> List<CharSet> {
  claim result.size <= parts.size and every at, set in result { parts[at] == :one(set) }

  var sets = List<CharSet>()
  for part in parts {
    :one(set) = part else break
    sets.push(set)
  }

  sets
}

fn chars_in(node: Node) -> CharSet {
  claim covers(:run(result), node)

  match node {
    :one(set) | :run(set) => set
    :segments(_) => CharSet.full()
    :sequence(children) | :choice(children) => {
      all = CharSet.union_of(children.map(child => chars_in(child)))
      proof laws.run_covers_parts(all, children)
      all
    }
  }
}

pub fn Edges.are_apart_from(self, other: Edges) -> Bool {
  claim if result {
    every text: List<Char> { not (@allow(text) and other.allow(text)) }
  }

  disagree(@start, other.start)
    or disagree(@end, other.end)
    or @need_more_than(other)
    or other.need_more_than(self)
}

fn disagree(first: [CharSet], second: [CharSet]) -> Bool {
  claim result == any at in 0..min(first.size, second.size) { not first[at].meets(second[at]) }

  for at in 0..min(first.size, second.size) {
    if not first[at].meets(second[at]) { return true }
  }

  false
}

// Whether these edges are longer than the other's matches, or have a character that those lack.
fn Edges.need_more_than(self, other: Edges) -> Bool {
  (other.is_whole and max(@start.size, @end.size) > other.start.size)
    or @start.any(set => not set.meets(other.chars))
    or @end.any(set => not set.meets(other.chars))
}
