// Matches a text against a tree. It carries every position that a match could have reached, and so
// never backtracks: the time is the tree's size times the text's.

import ./chars { CharSet }
import ./nodes { Node, spans, spans_in_order }

pub fn matches(node: Node, text: [Char]) -> Bool {
  claim result == spans(node, text, 0, text.size)

  advance(node, text, List.filled_by(text.size + 1, at => at == 0))[text.size]
}

// Given the positions where a match of the node may start, returns those where one can end.
fn advance(node: Node, text: [Char], starts: [Bool]) -> List<Bool> {
  require starts.size == text.size + 1
  claim result.size == starts.size
  claim every to in 0..=text.size {
    result[to] == any from in 0..=to { starts[from] and spans(node, text, from, to) }
  }

  match node {
    :one(set) =>
      List.filled_by(starts.size, to => to > 0 and starts[to - 1] and set.has(text[to - 1]))
    :run(set) => advance_run(set, text, starts)
    :segments(separator) => {
      first = starts.find(true) else starts.size
      List.filled_by(starts.size, to => starts[to] or (to > first and text[to - 1] == separator))
    }
    :sequence(parts) => {
      var ends = copy starts
      for at, part in parts {
        invariant every to in 0..=text.size {
          ends[to]
            == any from in 0..=to { starts[from] and spans_in_order(parts[..at], text, from, to) }
        }

        ends = advance(part, text, ends)
      }

      ends
    }
    :choice(options) => {
      var ends = List.filled(starts.size, false)
      for at, option in options {
        invariant every to in 0..=text.size {
          ends[to] == any from in 0..=to {
            starts[from] and any i in 0..at { spans(options[i], text, from, to) }
          }
        }

        more = advance(option, text, starts)
        ends = List.filled_by(starts.size, to => ends[to] or more[to])
      }

      ends
    }
  }
}

fn advance_run(set: CharSet, text: [Char], starts: [Bool]) -> List<Bool> {
  require starts.size == text.size + 1
  claim result.size == starts.size
  claim every to in 0..=text.size {
    result[to] == any from in 0..=to { starts[from] and spans(:run(set), text, from, to) }
  }

  var ends: List<Bool> = [starts[0]]
  for at, char in text { ends.push(starts[at + 1] or (ends[at] and set.has(char))) }

  ends
}
