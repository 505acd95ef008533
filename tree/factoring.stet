// Splits off what two sequences have in common at their start and at their end.

import ./nodes { Node, Side }

// How many parts two sequences share at one side.
pub fn shared_size(a: [Node], b: [Node], side: Side) -> Size {
  claim result <= min(a.size, b.size)
  claim if side == :start {
    a[..result] == b[..result]
  } else {
    a[a.size - result..] == b[b.size - result..]
  }

  var size: Size = 0
  match side {
    :start => while size < min(a.size, b.size) and a[size] == b[size] { size += 1 }
    :end => while size < min(a.size, b.size) and a[a.size - 1 - size] == b[b.size - 1 - size] {
      size += 1
    }
  }

  size
}

// Two sequences, as the start and the end that they share and what each has between those.
pub data Factors { start: [Node], left: [Node], right: [Node], end: [Node] }

// A part may be shared at either side, as the `f` of `bf` is with `bff`. It goes to the favored
// one.
pub fn factored(a: [Node], b: [Node], favored: Side = :start) -> Factors {
  claim a == result.start + result.left + result.end
    and b == result.start + result.right + result.end

  reserved = if favored == :end { shared_size(a, b, :end) } else { 0 }
  start = min(shared_size(a, b, :start), min(a.size, b.size) - reserved)
  end = shared_size(a[start..], b[start..], :end)
  Factors {
    start: a[..start],
    left: a[start..a.size - end],
    right: b[start..b.size - end],
    end: a[a.size - end..],
  }
}
