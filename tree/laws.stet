// Facts about what trees match, which the other modules' proofs use.

import ./chars { CharSet }
import ./nodes { Node, covers, spans, spans_in_order }

pub proof fn run_covers_parts(set: CharSet, parts: [Node]) {
  require every part in parts { covers(:run(set), part) }
  claim every text: List<Char>, from: Int, to: Int {
    if spans_in_order(parts, text, from, to) { spans(:run(set), text, from, to) }
  }

  if parts.size > 0 { run_covers_parts(set, parts[..parts.size - 1]) }
}
