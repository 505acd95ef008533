// How deep the groups of a pattern may be, and where each one ends.

import ./meaning { PatternText }
import ./tokens { Token, are_tokens, open_after, position_after, token_at }

// Groups that are nested deeper than this are neither read nor written.
internal const max_nesting = 100

spec fn is_group_end(pattern: PatternText, tokens: [Token], inside: Int, end: Int) -> Bool {
  inside < end <= tokens.size
    and if open_after(tokens, inside) > 0 {
      position_after(pattern, tokens, end)
          == pattern.group_end(position_after(pattern, tokens, inside))
        and (end == tokens.size or open_after(tokens, end) == open_after(tokens, inside) - 1)
    } else {
      true
    }
}

internal spec fn are_group_ends(pattern: PatternText, tokens: [Token], ends: [Int]) -> Bool {
  opaque

  ends.size == tokens.size and every at, end in ends { is_group_end(pattern, tokens, at, end) }
}

// For each token, the position of the one after the group that it's in. Working backward finds them
// all in one pass.
internal fn find_group_ends(tokens: [Token], pattern: ProofOnly<PatternText>) -> List<Int> {
  proved require are_tokens(pattern, tokens)
  claim are_group_ends(pattern, tokens, result)

  var ends = List.filled(tokens.size, tokens.size)
  for at, token in reverse tokens {
    // The later tokens have their ends, and this one's comes from theirs.
    invariant ends.size == tokens.size
    invariant every later in at..tokens.size { is_group_end(pattern, tokens, later, ends[later]) }

    proof token_at(pattern, tokens, at)
    next_end = ends.get(at + 1) else tokens.size
    end = match token.kind {
      :close => at + 1
      :open => ends.get(next_end) else tokens.size
      else => next_end
    }

    proof one_token_on(pattern, token.position)
    ends[at] = end
  }

  ends
}

proof fn one_token_on(pattern: PatternText, at: Int) {
  require pattern.symbol(at) != :end
  claim pattern.group_end(at) == match pattern.symbol(at) {
    :open => pattern.group_end(pattern.group_end(pattern.token_end(at)))
    :close => pattern.token_end(at)
    else => pattern.group_end(pattern.token_end(at))
  }
}
