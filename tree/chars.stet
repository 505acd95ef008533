// Sets of characters. A literal, a class and a single-character wildcard are each just a set, so
// the rest of the package compares them without knowing how they were spelled.

const first_surrogate = 0xd800
const surrogate_count = 0x800
const rank_count = 0x11_0000 - surrogate_count

// Many engines stop reading a pattern at this character, or refuse it.
pub const nul: Char = '\u{0}'

// No letter has more forms than θ, which is also Θ, ϑ and ϴ.
pub const most_cases = 4

// A character's position among all characters. Unlike code points, ranks have no gap for the
// surrogates, so a range of ranks is never secretly empty.
pub type Rank = Int where 0 <= it < rank_count

pub fn rank(char: Char) -> Rank {
  if Int(char) < first_surrogate { Int(char) } else { Int(char) - surrogate_count }
}

fn char_at(position: Rank) -> Char {
  claim rank(result) == position

  code = if position < first_surrogate { position } else { position + surrogate_count }
  Char.of(u32(code)) else panic("every rank belongs to a character")
}

type Span { first: Rank, last: Rank } where first <= last

// Spans never touch, so sets that have the same members are equal.
pub type CharSet { spans: List<Span> }
  claim are_apart(@spans)

spec fn are_apart(spans: [Span]) -> Bool {
  every j in 0..spans.size {
    every i in 0..j { spans[i].last + 1 < spans[j].first }
  }
}

spec fn hold(spans: [Span], position: Int) -> Bool {
  any span in spans { span.first <= position <= span.last }
}

pub spec fn CharSet.holds(self, char: Char) -> Bool {
  opaque

  hold(@spans, rank(char))
}

pub fn CharSet.empty() -> CharSet {
  claim every char: Char { not result.holds(char) }

  CharSet { spans: [] }
}

pub fn CharSet.full() -> CharSet {
  claim every char: Char { result.holds(char) }

  CharSet { spans: [Span { first: 0, last: rank_count - 1 }] }
}

pub fn CharSet.range(first: Char, last: Char) -> CharSet {
  require first <= last
  claim every char: Char { result.holds(char) == (first <= char <= last) }

  CharSet { spans: [Span { first: rank(first), last: rank(last) }] }
}

pub fn CharSet.single(char: Char) -> CharSet {
  claim every other: Char { result.holds(other) == (other == char) }

  CharSet.range(char, char)
}

pub fn CharSet.union_of(sets: [CharSet]) -> CharSet {
  claim every char: Char {
    result.holds(char) == any set in sets { set.holds(char) }
  }

  CharSet { spans: merged(sets.flat_map(set => set.spans).sorted_by(span => span.first)) }
}

fn merged(sorted: [Span]) -> List<Span> {
  proved require every j in 0..sorted.size {
    every i in 0..j { sorted[i].first <= sorted[j].first }
  }

  claim are_apart(result)
  claim every position: Rank { hold(result, position) == hold(sorted, position) }

  var spans = List<Span>()
  for span in sorted {
    if spans.last() is some(top) and span.first <= top.last + 1 {
      spans[spans.size - 1] = Span { first: top.first, last: max(top.last, span.last) }
    } else {
      spans.push(span)
    }
  }

  spans
}

pub fn CharSet.union(self, other: CharSet) -> CharSet {
  claim every char: Char { result.holds(char) == (@holds(char) or other.holds(char)) }

  CharSet.union_of([self, other])
}

pub fn CharSet.complement(self) -> CharSet {
  claim every char: Char { result.holds(char) != @holds(char) }

  var gaps = List<Span>(), next = 0
  for at, span in @spans {
    invariant next == if at == 0 { 0 } else { @spans[at - 1].last + 1 }
    invariant every position: Rank {
      hold(gaps, position) == (position < next and not hold(@spans, position))
    }

    if next < span.first { gaps.push(Span { first: next, last: span.first - 1 }) }
    next = span.last + 1
  }

  if next < rank_count { gaps.push(Span { first: next, last: rank_count - 1 }) }
  CharSet { spans: gaps }
}

pub fn CharSet.without(self, other: CharSet) -> CharSet {
  claim every char: Char {
    result.holds(char) == (@holds(char) and not other.holds(char))
  }

  @complement().union(other).complement()
}

fn CharSet.has_span(self, wanted: Span) -> Bool {
  claim result == any span in @spans { span.first <= wanted.first and wanted.last <= span.last }

  at = @spans.partition_point(span => span.last < wanted.last)
  at < @spans.size and @spans[at].first <= wanted.first
}

pub fn CharSet.has(self, char: Char) -> Bool {
  claim result == @holds(char)

  @has_span(Span { first: rank(char), last: rank(char) })
}

pub fn CharSet.has_all(self, other: CharSet) -> Bool {
  claim if result {
    every char: Char {
      if other.holds(char) { @holds(char) }
    }
  }

  other.spans.all(span => @has_span(span))
}

// Whether two sets have a member in common.
pub fn CharSet.meets(self, other: CharSet) -> Bool {
  claim if not result {
    every char: Char { not (@holds(char) and other.holds(char)) }
  }

  other.spans.any(span => @meets_span(span))
}

fn CharSet.meets_span(self, wanted: Span) -> Bool {
  claim result == any span in @spans { span.first <= wanted.last and wanted.first <= span.last }

  at = @spans.partition_point(span => span.last < wanted.first)
  at < @spans.size and @spans[at].first <= wanted.last
}

pub fn CharSet.is_empty(self) -> Bool {
  claim if result {
    every char: Char { not @holds(char) }
  }

  @spans.is_empty()
}

pub fn CharSet.is_full(self) -> Bool {
  claim if result {
    every char: Char { @holds(char) }
  }

  @has_span(Span { first: 0, last: rank_count - 1 })
}

pub fn CharSet.count(self) -> Int { @spans.sum(span => span.last - span.first + 1) }

// A class whose case is ignored can have hundreds.
pub fn CharSet.range_count(self) -> Int { @spans.size }

pub fn CharSet.first(self) -> Char? {
  claim if result is some(char) { @holds(char) }
  claim if result is none {
    every char: Char { not @holds(char) }
  }

  char_at((try @spans.first()).first)
}

pub spec fn in_ranges(ranges: [(Char, Char)], char: Char) -> Bool {
  any range in ranges { range.0 <= char <= range.1 }
}

// Returns the first and last character of each stretch of members, in order.
pub fn CharSet.ranges(self) -> List<(Char, Char)> {
  claim every range in result { range.0 <= range.1 }
  claim every char: Char { @holds(char) == in_ranges(result, char) }

  @spans.map(span => (char_at(span.first), char_at(span.last)))
}

// A set can have over a million members, so look at its count first.
pub fn CharSet.members(self) -> List<Char> {
  claim every char: Char { result.has(char) == @holds(char) }

  var members = List<Char>()
  for at, span in @spans {
    for position in span.first..span.last + 1 {
      invariant every char: Char {
        members.has(char) == (hold(@spans[..at], rank(char)) or span.first <= rank(char) < position)
      }

      members.push(char_at(position))
    }
  }

  members
}
