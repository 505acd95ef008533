// Reads a pattern into a simplified tree.

import ../tree/chars { CharSet, nul }
import ../tree/nodes { Node, any_spans, spans }
import ../tree/simplify
import ./dialect { Dialect, mentions_nul, wildcard_chars }
import ./groups { are_group_ends, find_group_ends, max_nesting }
import ./laws { is_piece, is_rest, means, stands_for }
import ./letter_case { cases_of }
import ./meaning { Cursor, PatternText, wants_nul }
import ./number_ranges { as_number_range }
import ./tokens { PatternError, Token, are_tokens, open_after, position_after, token_at, tokenize }

// What's on one side of a token. A segment's edge is a separator or an end of the pattern.
type Neighbor = segment_edge | group | other

type Parser {
  dialect: read Dialect,
  chars: List<Char>,
  tokens: List<Token>,
  group_ends: List<Int>,
  at: Int = 0,
}
  claim 0 <= @at <= @tokens.size
  claim are_tokens(PatternText { chars: @chars, syntax: @dialect.syntax }, @tokens)
  claim are_group_ends(PatternText { chars: @chars, syntax: @dialect.syntax }, @tokens, @group_ends)

spec fn Parser.pattern(self) -> PatternText {
  PatternText { chars: @chars, syntax: @dialect.syntax }
}

// Where a token is in the pattern's text.
spec fn Parser.position(self, at: Int) -> Int { position_after(@pattern(), @tokens, at) }

spec fn Parser.cursor(self, at: Int, before: Neighbor) -> Cursor {
  Cursor {
    at: @position(at),
    depth: open_after(@tokens, at),
    starts_segment: before == :segment_edge,
  }
}

pub fn read_pattern(text: Str, dialect: Dialect) -> Node fails PatternError {
  spec chars = text.chars.remaining()
  claim if succeeds { stands_for(chars, dialect.syntax, result) }

  found = tokenize(text, dialect)
  group_ends = find_group_ends(found, proof_only(PatternText { chars, syntax: dialect.syntax }))
  var parser = Parser { dialect, chars: text.char_list(), tokens: found, group_ends }
  written = parser.read_sequence(:segment_edge) catch TooDeep(_) {
    fail PatternError { problem: :too_deep, position: parser.tokens[parser.at - 1].position }
  }

  extent = dialect.syntax.extent
  front: List<Node> = if extent.has_open_start { [:run(CharSet.full())] } else { [] }
  back: List<Node> = if extent.has_open_end { [:run(CharSet.full())] } else { [] }
  proof laws.with_extent(parser.pattern(), front, written, back)
  simplify.sequence(front + written + back)
}

// Whether a pattern or its dialect has a U+0000, or one of its classes matches that alone. A tree
// can't tell, since it has one set for a group such as `{a,b}`.
pub fn asks_for_nul(text: Str, dialect: Dialect) -> Bool fails PatternError {
  spec pattern = PatternText { chars: text.chars.remaining(), syntax: dialect.syntax }
  claim if succeeds and result { wants_nul(pattern.chars, pattern.syntax) }
  claim if succeeds and not result {
    not pattern.chars.has(nul) and not dialect.syntax.declares(nul)
  }

  if text.char_list().has(nul) or mentions_nul(dialect) { return true }
  if dialect.syntax.classes is none { return false }

  (tokens, only_nul) = (tokenize(text, dialect), CharSet.single(nul))
  at = tokens.find_where(token => token.kind is :set(set) and set == only_nul) else return false
  proof token_at(pattern, tokens, at)
  prove not pattern.token_holds(tokens[at].position, '1')
    and not pattern.token_holds(tokens[at].position, '2')
  true
}

// Reads to the end of the pattern, or of one alternative.
fn Parser.read_sequence(edit self, outer: Neighbor) -> List<Node> {
  // Everything that walks a tree recurses, so this keeps a hostile pattern from using up the stack.
  max_depth max_nesting + 1

  spec pattern = old @pattern()
  spec start = old @cursor(@at, outer)
  claim if succeeds { is_rest(pattern, start, :sequence(result)) }
  claim if succeeds {
    open_after(@tokens, @at) == start.depth and pattern.ends_option(@position(@at), start.depth)
  }

  claim if succeeds and start.depth > 0 { @position(@at) == pattern.option_end(start.at) }

  var parts = List<Node>(), before = outer
  while @at < @tokens.size and @tokens[@at].kind is not :divider | :close {
    // The parts so far match just what the text so far does.
    invariant means(pattern, start, @cursor(@at, before), :sequence(parts))

    spec piece = @cursor(@at, before)
    proof token_at(pattern, @tokens, @at)
    part = @read_piece(before)
    proof laws.one_piece(pattern, piece, part)
    parts.push(part)
    proof laws.one_more(pattern, start, piece, pattern.next_piece(piece), parts)
    before = @neighbor_at(@at - 1)
  }

  proof laws.up_to_the_end(pattern, start, @cursor(@at, before), :sequence(parts))
  parts
}

fn Parser.read_piece(edit self, before: Neighbor) -> Node {
  spec piece = old @cursor(@at, before)
  claim if succeeds { is_piece(@pattern(), piece, result) }
  claim if succeeds {
    @cursor(@at, @neighbor_at(@at - 1)) == @pattern().next_piece(piece)
  }

  proof token_at(@pattern(), @tokens, @at)
  token = @tokens[@at]
  @at += 1
  match token.kind {
    :literal(char) => :one(cases_of(char, @dialect.syntax.case))
    :set(set) => simplify.one(set)
    :star | :double_star => @read_run(token, before)
    :open => @read_group(token, before)
    :divider | :close => panic("a piece doesn't start at the end of an alternative")
  }
}

fn Parser.read_group(edit self, open: Token, before: Neighbor) -> Node {
  spec pattern = old @pattern()
  spec first = old @cursor(@at, before)
  proved require open_after(@tokens, @at) > 0
  claim if succeeds {
    every text: List<Char>, from: Int, to: Int {
      spans(result, text, from, to) == pattern.options_span(first, text, from, to)
    }
  }

  claim if succeeds {
    @position(@at) == pattern.group_end(first.at) and open_after(@tokens, @at) == first.depth - 1
  }

  claim if succeeds { @at > 0 and @tokens[@at - 1].kind is :close }

  var options = List<Node>()
  loop {
    invariant open_after(@tokens, @at) == first.depth
    invariant pattern.group_end(@position(@at)) == pattern.group_end(first.at)
    invariant every text: List<Char>, from: Int, to: Int {
      pattern.options_span(first, text, from, to)
        == (any_spans(options, text, from, to)
          or pattern.options_span(@cursor(@at, before), text, from, to))
    }

    start = @at
    parts = @read_sequence(before)
    proof token_at(pattern, @tokens, @at)
    end = @tokens.get(@at)
      else fail PatternError { problem: :unclosed_group, position: open.position }
    position = @tokens[start].position
    if as_number_range(@chars[position..end.position], @dialect) is some(range) {
      options.append(range.options() else fail PatternError { problem: :range_too_large, position })
    } else {
      options.push(simplify.sequence(parts))
    }

    is_closed = end.kind is :close
    @at += 1
    if is_closed { return simplify.choice_with_class(options) }
  }
}

fn Parser.read_run(edit self, token: Token, before: Neighbor) -> Node {
  spec stars = old @cursor(@at - 1, before)
  proved require @tokens.get(@at - 1) is some(last)
    and identical(last, token)
    and token.kind is :star | :double_star
  claim if succeeds { is_piece(@pattern(), stars, result) }
  claim if succeeds {
    @cursor(@at, @neighbor_at(@at - 1)) == @pattern().next_piece(stars)
  }

  proof token_at(@pattern(), @tokens, @at - 1)
  syntax = @dialect.syntax
  is_allowed = syntax.run_places.allows(is_first: @at == 1, is_last: @at == @tokens.size)
  if not is_allowed {
    fail PatternError { problem: :misplaced_run, position: token.position }
  }

  plain = Node.run(wildcard_chars(@dialect))
  if token.kind is :star { return plain }
  match syntax.globstar else return plain {
    :anywhere => :run(CharSet.full())
    :whole_segment => @read_globstar(token, before) else plain
  }
}

// Returns none if the stars share a segment with something else, as in `a**`.
fn Parser.read_globstar(edit self, token: Token, before: Neighbor) -> Node? {
  spec pattern = old @pattern()
  spec end = old @cursor(@at, before)
  spec is_last = end.starts_segment and pattern.ends_pattern(end.at, end.depth)
  spec is_segments = end.starts_segment and not is_last and pattern.is_separator(end.at)
  claim if succeeds and is_segments {
    result is some(:segments(separator))
      and separator == @dialect.syntax.separator
      and @position(@at) == pattern.token_end(end.at)
      and open_after(@tokens, @at) == end.depth
      and @neighbor_at(@at - 1) == :segment_edge
  }

  claim if succeeds and not is_segments { @at == old @at and (result is not none) == is_last }
  claim if succeeds and is_last {
    result is some(:run(set)) and every char: Char { set.holds(char) }
  }

  proof token_at(pattern, @tokens, @at)
  next = @next_after_groups_end()
  after = @neighbor_at(next)
  if before == :other or after == :other { return none }
  if before == :segment_edge and next == @tokens.size { return :run(CharSet.full()) }
  if before == :group or after == :group or next > @at {
    fail PatternError { problem: :unclear_globstar, position: token.position }
  }

  @at += 1
  :segments(@dialect.syntax.separator else panic("a dialect with a globstar has a separator"))
}

// The position of the token that's matched next, skipping the rest of any groups that end here.
fn Parser.next_after_groups_end(self) -> Int {
  claim @at <= result <= @tokens.size
  claim result == @at or @tokens[@at].kind is :divider | :close
  claim (result == @tokens.size) == @is_at_end(@at)

  var next = @at
  while @tokens.get(next)?.kind is some(:divider | :close) {
    invariant @at <= next <= @tokens.size and @is_at_end(next) == @is_at_end(@at)

    proof token_at(@pattern(), @tokens, next)
    next = @group_ends[next]
  }

  next
}

spec fn Parser.is_at_end(self, at: Int) -> Bool {
  @pattern().ends_pattern(@position(at), open_after(@tokens, at))
}

fn Parser.neighbor_at(self, at: Int) -> Neighbor {
  token = @tokens.get(at) else return :segment_edge
  match token.kind {
    :literal(char) if char == @dialect.syntax.separator => :segment_edge
    :open | :close => :group
    else => :other
  }
}
