// Reads a pattern into a simplified tree.

import ../tree/chars { CharSet, nul }
import ../tree/nodes { Node }
import ../tree/simplify
import ./dialect { Dialect, mentions_nul, wildcard_chars }
import ./letter_case { cases_of }
import ./tokens { PatternError, Token, tokenize }

// What's on one side of a token. A segment's edge is a separator or an end of the pattern.
type Neighbor = segment_edge | group | other

type Parser { dialect: read Dialect, tokens: List<Token>, at: Int = 0 }

pub fn read_pattern(text: Str, dialect: Dialect) -> Node fails PatternError {
  var parser = Parser { dialect, tokens: tokenize(text, dialect) }, parts = List<Node>()
  if dialect.syntax.extent.has_open_start { parts.push(:run(CharSet.full())) }
  parts.append(parser.read_sequence(:segment_edge) catch TooDeep(_) {
    fail PatternError { problem: :too_deep, position: parser.tokens[parser.at - 1].position }
  })

  if dialect.syntax.extent.has_open_end { parts.push(:run(CharSet.full())) }
  simplify.sequence(parts)
}

// Whether a pattern or its dialect has a U+0000, or one of its classes matches that alone. A tree
// can't tell, since it has one set for a group such as `{a,b}`.
pub fn asks_for_nul(text: Str, dialect: Dialect) -> Bool fails PatternError {
  if text.has(0) or mentions_nul(dialect) { return true }
  only_nul = CharSet.single(nul)
  dialect.syntax.classes is not none
    and tokenize(text, dialect).any(token => token.kind is :set(set) and set == only_nul)
}

// Reads to the end of the pattern, or of one alternative.
fn Parser.read_sequence(edit self, outer: Neighbor) -> List<Node> {
  // Everything that walks a tree recurses, so this keeps a hostile pattern from using up the stack.
  max_depth 101

  var parts = List<Node>(), before = outer
  while @at < @tokens.size and @tokens[@at].kind is not :divider | :close {
    token = @tokens[@at]
    @at += 1
    parts.push(match token.kind {
      :literal(char) => :one(cases_of(char, @dialect.syntax.case))
      :set(set) => simplify.one(set)
      :star | :double_star => @read_run(token, before)
      :open => @read_group(token, before)
      :divider | :close => panic("the loop stops at the end of an alternative")
    })

    before = @neighbor_at(@at - 1)
  }

  parts
}

fn Parser.read_group(edit self, open: Token, before: Neighbor) -> Node {
  var options = List<Node>()
  loop {
    options.push(simplify.sequence(@read_sequence(before)))
    end = @tokens.get(@at)
      else fail PatternError { problem: :unclosed_group, position: open.position }
    is_closed = end.kind is :close
    @at += 1
    if is_closed { return simplify.choice_with_class(options) }
  }
}

fn Parser.read_run(edit self, token: Token, before: Neighbor) -> Node {
  syntax = @dialect.syntax
  is_allowed = syntax.run_places.allows(is_first: @at == 1, is_last: @at == @tokens.size)
  if not is_allowed {
    fail PatternError { problem: :misplaced_run, position: token.position }
  }

  plain = Node.run(wildcard_chars(@dialect))
  if token.kind is :star { return plain }
  match syntax.globstar else return plain {
    :anywhere => :run(CharSet.full())
    :whole_segment => @read_globstar(token, before) else plain
  }
}

// Returns none if the stars share a segment with something else, as in `a**`.
fn Parser.read_globstar(edit self, token: Token, before: Neighbor) -> Node? {
  next = @next_after_groups_end()
  after = @neighbor_at(next)
  if before == :other or after == :other { return none }
  if before == :segment_edge and next == @tokens.size { return :run(CharSet.full()) }
  if before == :group or after == :group or next > @at {
    fail PatternError { problem: :unclear_globstar, position: token.position }
  }

  @at += 1
  :segments(@dialect.syntax.separator else panic("a dialect with a globstar has a separator"))
}

// The position of the token that's matched next, skipping the rest of any groups that end here.
fn Parser.next_after_groups_end(self) -> Int {
  var next = @at
  while @tokens.get(next)?.kind is some(:divider | :close) {
    var depth = 1
    while depth > 0 and next < @tokens.size {
      if @tokens[next].kind is :open { depth += 1 }
      if @tokens[next].kind is :close { depth -= 1 }
      next += 1
    }
  }

  next
}

fn Parser.neighbor_at(self, at: Int) -> Neighbor {
  token = @tokens.get(at) else return :segment_edge
  match token.kind {
    :literal(char) if char == @dialect.syntax.separator => :segment_edge
    :open | :close => :group
    else => :other
  }
}
