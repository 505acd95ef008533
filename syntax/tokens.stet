// Splits a pattern into tokens, and resolves its escapes and classes.

import ../tree/chars { CharSet }
import ./dialect { Classes, Dialect, class_escape, digits, wildcard_chars, without_separator }
import ./letter_case { with_other_cases }
import ./meaning { PatternText, symbol_of }

pub table Problem  | message: Str {
  dangling_escape  | "nothing follows the escape"
  unclosed_class   | "the class isn't closed"
  // Engines disagree about `[z-a]`, so any reading could miss what its author meant.
  backward_range   | "the range runs backward"
  unclosed_group   | "the group of alternatives isn't closed"
  too_deep         | "groups are nested more than 100 deep"
  misplaced_run    | "this dialect doesn't allow a wildcard here"
  // Engines that expand groups first read `{a,b/}**` one way, and the others another.
  unclear_globstar | "a group hides whether the globstar is a whole segment"
  range_too_large  | "the range has over 1,000 numbers, or an end of over 18 digits"
}

// `position` counts characters, from 0.
pub data PatternError { problem: Problem, position: Int }

PatternError is Shown {
  fn text(self) -> Text { "{@problem.message}, at position {@position}" }
}

internal type Kind =
  | literal(Char)
  | set(CharSet)
  // One `any_run`, or several in a row.
  | star
  | double_star
  | open
  | divider
  | close

// `depth` is how many groups are open before the token.
internal data Token { kind: Kind, position: Int, depth: ProofOnly<Int> }

// Whether the token at a position of the pattern is of this kind.
internal spec fn is_token(pattern: PatternText, at: Int, depth: Int, kind: Kind) -> Bool {
  symbol = pattern.symbol(at)
  match kind {
    :literal(char) => pattern.literal(at) == char and not pattern.ends_option(at, depth)
    :set(set) => symbol is :any_char | :any_digit | :class
      and every char: Char { set.holds(char) == pattern.token_holds(at, char) }
    :star => symbol == :stars and pattern.token_end(at) == at + 1
    :double_star => symbol == :stars and pattern.token_end(at) > at + 1
    :open => symbol == :open
    :divider => symbol == :divider and depth > 0
    :close => symbol == :close and depth > 0
  }
}

internal spec fn depth_after(kind: Kind, depth: Int) -> Int {
  if kind is :open { depth + 1 } else if kind is :close { depth - 1 } else { depth }
}

// Where in the pattern the first `count` tokens end.
internal spec fn position_after(pattern: PatternText, tokens: [Token], count: Int) -> Int {
  if 0 < count <= tokens.size { pattern.token_end(tokens[count - 1].position) } else { 0 }
}

internal spec fn open_after(tokens: [Token], count: Int) -> Int {
  if 0 < count <= tokens.size {
    depth_after(tokens[count - 1].kind, tokens[count - 1].depth)
  } else {
    0
  }
}

internal spec fn is_in_step(pattern: PatternText, tokens: [Token], at: Int) -> Bool {
  token = tokens.get(at) else return true
  token.position == position_after(pattern, tokens, at)
    and token.depth == open_after(tokens, at)
    and token.depth >= 0
    and pattern.starts_token(token.position)
    and is_token(pattern, token.position, token.depth, token.kind)
}

internal spec fn are_tokens(pattern: PatternText, tokens: [Token]) -> Bool {
  opaque

  position_after(pattern, tokens, tokens.size) == pattern.chars.size
    and every at in 0..tokens.size { is_in_step(pattern, tokens, at) }
}

internal proof fn token_at(pattern: PatternText, tokens: [Token], at: Int) {
  require are_tokens(pattern, tokens) and 0 <= at <= tokens.size
  claim is_in_step(pattern, tokens, at)
  claim (at == tokens.size) == (pattern.symbol(position_after(pattern, tokens, at)) == :end)
  claim at < tokens.size or position_after(pattern, tokens, at) == pattern.chars.size
}

type Lexer { dialect: read Dialect, chars: List<Char>, at: Int = 0, open_groups: Int = 0 }
  claim 0 <= @at <= @chars.size and @open_groups >= 0

spec fn Lexer.pattern(self) -> PatternText {
  PatternText { chars: @chars, syntax: @dialect.syntax }
}

internal fn tokenize(text: Str, dialect: Dialect) -> List<Token> {
  spec pattern = PatternText { chars: text.chars.remaining(), syntax: dialect.syntax }
  claim if succeeds { are_tokens(pattern, result) }

  var lexer = Lexer { dialect, chars: text.char_list() }, tokens = List<Token>()
  while lexer.next() is some(char) {
    invariant lexer.at == position_after(pattern, tokens, tokens.size)
    invariant lexer.open_groups == open_after(tokens, tokens.size)

    position = lexer.at - 1
    spec depth = lexer.open_groups
    tokens.push(Token { kind: lexer.read_token(char), position, depth: proof_only(depth) })
  }

  tokens
}

fn Lexer.next(edit self) -> Char? {
  char = try @chars.get(@at)
  @at += 1
  char
}

// Moves past a mark if it's next. A mark that the dialect doesn't have is never next.
fn Lexer.eat(edit self, mark: Char?) -> Bool {
  is_next = mark is not none and @chars.get(@at) == mark
  if is_next { @at += 1 }
  is_next
}

fn Lexer.read_token(edit self, char: Char) -> Kind {
  proved require @chars.get(@at - 1) == char
  claim @pattern() == (old self).pattern()
  claim if succeeds { is_token(@pattern(), old @at - 1, old @open_groups, result) }
  claim if succeeds { @at == @pattern().token_end(old @at - 1) }
  claim if succeeds { @open_groups == depth_after(result, old @open_groups) }

  prove @pattern().symbol(@at - 1) == symbol_of(char, @dialect.syntax)
  syntax = @dialect.syntax
  if char == syntax.escape { return :literal(@read_escaped()) }
  if char == syntax.any_char { return :set(wildcard_chars(@dialect)) }
  if char == syntax.any_digit { return :set(digits(@dialect)) }
  if char == syntax.any_run { return @read_stars(char) }
  if syntax.classes is some(classes) and char == classes.open { return :set(@read_class(classes)) }

  group = syntax.alternatives else return :literal(char)
  if char == group.open {
    @open_groups += 1
    :open
  } else if char == group.divider and @open_groups > 0 {
    :divider
  } else if char == group.close and @open_groups > 0 {
    @open_groups -= 1
    :close
  } else {
    :literal(char)
  }
}

fn Lexer.read_escaped(edit self) -> Char {
  @next() else fail PatternError { problem: :dangling_escape, position: @at - 1 }
}

fn Lexer.read_stars(edit self, star: Char) -> Kind {
  proved require symbol_of(star, @dialect.syntax) == :stars
  claim @at == @pattern().stars_end(old @at)
  claim if @at == old @at { result is :star } else { result is :double_star }

  var kind = Kind.star
  while @eat(star) {
    invariant @at >= old @at and @pattern().stars_end(@at) == @pattern().stars_end(old @at)

    kind = :double_star
  }

  kind
}

fn Lexer.read_class(edit self, classes: Classes) -> CharSet {
  proved require @dialect.syntax.classes == classes and @pattern().symbol(@at - 1) == :class
  claim if succeeds { @at == @pattern().token_end(old @at - 1) }
  claim if succeeds {
    every char: Char {
      result.holds(char) == @pattern().token_holds(old @at - 1, char)
    }
  }

  unclosed = PatternError { problem: :unclosed_class, position: @at - 1 }
  is_negated = @chars.get(@at) is some(char) and classes.negators.char_list().has(char)
  if is_negated { @at += 1 }

  ranges = @read_ranges(classes) else fail unclosed

  // Case comes before negation, so that `[^a]` doesn't match "A" where case is ignored.
  listed = with_other_cases(CharSet.union_of(ranges), @dialect.syntax.case)
  without_separator(@dialect, if is_negated { listed.complement() } else { listed })
}

// Reads up to and including the closing mark. Returns none at the end of the pattern.
fn Lexer.read_ranges(edit self, classes: Classes) -> List<CharSet>? {
  proved require @dialect.syntax.classes == classes
  claim if succeeds and result is some(ranges) {
    @at == @pattern().items_end(old @at) + 1 and every char: Char {
      @pattern().lists(old @at, char) == any range in ranges { range.holds(char) }
    }
  }

  var ranges = List<CharSet>()
  loop {
    invariant @pattern().items_end(@at) == @pattern().items_end(old @at)
    invariant every char: Char {
      @pattern().lists(old @at, char)
        == (@pattern().lists(@at, char) or any range in ranges { range.holds(char) })
    }

    ranges.push(try @read_range(classes))
    if @eat(classes.close) { return ranges }
    if @at == @chars.size { return none }
  }
}

// Reads `a` or `a-z`. Returns none at the end of the pattern.
fn Lexer.read_range(edit self, classes: Classes) -> CharSet? {
  proved require @dialect.syntax.classes == classes
  claim if succeeds and result is some(range) {
    @at == @pattern().item_end(old @at)
      and every char: Char { range.holds(char) == @pattern().item_holds(old @at, char) }
  }

  position = @at
  may_start_range = classes.close_starts_range or @chars.get(@at) != classes.close
  first = try @read_member()
  is_range = may_start_range and @chars.get(@at + 1) != classes.close and @eat(classes.range)
  last = if is_range { try @read_member() } else { first }
  if last < first { fail PatternError { problem: :backward_range, position } }
  CharSet.range(first, last)
}

fn Lexer.read_member(edit self) -> Char? {
  claim if succeeds and result is not none {
    result == @pattern().member(old @at) and @at == @pattern().member_end(old @at)
  }

  if @eat(class_escape(@dialect.syntax)) { @read_escaped() } else { @next() }
}
