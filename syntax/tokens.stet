// Splits a pattern into tokens, and resolves its escapes and classes.

import ../tree/chars { CharSet }
import ./dialect { Classes, Dialect, class_escape, digits, wildcard_chars, without_separator }
import ./letter_case { with_other_cases }

pub table Problem  | message: Str {
  dangling_escape  | "nothing follows the escape"
  unclosed_class   | "the class isn't closed"
  // Engines disagree about `[z-a]`, so any reading could miss what its author meant.
  backward_range   | "the range runs backward"
  unclosed_group   | "the group of alternatives isn't closed"
  too_deep         | "groups are nested more than 100 deep"
  misplaced_run    | "this dialect doesn't allow a wildcard here"
  // Engines that expand groups first read `{a,b/}**` one way, and the others another.
  unclear_globstar | "a group hides whether the globstar is a whole segment"
}

// `position` counts characters, from 0.
pub data PatternError { problem: Problem, position: Int }

PatternError is Shown {
  fn text(self) -> Text { "{@problem.message}, at position {@position}" }
}

internal type Kind =
  | literal(Char)
  | set(CharSet)
  // One `any_run`, or several in a row.
  | star
  | double_star
  | open
  | divider
  | close

internal data Token { kind: Kind, position: Int }

type Lexer { dialect: read Dialect, chars: List<Char>, at: Int = 0, open_groups: Int = 0 }

internal fn tokenize(text: Str, dialect: Dialect) -> List<Token> {
  var lexer = Lexer { dialect, chars: text.char_list() }, tokens = List<Token>()
  while lexer.next() is some(char) {
    position = lexer.at - 1
    tokens.push(Token { kind: lexer.read_token(char), position })
  }

  tokens
}

fn Lexer.next(edit self) -> Char? {
  char = try @chars.get(@at)
  @at += 1
  char
}

// Moves past a mark if it's next. A mark that the dialect doesn't have is never next.
fn Lexer.eat(edit self, mark: Char?) -> Bool {
  is_next = mark is not none and @chars.get(@at) == mark
  if is_next { @at += 1 }
  is_next
}

fn Lexer.read_token(edit self, char: Char) -> Kind {
  syntax = @dialect.syntax
  if char == syntax.escape { return :literal(@read_escaped()) }
  if char == syntax.any_char { return :set(wildcard_chars(@dialect)) }
  if char == syntax.any_digit { return :set(digits(@dialect)) }
  if char == syntax.any_run { return @read_stars(char) }
  if syntax.classes is some(classes) and char == classes.open { return :set(@read_class(classes)) }

  group = syntax.alternatives else return :literal(char)
  if char == group.open {
    @open_groups += 1
    :open
  } else if char == group.divider and @open_groups > 0 {
    :divider
  } else if char == group.close and @open_groups > 0 {
    @open_groups -= 1
    :close
  } else {
    :literal(char)
  }
}

fn Lexer.read_escaped(edit self) -> Char {
  @next() else fail PatternError { problem: :dangling_escape, position: @at - 1 }
}

fn Lexer.read_stars(edit self, star: Char) -> Kind {
  var kind = Kind.star
  while @eat(star) { kind = :double_star }
  kind
}

fn Lexer.read_class(edit self, classes: Classes) -> CharSet {
  unclosed = PatternError { problem: :unclosed_class, position: @at - 1 }
  is_negated = @chars.get(@at) is some(char) and classes.negators.char_list().has(char)
  if is_negated { @at += 1 }

  var ranges = List<CharSet>()
  while ranges.is_empty() or not @eat(classes.close) {
    ranges.push(@read_range(classes) else fail unclosed)
  }

  // Case comes before negation, so that `[^a]` doesn't match "A" where case is ignored.
  listed = with_other_cases(CharSet.union_of(ranges), @dialect.syntax.case)
  without_separator(@dialect, if is_negated { listed.complement() } else { listed })
}

// Reads `a` or `a-z`. Returns none at the end of the pattern.
fn Lexer.read_range(edit self, classes: Classes) -> CharSet? {
  position = @at
  first = try @read_member()
  is_range = @chars.get(@at + 1) != classes.close and @eat(classes.range)
  last = if is_range { try @read_member() } else { first }
  if last < first { fail PatternError { problem: :backward_range, position } }
  CharSet.range(first, last)
}

fn Lexer.read_member(edit self) -> Char? {
  if @eat(class_escape(@dialect.syntax)) { @read_escaped() } else { @next() }
}
