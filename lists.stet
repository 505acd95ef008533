// Lists of patterns that include or exclude, in which the last rule that matches decides.

part of wildcards

pub type Rule = include(Pattern) | exclude(Pattern)

fn Rule.pattern(self) -> read Pattern {
  match self {
    :include(pattern) | :exclude(pattern) => pattern
  }
}

// The rules' patterns can be of different dialects.
pub type RuleList { rules: List<Rule> }

pub fn RuleList.new(take rules: List<Rule>) -> RuleList { RuleList { rules } }

// Whether the list selects a string.
spec fn RuleList.wants(self, text: [Char]) -> Bool { @wants_by(@rules.size, text) }

// What the first `count` rules decide.
spec fn RuleList.wants_by(self, count: Int, text: [Char]) -> Bool {
  decreases count

  if not (0 < count <= @rules.size) { return @rules.size > 0 and @rules[0] is :exclude(_) }
  match @rules[count - 1] {
    :include(pattern) => pattern.wants(text) or @wants_by(count - 1, text)
    :exclude(pattern) => not pattern.wants(text) and @wants_by(count - 1, text)
  }
}

// The second check, which says whether the list selects a string.
pub fn RuleList.matches(self, text: Str) -> Bool {
  claim result == @wants(text.chars.remaining())

  for at, rule in reverse @rules {
    invariant @wants(text.chars.remaining()) == @wants_by(at, text.chars.remaining())

    if rule.pattern().matches(text) { return rule is :include(_) }
  }

  @starts_with_exclude()
}

fn RuleList.starts_with_exclude(self) -> Bool { @rules.first() is some(:exclude(_)) }

// `line` counts from 1. `position` is in the line's pattern, and so doesn't count a leading `!`.
pub data ListError { line: Int, problem: Problem, position: Int }

ListError is Shown {
  fn text(self) -> Text { "line {@line}: {@problem.message}, at position {@position}" }
}

// Reads a rule from each line that isn't empty. A leading `!` marks an exclude.
pub fn parse_list(text: Str, source: Dialect) -> RuleList fails ListError {
  var rules = List<Rule>()

  // `lines` would drop a byte order mark, which is a character like any other here.
  pieces = text.split('\n').list()
  for at, piece in pieces {
    line = if at + 1 < pieces.size { piece.trim_suffix("\r") } else { piece }
    if line.is_empty() { continue }

    pattern = parse(line.trim_prefix("!"), source) catch error {
      fail ListError { line: at + 1, problem: error.problem, position: error.position }
    }

    rules.push(if line.starts_with("!") { :exclude(pattern) } else { :include(pattern) })
  }

  RuleList { rules }
}
