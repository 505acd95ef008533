// Rewrites wildcard patterns among dialects. A translation is exact where it can be, and otherwise
// wider, so that a second check with the original pattern gives the right answer.

pub module

import ./rewrite/drafts { Draft }
import ./rewrite/fitting
import ./rewrite/losses
import ./syntax/dialect
import ./syntax/laws { stands_for }
import ./syntax/letter_case
import ./syntax/reading
import ./syntax/tokens
import ./tree/chars { CharSet }
import ./tree/matching
import ./tree/nodes { Node, covers, spans }

pub type Dialect = dialect.Dialect
pub type DialectError = dialect.DialectError
pub type Syntax = dialect.Syntax
pub type RunPlaces = dialect.RunPlaces
pub type Extent = dialect.Extent
pub type Classes = dialect.Classes
pub type Alternatives = dialect.Alternatives
pub type Globstar = dialect.Globstar
pub type Case = letter_case.Case
pub type PatternError = tokens.PatternError
pub type Problem = tokens.Problem
pub type Limit = fitting.Limit
pub type Limits = fitting.Limits
pub type Loss = losses.Loss

// A pattern that has been read and simplified.
pub type Pattern { node: Node, source: Dialect, allows_nul: Bool }

pub fn parse(text: Str, source: Dialect) -> Pattern fails PatternError {
  claim if succeeds {
    stands_for(text.chars.remaining(), source.syntax, result.node)
  }

  Pattern {
    node: reading.read_pattern(text, source),
    source,
    allows_nul: reading.asks_for_nul(text, source),
  }
}

// The second check. Its time is at most the pattern's length times the text's.
pub fn Pattern.matches(self, text: Str) -> Bool {
  claim result == spans(@node, text.char_list(), 0, text.char_list().size)

  matching.matches(@node, text.char_list())
}

// What to ask the target for.
pub type Filter =
  // The strings that match any of these patterns. If there are no patterns, nothing can match.
  | any_of(List<Text>)
  // All strings, because the target has no pattern that's wide enough.
  | everything

pub type Translation =
  // The filter matches just what the original does.
  | exact(Filter)
  // The filter may match more, so put what it finds through `Pattern.matches`.
  | wider(Filter, List<Loss>)

pub fn Translation.filter(self) -> read Filter {
  match self {
    :exact(filter) | :wider(filter, _) => filter
  }
}

pub fn Translation.needs_second_check(self) -> Bool {
  claim result == (self is not :exact(_))

  self is :wider(_, _)
}

// Rewrites the pattern for the target. What the target can't say within the limits is widened.
pub fn Pattern.translate(self, target: Dialect, limits: Limits = Limits {}) -> Translation {
  claim if result.filter() is :any_of(patterns) {
    patterns.size <= limits.max_patterns
      and every pattern in patterns { pattern.size <= limits.max_length }
  }

  claim if result is :wider(_, lost) { lost.size > 0 }

  // The filter has every draft's text, so `fit`'s claims are about what the caller gets.
  spec fitted = fitting.fit(@node, @source, target, limits, @allows_nul)
  claim if result.filter() is :any_of(patterns) {
    patterns.size == fitted.size and every at, draft in fitted { draft.text == patterns[at] }
  }

  claim if result is :exact(:everything) { covers(@node, :run(CharSet.full())) }
  claim if result is :exact(_) {
    every draft in fitted { covers(@node, draft.meaning.node) }
  }

  drafts = fitting.fit(@node, @source, target, limits, @allows_nul)
  lost = losses.lost_by(drafts.map(draft => draft.meaning))
  if lost.is_empty() { :exact(filter_of(drafts)) } else { :wider(filter_of(drafts), lost) }
}

fn filter_of(drafts: [Draft]) -> Filter {
  var patterns = List<Text>()
  for draft in drafts { patterns.push(draft.text else return :everything) }
  :any_of(patterns)
}

// Rewrites a pattern in its own dialect, so that it matches the same strings and is no longer.
pub fn simplify(text: Str, source: Dialect) -> Text fails PatternError {
  claim if succeeds { result.size <= text.size }

  max_length = Limit.of(text.size) else return text
  (pattern, limits) = (parse(text, source), Limits { max_patterns: 1, max_length })

  // As in a translation, U+0000 is only avoided if the usual answer would have one.
  usual = Pattern { ..pattern, allows_nul: true }.translate(source, limits)
  :exact(:any_of([simpler])) = usual else return text
  if not simpler.has(0) { return simpler }
  if pattern.translate(source, limits) is :exact(:any_of([respelled])) { respelled } else { text }
}
