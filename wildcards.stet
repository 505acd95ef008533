// Rewrites wildcard patterns among dialects. A translation is exact where it can be, and otherwise
// wider, so that a second check with the original pattern gives the right answer.

pub module

part lists

import ./rewrite/drafts { Draft, exact_texts }
import ./rewrite/effort { Effort }
import ./rewrite/excluding
import ./rewrite/fitting
import ./rewrite/including
import ./rewrite/job { Job }
import ./rewrite/limits as size_limits
import ./rewrite/losses
import ./rewrite/rules { RuleTree, selects }
import ./syntax/census { Census, take_census }
import ./syntax/dialect
import ./syntax/laws { stands_for }
import ./syntax/letter_case
import ./syntax/meaning { accepts, is_well_formed, wants_nul }
import ./syntax/reading
import ./syntax/target { Target, keeps_ban }
import ./syntax/tokens
import ./tree/chars { CharSet, nul }
import ./tree/matching
import ./tree/nodes { Node, covers, spans, takes }

pub type Dialect = dialect.Dialect
pub type DialectError = dialect.DialectError
pub type Syntax = dialect.Syntax
pub type RunPlaces = dialect.RunPlaces
pub type Extent = dialect.Extent
pub type Classes = dialect.Classes
pub type Alternatives = dialect.Alternatives
pub type Globstar = dialect.Globstar
pub type Case = letter_case.Case
pub type PatternError = tokens.PatternError
pub type Problem = tokens.Problem
pub type Limit = size_limits.Limit
pub type Limits = size_limits.Limits
pub type Loss = losses.Loss

// A pattern that has been read and simplified.
pub type Pattern {
  text: ProofOnly<List<Char>>,
  node: Node,
  source: Dialect,
  allows_nul: Bool,
  census: Census,
}
  claim stands_for(@text, @source.syntax, @node)

// Whether the pattern, as it was typed, matches a string.
spec fn Pattern.wants(self, text: [Char]) -> Bool { accepts(@text, @source.syntax, text) }

pub fn parse(text: Str, source: Dialect) -> Pattern fails PatternError {
  claim if succeeds {
    result.text == text.chars.remaining() and result.source == source
  }

  claim if succeeds and result.allows_nul { wants_nul(result.text, source.syntax) }

  Pattern {
    text: proof_only(text.chars.remaining()),
    node: reading.read_pattern(text, source),
    source,
    allows_nul: reading.asks_for_nul(text, source),
    census: take_census(text, source),
  }
}

// The second check. Its time is at most the pattern's length, with any ranges typed out, times the
// text's.
pub fn Pattern.matches(self, text: Str) -> Bool {
  claim result == spans(@node, text.char_list(), 0, text.char_list().size)
  claim result == @wants(text.chars.remaining())

  matching.matches(@node, text.char_list())
}

// What to ask the target for.
pub type Filter =
  // The strings that match any of these patterns. If there are no patterns, nothing can match.
  | any_of(List<Text>)
  // All strings, because the target has no pattern that's wide enough.
  | everything

// Whether a target that's asked for this filter finds a string.
spec fn Filter.finds(self, text: [Char], target: Dialect) -> Bool {
  :any_of(patterns) = self else return true
  any pattern in patterns { accepts(pattern.chars.remaining(), target.syntax, text) }
}

pub type Translation =
  // The filter matches just what the original does.
  | exact(Filter)
  // The filter may match more, so put what it finds through `Pattern.matches`.
  | wider(Filter, List<Loss>)

pub fn Translation.filter(self) -> read Filter {
  match self {
    :exact(filter) | :wider(filter, _) => filter
  }
}

pub fn Translation.needs_second_check(self) -> Bool {
  claim result == (self is not :exact(_))

  self is :wider(_, _)
}

fn Pattern.job(self, target: Dialect, limits: Limits) -> Job {
  Job {
    node: @node,
    sources: [@source],
    large_sets: @census.large_sets,
    target: Target(target, @allows_nul),
    limits: limits.under_ceiling(@census.alternatives),
  }
}

// Rewrites the pattern for the target. What the target can't say within the limits is widened.
pub fn Pattern.translate(self, target: Dialect, limits: Limits = Limits {}) -> Translation {
  // The target finds all that the pattern matches, and nothing more if the translation is exact.
  claim every text: List<Char> {
    if @wants(text) { result.filter().finds(text, target) }
  }

  claim if result is :exact(filter) {
    every text: List<Char> { filter.finds(text, target) == @wants(text) }
  }

  claim if result.filter() is :any_of(patterns) {
    every pattern in patterns { is_well_formed(pattern.chars.remaining(), target.syntax) }
  }

  claim if result.filter() is :any_of(patterns) {
    patterns.size <= limits.max_patterns
      and every pattern in patterns { pattern.size <= limits.max_length }
  }

  // No limit is large enough to get more patterns than this.
  claim if result.filter() is :any_of(patterns) {
    patterns.size <= 10_000 or patterns.size <= @census.alternatives
  }

  claim if result.filter() is :any_of(patterns)
      and not @allows_nul
      and not target.syntax.declares(nul) {
    every pattern in patterns { not pattern.chars.remaining().has(nul) }
  }

  claim if result is :wider(_, lost) { lost.size > 0 }

  // The filter has every draft's text, so `fit`'s claims are about what the caller gets.
  spec fitted = fitting.fit(@job(target, limits))
  claim if result.filter() is :any_of(patterns) {
    patterns.size == fitted.size and every at, draft in fitted { draft.text == patterns[at] }
  }

  claim if result is :exact(:everything) { covers(@node, :run(CharSet.full())) }
  claim if result is :exact(_) {
    every draft in fitted { covers(@node, draft.meaning.node) }
  }

  drafts = fitting.fit(@job(target, limits))
  lost = losses.lost_by(drafts.map(draft => draft.meaning))
  filter = filter_of(drafts)
  proof finds_what_drafts_do(filter, drafts, Target(target, @allows_nul), limits.max_length)
  if lost.is_empty() { :exact(filter) } else { :wider(filter, lost) }
}

proof fn finds_what_drafts_do(filter: Filter, drafts: [Draft], target: Target, max_length: Int) {
  require has_texts_of(filter, drafts)
  require every draft in drafts {
    draft.is_true_to_tree(target) and draft.is_finished(max_length)
  }

  claim every text: List<Char> {
    filter.finds(text, target.dialect)
      == any draft in drafts { spans(draft.meaning.node, text, 0, text.size) }
  }

  claim if filter is :any_of(patterns) {
    every pattern in patterns {
      is_well_formed(pattern.chars.remaining(), target.dialect.syntax)
        and pattern.size <= max_length
        and keeps_ban(pattern.chars.remaining(), target)
    }
  }
}

spec fn has_texts_of(filter: Filter, drafts: [Draft]) -> Bool {
  match filter {
    :any_of(patterns) => patterns.size == drafts.size
      and every at, draft in drafts { draft.text == patterns[at] }
    :everything => any draft in drafts { draft.text is none }
  }
}

fn filter_of(drafts: [Draft]) -> Filter {
  claim has_texts_of(result, drafts)

  var patterns = List<Text>()
  for draft in drafts { patterns.push(draft.text else return :everything) }
  :any_of(patterns)
}

// Rewrites a pattern in its own dialect, so that it matches the same strings and is no longer.
pub fn simplify(text: Str, source: Dialect) -> Text fails PatternError {
  claim if succeeds { result.size <= text.size }
  claim if succeeds {
    every other: List<Char> {
      accepts(result.chars.remaining(), source.syntax, other)
        == accepts(text.chars.remaining(), source.syntax, other)
    }
  }

  claim if succeeds {
    result == text or is_well_formed(result.chars.remaining(), source.syntax)
  }

  claim if succeeds and result.chars.remaining().has(nul) {
    wants_nul(text.chars.remaining(), source.syntax)
  }

  max_length = Limit.of(text.size) else return text
  pattern = parse(text, source)
  job = pattern.job(source, Limits { max_patterns: 1, max_length })

  // The spelling has to be exact as usual, and still be once any ban on U+0000 is imposed.
  usual = fitting.first_try(job)
  if exact_texts(usual) is not some([_]) { return text }
  if exact_texts(fitting.impose_ban(job, usual)) is some([simpler]) { simpler } else { text }
}
