// Rewrites wildcard patterns among dialects. A translation is exact where it can be, and otherwise
// wider, so that a second check with the original pattern gives the right answer.

pub module

import ./syntax/dialect
import ./syntax/letter_case
import ./syntax/reading
import ./syntax/tokens
import ./tree/matching
import ./tree/nodes { Node, spans }

pub type Dialect = dialect.Dialect
pub type DialectError = dialect.DialectError
pub type Syntax = dialect.Syntax
pub type RunPlaces = dialect.RunPlaces
pub type Extent = dialect.Extent
pub type Classes = dialect.Classes
pub type Alternatives = dialect.Alternatives
pub type Globstar = dialect.Globstar
pub type Case = letter_case.Case
pub type PatternError = tokens.PatternError
pub type Problem = tokens.Problem

// A pattern that has been read and simplified.
pub type Pattern { node: Node }

pub fn parse(text: Str, source: Dialect) -> Pattern fails PatternError {
  Pattern { node: reading.read_pattern(text, source) }
}

// The second check. Its time is at most the pattern's length times the text's.
pub fn Pattern.matches(self, text: Str) -> Bool {
  claim result == spans(@node, text.char_list(), 0, text.char_list().size)

  matching.matches(@node, text.char_list())
}
