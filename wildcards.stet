// Rewrites wildcard patterns among dialects. A translation is exact where it can be, and otherwise
// wider, so that a second check with the original pattern gives the right answer.

pub module

import ./syntax/dialect
import ./syntax/letter_case

pub type Dialect = dialect.Dialect
pub type DialectError = dialect.DialectError
pub type Syntax = dialect.Syntax
pub type RunPlaces = dialect.RunPlaces
pub type Extent = dialect.Extent
pub type Classes = dialect.Classes
pub type Alternatives = dialect.Alternatives
pub type Globstar = dialect.Globstar
pub type Case = letter_case.Case
