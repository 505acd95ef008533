// What the ceilings on a translation need to know about a pattern as it was typed. Its tree can't
// tell, since that has been simplified.

import ./dialect { Dialect }
import ./tokens { PatternError, tokenize }

pub data Census {
  // In all of the groups together.
  alternatives: Int,
}

pub fn take_census(text: Str, dialect: Dialect) -> Census fails PatternError {
  tokens = tokenize(text, dialect)
  Census { alternatives: tokens.count(token => token.kind is :open | :divider) }
}
