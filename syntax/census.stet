// What a translation needs to know about a pattern as it was typed. Its tree can't tell, since that
// has been simplified.

import ../tree/chars { CharSet, most_cases }
import ./dialect { Dialect }
import ./letter_case { Case, cases_of }
import ./number_ranges { as_number_range }
import ./tokens { PatternError, tokenize }

// A class or a wildcard that matches more characters than this is never spelled out.
const class_ceiling = 1000

// What each class or wildcard that's over the ceiling matches.
pub type LargeSets = Set<CharSet>

pub data Census {
  // In all of the groups together. A range counts as one, as it does for the ceiling.
  alternatives: Int = 0,
  // How many there would be with each range's numbers typed out.
  typed_out: Int = 0,
  large_sets: LargeSets = Set(),
  // What each of the other classes and wildcards matches.
  small_sets: Set<CharSet> = Set(),
}

pub fn take_census(text: Str, dialect: Dialect) -> Census fails PatternError {
  chars = text.char_list()
  var census = Census {}, option_start = 0
  for token in tokenize(text, dialect) {
    if token.kind is :divider | :close {
      census.typed_out += if as_number_range(chars[option_start..token.position], dialect)
          is some(range) {
        range.count() else fail PatternError { problem: :range_too_large, position: option_start }
      } else {
        1
      }
    }

    match token.kind {
      :open | :divider => {
        census.alternatives += 1
        option_start = token.position + 1
      }
      :set(set) if set.count() > class_ceiling => _ = census.large_sets.add(set)
      :set(set) => _ = census.small_sets.add(set)
      else => {}
    }
  }

  census
}

// Whether a set has all of a class or a wildcard that's over the ceiling. One that doesn't can be
// just as large, if a group gathered it from many alternatives.
pub fn is_too_large(set: CharSet, large_sets: LargeSets) -> Bool {
  set.count() > class_ceiling
    and (set.is_full() or large_sets.has(set) or large_sets.any(large => set.has_all(large)))
}

// The characters, classes and wildcards that a group gathered into one set. It's none for a set
// that was typed as one of those.
pub fn Census.gathered_into(self, set: CharSet, case: Case) -> List<CharSet>? {
  if @typed_out < 2 or cases_of(try set.first(), case) == set { return none }
  if @small_sets.has(set) or @large_sets.has(set) { return none }

  classes = (@small_sets.keys() + @large_sets.keys()).filter(class => set.has_all(class))
  loose = set.without(CharSet.union_of(classes))
  if loose.count() > most_cases * @typed_out { return none }
  classes + Set.of(loose.members().map(char => cases_of(char, case))).keys()
}
