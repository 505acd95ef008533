// Ranges of numbers, such as the `01..12` of `{01..12}`.

import ./dialect { Dialect }
import ./meaning { first_end, is_number, is_number_range, last_end }

// The digits of each end, as they were typed.
internal type NumberRange { pub readonly first: [Char], pub readonly last: [Char] }
  claim is_number(@first) and is_number(@last)

// `option` is the whole text of one of a group's alternatives.
internal fn as_number_range(option: [Char], dialect: Dialect) -> NumberRange? {
  claim (result is not none) == is_number_range(option, dialect.syntax)
  claim if result is some(range) {
    range.first == first_end(option) and range.last == last_end(option)
  }

  if not dialect.syntax.has_number_ranges() { return none }
  dots = try option.find_where(char => not char.is_digit())
  if dots == 0 or option[dots] != '.' or option.get(dots + 1) != '.' { return none }

  last = option[dots + 2..]
  if last.is_empty() or not last.all(char => char.is_digit()) { return none }
  NumberRange { first: option[..dots], last }
}
