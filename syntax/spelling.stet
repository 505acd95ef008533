// Spells one set of characters in a dialect, as a wildcard, a literal or a class.

import unicode
import ../tree/chars { CharSet, nul }
import ./dialect {
  Classes, Dialect, bans_nul, class_escape, class_marks, digits, is_special, wildcard_chars,
  without_separator,
}
import ./letter_case { cases_of, with_other_cases }

// Returns none if the dialect can't match just this set, or needs a class of over `max_length`
// bytes for it.
pub fn spell_set(set: CharSet, dialect: Dialect, max_length: Int) -> Text? {
  if spell_literal(set, dialect) is some(literal) { return literal }
  if dialect.syntax.any_char is some(mark) and set == wildcard_chars(dialect) { return "{mark}" }
  if dialect.syntax.any_digit is some(mark) and set == digits(dialect) { return "{mark}" }
  spell_class(set, dialect, max_length)
}

fn can_list(set: CharSet, dialect: Dialect) -> Bool { not (bans_nul(dialect) and set.has(nul)) }

fn spell_literal(set: CharSet, dialect: Dialect) -> Text? {
  first = try set.first()
  if set != cases_of(first, dialect.syntax.case) or not can_list(set, dialect) { return none }

  // Any member would do, and lower case is the easiest to read.
  char = if set.has(unicode.fold_char(first)) { unicode.fold_char(first) } else { first }
  if is_special(dialect, char) { "{try dialect.syntax.escape}{char}" } else { "{char}" }
}

fn spell_class(set: CharSet, dialect: Dialect, max_length: Int) -> Text? {
  classes = try dialect.syntax.classes
  if set != without_separator(dialect, with_other_cases(set, dialect.syntax.case)) { return none }

  var bodies = List<Text>()
  negators = classes.negators.char_list()
  if spell_members(set, dialect, classes, max_length) is some(body)
      and not negators.any(negator => body.starts_with("{negator}")) {
    bodies.push(body)
  }

  // A negated class leaves out the separator anyway, but it has to list something.
  others = if set == wildcard_chars(dialect) {
    set.complement()
  } else {
    wildcard_chars(dialect).without(set)
  }

  if negators.first() is some(negator)
      and spell_members(others, dialect, classes, max_length) is some(body) {
    bodies.push("{negator}{body}")
  }

  class = "{classes.open}{try bodies.min_by(body => body.size)}{classes.close}"
  if class.size <= max_length { class } else { none }
}

fn spell_members(set: CharSet, dialect: Dialect, classes: Classes, max_length: Int) -> Text? {
  if set.is_empty() or not can_list(set, dialect) { return none }
  if classes.range is none and set.count() > max_length { return none }
  plain = list_members(set, dialect, classes)
  if not bans_nul(dialect) or classes.range is none { return plain }

  // Avoiding U+0000 costs bytes. A range can save some by spanning the separator, which it won't
  // match.
  bridged = set.union(wildcard_chars(dialect).complement())
  if bridged.ranges().size >= set.ranges().size { return plain }
  [plain, list_members(bridged, dialect, classes)].min_by(body => body.size)
}

fn list_members(set: CharSet, dialect: Dialect, classes: Classes) -> Text {
  escape = class_escape(dialect.syntax) else return spell_unescaped(set, dialect, classes)
  marks = class_marks(classes)
  spell_ranges(set, classes, char => if marks.has(char) or is_special(dialect, char) {
    "{escape}{char}"
  } else {
    "{char}"
  })
}

// Without escapes, a class's own marks are members only in certain places.
fn spell_unescaped(set: CharSet, dialect: Dialect, classes: Classes) -> Text {
  ranged = without_marks(set, dialect, classes)
  loose = set.without(ranged)
  front = if_member(classes.close, loose) + spell_ranges(ranged, classes, char => "{char}")
  negators = classes.negators.char_list().map(negator => if_member(negator, loose)).join("")
  range = if_member(classes.range, loose)
  if front.is_empty() { range + negators } else { front + negators + range }
}

// To make up for avoiding U+0000, a mark is left where it's inside a range and so isn't written.
fn without_marks(set: CharSet, dialect: Dialect, classes: Classes) -> CharSet {
  marks = CharSet.union_of(class_marks(classes).map(mark => CharSet.single(mark)))
  if not bans_nul(dialect) or classes.range is none { return set.without(marks) }

  // Taking a mark off the end of a range can expose another.
  var rest = copy set
  for _ in 0..marks.count() {
    for (first, last) in rest.ranges() {
      for end in [first, last] {
        if marks.has(end) { rest = rest.without(CharSet.single(end)) }
      }
    }
  }

  rest
}

fn if_member(mark: Char?, set: CharSet) -> Text {
  if mark is some(char) and set.has(char) { "{char}" } else { "" }
}

fn spell_ranges(set: CharSet, classes: Classes, spell: fn(Char) -> Text) -> Text {
  mark = classes.range else return set.members().map(char => spell(char)).join("")
  var text = ""
  for (first, last) in set.ranges() {
    text += spell(first)
    if Int(last) - Int(first) > 1 { text.push_char(mark) }
    if last != first { text += spell(last) }
  }

  text
}
