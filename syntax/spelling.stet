// Spells one set of characters in a dialect, as a wildcard, a literal or a class.

import unicode
import ../tree/chars { CharSet, in_ranges, nul }
import ./dialect {
  Classes, Dialect, class_escape, class_marks, digits, is_special, wildcard_chars,
  without_separator,
}
import ./letter_case { cases_of, with_other_cases }
import ./spelling_laws as laws { are_placed, item_text, items_text, lists_set, member_text, spells }
import ./target { Target, keeps_ban }

// A range of a class, or one member if both ends are the same.
type Item = (Char, Char)

// Returns none if the target can't match just this set, or needs a class of over `max_length` bytes
// for it.
pub fn spell_set(set: CharSet, target: Target, max_length: Int) -> List<Char>? {
  claim if result is some(written) { is_spelling(written, set, target) }

  dialect = target.dialect
  if spell_literal(set, target) is some(literal) { return literal }
  if dialect.syntax.any_char is some(mark) and set == wildcard_chars(dialect) {
    proof laws.spelled_wildcard(mark, set, dialect.syntax)
    return [mark]
  }

  if dialect.syntax.any_digit is some(mark) and set == digits(dialect) {
    // The mark isn't also `any_char`, so it's read as a digit.
    prove dialect.syntax.outer_meanings(mark) <= 1
    proof laws.spelled_wildcard(mark, set, dialect.syntax)
    return [mark]
  }

  spell_class(set, target, max_length)
}

// Spells a set with an escape or as a class, even if it could be a bare literal.
internal fn spell_protected(set: CharSet, target: Target, max_length: Int) -> List<Char>? {
  claim if result is some(written) { is_spelling(written, set, target) }

  spell_literal(set, target, must_escape: true) else spell_class(set, target, max_length)
}

spec fn is_spelling(written: [Char], set: CharSet, target: Target) -> Bool {
  spells(written, set, target.dialect.syntax) and keeps_ban(written, target)
}

fn can_list(set: CharSet, target: Target) -> Bool { not (target.style.bans_nul and set.has(nul)) }

fn byte_count(chars: [Char]) -> Int { chars.sum(char => char.utf8_size()) }

fn spell_literal(set: CharSet, target: Target, must_escape: Bool = false) -> List<Char>? {
  claim if result is some(written) { is_spelling(written, set, target) }

  // Any member would do, and lower case is the easiest to read.
  first = try set.first()
  folded = unicode.fold_char(first)
  char = if set.has(folded) { folded } else { first }
  if set != cases_of(char, target.dialect.syntax.case) or not can_list(set, target) { return none }

  written: List<Char> = if must_escape or is_special(target.dialect, char) {
    [try target.dialect.syntax.escape, char]
  } else {
    [char]
  }

  proof laws.spelled_literal(written, char, set, target.dialect.syntax)
  written
}

fn spell_class(set: CharSet, target: Target, max_length: Int) -> List<Char>? {
  claim if result is some(written) { is_spelling(written, set, target) }

  classes = try target.dialect.syntax.classes
  if set != without_separator(target.dialect, with_other_cases(set, target.dialect.syntax.case)) {
    return none
  }

  class = try shorter(
    spell_listed(set, target, classes, max_length),
    spell_negated(set, target, classes, max_length),
  )

  if byte_count(class) <= max_length { class } else { none }
}

fn shorter(take first: List<Char>?, take second: List<Char>?) -> List<Char>? {
  claim result == old first or result == old second

  if first is some(a) and second is some(b) and byte_count(b) < byte_count(a) { return second }
  first else second
}

fn spell_listed(set: CharSet, target: Target, classes: Classes, max_length: Int) -> List<Char>? {
  proved require target.dialect.syntax.classes == classes
    and laws.suits_class(set, target.dialect.syntax)
  claim if result is some(written) { is_spelling(written, set, target) }

  body = try spell_members(set, target, classes, max_length)
  if classes.negators.char_list().has(body[0]) { return none }
  proof laws.spelled_class([classes.open], body, set, set, classes, target.dialect.syntax)
  [classes.open] + body + [classes.close]
}

fn spell_negated(set: CharSet, target: Target, classes: Classes, max_length: Int) -> List<Char>? {
  proved require target.dialect.syntax.classes == classes
    and laws.suits_class(set, target.dialect.syntax)
  claim if result is some(written) { is_spelling(written, set, target) }

  dialect = target.dialect
  negator = try classes.negators.char_list().first()

  // A negated class leaves out the separator anyway, but it has to list something.
  others = if set == wildcard_chars(dialect) {
    set.complement()
  } else {
    wildcard_chars(dialect).without(set)
  }

  body = try spell_members(others, target, classes, max_length)
  proof laws.spelled_class([classes.open, negator], body, others, set, classes, dialect.syntax)
  [classes.open, negator] + body + [classes.close]
}

fn spell_members(set: CharSet, target: Target, classes: Classes, max_length: Int) -> List<Char>? {
  proved require target.dialect.syntax.classes == classes
  claim if result is some(body) {
    body.size > 0 and lists_set(body, set, target.dialect.syntax) and keeps_ban(body, target)
  }

  dialect = target.dialect
  first = try set.first()
  if not can_list(set, target) { return none }
  if classes.range is none and set.count() > max_length { return none }
  plain = items_for(set, target, classes)
  prove in_ranges(plain, first)
  proof laws.listed(plain, set, dialect.syntax)
  if not target.style.has_tight_classes or classes.range is none {
    return spell_items(plain, dialect, classes)
  }

  // A range can save bytes by spanning the separator, which it won't match.
  bridged = set.union(wildcard_chars(dialect).complement())
  if bridged.ranges().size >= set.ranges().size { return spell_items(plain, dialect, classes) }
  spanning = items_for(bridged, target, classes)
  proof laws.listed(spanning, set, dialect.syntax)
  shorter(spell_items(plain, dialect, classes), spell_items(spanning, dialect, classes))
}

// The items that list a set, in an order that they can be written in.
fn items_for(set: CharSet, target: Target, classes: Classes) -> List<Item> {
  proved require target.dialect.syntax.classes == classes
  claim are_placed(result, target.dialect.syntax) and make_up(result, set)

  if class_escape(target.dialect.syntax) is not none { return items_of(set, classes) }

  // Without escapes, a class's own marks are members only in certain places.
  (ranged, loose) = without_marks(set, target, classes)
  front = if_member(classes.close, loose) + ranged
  negators = classes.negators.char_list()
    .filter(negator => loose.has(negator))
    .map(negator => (negator, negator))
  range = if_member(classes.range, loose)
  prove every char: Char {
    in_ranges(negators, char)
      == (loose.holds(char) and classes.negators.chars.remaining().has(char))
  }

  if front.is_empty() { joined(range, negators) } else { joined(joined(front, negators), range) }
}

fn joined(take front: List<Item>, back: [Item]) -> List<Item> {
  claim result == old front + back
  claim every char: Char {
    in_ranges(result, char) == (in_ranges(old front, char) or in_ranges(back, char))
  }

  front + back
}

spec fn make_up(items: [Item], set: CharSet) -> Bool {
  every char: Char { in_ranges(items, char) == set.holds(char) }
}

spec fn can_write(item: Item, classes: Classes) -> Bool {
  item.0 == item.1 or (item.0 < item.1 and classes.range is not none)
}

// Divides a set into items that don't start or end with a mark, and the marks that are left over.
// In a tight class, a mark is left where it's inside a range and so isn't written.
fn without_marks(set: CharSet, target: Target, classes: Classes) -> (List<Item>, CharSet) {
  claim every item in result.0 {
    can_write(item, classes) and not is_mark(item.0, classes) and not is_mark(item.1, classes)
  }

  claim every char: Char {
    set.holds(char) == (in_ranges(result.0, char) or result.1.holds(char))
  }

  claim every char: Char {
    if result.1.holds(char) { is_mark(char, classes) }
  }

  marks = CharSet.union_of(class_marks(classes).map(mark => CharSet.single(mark)))
  prove every char: Char { marks.holds(char) == is_mark(char, classes) }
  var rest = if target.style.has_tight_classes and classes.range is not none {
    copy set
  } else {
    set.without(marks)
  }

  // Taking a mark off the end of a range can expose another.
  for _ in 0..marks.count() + 1 {
    invariant every char: Char {
      rest.holds(char) == set.holds(char) or (set.holds(char) and marks.holds(char))
    }

    items = items_of(rest, classes)
    (first, last) = items.first_where(item => marks.has(item.0) or marks.has(item.1))
      else return (items, set.without(rest))
    rest = rest.without(CharSet.single(if marks.has(first) { first } else { last }))
  }

  panic("each pass takes away one of the marks")
}

spec fn is_mark(char: Char, classes: Classes) -> Bool {
  char == classes.close or char == classes.range or classes.negators.chars.remaining().has(char)
}

fn if_member(mark: Char?, set: CharSet) -> List<Item> {
  if mark is some(char) and set.has(char) { [(char, char)] } else { [] }
}

// Two neighbors are shorter as members than as a range.
fn items_of(set: CharSet, classes: Classes) -> List<Item> {
  claim make_up(result, set) and every item in result { can_write(item, classes) }

  if classes.range is none { return set.members().map(char => (char, char)) }

  ranges = set.ranges()
  var items = List<Item>()
  for at, range in ranges {
    invariant every char: Char { in_ranges(items, char) == in_ranges(ranges[..at], char) }

    if Int(range.1) - Int(range.0) == 1 {
      items.push((range.0, range.0))
      items.push((range.1, range.1))
    } else {
      items.push(range)
    }
  }

  items
}

fn spell_items(items: [Item], dialect: Dialect, classes: Classes) -> List<Char> {
  proved require dialect.syntax.classes == classes
  claim result == items_text(items, dialect.syntax)
  claim if every item in items { item.0 != nul and item.1 != nul } {
    dialect.syntax.declares(nul) or not result.has(nul)
  }

  var written = List<Char>()
  for item in items {
    spec before = written
    add_member(edit written, item.0, dialect, classes)
    if item.0 != item.1 and classes.range is some(mark) {
      written.push(mark)
      add_member(edit written, item.1, dialect, classes)
    }

    prove written == before + item_text(item, dialect.syntax)
  }

  written
}

fn add_member(edit written: List<Char>, member: Char, dialect: Dialect, classes: Classes) {
  proved require dialect.syntax.classes == classes
  claim written == old written + member_text(member, dialect.syntax)
  claim if member != nul and not (old written).has(nul) {
    dialect.syntax.declares(nul) or not written.has(nul)
  }

  if class_escape(dialect.syntax) is some(escape)
      and (class_marks(classes).has(member) or is_special(dialect, member)) {
    written.push(escape)
  }

  written.push(member)
}
