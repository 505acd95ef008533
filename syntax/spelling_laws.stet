// What it takes for some characters to be read as one token, in whatever pattern they're put.

import ../tree/chars { CharSet, in_ranges }
import ./dialect { Classes, Syntax }
import ./letter_case { alike_both_ways, are_alike }
import ./meaning { Cursor, PatternText, symbol_of }

pub spec fn has_at(pattern: PatternText, at: Int, written: [Char]) -> Bool {
  opaque

  claim if result { 0 <= at <= pattern.chars.size - written.size }
  claim if result and written.size > 0 { pattern.chars[at] == written[0] }

  0 <= at <= pattern.chars.size - written.size and pattern.chars[at..at + written.size] == written
}

pub proof fn has_both(pattern: PatternText, at: Int, front: [Char], back: [Char]) {
  require has_at(pattern, at, front + back)
  claim has_at(pattern, at, front) and has_at(pattern, at + front.size, back)
}

// Whether these characters are always one legal token, which matches just the set's members.
pub spec fn spells(written: [Char], set: CharSet, syntax: Syntax) -> Bool {
  opaque

  written.size > 0
    and symbol_of(written[0], syntax) is :plain | :escape | :any_char | :any_digit | :class
    and every pattern: PatternText, token: Cursor {
      if pattern.syntax == syntax and has_at(pattern, token.at, written) {
        is_token_for(pattern, token, written.size, set)
      }
    }
}

pub spec fn is_token_for(pattern: PatternText, token: Cursor, size: Int, set: CharSet) -> Bool {
  pattern.token_end(token.at) == token.at + size
    and pattern.is_token_legal(token)
    and every char: Char { pattern.token_holds(token.at, char) == set.holds(char) }
}

pub proof fn spelled_literal(written: [Char], char: Char, set: CharSet, syntax: Syntax) {
  require every other: Char { set.holds(other) == are_alike(char, other, syntax.case) }
  require (written == [char] and symbol_of(char, syntax) == :plain and not syntax.reserves(char))
    or (written.size == 2 and written[0] == syntax.escape and written[1] == char)
  claim spells(written, set, syntax)
}

pub proof fn spelled_wildcard(mark: Char, set: CharSet, syntax: Syntax) {
  require syntax.is_unambiguous() and (mark == syntax.any_char or mark == syntax.any_digit)
  require every char: Char {
    set.holds(char)
      == (char != syntax.separator and (mark == syntax.any_char or '0' <= char <= '9'))
  }

  claim spells([mark], set, syntax)
}

// Classes

pub spec fn is_escaped(member: Char, syntax: Syntax) -> Bool {
  syntax.escape is some(escape)
    and syntax.escapes_in_class(escape)
    and (syntax.inner_meanings(member) > 0
      or syntax.reserves(member)
      or (syntax.outer_meanings(member) > 0 and member != syntax.separator))
}

pub spec fn member_text(member: Char, syntax: Syntax) -> [Char] {
  if is_escaped(member, syntax) and syntax.escape is some(escape) {
    [escape, member]
  } else {
    [member]
  }
}

pub spec fn item_text(item: (Char, Char), syntax: Syntax) -> [Char] {
  opaque

  claim result.size > 0

  first = member_text(item.0, syntax)
  mark = syntax.classes?.range else return first
  if item.0 == item.1 { first } else { first + [mark] + member_text(item.1, syntax) }
}

pub spec fn items_text(items: [(Char, Char)], syntax: Syntax) -> [Char] {
  items.flat_map(item => item_text(item, syntax))
}

// Whether a member would be taken for a class's closing mark, or for the mark of a range.
pub spec fn is_awkward(member: Char, syntax: Syntax) -> Bool {
  not is_escaped(member, syntax)
    and (member == syntax.classes?.close or member == syntax.classes?.range)
}

// An awkward member has to be an item by itself. It can come first, or last if it doesn't close the
// class.
pub spec fn is_placed(item: (Char, Char), is_first: Bool, is_last: Bool, syntax: Syntax) -> Bool {
  if item.0 == item.1 {
    not is_awkward(item.0, syntax) or is_first or (is_last and item.0 != syntax.classes?.close)
  } else {
    item.0 < item.1
      and syntax.classes?.range is not none
      and not is_awkward(item.0, syntax)
      and not is_awkward(item.1, syntax)
  }
}

pub spec fn are_placed(items: [(Char, Char)], syntax: Syntax) -> Bool {
  every at, item in items { is_placed(item, at == 0, at == items.size - 1, syntax) }
}

// Whether these characters, with a closing mark after them, list the set's members. It doesn't
// matter whether they list the separator, which no class matches.
pub spec fn lists_set(body: [Char], set: CharSet, syntax: Syntax) -> Bool {
  opaque

  body.size > 0 and every pattern: PatternText, item: Cursor {
    if pattern.syntax == syntax
        and has_at(pattern, item.at, body)
        and pattern.closes_class(item.at + body.size) {
      is_list_of(pattern, item.at, body.size, set)
    }
  }
}

spec fn is_list_of(pattern: PatternText, at: Int, size: Int, set: CharSet) -> Bool {
  pattern.items_end(at) == at + size and pattern.are_items_legal(at) and every char: Char {
    char == pattern.syntax.separator or pattern.lists(at, char) == set.holds(char)
  }
}

pub proof fn listed(items: [(Char, Char)], set: CharSet, syntax: Syntax) {
  require syntax.is_unambiguous() and items.size > 0 and are_placed(items, syntax)
  require every char: Char {
    char == syntax.separator or in_ranges(items, char) == set.holds(char)
  }

  claim lists_set(items_text(items, syntax), set, syntax)

  spec body = items_text(items, syntax)
  first_and_rest(items, syntax)
  prove every pattern: PatternText, item: Cursor {
    if pattern.syntax == syntax
        and has_at(pattern, item.at, body)
        and pattern.closes_class(item.at + body.size) {
      is_list_of(pattern, item.at, body.size, set)
    }
  } by {
    items_read(pattern, item.at, items)
  }
}

proof fn first_and_rest(items: [(Char, Char)], syntax: Syntax) {
  require items.size > 0
  claim items_text(items, syntax) == item_text(items[0], syntax) + items_text(items[1..], syntax)
  claim items.size > 1 or items_text(items, syntax) == item_text(items[0], syntax)
}

proof fn items_read(pattern: PatternText, at: Int, items: [(Char, Char)]) {
  decreases items.size

  spec syntax = pattern.syntax
  spec end = at + items_text(items, syntax).size

  require syntax.is_unambiguous() and items.size > 0 and are_placed(items, syntax)
  require has_at(pattern, at, items_text(items, syntax)) and pattern.closes_class(end)

  claim pattern.items_end(at) == end and pattern.are_items_legal(at)
  claim every char: Char { pattern.lists(at, char) == in_ranges(items, char) }

  spec rest = items[1..]
  spec next = at + item_text(items[0], syntax).size
  first_and_rest(items, syntax)
  has_both(pattern, at, item_text(items[0], syntax), items_text(rest, syntax))
  prove is_placed(items[0], true, items.size == 1, syntax)
  if rest.size > 0 {
    first_and_rest(rest, syntax)
    has_both(pattern, next, item_text(rest[0], syntax), items_text(rest[1..], syntax))
    prove is_placed(rest[0], false, rest.size == 1, syntax)
    starts_item(pattern, next, rest[0], rest.size == 1)
    item_read(pattern, at, items[0])
    items_read(pattern, next, rest)
  } else {
    prove syntax.inner_meanings(pattern.chars[end]) <= 1
    item_read(pattern, at, items[0])
  }

  prove every char: Char {
    in_ranges(items, char) == (items[0].0 <= char <= items[0].1 or in_ranges(rest, char))
  }
}

// An item that isn't the first neither closes the class nor continues the item before it.
proof fn starts_item(pattern: PatternText, at: Int, item: (Char, Char), is_last: Bool) {
  spec syntax = pattern.syntax

  require syntax.is_unambiguous() and is_placed(item, false, is_last, syntax)
  require has_at(pattern, at, item_text(item, syntax))
  require not is_last or pattern.closes_class(at + item_text(item, syntax).size)

  claim at < pattern.chars.size and not pattern.closes_class(at) and not pattern.marks_range(at)

  members_found(pattern, at, item)
}

proof fn members_found(pattern: PatternText, at: Int, item: (Char, Char)) {
  spec syntax = pattern.syntax
  spec first = member_text(item.0, syntax)
  spec last = member_text(item.1, syntax)

  require has_at(pattern, at, item_text(item, syntax)) and is_placed(item, true, true, syntax)

  claim has_at(pattern, at, first)
  claim if item.0 == item.1 {
    item_text(item, syntax).size == first.size
  } else {
    item_text(item, syntax).size == first.size + 1 + last.size
      and pattern.chars.get(at + first.size) == syntax.classes?.range
      and has_at(pattern, at + first.size + 1, last)
  }
}

proof fn member_read(pattern: PatternText, at: Int, member: Char) {
  spec syntax = pattern.syntax

  require syntax.is_unambiguous() and has_at(pattern, at, member_text(member, syntax))

  claim pattern.member_end(at) == at + member_text(member, syntax).size
  claim pattern.member(at) == member and pattern.is_protected(at)
  claim is_awkward(member, syntax) or not (pattern.closes_class(at) or pattern.marks_range(at))
  claim member == syntax.classes?.close or not pattern.closes_class(at)
}

proof fn item_read(pattern: PatternText, at: Int, item: (Char, Char)) {
  spec syntax = pattern.syntax
  spec end = at + item_text(item, syntax).size

  require syntax.is_unambiguous() and is_placed(item, true, true, syntax)
  require has_at(pattern, at, item_text(item, syntax)) and not pattern.marks_range(end)

  claim pattern.item_end(at) == end and pattern.is_item_legal(at)
  claim every char: Char { pattern.item_holds(at, char) == (item.0 <= char <= item.1) }

  member_read(pattern, at, item.0)
}

// Whether a class could match just this set: it has no separator, and each member's other cases.
pub spec fn suits_class(set: CharSet, syntax: Syntax) -> Bool {
  (every char: Char { char != syntax.separator or not set.holds(char) })
    and every member: Char, char: Char {
      if set.holds(member) and are_alike(member, char, syntax.case) {
        char == syntax.separator or set.holds(char)
      }
    }
}

// `front` is the opening mark, and the negator if there is one.
pub proof fn spelled_class(
  front: [Char],
  body: [Char],
  members: CharSet,
  set: CharSet,
  classes: Classes,
  syntax: Syntax,
) {
  spec written = front + body + [classes.close]
  spec is_negated = front.size == 2

  require syntax.is_unambiguous() and syntax.classes == classes
  require lists_set(body, members, syntax) and suits_class(set, syntax)
  require 1 <= front.size <= 2 and front[0] == classes.open
  require is_negated == classes.negators.chars.remaining().has(written[1])
  require every char: Char {
    char == syntax.separator or members.holds(char) == (set.holds(char) != is_negated)
  }

  claim spells(written, set, syntax)

  prove syntax.outer_meanings(classes.open) <= 1
  prove symbol_of(classes.open, syntax) == :class
  prove every pattern: PatternText, token: Cursor {
    if pattern.syntax == syntax and has_at(pattern, token.at, written) {
      is_token_for(pattern, token, written.size, set)
    }
  } by {
    class_found(pattern, token.at, front, body, classes)
    list_found(pattern, Cursor { ..token, at: token.at + front.size }, body, members)
    class_read(pattern, token.at, set)
  }
}

proof fn class_found(pattern: PatternText, at: Int, front: [Char], body: [Char], classes: Classes) {
  spec written = front + body + [classes.close]

  require has_at(pattern, at, written) and pattern.syntax.classes == classes
  require 1 <= front.size <= 2 and symbol_of(front[0], pattern.syntax) == :class
  require (front.size == 2) == classes.negators.chars.remaining().has(written[1])

  claim pattern.symbol(at) == :class and pattern.is_negated(at) == (front.size == 2)
  claim has_at(pattern, at + front.size, body)
  claim pattern.closes_class(at + front.size + body.size)
}

proof fn list_found(pattern: PatternText, item: Cursor, body: [Char], set: CharSet) {
  require lists_set(body, set, pattern.syntax) and has_at(pattern, item.at, body)
  require pattern.closes_class(item.at + body.size)
  claim is_list_of(pattern, item.at, body.size, set)
}

proof fn class_read(pattern: PatternText, at: Int, set: CharSet) {
  spec syntax = pattern.syntax

  require syntax.is_unambiguous() and pattern.symbol(at) == :class and suits_class(set, syntax)
  require every char: Char {
    char == syntax.separator
      or pattern.lists(pattern.first_item(at), char) == (set.holds(char) != pattern.is_negated(at))
  }

  claim every char: Char { pattern.token_holds(at, char) == set.holds(char) }

  alike_both_ways(syntax.case)
  if syntax.separator is some(separator) { prove syntax.outer_meanings(separator) > 0 }
}
