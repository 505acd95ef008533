// Ranges of numbers, such as the `01..12` of `{01..12}`.

import ../tree/chars { CharSet }
import ../tree/nodes { Node, any_spans, spans, spans_in_order }
import ../tree/simplify
import ./dialect { Dialect }
import ./meaning { first_end, is_in_range, is_number, is_number_range, last_end, numeral, value_of }

const max_numbers = 1000
const max_digits = 18

// The digits of each end, as they were typed.
internal type NumberRange { pub readonly first: [Char], pub readonly last: [Char] }
  claim is_number(@first) and is_number(@last)

// `option` is the whole text of one of a group's alternatives.
internal fn as_number_range(option: [Char], dialect: Dialect) -> NumberRange? {
  claim (result is not none) == is_number_range(option, dialect.syntax)
  claim if result is some(range) {
    range.first == first_end(option) and range.last == last_end(option)
  }

  if not dialect.syntax.has_number_ranges() { return none }
  dots = try option.find_where(char => not char.is_digit())
  if dots == 0 or option[dots] != '.' or option.get(dots + 1) != '.' { return none }

  last = option[dots + 2..]
  if last.is_empty() or not last.all(char => char.is_digit()) { return none }
  NumberRange { first: option[..dots], last }
}

// The trees that its numbers would have if they were typed out, so that it translates just as well.
// Returns none if the range is too large.
internal fn NumberRange.options(self) -> List<Node>? {
  claim if result is some(options) {
    every text: List<Char>, from: Int, to: Int {
      any_spans(options, text, from, to)
        == (0 <= from <= to <= text.size and is_in_range(text[from..to], @first, @last))
    }
  }

  count = try @count()
  (first, last) = (read_number(@first), read_number(@last))
  is_padded = @first is ['0', _, ..] or @last is ['0', _, ..]
  width = if is_padded { max(@first.size, @last.size) } else { 1 }
  rising = number_trees(min(first, last), count, width)
  if first <= last { rising } else { rising.reversed() }
}

fn number_trees(lowest: Int, count: Int, width: Int) -> List<Node> {
  claim every text: List<Char>, from: Int, to: Int {
    any_spans(result, text, from, to)
      == (0 <= from <= to <= text.size
        and any number in lowest..lowest + count { text[from..to] == numeral(number, width) })
  }

  var trees = List<Node>()
  for number in lowest..lowest + count { trees.push(literal_tree(digits_of(number, width))) }

  trees
}

// How many numbers it has. Returns none if the range is too large.
internal fn NumberRange.count(self) -> Int? {
  spec count = (value_of(@first) - value_of(@last)).abs() + 1
  claim (result is none) == (count > 1000 or @first.size > 18 or @last.size > 18)
  claim if result is some(counted) { counted == count }

  if max(@first.size, @last.size) > max_digits { return none }
  distance = (read_number(@first) - read_number(@last)).abs()
  if distance < max_numbers { distance + 1 } else { none }
}

fn read_number(digits: [Char]) -> Int {
  proved require is_number(digits)
  claim result == value_of(digits) and result >= 0

  var number = 0
  for digit in digits { number = 10 * number + Int(digit) - Int('0') }

  number
}

fn digits_of(number: Int, width: Int) -> List<Char> {
  require number >= 0
  claim result == numeral(number, width)

  var digits = List<Char>(), rest = number
  while rest > 0 or digits.size < width {
    invariant rest >= 0 and numeral(rest, width - digits.size) + digits == numeral(number, width)
    decreases (rest, width - digits.size)

    digits.insert(0, Char('0' + u8(rest % 10)))
    rest /= 10
  }

  digits
}

fn literal_tree(chars: [Char]) -> Node {
  claim every text: List<Char>, from: Int, to: Int {
    spans(result, text, from, to) == (0 <= from <= to <= text.size and text[from..to] == chars)
  }

  var parts = List<Node>()
  for at, char in chars {
    invariant every text: List<Char>, from: Int, to: Int {
      spans_in_order(parts, text, from, to)
        == (0 <= from <= to <= text.size and text[from..to] == chars[..at])
    }

    parts.push(:one(CharSet.single(char)))
  }

  simplify.sequence(parts)
}
