// What the text of a pattern means in a dialect. This is only for claims, and calls none of the
// code that reads and writes patterns, which is proved to agree with it.

import ../tree/chars { nul }
import ./dialect { Syntax }
import ./letter_case { are_alike }

// Whether a pattern matches a string. It only has to make sense for a pattern that's valid.
pub spec fn accepts(pattern: [Char], syntax: Syntax, text: [Char]) -> Bool {
  opaque

  any from in 0..=text.size {
    (from == 0 or syntax.extent.has_open_start) and any to in from..=text.size {
      (to == text.size or syntax.extent.has_open_end)
        and PatternText { chars: pattern, syntax }.rest_spans(beginning(), text, from, to)
    }
  }
}

// Whether a pattern is fit to hand to an engine. Its escapes, classes and groups are complete, its
// ranges run forward, its runs are where the dialect allows them, its doubled stars are globstars,
// and it has no bare reserved character and no range of numbers.
pub spec fn is_well_formed(pattern: [Char], syntax: Syntax) -> Bool {
  opaque

  PatternText { chars: pattern, syntax }.is_rest_legal(beginning())
}

// Whether a pattern or its dialect has a U+0000, or the pattern has a class that matches only that.
pub spec fn wants_nul(pattern: [Char], syntax: Syntax) -> Bool {
  text = PatternText { chars: pattern, syntax }
  pattern.has(nul) or syntax.declares(nul) or any at in 0..pattern.size {
    text.starts_token(at)
      and text.symbol(at) == :class
      and every char: Char { text.token_holds(at, char) == (char == nul) }
  }
}

pub spec data PatternText { chars: List<Char>, syntax: Syntax }

// A position in a pattern, and how many groups are open there.
pub spec data Cursor { at: Int, depth: Int, starts_segment: Bool }

pub spec fn beginning() -> Cursor { Cursor { at: 0, depth: 0, starts_segment: true } }

// Tokens

// What a token is, going by its first character.
pub spec type Symbol =
  | end
  | plain
  | escape
  | any_char
  | any_digit
  | stars
  | class
  | open
  | divider
  | close

pub spec fn symbol_of(char: Char, syntax: Syntax) -> Symbol {
  if char == syntax.escape { return :escape }
  if char == syntax.any_char { return :any_char }
  if char == syntax.any_digit { return :any_digit }
  if char == syntax.any_run { return :stars }
  if char == syntax.classes?.open { return :class }
  if char == syntax.alternatives?.open { return :open }
  if char == syntax.alternatives?.divider { return :divider }
  if char == syntax.alternatives?.close { return :close }
  :plain
}

pub spec fn PatternText.symbol(self, at: Int) -> Symbol {
  opaque

  claim (result == :end) == not (0 <= at < @chars.size)

  char = @chars.get(at) else return :end
  symbol_of(char, @syntax)
}

pub spec fn PatternText.token_end(self, at: Int) -> Int {
  opaque

  claim if 0 <= at < @chars.size { at < result <= @chars.size }

  match @symbol(at) {
    :escape => min(at + 2, @chars.size)
    :stars => @stars_end(at + 1)
    :class => min(@items_end(@first_item(at)) + 1, @chars.size)
    else => at + 1
  }
}

pub spec fn PatternText.starts_token(self, at: Int) -> Bool {
  decreases at

  at == 0 or any earlier in 0..at { @starts_token(earlier) and @token_end(earlier) == at }
}

pub spec fn PatternText.stars_end(self, at: Int) -> Int {
  decreases @chars.size - at
  claim result >= at and (at > @chars.size or result <= @chars.size)

  if @symbol(at) == :stars { @stars_end(at + 1) } else { at }
}

// A divider or a closing mark only gets here if no group is open.
pub spec fn PatternText.literal(self, at: Int) -> Char? {
  match @symbol(at) {
    :escape => @chars.get(at + 1)
    :plain | :divider | :close => @chars.get(at)
    else => none
  }
}

pub spec fn PatternText.is_separator(self, at: Int) -> Bool {
  @literal(at) is some(char) and char == @syntax.separator
}

// Whether a token that stands for one character matches this one.
pub spec fn PatternText.token_holds(self, at: Int, char: Char) -> Bool {
  opaque

  if @literal(at) is some(literal) { return are_alike(literal, char, @syntax.case) }
  char != @syntax.separator and match @symbol(at) {
    :any_digit => '0' <= char <= '9'
    :class => @is_negated(at) != any listed: Char {
      @lists(@first_item(at), listed) and are_alike(listed, char, @syntax.case)
    }
    else => true
  }
}

// Classes. An item is a member, or a range from one member to another.

pub spec fn PatternText.is_negated(self, class: Int) -> Bool {
  @chars.get(class + 1) is some(char)
    and @syntax.classes is some(classes)
    and classes.negators.chars.remaining().has(char)
}

pub spec fn PatternText.first_item(self, class: Int) -> Int {
  if @is_negated(class) { class + 2 } else { class + 1 }
}

pub spec fn PatternText.closes_class(self, at: Int) -> Bool {
  @chars.get(at) is some(char) and char == @syntax.classes?.close
}

pub spec fn PatternText.member_end(self, at: Int) -> Int {
  if @chars.get(at) is some(char) and @syntax.escapes_in_class(char) { at + 2 } else { at + 1 }
}

pub spec fn PatternText.member(self, at: Int) -> Char? { @chars.get(@member_end(at) - 1) }

pub spec fn PatternText.marks_range(self, at: Int) -> Bool {
  @chars.get(at) is some(char) and char == @syntax.classes?.range and not @closes_class(at + 1)
}

pub spec fn PatternText.may_start_range(self, item: Int) -> Bool {
  not @closes_class(item) or @syntax.classes?.close_starts_range == true
}

// Where the last member of an item is.
pub spec fn PatternText.last_member(self, item: Int) -> Int {
  is_range = @may_start_range(item) and @marks_range(@member_end(item))
  if is_range { @member_end(item) + 1 } else { item }
}

pub spec fn PatternText.item_end(self, item: Int) -> Int {
  opaque

  claim result > item

  @member_end(@last_member(item))
}

pub spec fn PatternText.is_last_item(self, item: Int) -> Bool {
  @item_end(item) >= @chars.size or @closes_class(@item_end(item))
}

pub spec fn PatternText.items_end(self, item: Int) -> Int {
  decreases @chars.size - item
  claim result > item

  if @is_last_item(item) { @item_end(item) } else { @items_end(@item_end(item)) }
}

pub spec fn PatternText.item_holds(self, item: Int, char: Char) -> Bool {
  opaque

  @member(item) is some(first)
    and @member(@last_member(item)) is some(last)
    and first <= char <= last
}

// Whether this item or a later one has the character.
pub spec fn PatternText.lists(self, item: Int, char: Char) -> Bool {
  decreases @chars.size - item

  @item_holds(item, char) or (not @is_last_item(item) and @lists(@item_end(item), char))
}

// Groups

// Where the alternative that `at` is in ends.
pub spec fn PatternText.option_end(self, at: Int) -> Int {
  decreases (@chars.size - at, 0)
  claim result >= at and (at > @chars.size or result <= @chars.size)

  match @symbol(at) {
    :end | :divider | :close => at
    :open => @option_end(@group_end(at + 1))
    else => @option_end(@token_end(at))
  }
}

// Where what follows the group that `at` is in starts.
pub spec fn PatternText.group_end(self, at: Int) -> Int {
  decreases (@chars.size - at, 1)
  claim result >= at and (at > @chars.size or result <= @chars.size)

  end = @option_end(at)
  match @symbol(end) {
    :divider => @group_end(end + 1)
    :close => end + 1
    else => end
  }
}

pub spec fn PatternText.ends_option(self, at: Int, depth: Int) -> Bool {
  @symbol(at) == :end or (depth > 0 and @symbol(at) is :divider | :close)
}

// Whether nothing is left to match, once the groups that end here have been left.
pub spec fn PatternText.ends_pattern(self, at: Int, depth: Int) -> Bool {
  decreases depth

  @symbol(at) == :end or (@ends_option(at, depth) and @ends_pattern(@group_end(at), depth - 1))
}

pub spec fn first_option(open: Cursor) -> Cursor {
  Cursor { at: open.at + 1, depth: open.depth + 1, starts_segment: open.starts_segment }
}

pub spec fn PatternText.next_option(self, option: Cursor) -> Cursor {
  Cursor { ..option, at: @option_end(option.at) + 1 }
}

// The text of the alternative that starts here.
pub spec fn PatternText.option_text(self, at: Int) -> [Char] {
  if 0 <= at <= @chars.size { @chars[at..@option_end(at)] } else { [] }
}

// Number ranges

pub spec fn is_number_range(option: [Char], syntax: Syntax) -> Bool {
  opaque

  syntax.alternatives?.has_number_ranges == true
    and option == first_end(option) + ['.', '.'] + last_end(option)
    and is_number(first_end(option))
    and is_number(last_end(option))
}

pub spec fn first_end(range: [Char]) -> [Char] { range[..range.find('.') else 0] }

pub spec fn last_end(range: [Char]) -> [Char] {
  range[min(first_end(range).size + 2, range.size)..]
}

pub spec fn is_number(digits: [Char]) -> Bool {
  digits.size > 0 and every digit in digits { '0' <= digit <= '9' }
}

pub spec fn value_of(digits: [Char]) -> Int {
  last = digits.last() else return 0
  10 * value_of(digits[..digits.size - 1]) + Int(last) - Int('0')
}

// A number's digits, with zeros before them if there are fewer than `width`.
pub spec fn numeral(number: Int, width: Int) -> [Char] {
  decreases max(number, 0) + max(width, 0)

  if number <= 0 and width <= 0 { return [] }
  digits: [Char] = ['0', '1', '2', '3', '4', '5', '6', '7', '8', '9']
  numeral(number / 10, width - 1) + [digits[number.floor_mod(10)]]
}

pub spec fn is_padded(end: [Char]) -> Bool { end.size >= 2 and end[0] == '0' }

// Whether a text is one of the numbers from one end to the other.
pub spec fn is_in_range(text: [Char], first: [Char], last: [Char]) -> Bool {
  opaque

  width = if is_padded(first) or is_padded(last) { max(first.size, last.size) } else { 1 }
  (a, b) = (value_of(first), value_of(last))
  any number in min(a, b)..=max(a, b) { text == numeral(number, width) }
}

// Pieces. A piece is a token, a whole group, or a globstar and its separator.

pub spec type Reach = within_segment | anything | whole_segments

// What some stars in a row match.
pub spec fn PatternText.reach(self, stars: Cursor) -> Reach {
  end = @token_end(stars.at)
  if end == stars.at + 1 or @syntax.globstar is none { return :within_segment }
  if @syntax.globstar == :anywhere { return :anything }
  if stars.starts_segment and @ends_pattern(end, stars.depth) { return :anything }
  if stars.starts_segment and @is_separator(end) { :whole_segments } else { :within_segment }
}

pub spec fn PatternText.next_piece(self, piece: Cursor) -> Cursor {
  opaque

  claim result.depth == piece.depth
  claim if 0 <= piece.at < @chars.size { piece.at < result.at <= @chars.size }

  end = @token_end(piece.at)
  match @symbol(piece.at) {
    :open => Cursor { ..piece, at: @group_end(end), starts_segment: false }
    :stars if @reach(piece) == :whole_segments => Cursor { ..piece, at: @token_end(end) }
    else => Cursor { ..piece, at: end, starts_segment: @is_separator(piece.at) }
  }
}

// Whether the pieces from here to the end of the alternative or the pattern match text[from..to].
pub spec fn PatternText.rest_spans(self, piece: Cursor, text: [Char], from: Int, to: Int) -> Bool {
  decreases (@chars.size - piece.at, 1)
  claim if result { 0 <= from <= to <= text.size }

  if not (0 <= from <= to <= text.size) { return false }
  if @ends_option(piece.at, piece.depth) { return from == to }

  any middle in from..=to {
    @piece_spans(piece, text, from, middle) and @rest_spans(@next_piece(piece), text, middle, to)
  }
}

pub spec fn PatternText.piece_spans(self, piece: Cursor, text: [Char], from: Int, to: Int) -> Bool {
  decreases (@chars.size - piece.at, 0)

  if not (0 <= from <= to <= text.size) { return false }

  match @symbol(piece.at) {
    :open => @options_span(first_option(piece), text, from, to)
    :stars => match @reach(piece) {
      :within_segment => every at in from..to { text[at] != @syntax.separator }
      :anything => true
      :whole_segments => from == to or text[to - 1] == @syntax.separator
    }
    else => to == from + 1 and @token_holds(piece.at, text[from])
  }
}

// Whether this alternative or a later one matches text[from..to].
pub spec fn PatternText.options_span(
  self,
  option: Cursor,
  text: [Char],
  from: Int,
  to: Int,
) -> Bool {
  decreases (@chars.size - option.at, 2)

  typed = @option_text(option.at)
  is_match = if is_number_range(typed, @syntax) {
    0 <= from <= to <= text.size and is_in_range(text[from..to], first_end(typed), last_end(typed))
  } else {
    @rest_spans(option, text, from, to)
  }

  is_match
    or (@symbol(@option_end(option.at)) == :divider
      and @options_span(@next_option(option), text, from, to))
}

// What may be written

pub spec fn PatternText.is_rest_legal(self, piece: Cursor) -> Bool {
  decreases (@chars.size - piece.at, 0)

  if @ends_option(piece.at, piece.depth) { return true }
  is_legal = if @symbol(piece.at) == :open {
    @are_options_legal(first_option(piece))
  } else {
    @is_token_legal(piece)
  }

  is_legal and @is_rest_legal(@next_piece(piece))
}

pub spec fn PatternText.are_options_legal(self, option: Cursor) -> Bool {
  decreases (@chars.size - option.at, 1)

  if is_number_range(@option_text(option.at), @syntax) { return false }

  @is_rest_legal(option) and match @symbol(@option_end(option.at)) {
    :divider => @are_options_legal(@next_option(option))
    :close => true
    else => false
  }
}

pub spec fn PatternText.is_token_legal(self, token: Cursor) -> Bool {
  opaque

  (at, end, places) = (token.at, @token_end(token.at), @syntax.run_places)
  match @symbol(at) {
    :escape => at + 1 < @chars.size
    :plain | :divider | :close => not @is_reserved(at)
    :class => @are_items_legal(@first_item(at))
    :stars => (end == at + 1 or @reach(token) != :within_segment)
      and (places == :anywhere
        or (places.has_start and at == 0)
        or (places.has_end and end == @chars.size))
    else => true
  }
}

pub spec fn PatternText.is_reserved(self, at: Int) -> Bool {
  @chars.get(at) is some(char) and @syntax.reserves(char)
}

pub spec fn PatternText.are_items_legal(self, item: Int) -> Bool {
  decreases @chars.size - item

  @is_item_legal(item)
    and if @is_last_item(item) {
      @closes_class(@item_end(item))
    } else {
      @are_items_legal(@item_end(item))
    }
}

pub spec fn PatternText.is_item_legal(self, item: Int) -> Bool {
  opaque

  last = @last_member(item)
  @member(item) is some(low)
    and @member(last) is some(high)
    and low <= high
    and @is_protected(item)
    and @is_protected(last)
}

// In a class that has no escapes, the class itself is what protects a reserved character.
pub spec fn PatternText.is_protected(self, member: Int) -> Bool {
  has_escapes = @syntax.escape is some(escape) and @syntax.escapes_in_class(escape)
  not has_escapes or @member_end(member) == member + 2 or not @is_reserved(member)
}
