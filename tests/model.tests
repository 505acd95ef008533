// A slow matcher that's written from the description of a dialect, and shares no code with the
// package. It multiplies groups out and then backtracks. It refuses what NOTES.md says is refused,
// apart from groups that are nested too deep.

import unicode
import wildcards { Alternatives, Case, Classes, Syntax }

pub type Piece =
  | literal(Char)
  | any_char
  | class(is_negated: Bool, ranges: List<(Char, Char)>)
  | stars(Int)
  // Where a branch goes into a group, or comes out of one. These are dropped once it's checked.
  | enter
  | leave

pub type Invalid {}

pub type Model {
  syntax: Syntax,
  pub readonly branches: List<List<Piece>>,
  // The characters that stand for themselves with no escape, apart from in a class that has none.
  bare: List<Char>,
}

pub fn Model.new(pattern: Str, syntax: Syntax) -> Model {
  var unread = pattern.char_list().reversed(), bare = List<Char>()
  branches = read_branches(edit unread, edit bare, syntax, is_in_group: false)
  for branch in branches {
    for at, piece in branch {
      :stars(count) = piece else continue
      (before, after) = (branch[..at], branch[at + 1..])
      if is_misplaced(before, after, syntax) { fail Invalid {} }
      if count > 1 and is_hidden_globstar(before, after, syntax) { fail Invalid {} }
    }
  }

  Model {
    syntax,
    branches: branches.map(branch => branch.filter(piece => piece is not :enter | :leave)),
    bare,
  }
}

fn is_misplaced(before: [Piece], after: [Piece], syntax: Syntax) -> Bool {
  match syntax.run_places {
    :anywhere => false
    :start => before.size > 0
    :end => after.size > 0
    :both_ends => before.size > 0 and after.size > 0
  }
}

// Whether there's a group between a double star and an edge of what may be its segment.
fn is_hidden_globstar(before: [Piece], after: [Piece], syntax: Syntax) -> Bool {
  if syntax.globstar != :whole_segment { return false }
  separator = Piece.literal(syntax.separator else panic("a globstar needs a separator"))
  previous = before.last_where(piece => piece != :enter) else separator
  following = after.first_where(piece => piece != :leave)
  may_start = previous == separator or previous == :leave
  may_end = following is none or following == separator or following == :enter
  may_start
    and may_end
    and (previous == :leave or (following is not none and after[0] != separator))
}

// `unread` has the next character last.
fn read_branches(
  edit unread: List<Char>,
  edit bare: List<Char>,
  syntax: Syntax,
  is_in_group: Bool,
) -> List<List<Piece>> {
  group = syntax.alternatives
  var branches: List<List<Piece>> = [[]]
  while unread.last() is some(char) {
    if is_in_group and (char == group?.divider or char == group?.close) { break }

    var endings = List<List<Piece>>()
    if char == group?.open {
      while next(edit unread) != group?.close {
        options = read_range(edit unread, syntax)
          else read_branches(edit unread, edit bare, syntax, is_in_group: true)
        for option in options { endings.push([Piece.enter] + option + [Piece.leave]) }
      }
    } else {
      endings.push([read_piece(edit unread, edit bare, syntax)])
    }

    branches = branches.flat_map(branch => endings.map(ending => branch + ending))
  }

  branches
}

// Reads the next alternative if it's a range.
fn read_range(edit unread: List<Char>, syntax: Syntax) -> List<List<Piece>>? {
  group = try syntax.alternatives
  if not group.has_number_ranges { return none }
  end = try unread.find_last_where(char => char == group.divider or char == group.close)
  numbers = try numbers_of(Text.from_chars(unread[end + 1..].reversed()))
  unread.truncate(end + 1)
  numbers.map(number => number.char_list().map(digit => Piece.literal(digit)))
}

// Returns none if the alternative isn't a range.
pub fn numbers_of(option: Str) -> List<Text>? {
  ends = option.split_text("..").list()
  if ends.size != 2
      or ends.any(end => end.is_empty() or end.bytes.any(byte => not byte.is_digit())) {
    return none
  }

  longer = max(ends[0].size, ends[1].size)
  if longer > 18 { fail Invalid {} }
  [first, last] = ends.filter_map(end => end.to_int()) else panic("18 digits fit in an Int")
  width = if ends.any(end => end.size >= 2 and end.starts_with("0")) { longer } else { 0 }

  var numbers = List<Text>()
  for number in min(first, last)..=max(first, last) {
    numbers.push(number.zero_pad(width))
    if numbers.size > 1000 { fail Invalid {} }
  }

  if first <= last { numbers } else { numbers.reversed() }
}

// The syntax as an engine that doesn't know ranges reads it.
pub fn without_ranges(syntax: Syntax) -> Syntax {
  group = syntax.alternatives else return syntax
  Syntax { ..syntax, alternatives: Alternatives { ..group, has_number_ranges: false } }
}

fn next(edit unread: List<Char>) -> Char { unread.pop() else fail Invalid {} }

fn read_piece(edit unread: List<Char>, edit bare: List<Char>, syntax: Syntax) -> Piece {
  char = next(edit unread)
  if char == syntax.escape { return :literal(next(edit unread)) }
  if char == syntax.any_char { return :any_char }
  if char == syntax.any_digit { return :class(false, [('0', '9')]) }
  if syntax.classes is some(classes) and char == classes.open {
    return read_class(
      edit unread,
      edit bare,
      classes,
      if classes.has_escapes { syntax.escape } else { none },
    )
  }

  if char != syntax.any_run {
    bare.push(char)
    return :literal(char)
  }

  var count = 1
  while unread.last() == char {
    _ = next(edit unread)
    count += 1
  }

  :stars(count)
}

fn read_class(
  edit unread: List<Char>,
  edit bare: List<Char>,
  classes: Classes,
  escape: Char?,
) -> Piece {
  is_negated = classes.negators.char_list().any(negator => unread.last() == negator)
  if is_negated { _ = next(edit unread) }

  // Each character, and whether it's escaped.
  var inside = List<(Char, Bool)>()
  loop {
    char = next(edit unread)
    if char == classes.close and not inside.is_empty() { break }
    inside.push(if char == escape { (next(edit unread), true) } else { (char, false) })
  }

  var ranges = List<(Char, Char)>(), at = 0
  while at < inside.size {
    is_alone = inside[at] == (classes.close, false) and not classes.close_starts_range
    is_range = not is_alone
      and at + 2 < inside.size
      and inside[at + 1].0 == classes.range
      and not inside[at + 1].1
    last = if is_range { at + 2 } else { at }
    if inside[last].0 < inside[at].0 { fail Invalid {} }
    for (char, is_escaped) in [inside[at], inside[last]] {
      if escape is not none and not is_escaped { bare.push(char) }
    }

    ranges.push((inside[at].0, inside[last].0))
    at = last + 1
  }

  :class(is_negated, ranges)
}

pub fn Model.matches(self, text: Str) -> Bool {
  chars = text.char_list()
  for from in 0..=chars.size {
    for to in from..=chars.size {
      is_enough = match @syntax.extent {
        :whole => from == 0 and to == chars.size
        :prefix => from == 0
        :suffix => to == chars.size
        :substring => true
      }

      if is_enough and @branches.any(branch => @rest_matches(branch, 0, chars[from..to])) {
        return true
      }
    }
  }

  false
}

pub fn Model.has_bare_reserved(self) -> Bool {
  @bare.any(char => @syntax.reserved.char_list().has(char))
}

// Whether an engine that expands the groups first would find a globstar that wasn't written as one.
pub fn Model.has_stars_that_meet(self) -> Bool {
  if @syntax.globstar is none { return false }
  for branch in @branches {
    for at in 1..branch.size {
      if branch[at - 1] is :stars(_) and branch[at] is :stars(_) { return true }
    }
  }

  false
}

// Whether one of the pattern's classes matches U+0000 and nothing else.
pub fn Model.has_class_of_nul(self) -> Bool {
  @branches.any(branch => branch.any(piece => {
    :class(_, ranges) = piece else return false

    // Another member would be in a range, or just after a range, the separator or U+0000.
    ends = ranges.map(range => range.1) + ['\u{0}', @syntax.separator else '\u{0}']
    others =
      (ends + ends.filter_map(end => Char.of(u32(Int(end) + 1)))).filter(char => char != '\u{0}')
    @accepts(piece, '\u{0}') and not others.any(char => @accepts(piece, char))
  }))
}

// Has each number of times that a match can have this character, and maybe others. It's none if
// there may be no end to them.
pub fn Model.counts_of(self, char: Char) -> Set<Int>? {
  if @syntax.extent != :whole { return none }
  var counts = Set<Int>()
  for branch in @branches {
    var least = 0, most = 0
    for piece in branch {
      if piece is :stars(count) {
        if char != @syntax.separator or (count > 1 and @syntax.globstar is not none) { return none }
      } else if @accepts(piece, char) {
        most += 1
        if piece == :literal(char) and unicode.lower_char(char) == unicode.upper_char(char) {
          least += 1
        }
      }
    }

    for count in least..=most { counts.add(count) }
  }

  counts
}

fn Model.rest_matches(self, branch: [Piece], at: Int, text: [Char]) -> Bool {
  piece = branch.get(at) else return text.is_empty()
  :stars(count) = piece else return text.size > 0
    and @accepts(piece, text[0])
    and @rest_matches(branch, at + 1, text[1..])

  is_segment = count > 1
    and @syntax.globstar == :whole_segment
    and @is_edge(branch, at - 1)
    and @is_edge(branch, at + 1)
  if is_segment and at + 1 < branch.size and @rest_matches(branch, at + 2, text) { return true }

  can_cross = is_segment or (count > 1 and @syntax.globstar == :anywhere)
  for taken in 0..=text.size {
    if @rest_matches(branch, at + 1, text[taken..]) { return true }
    if not can_cross and text.get(taken) == @syntax.separator { break }
  }

  false
}

fn Model.is_edge(self, branch: [Piece], at: Int) -> Bool {
  piece = branch.get(at) else return true
  piece is :literal(char) and char == @syntax.separator
}

fn Model.accepts(self, piece: Piece, char: Char) -> Bool {
  match piece {
    :literal(wanted) => are_alike(wanted, char, @syntax.case)
    :any_char | :stars(_) => char != @syntax.separator
    :enter | :leave => false
    :class(is_negated, ranges) => {
      // Of the letters in these tests, only k has a third form.
      forms = [
        char,
        unicode.lower_char(char),
        unicode.upper_char(unicode.lower_char(char)),
        '\u{212a}',
      ]
      is_listed = forms.any(
        form => are_alike(form, char, @syntax.case)
          and ranges.any(((first, last)) => first <= form <= last)
      )
      char != @syntax.separator and is_listed != is_negated
    }
  }
}

fn are_alike(a: Char, b: Char, case: Case) -> Bool {
  match case {
    :sensitive => a == b
    :ignore_ascii => a.lower_ascii() == b.lower_ascii()
    :ignore_unicode => unicode.fold_char(a) == unicode.fold_char(b)
  }
}

// Each character that a syntax declares, whatever for.
pub fn declared_chars(syntax: Syntax) -> List<Char> {
  (class, group) = (syntax.classes, syntax.alternatives)
  marks = [
    syntax.any_run,
    syntax.any_char,
    syntax.any_digit,
    syntax.escape,
    syntax.separator,
    class?.open,
    class?.close,
    class?.range,
    group?.open,
    group?.divider,
    group?.close,
  ]

  marks.filter_map(mark => mark)
    + (class?.negators else "").char_list()
    + syntax.reserved.char_list()
}
