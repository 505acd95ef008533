// How a user describes a dialect, and what its wildcards then mean.

import ../tree/chars { CharSet, nul }
import ./letter_case { Case, are_alike, cases_of }

// A dialect has only the features that are given here. With none, a pattern is a literal string.
pub data Syntax {
  // Matches any number of characters, as `*` and `%` do.
  any_run: Char? = none,
  // Matches one character, as `?` and `_` do.
  any_char: Char? = none,
  // Matches one of 0 to 9, as `#` does in Access.
  any_digit: Char? = none,
  run_places: RunPlaces = :anywhere,
  extent: Extent = :whole,
  classes: Classes? = none,
  alternatives: Alternatives? = none,
  // Makes the next character literal.
  escape: Char? = none,
  // Other characters that are special to the target, and so must never be written bare.
  reserved: Text = "",
  case: Case = :sensitive,
  // A character that no wildcard or class matches, apart from a globstar.
  separator: Char? = none,
  globstar: Globstar? = none,
}

// Where in a pattern `any_run` may be written.
pub table RunPlaces | has_start: Bool | has_end: Bool {
  anywhere          | true            | true
  start             | true            | false
  end               | false           | true
  both_ends         | true            | true
}

internal fn RunPlaces.allows(self, is_first: Bool, is_last: Bool) -> Bool {
  self == :anywhere or (@has_start and is_first) or (@has_end and is_last)
}

// How much of a string a pattern has to match.
pub table Extent | has_open_start: Bool | has_open_end: Bool {
  whole          | false                | false
  prefix         | false                | true
  suffix         | true                 | false
  substring      | true                 | true
}

// A globstar is a doubled `any_run`, which also matches separators. With `whole_segment` it only
// counts where it's a segment by itself, and `**/` can also match nothing at all.
pub type Globstar = anywhere | whole_segment

// A class such as `[a-z]`. `close` is a member if it comes first, and so is `range` if it comes
// first or last.
pub data Classes {
  open: Char = '[',
  close: Char = ']',
  // Any of these negates a class that it begins. The first is the one that's written.
  negators: Text = "^",
  range: Char? = '-',
  // Whether the dialect's escape also works inside a class.
  has_escapes: Bool = true,
  // Whether a `close` that comes first can start a range, as in POSIX. If it can't, `[]-a]` has
  // three members.
  close_starts_range: Bool = true,
}

// A group such as `{jpg,png}`. Groups can be nested, and an alternative can be empty.
pub data Alternatives {
  open: Char = '{',
  divider: Char = ',',
  close: Char = '}',
  // Whether an alternative such as `1..12` stands for each of those numbers.
  has_number_ranges: Bool = false,
}

internal fn Syntax.has_number_ranges(self) -> Bool { @alternatives?.has_number_ranges == true }

pub type DialectError = two_meanings(Char) | has_other_case(Char) | unusable_globstar

DialectError is Shown {
  fn text(self) -> Text {
    match self {
      :two_meanings(char) => "'{char}' has two meanings"
      :has_other_case(char) => "'{char}' can't be special, since the dialect ignores its case"
      :unusable_globstar =>
        "a globstar needs a separator, an any_run that may go anywhere, and the extent `whole`"
    }
  }
}

// How many things a character means outside a class. Being the separator counts as one.
pub spec fn Syntax.outer_meanings(self, char: Char) -> Int {
  tally(@any_run == char)
    + tally(@any_char == char)
    + tally(@any_digit == char)
    + tally(@escape == char)
    + tally(@separator == char)
    + tally(@classes?.open == char)
    + tally(@alternatives?.open == char)
    + tally(@alternatives?.divider == char)
    + tally(@alternatives?.close == char)
}

// How many things it means inside one.
pub spec fn Syntax.inner_meanings(self, char: Char) -> Int {
  classes = @classes else return 0
  tally(classes.close == char)
    + tally(classes.range == char)
    + tally(@escapes_in_class(char))
    + classes.negators.chars.remaining().count_of(char)
}

spec fn tally(is_counted: Bool) -> Int {
  if is_counted { 1 } else { 0 }
}

pub spec fn Syntax.escapes_in_class(self, char: Char) -> Bool {
  @classes is some(classes) and classes.has_escapes and @escape == char
}

pub spec fn Syntax.reserves(self, char: Char) -> Bool { @reserved.chars.remaining().has(char) }

pub spec fn Syntax.declares(self, char: Char) -> Bool {
  @outer_meanings(char) > 0 or @inner_meanings(char) > 0 or @reserves(char)
}

pub spec fn Syntax.is_unambiguous(self) -> Bool {
  (every char: Char { is_clear(char, @outer_meanings(char), @case) })
    and (every char: Char { is_clear(char, @inner_meanings(char), @case) })
    and not (@separator is some(separator) and @reserves(separator))
    and (@globstar is none or @can_have_globstar())
    and (not @has_number_ranges() or @can_have_number_ranges())
}

pub spec fn is_clear(char: Char, meanings: Int, case: Case) -> Bool {
  meanings <= 0 or (meanings == 1 and has_one_case(char, case))
}

pub spec fn has_one_case(char: Char, case: Case) -> Bool {
  every other: Char { other == char or not are_alike(char, other, case) }
}

spec fn Syntax.can_have_globstar(self) -> Bool {
  @separator is not none and @any_run is not none and @run_places == :anywhere and @extent == :whole
}

// No dot or digit is a mark, though a dot can be the separator.
spec fn Syntax.can_have_number_ranges(self) -> Bool {
  every char: Char {
    if char is '.' | '0'..='9' {
      @outer_meanings(char) + @inner_meanings(char) == tally(char == '.' and @separator == char)
    }
  }
}

// A syntax that has been checked, so that each of its patterns has one meaning.
pub type Dialect { pub readonly syntax: Syntax }
  claim @syntax.is_unambiguous()

Dialect is Equal

pub fn Dialect.new(take syntax: Syntax) -> Dialect fails DialectError {
  claim succeeds == (old syntax).is_unambiguous()
  claim if succeeds { result.syntax == old syntax }

  check_marks(marks(syntax) + present([syntax.separator]), syntax.case)
  if syntax.classes is some(classes) {
    check_marks(class_marks(classes) + present([class_escape(syntax)]), syntax.case)
  }

  if syntax.separator is some(separator) and syntax.reserved.char_list().has(separator) {
    fail :two_meanings(separator)
  }

  has_free_runs = syntax.any_run is not none and syntax.run_places == :anywhere
  can_have_globstar = syntax.separator is not none and has_free_runs and syntax.extent == :whole
  if syntax.globstar is not none and not can_have_globstar { fail :unusable_globstar }
  if syntax.has_number_ranges() { check_marks_against_ranges(syntax) }
  Dialect { syntax }
}

fn check_marks_against_ranges(syntax: Syntax) fails DialectError {
  claim succeeds == syntax.can_have_number_ranges()

  var chars = marks(syntax)
  if syntax.separator != '.' { add_mark(edit chars, syntax.separator) }
  if syntax.classes is some(classes) { chars.append(class_marks(classes)) }
  if chars.first_where(char => char == '.' or char.is_digit()) is some(mark) {
    fail :two_meanings(mark)
  }
}

fn check_marks(chars: [Char], case: Case) fails DialectError {
  claim succeeds == every char: Char { is_clear(char, chars.count_of(char), case) }

  for at, char in chars {
    invariant every each: Char { is_clear(each, chars[..at].count_of(each), case) }

    prove chars.count_of(char) >= chars[..at].count_of(char) + 1
    if chars[..at].has(char) { fail :two_meanings(char) }
    if cases_of(char, case).without(CharSet.single(char)).first() is not none {
      fail :has_other_case(char)
    }
  }
}

// The characters that mean something outside a class.
fn marks(syntax: Syntax) -> List<Char> {
  claim every char: Char {
    result.count_of(char) + tally(syntax.separator == char) == syntax.outer_meanings(char)
  }

  var chars = List<Char>()
  add_mark(edit chars, syntax.any_run)
  add_mark(edit chars, syntax.any_char)
  add_mark(edit chars, syntax.any_digit)
  add_mark(edit chars, syntax.escape)
  add_mark(edit chars, syntax.classes?.open)
  add_mark(edit chars, syntax.alternatives?.open)
  add_mark(edit chars, syntax.alternatives?.divider)
  add_mark(edit chars, syntax.alternatives?.close)
  chars
}

fn add_mark(edit chars: List<Char>, mark: Char?) {
  claim every char: Char {
    chars.count_of(char) == (old chars).count_of(char) + tally(mark == char)
  }

  if mark is some(char) { chars.push(char) }
}

// The characters that mean something inside a class, apart from the escape.
internal fn class_marks(classes: Classes) -> List<Char> {
  claim every char: Char {
    result.count_of(char)
      == tally(classes.close == char)
        + tally(classes.range == char)
        + classes.negators.chars.remaining().count_of(char)
  }

  present([classes.close, classes.range]) + classes.negators.char_list()
}

fn present(chars: [Char?]) -> List<Char> {
  claim every char: Char { result.count_of(char) == chars.count_of(char) }

  var found = List<Char>()
  for char in chars {
    if char is some(mark) { found.push(mark) }
  }

  found
}

internal fn class_escape(syntax: Syntax) -> Char? {
  if (try syntax.classes).has_escapes { syntax.escape } else { none }
}

// Whether a literal character has to be protected when it's written outside a class.
internal fn is_special(dialect: Dialect, char: Char) -> Bool {
  claim result
    == (dialect.syntax.reserves(char)
      or (dialect.syntax.outer_meanings(char) > 0 and dialect.syntax.separator != char))

  marks(dialect.syntax).has(char) or dialect.syntax.reserved.char_list().has(char)
}

pub fn mentions_nul(dialect: Dialect) -> Bool {
  claim result == dialect.syntax.declares(nul)

  is_special(dialect, nul)
    or dialect.syntax.separator == nul
    or (dialect.syntax.classes is some(classes) and class_marks(classes).has(nul))
}

// The characters that `any_run`, `any_char` and classes can match.
pub fn wildcard_chars(dialect: Dialect) -> CharSet {
  claim every char: Char { result.holds(char) == (dialect.syntax.separator != char) }

  separator = dialect.syntax.separator else return CharSet.full()
  CharSet.single(separator).complement()
}

pub fn digits(dialect: Dialect) -> CharSet {
  claim every char: Char {
    result.holds(char) == ('0' <= char <= '9' and dialect.syntax.separator != char)
  }

  without_separator(dialect, CharSet.range('0', '9'))
}

internal fn without_separator(dialect: Dialect, set: CharSet) -> CharSet {
  claim every char: Char {
    result.holds(char) == (set.holds(char) and dialect.syntax.separator != char)
  }

  separator = dialect.syntax.separator else return set
  set.without(CharSet.single(separator))
}

pub fn has_runs_anywhere(dialect: Dialect) -> Bool {
  dialect.syntax.any_run is not none and dialect.syntax.run_places == :anywhere
}

// The separator, if the dialect's globstar has to be a whole segment.
pub fn segment_separator(dialect: Dialect) -> Char? {
  if dialect.syntax.globstar == :whole_segment { dialect.syntax.separator } else { none }
}

// Whether a pattern can leave the start of a string open, by a wildcard or by its extent.
pub fn can_open_start(dialect: Dialect) -> Bool {
  syntax = dialect.syntax
  syntax.extent.has_open_start or (syntax.any_run is not none and syntax.run_places.has_start)
}

pub fn can_open_end(dialect: Dialect) -> Bool {
  syntax = dialect.syntax
  syntax.extent.has_open_end or (syntax.any_run is not none and syntax.run_places.has_end)
}
