// Makes up dialects, patterns and texts from few enough characters that they often collide.

import random { Rng }
import wildcards {
  Alternatives, Case, Classes, Dialect, Extent, Globstar, Limits, RunPlaces, Syntax,
}
import ./model { Model }

const common: List<Char> = "aab/".char_list()
const awkward: List<Char> = (`AB.17*?%_#[]!^-\{},+ékK` + "É\u{212a}\u{0}\u{1}").char_list()

const odd_marks: List<Char> = (`*?%_#[]!^-\{},+/.()<>|~:1X§🙂` + "\u{0}").char_list()

// These start or stop just short of U+0000, so that a class or its opposite has it as an end.
const wide_ranges: List<Text> = [
  " -~",
  "!-\u{10ffff}",
  "\u{1}-\u{10ffff}",
  "\u{2}-\u{10ffff}",
  "\u{1}-Ac-\u{10ffff}",
]

pub fn pick<T: Copy>(edit rng: Rng, items: [T]) -> T { items[rng.below(items.size)] }

fn maybe<T: Copy>(edit rng: Rng, probability: F64, items: [T]) -> T? {
  if rng.chance(probability) { pick(edit rng, items) } else { none }
}

fn some_char(edit rng: Rng) -> Char {
  if rng.chance(0.65) { return pick(edit rng, common) }
  pick(edit rng, if rng.chance(0.8) { awkward[..] } else { odd_marks[..] })
}

// Half of the dialects have only the usual marks.
pub fn some_dialect(edit rng: Rng) -> Dialect {
  oddness = pick(edit rng, [0.0, 0.0, 0.2, 0.9])
  loop {
    return Dialect(some_syntax(edit rng, oddness)) catch _ { continue }
  }
}

fn some_mark(edit rng: Rng, oddness: F64, usual: Str) -> Char {
  maybe(edit rng, oddness, odd_marks) else pick(edit rng, usual.char_list())
}

fn maybe_mark(edit rng: Rng, probability: F64, oddness: F64, usual: Str) -> Char? {
  if rng.chance(probability) { some_mark(edit rng, oddness, usual) } else { none }
}

fn some_marks(edit rng: Rng, oddness: F64, usual: Str) -> Text {
  Text.from_chars(List.filled_by(rng.below(3), _ => some_mark(edit rng, oddness, usual)))
}

fn some_syntax(edit rng: Rng, oddness: F64) -> Syntax {
  classes = Classes {
    open: some_mark(edit rng, oddness, "["),
    close: some_mark(edit rng, oddness, "]"),
    negators: some_marks(edit rng, oddness, "!^"),
    range: maybe_mark(edit rng, 0.8, oddness, "-"),
    has_escapes: rng.chance(0.5),
    close_starts_range: rng.chance(0.5),
  }

  group = Alternatives {
    open: some_mark(edit rng, oddness, `{`),
    divider: some_mark(edit rng, oddness, ","),
    close: some_mark(edit rng, oddness, "}"),
    has_number_ranges: rng.chance(0.5),
  }

  Syntax {
    any_run: maybe_mark(edit rng, 0.85, oddness, "*%"),
    any_char: maybe_mark(edit rng, 0.7, oddness, "?_"),
    any_digit: maybe_mark(edit rng, 0.2, oddness, "#"),
    run_places: maybe(edit rng, 0.3, RunPlaces.all) else :anywhere,
    extent: maybe(edit rng, 0.3, Extent.all) else :whole,
    classes: maybe(edit rng, 0.5, [classes]),
    alternatives: maybe(edit rng, 0.5, [group]),
    escape: maybe_mark(edit rng, 0.7, oddness, `\!`),
    reserved: some_marks(edit rng, oddness, "+-b"),
    case: maybe(edit rng, 0.5, Case.all) else :sensitive,
    separator: maybe_mark(edit rng, 0.5, oddness, "////..\u{0}"),
    globstar: maybe(edit rng, 0.6, Globstar.all),
  }
}

pub fn some_limits(edit rng: Rng) -> Limits {
  Limits {
    max_patterns: pick(edit rng, [1, 2, 3, 16]),
    max_length: pick(edit rng, [1, 3, 6, 9, 12, 60, 60]),
  }
}

// It's the model that says what's valid, so that a test fails if the package refuses this.
pub fn some_pattern(edit rng: Rng, syntax: Syntax) -> Text {
  loop {
    pattern = some_pieces(edit rng, syntax)
    _ = Model(pattern, syntax) catch _ { continue }
    return pattern
  }
}

// A pattern that may be invalid, and may have lost a character or its end.
pub fn some_attempt(edit rng: Rng, syntax: Syntax) -> Text {
  var chars = some_pieces(edit rng, syntax).char_list()
  if chars.size > 0 and rng.chance(0.2) { _ = chars.remove(rng.below(chars.size)) }
  if rng.chance(0.2) { chars.truncate(rng.below(chars.size + 1)) }
  Text.from_chars(chars)
}

fn some_pieces(edit rng: Rng, syntax: Syntax, max_pieces: Int = 6) -> Text {
  var text = ""
  for _ in 0..rng.below(max_pieces + 1) {
    text += some_piece(edit rng, syntax, max_pieces) else "{some_char(edit rng)}"
  }

  text
}

fn some_piece(edit rng: Rng, syntax: Syntax, max_pieces: Int) -> Text? {
  match rng.below(16) {
    0 | 1 => "{try syntax.any_run}"
    2 => {
      (stars, edge) = ("{try syntax.any_run}".repeat(2), "{syntax.separator else '/'}")
      pick(edit rng, ["", edge]) + stars + pick(edit rng, ["", edge])
    }
    3 => "{try syntax.any_char}"
    4 => "{try syntax.any_digit}"
    5 => "{try syntax.escape}{some_char(edit rng)}"
    6 => {
      start = pick(edit rng, ["", "", "^", "¬", "a-c", "0-9", "+-a", "]-a"])
      class_of(start, "{some_char(edit rng)}{some_chars(edit rng)}", try syntax.classes)
    }
    7 | 8 => {
      group = try syntax.alternatives
      options = List.filled_by(rng.below(3) + 1, _ => some_option(edit rng, syntax, max_pieces / 2))
      "{group.open}{options.join("{group.divider}")}{group.close}"
    }
    9 => class_of(pick(edit rng, ["", "^"]) + pick(edit rng, wide_ranges), "", try syntax.classes)
    10 => "{try syntax.separator}"
    else => none
  }
}

// Some are ranges, whatever the dialect makes of those, and some are nearly ranges.
fn some_option(edit rng: Rng, syntax: Syntax, max_pieces: Int) -> Text {
  if rng.chance(0.85) { return some_pieces(edit rng, syntax, max_pieces) }
  var range = some_range(edit rng, max_numbers: 3)
  if rng.chance(0.3) {
    range.insert(rng.below(range.size + 1), "{pick(edit rng, [syntax.escape else '-', '.'])}")
  }

  if rng.chance(0.05) { "9".repeat(pick(edit rng, [4, 18])) + range } else { range }
}

// It often reaches a number that has one more digit.
pub fn some_range(edit rng: Rng, max_numbers: Int) -> Text {
  low = pick(edit rng, [0, 1, 5, 8, 9, 98])
  var ends = [low, low + rng.below(max_numbers)]
  if rng.chance(0.3) { ends.reverse() }
  ends.map(end => end.zero_pad(pick(edit rng, [0, 0, 0, 0, 0, 2, 3]))).join("..")
}

// In `start`, `^` and `¬` stand for the first and last negators, `-` for the mark of a range, and
// `]` for the closing mark.
fn class_of(start: Str, members: Str, classes: Classes) -> Text {
  negators = classes.negators.char_list()
  marked = start.char_list().map(char => match char {
    '^' => negators.first() else char
    '¬' => negators.last() else char
    '-' => classes.range else char
    ']' => classes.close
    else => char
  })

  "{classes.open}{Text.from_chars(marked)}{members}{classes.close}"
}

fn some_chars(edit rng: Rng) -> Text {
  List.filled_by(rng.below(3), _ => "{some_char(edit rng)}").join("")
}

// A glob in which most groups start or end with a star, or can be empty.
pub fn stars_and_groups(edit rng: Rng, max_pieces: Int) -> Text {
  var text = ""
  for _ in 0..rng.below(max_pieces) + 1 {
    if max_pieces > 1 and rng.chance(0.5) {
      options = List.filled_by(2, _ => stars_and_groups(edit rng, max_pieces - 1))
      text += `{` + options.join(",") + "}"
    } else {
      text += pick(edit rng, ["*", "*", "**", "a*", "*b", "a/", "/", ""])
    }
  }

  text
}

// Returns a text that the pattern matches, or nearly does.
pub fn text_near(edit rng: Rng, pattern: Model) -> Text {
  var text = if rng.chance(0.15) { some_chars(edit rng) } else { "" }
  for piece in pick(edit rng, pattern.branches) {
    text += match piece {
      :literal(char) if rng.chance(0.8) => "{char}"
      :literal(char) if rng.chance(0.5) => "{char.upper_ascii()}"
      :class(false, ranges) if rng.chance(0.7) => "{pick(edit rng, ranges).1}"
      :class(_, _) | :any_char if rng.chance(0.1) => "\u{0}"
      :class(_, _) | :any_char => "{some_char(edit rng)}"
      :literal(_) | :stars(_) | :enter | :leave => some_chars(edit rng)
    }
  }

  if rng.chance(0.15) { text + some_chars(edit rng) } else { text }
}

// A valid path glob, from so few names that two often overlap.
pub fn some_path(edit rng: Rng) -> Text {
  names = ["a", "b", "ab", "*", "*b", "?", "[ab]", `{a,b}`, `{a,ba,*a}`, `{ab,b/a}`]
  segments = List.filled_by(rng.below(2) + 1, _ => pick(edit rng, names))
  pick(edit rng, ["", "", "**/"])
    + segments.join(pick(edit rng, ["/", "/", "/**/"]))
    + pick(edit rng, ["", "/**"])
}
