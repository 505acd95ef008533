// Makes up dialects, patterns and texts from few enough characters that they often collide.

import random { Rng }
import wildcards {
  Alternatives, Case, Classes, Dialect, Extent, Globstar, Limits, RunPlaces, Syntax,
}
import ./model { Model }

const common: List<Char> = "aab/".char_list()
const awkward: List<Char> = (`AB.17*?%_#[]!^-\{},+ékK` + "É\u{212a}\u{0}\u{1}").char_list()

// These start or stop just short of U+0000, so that a class or its opposite has it as an end.
const wide_ranges: List<Text> = [
  " -~",
  "!-\u{10ffff}",
  "\u{1}-\u{10ffff}",
  "\u{2}-\u{10ffff}",
  "\u{1}-Ac-\u{10ffff}",
]

pub fn pick<T: Copy>(edit rng: Rng, items: [T]) -> T { items[rng.below(items.size)] }

fn maybe<T: Copy>(edit rng: Rng, probability: F64, items: [T]) -> T? {
  if rng.chance(probability) { pick(edit rng, items) } else { none }
}

fn some_char(edit rng: Rng) -> Char {
  if rng.chance(0.65) { pick(edit rng, common) } else { pick(edit rng, awkward) }
}

pub fn some_dialect(edit rng: Rng) -> Dialect {
  loop {
    classes = Classes {
      negators: pick(edit rng, ["", "^", "!^"]),
      range: maybe(edit rng, 0.8, ['-']),
      has_escapes: rng.chance(0.5),
    }

    syntax = Syntax {
      any_run: maybe(edit rng, 0.85, ['*', '%']),
      any_char: maybe(edit rng, 0.7, ['?', '_']),
      any_digit: maybe(edit rng, 0.2, ['#']),
      run_places: maybe(edit rng, 0.3, RunPlaces.all) else :anywhere,
      extent: maybe(edit rng, 0.3, Extent.all) else :whole,
      classes: maybe(edit rng, 0.5, [classes]),
      alternatives: maybe(edit rng, 0.5, [Alternatives {}]),
      escape: maybe(edit rng, 0.7, ['\\', '!']),
      reserved: pick(edit rng, ["", "+-"]),
      case: maybe(edit rng, 0.5, Case.all) else :sensitive,
      separator: maybe(edit rng, 0.5, ['/', '/', '/', '/', '.', '.', '\u{0}']),
      globstar: maybe(edit rng, 0.6, Globstar.all),
    }

    return Dialect(syntax) catch _ { continue }
  }
}

pub fn some_limits(edit rng: Rng) -> Limits {
  Limits {
    max_patterns: pick(edit rng, [1, 2, 3, 16]),
    max_length: pick(edit rng, [1, 3, 6, 9, 12, 60, 60]),
  }
}

// It's the model that says what's valid, so that a test fails if the package refuses this.
pub fn some_pattern(edit rng: Rng, syntax: Syntax) -> Text {
  loop {
    pattern = some_pieces(edit rng, syntax)
    _ = Model(pattern, syntax) catch _ { continue }
    return pattern
  }
}

// A pattern that may be invalid, and may have lost a character or its end.
pub fn some_attempt(edit rng: Rng, syntax: Syntax) -> Text {
  var chars = some_pieces(edit rng, syntax).char_list()
  if chars.size > 0 and rng.chance(0.2) { _ = chars.remove(rng.below(chars.size)) }
  if rng.chance(0.2) { chars.truncate(rng.below(chars.size + 1)) }
  Text.from_chars(chars)
}

fn some_pieces(edit rng: Rng, syntax: Syntax, max_pieces: Int = 6) -> Text {
  var text = ""
  for _ in 0..rng.below(max_pieces + 1) {
    text += some_piece(edit rng, syntax, max_pieces) else "{some_char(edit rng)}"
  }

  text
}

fn some_piece(edit rng: Rng, syntax: Syntax, max_pieces: Int) -> Text? {
  match rng.below(15) {
    0 | 1 => "{try syntax.any_run}"
    2 => pick(edit rng, ["**", "**/", "/**", "/**/"]).replace("*", "{try syntax.any_run}")
    3 => "{try syntax.any_char}"
    4 => "{try syntax.any_digit}"
    5 => "{try syntax.escape}{some_char(edit rng)}"
    6 if syntax.classes is not none => {
      start = pick(edit rng, ["", "", "^", "!", "a-c", "0-9", "+-a"])
      "[{start}{some_char(edit rng)}{some_chars(edit rng)}]"
    }
    7 | 8 if syntax.alternatives is not none => {
      options = List.filled_by(rng.below(3) + 1, _ => some_pieces(edit rng, syntax, max_pieces / 2))
      "\{{options.join(",")}}"
    }
    9 if syntax.classes is not none => "[{pick(edit rng, ["", "^"])}{pick(edit rng, wide_ranges)}]"
    else => none
  }
}

fn some_chars(edit rng: Rng) -> Text {
  List.filled_by(rng.below(3), _ => "{some_char(edit rng)}").join("")
}

// Returns a text that the pattern matches, or nearly does.
pub fn text_near(edit rng: Rng, pattern: Model) -> Text {
  var text = if rng.chance(0.15) { some_chars(edit rng) } else { "" }
  for piece in pick(edit rng, pattern.branches) {
    text += match piece {
      :literal(char) if rng.chance(0.8) => "{char}"
      :literal(char) if rng.chance(0.5) => "{char.upper_ascii()}"
      :class(false, ranges) if rng.chance(0.7) => "{pick(edit rng, ranges).1}"
      :class(_, _) | :any_char if rng.chance(0.1) => "\u{0}"
      :class(_, _) | :any_char => "{some_char(edit rng)}"
      :literal(_) | :stars(_) | :enter | :leave => some_chars(edit rng)
    }
  }

  if rng.chance(0.15) { text + some_chars(edit rng) } else { text }
}
