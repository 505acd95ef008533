// Tries NOTES.md's rules on what's kept when alternatives don't all fit.

import random { Rng }
import wildcards { Case, Dialect, Limits, Syntax, parse, parse_list }
import wildcards/dialects { path_glob, prefix, sql_like, sqlite_glob, sqlite_like, stars }
import ./model { Model }
import ./samples { pick }

const rounds = 5

fn some_name(edit rng: Rng) -> Text {
  List
    .filled_by(rng.below(3) + 1, _ => pick(edit rng, ["a", "b", "c", "k", "1", "é", "/"]))
    .join("")
}

// Names and groups of them. A group may have an empty alternative, but the whole is never empty.
fn some_names(edit rng: Rng, depth: Int) -> Text {
  if depth == 0 or rng.chance(0.3) { return some_name(edit rng) }
  options = List.filled_by(rng.below(3) + 1, _ => some_names(edit rng, depth - 1))
  if rng.chance(0.2) { return `{,` + options.join(",") + "}" + some_name(edit rng) }
  `{` + options.join(",") + "}" + pick(edit rng, ["", "/", `{8..12}`])
}

// The includes' alternatives all start with literal text.
fn some_includes(edit rng: Rng) -> List<Text> {
  List.filled_by(rng.below(6) + 1, _ => {
    some_names(edit rng, depth: 2) + pick(edit rng, ["", "/**", "*.c", "?", `/{01..04}/**`])
  })
}

// The characters that the includes can start with.
fn first_chars(lines: [Text], source: Dialect) -> Set<Char> {
  var chars = Set<Char>()
  for line in lines {
    for branch in Model(line, source.syntax).branches {
      :literal(char) = branch[0] else panic("it starts with literal text")
      forms = "abckABCK\u{212a}1éÉ/".char_list()
      chars.extend(forms.filter(form => Model("{char}", source.syntax).matches("{form}")))
    }
  }

  chars
}

test "a store isn't listed whole while there's room for each first character" (seed: Int) {
  var rng = random.new(seed)
  for _ in 0..rounds {
    source = Dialect(Syntax { ..path_glob.syntax, case: pick(edit rng, Case.all) })
    lines = some_includes(edit rng)
    chars = first_chars(lines, source)
    longest = chars.map(char => char.utf8_size()).max() else panic("there's an include")
    limits = Limits {
      max_patterns: chars.size + pick(edit rng, [0, 0, 1, 10]),
      max_length: pick(edit rng, [longest, 1000]),
    }

    list = parse_list(lines.join("\n"), source)
    expect list.translate(prefix, limits).filter().find is :any_of(starts) and not starts.has("")
    expect list.translate(sql_like, Limits { ..limits, max_length: 1000 }).filter().find
        is :any_of(likes)
      and not likes.has("%")
  }
}

// Spelling letters out is given up before the last rule of such a list.
test "nor is it for a list that's too long to spell out" {
  lines = List.filled_by(1200, at => "{if at % 2 == 0 { "customer" } else { "supplier" }}-{at}/%")
  expect parse_list((lines + ["tax/%"]).join("\n"), sqlite_like)
        .translate(prefix, Limits { max_patterns: each(6, 16) })
        .filter().find
      is :any_of(starts)
    and not starts.has("")
}

fn some_word(edit rng: Rng) -> Text {
  letters = List.filled_by(rng.below(4) + 1, _ => pick(edit rng, "abcdefghijkl".char_list()))
  Text.from_chars(letters) + pick(edit rng, ["f", "g", "p", "4"])
}

test "alternatives aren't swallowed while there's room for each start, or each end" (seed: Int) {
  var rng = random.new(seed)
  for _ in 0..rounds {
    words = List.filled_by(rng.below(20) + 2, _ => some_word(edit rng))
    starts = Set.of(words.map(word => word[0])).size
    ends = Set.of(words.map(word => word[word.size - 1])).size
    limits = Limits { max_patterns: min(starts, ends) + rng.below(6) }

    (front, back) = pick(edit rng, [("**/*.", ""), ("", "/**"), ("a/", ".c")])
    text = pick(edit rng, [
      "{front}\{{words.join(",")}}{back}",
      words.map(word => "{front}{word}{back}").join("\n"),
    ])

    target = pick(edit rng, [sql_like, sqlite_glob, stars])
    :any_of(patterns) = parse_list(text, path_glob).translate(target, limits).filter().find
      else panic("the target can match all strings")

    // A word that neither starts nor ends like any of them, and is longer.
    stranger = "{front.trim_prefix("**/*")}zzzzzzzz{back.trim_suffix("**")}"
    is_swallowed = patterns.any(pattern => parse(pattern, target).matches(stranger))

    // If they all end alike, their ends can't keep any of them apart.
    expect not is_swallowed or (ends == 1 and starts > limits.max_patterns)
    if target == sql_like { expect patterns.size >= min(starts, ends) }
  }
}
