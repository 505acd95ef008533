// Tries the rules of NOTES.md from end to end, so that reading and writing are covered too.

import random { Rng }
import wildcards {
  Alternatives, Case, Classes, Dialect, Extent, Globstar, Limits, PatternError, RunPlaces, Syntax,
  parse, simplify,
}
import wildcards/dialects
import ./helpers { check_written }
import ./model { Invalid, Model, declared_chars }
import ./samples {
  pick, some_attempt, some_dialect, some_limits, some_pattern, stars_and_groups, text_near,
}

const rounds = 20

test "a pattern is refused just when it's invalid" (seed: Int) {
  var rng = random.new(seed)
  for _ in 0..rounds {
    dialect = some_dialect(edit rng)
    for _ in 0..5 {
      check_refusal(some_attempt(edit rng, dialect.syntax), dialect)
    }
  }
}

// Groups and globstars seldom meet in a made-up pattern.
test "each short glob is refused just when it's invalid" {
  symbols = ["**", "/", "a", `{`, ",", "}"]
  var patterns: List<Text> = [""]
  for _ in 0..5 {
    patterns = patterns.flat_map(start => symbols.map(symbol => "{start}{symbol}"))
    for pattern in patterns { check_refusal(pattern, dialects.path_glob) }
  }
}

fn check_refusal(pattern: Str, dialect: Dialect) {
  _ = Model(pattern, dialect.syntax) catch _ {
    expect parse(pattern, dialect) fails PatternError { .. }
    expect simplify(pattern, dialect) fails PatternError { .. }
    return
  }

  expect parse(pattern, dialect) succeeds
}

test "a translation misses nothing, and an exact one matches nothing extra" (seed: Int) {
  var rng = random.new(seed)
  for _ in 0..rounds {
    (source, target) = (some_dialect(edit rng), some_dialect(edit rng))
    limits = some_limits(edit rng)
    pattern = some_pattern(edit rng, source.syntax)
    check_translation(edit rng, pattern, source, target, limits)
  }
}

fn check_translation(
  edit rng: Rng,
  pattern: Str,
  source: Dialect,
  target: Dialect,
  limits: Limits,
) {
  parsed = parse(pattern, source)
  translation = parsed.translate(target, limits)
  original = Model(pattern, source.syntax)
  var results = List<Model>()
  if translation.filter() is :any_of(patterns) {
    expect patterns.size <= limits.max_patterns
    results = patterns.map(written => check_written(written, target, limits))
  }

  for model in List.filled(4, original) + results {
    for _ in 0..5 {
      text = text_near(edit rng, model)
      is_wanted = original.matches(text)
      is_found = translation.filter() is :everything or results.any(result => result.matches(text))
      expect parsed.matches(text) == is_wanted
      if is_wanted or translation is :exact(_) { expect is_found == is_wanted }

      // A caller who only checks again when told to gets just what they wanted.
      is_kept = is_found and (not translation.needs_second_check() or parsed.matches(text))
      expect is_kept == is_wanted
    }
  }
}

// Stars are seldom on both sides of a group's edge in a made-up pattern.
test "stars around groups are kept apart, and stay exact in one pattern" (seed: Int) {
  var rng = random.new(seed)
  glob = dialects.path_glob.syntax
  syntaxes = [
    glob,
    Syntax { ..glob, globstar: :anywhere },
    Syntax { ..glob, any_char: none, classes: none },
  ]
  for _ in 0..5 {
    target = Dialect(pick(edit rng, syntaxes))
    source =
      Dialect(pick(edit rng, syntaxes[..] + [Syntax { ..glob, separator: none, globstar: none }]))
    pattern = stars_and_groups(edit rng, 3)
    _ = Model(pattern, source.syntax) catch _ { continue }

    roomy = Limits { max_patterns: 1, max_length: 2000 }
    check_translation(edit rng, pattern, source, target, some_limits(edit rng))
    check_translation(edit rng, pattern, source, target, roomy)
    if source == target {
      expect parse(pattern, source).translate(target, roomy) is :exact(_)
    }
  }
}

// Classes, cases, globstars and stars that meet can each become a group.
test "what comes back for a deeply nested pattern is accepted by parse" (seed: Int) {
  var rng = random.new(seed)
  source = Dialect(Syntax {
    ..dialects.path_glob.syntax,
    case: pick(edit rng, Case.all),
    globstar: pick(edit rng, Globstar.all),
  })

  (depth, core) = (100 - rng.below(2), pick(edit rng, ["[xy]", "x", "x/**/y", "x**", "?", "*x"]))
  pattern = `{1,2`.repeat(depth - 1) + `*{3,` + core + "}".repeat(depth)
  expect parse(simplify(pattern, source), source) succeeds

  target = Dialect(Syntax {
    ..some_dialect(edit rng).syntax,
    alternatives: Alternatives {},
  }) catch _ {
    dialects.path_glob
  }

  limits = Limits { max_patterns: pick(edit rng, [1, 16]) }
  :any_of(patterns) = parse(pattern, source).translate(target, limits).filter() else return
  for written in patterns { expect parse(written, target) succeeds }
}

test "a simplified pattern matches what the original does" (seed: Int) {
  var rng = random.new(seed)
  for _ in 0..rounds {
    dialect = some_dialect(edit rng)
    pattern = some_pattern(edit rng, dialect.syntax)
    written = simplify(pattern, dialect)
    (original, simpler) = (Model(pattern, dialect.syntax), Model(written, dialect.syntax))
    expect written == pattern or not simpler.has_bare_reserved()
    expect written == pattern or not simpler.has_stars_that_meet()
    for _ in 0..5 {
      for text in [text_near(edit rng, original), text_near(edit rng, simpler)] {
        expect simpler.matches(text) == original.matches(text)
      }
    }
  }
}

test "a pattern that's returned has no U+0000 that wasn't asked for" (seed: Int) {
  var rng = random.new(seed)
  for _ in 0..rounds {
    (source, target) = (some_dialect(edit rng), some_dialect(edit rng))
    pattern = some_pattern(edit rng, source.syntax)
    parsed = parse(pattern, source)
    if pattern.has(0) or Model(pattern, source.syntax).has_class_of_nul() { continue }

    if declared_chars(source.syntax).has('\u{0}') { continue }
    expect not simplify(pattern, source).has(0)

    if declared_chars(target.syntax).has('\u{0}') { continue }
    :any_of(patterns) = parsed.translate(target, some_limits(edit rng)).filter() else continue
    for written in patterns { expect not written.has(0) }
  }
}

// Without this, a translator that always gave up would pass.
test "a dialect with an escape can say any of its own patterns exactly" (seed: Int) {
  var rng = random.new(seed)
  for _ in 0..rounds {
    dialect = some_dialect(edit rng)
    if dialect.syntax.escape is none { continue }
    pattern = some_pattern(edit rng, dialect.syntax)
    parsed = parse(pattern, dialect)
    expect parsed.translate(dialect) is :exact(:any_of(_))
  }
}

// Wildcards change places when they're simplified, and here a group is the only way to match any
// character.
test "each short pattern of wildcards is exact in its own dialect, wherever runs may go" {
  plain = Syntax {
    any_run: '*',
    run_places: each(RunPlaces.all),
    extent: each(Extent.all),
    alternatives: Alternatives {},
  }

  (syntax, any_char) = each(
    (Syntax { ..plain, any_char: '?' }, "?"),
    (Syntax { ..plain, any_char: '?', separator: '/' }, `{?,/}`),
    (Syntax { ..plain, classes: Classes {} }, `{[^0],0}`),
  )

  dialect = Dialect(syntax)
  var patterns: List<Text> = [""]
  for _ in 0..4 {
    patterns = patterns.flat_map(start => ["{start}*", "{start}{any_char}", "{start}a"])
    for pattern in patterns {
      _ = Model(pattern, syntax) catch _ { continue }
      expect parse(pattern, dialect).translate(dialect) is :exact(:any_of(_))
    }
  }
}

test "a target that has a pattern for all strings is always given patterns" (seed: Int) {
  var rng = random.new(seed)
  for _ in 0..rounds {
    (source, target) = (some_dialect(edit rng), some_dialect(edit rng))
    limits = some_limits(edit rng)
    if not (pattern_for_all(target.syntax) is some(all) and all.size <= limits.max_length) {
      continue
    }

    parsed = parse(some_pattern(edit rng, source.syntax), source)
    expect parsed.translate(target, limits).filter() is :any_of(_)
  }
}

fn pattern_for_all(syntax: Syntax) -> Text? {
  if syntax.extent != :whole { return "" }
  star = try syntax.any_run
  if syntax.separator is none { return "{star}" }
  if syntax.globstar is none { none } else { "{star}{star}" }
}

test "a target is given patterns if one for each number of separators would fit" (seed: Int) {
  var rng = random.new(seed)
  for _ in 0..rounds {
    (star, separator) = (pick(edit rng, ['*', '§']), pick(edit rng, ['/', '/', '.']))
    target = Dialect(Syntax {
      ..some_dialect(edit rng).syntax,
      any_run: star,
      run_places: :anywhere,
      extent: :whole,
      separator,
      globstar: none,
    }) catch _ {
      continue
    }

    source = pick(edit rng, [dialects.path_glob, some_dialect(edit rng)])
    (pattern, limits) = (some_pattern(edit rng, source.syntax), some_limits(edit rng))
    counts = Model(pattern, source.syntax).counts_of(separator) else continue
    all = counts.map(count => "{star}" + "{separator}{star}".repeat(count))
    if all.size <= limits.max_patterns and all.all(each => each.size <= limits.max_length) {
      expect parse(pattern, source).translate(target, limits).filter() is :any_of(_)
      check_translation(edit rng, pattern, source, target, limits)
    }
  }
}

test "no target is given a class of over 1,000 characters one at a time" (seed: Int) {
  var rng = random.new(seed)
  (target, limits) = (some_dialect(edit rng), Limits { max_patterns: 10_000, max_length: 10_000 })
  last = Char.of(u32(0x4e00 + 1000 + rng.below(3))) else panic("it's below the surrogates")
  class = "[\u{4e00}-{last}]"

  // A group makes one set of all its single characters.
  pattern = pick(edit rng, [class, "a{class}*", "\{{class},a}", "\{{class}b,a}"])
  :any_of(patterns) =
    parse(pattern, dialects.path_glob).translate(target, limits).filter() else return
  expect patterns.sum(written => Model(written, target.syntax).branches.size) < 100
}

test "every character stays literal in every dialect" (seed: Int, other: Char) {
  var rng = random.new(seed)
  target = some_dialect(edit rng)
  for char in `*?%_#[]!^-\{},+/.`.char_list() + ['\u{0}', other] + declared_chars(target.syntax) {
    text = "1{char}{char}2"
    translation = parse(text, dialects.literal).translate(target)
    can_be_exact = target.syntax.escape is not none
      and target.syntax.extent == :whole
      and target.syntax.case == :sensitive
    if can_be_exact { expect translation is :exact(:any_of([_])) }

    :any_of(patterns) = translation.filter() else continue
    models = patterns.map(pattern => Model(pattern, target.syntax))
    expect models.any(model => model.matches(text))
    expect not models.any(model => model.has_bare_reserved())
    if translation is :exact(_) {
      for near in ["12", "1{char}2", "1xy2", "1342"] {
        expect not models.any(model => model.matches(near))
      }
    }
  }
}

test "any text is either invalid or translated" (text: Text, seed: Int) {
  var rng = random.new(seed)
  source = some_dialect(edit rng)
  parsed = parse(text, source) catch error {
    // The model has no limit on depth, and its time doubles with each divider.
    dividers = text.char_list().count(char => char == source.syntax.alternatives?.divider)
    if error.problem != :too_deep and dividers <= 4 {
      expect Model(text, source.syntax) fails Invalid {}
    }

    return
  }

  _ = parsed.translate(some_dialect(edit rng))
}
