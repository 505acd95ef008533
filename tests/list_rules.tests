// Tries NOTES.md's rules for lists from end to end, against the model.

import random { Rng }
import wildcards {
  Dialect, Limits, ListError, ListFilter, ListTranslation, Rule, RuleList, parse, parse_list,
}
import wildcards/dialects
import ./helpers { caseless_glob, check_written }
import ./model { Model, declared_chars }
import ./samples {
  pick, some_attempt, some_dialect, some_limits, some_path, some_pattern, text_near,
}

const rounds = 10

type Line { is_include: Bool, pattern: Text, source: Dialect }

fn list_of(lines: [Line]) -> RuleList {
  RuleList(lines.map(line => {
    pattern = parse(line.pattern, line.source)
    if line.is_include { Rule.include(pattern) } else { :exclude(pattern) }
  }))
}

fn model_selects(lines: [Line], models: [Model], text: Str) -> Bool {
  var is_selected = lines.size > 0 and not lines[0].is_include
  for at, line in lines {
    if models[at].matches(text) { is_selected = line.is_include }
  }

  is_selected
}

// Paths often cover or overlap each other, which made-up patterns seldom do.
fn some_line(edit rng: Rng, usual: Dialect) -> Line {
  source = if rng.chance(0.8) { copy usual } else { some_dialect(edit rng) }
  is_path = source.syntax.globstar == :whole_segment
    and source.syntax.escape == '\\'
    and source.syntax.classes == dialects.path_glob.syntax.classes
  loop {
    pattern = if is_path { some_path(edit rng) } else { some_pattern(edit rng, source.syntax) }
    _ = Model(pattern, source.syntax) catch _ { continue }
    return Line { is_include: rng.chance(0.5), pattern, source }
  }
}

test "a list's translation misses nothing, and an exact one finds nothing more" (seed: Int) {
  var rng = random.new(seed)
  for _ in 0..rounds {
    usual = pick(edit rng, [dialects.path_glob, caseless_glob(), some_dialect(edit rng)])
    lines = List.filled_by(rng.below(6), _ => some_line(edit rng, usual))
    target = pick(edit rng, [
      dialects.sql_like,
      dialects.path_glob,
      some_dialect(edit rng),
      some_dialect(edit rng),
    ])
    limits = pick(edit rng, [Limits {}, some_limits(edit rng)])
    check_list(edit rng, lines, target, limits, can_exclude: rng.chance(0.9))
  }
}

fn check_list(edit rng: Rng, lines: [Line], target: Dialect, limits: Limits, can_exclude: Bool) {
  list = list_of(lines)
  translation = list.translate(target, limits, can_exclude)
  ListFilter { find, leave_out } = translation.filter()
  to_find: List<Text> = if find is :any_of(patterns) { patterns } else { [] }
  expect to_find.size + leave_out.size <= limits.max_patterns
  expect can_exclude or leave_out.is_empty()
  if translation is :wider(_, lost) { expect lost.size > 0 }

  models = lines.map(line => Model(line.pattern, line.source.syntax))
  allows_nul = declared_chars(target.syntax).has('\u{0}')
    or models.any(model => model.has_class_of_nul())
    or lines.any(line => line.pattern.has(0) or declared_chars(line.source.syntax).has('\u{0}'))
  expect allows_nul or not (to_find + leave_out).any(written => written.has(0))

  finders = to_find.map(written => check_written(written, target, limits))
  leavers = leave_out.map(written => check_written(written, target, limits))
  for model in models + models + finders + leavers {
    for _ in 0..4 {
      text = text_near(edit rng, model)
      is_selected = model_selects(lines, models, text)
      expect list.matches(text) == is_selected

      is_left_out = leavers.any(leaver => leaver.matches(text))
      expect not (is_left_out and is_selected)

      is_found =
        (find is :everything or finders.any(finder => finder.matches(text))) and not is_left_out
      if is_selected or not translation.needs_second_check() { expect is_found == is_selected }
    }
  }
}

fn expect_same_answer(
  includes: [Line],
  pattern: Str,
  source: Dialect,
  target: Dialect,
  limits: Limits,
) {
  expect list_of(includes).translate(target, limits)
    == match parse(pattern, source).translate(target, limits) {
      :exact(find) => :exact(ListFilter { find, leave_out: [] })
      :wider(find, lost) => :wider(ListFilter { find, leave_out: [] }, lost)
    }
}

test "a list of one include gets that pattern's answer" (seed: Int) {
  var rng = random.new(seed)
  for _ in 0..rounds {
    (source, target) = (some_dialect(edit rng), some_dialect(edit rng))
    pattern = some_pattern(edit rng, source.syntax)
    line = Line { is_include: true, pattern, source }
    expect_same_answer([line], pattern, source, target, some_limits(edit rng))
  }
}

test "includes get the answer of one group" (seed: Int) {
  var rng = random.new(seed)
  source = dialects.path_glob
  for _ in 0..rounds {
    patterns = List.filled_by(rng.below(4) + 2, _ => some_path(edit rng))
    lines = patterns.map(pattern => Line { is_include: true, pattern, source })
    group = `{` + patterns.join(",") + "}"
    expect_same_answer(lines, group, source, some_dialect(edit rng), some_limits(edit rng))
  }
}

// Without this, a translator that sent no excludes would pass.
test "an exclude that's exact by itself is sent whole, if there's room" (seed: Int) {
  var rng = random.new(seed)
  for _ in 0..rounds {
    (line, target) = (some_line(edit rng, some_dialect(edit rng)), some_dialect(edit rng))
    limits = some_limits(edit rng)
    :exact(:any_of(_)) = parse(line.pattern, line.source).translate(target, limits) else continue

    list = list_of([Line { ..line, is_include: false }])
    translation = list.translate(target, Limits { ..limits, max_patterns: limits.max_patterns + 1 })
    expect not (translation is :wider(_, lost) and lost.has(:exclusion))
  }
}

type Outcome = translated(ListTranslation) | refused(ListError)

fn outcome_of(text: Str, source: Dialect) -> Outcome {
  list = parse_list(text, source) catch error { return :refused(error) }
  :translated(list.translate(dialects.path_glob))
}

test "a byte order mark before a list's text changes nothing" (seed: Int) {
  var rng = random.new(seed)
  for _ in 0..rounds {
    var text = ""
    source = some_dialect(edit rng)
    for _ in 0..rng.below(4) {
      text += pick(edit rng, ["", "!"]) + some_attempt(edit rng, source.syntax)
      text += pick(edit rng, ["\n", "\r\n", ""])
    }

    expect outcome_of("\u{feff}{text}", source) == outcome_of(text, source)
  }
}
