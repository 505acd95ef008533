// Lets the scripts in test/ call the built package. Each line of input is a question in JSON, and
// gets a line with its answer.

import io
import json { Json }
import wildcards { Alternatives, Dialect, Filter, Limit, Limits, Loss, Syntax }
import wildcards/dialects

data Question is Json {
  pattern: Text,
  source: Text,
  target: Text,
  max_patterns: Limit = Limits {}.max_patterns,
  max_length: Limit = Limits {}.max_length,
  texts: List<Text> = [],
  // Whether `pattern` is the text of a list.
  is_list: Bool = false,
  can_exclude: Bool = true,
}

// `patterns` is none if the filter is `:everything`.
data Translated {
  patterns: List<Text>?,
  leave_out: List<Text> = [],
  is_exact: Bool,
  lost: List<Text>,
  matches: List<Bool>,
}

type Answer = refused(Text) | translated(Translated)

Answer is Json

fn dialect_named(name: Str) -> Dialect {
  match name {
    "stars" => dialects.stars
    "path_glob" => dialects.path_glob
    "sql_like" => dialects.sql_like
    "sqlite_like" => dialects.sqlite_like
    "sqlite_glob" => dialects.sqlite_glob
    "prefix" => dialects.prefix
    "literal" => dialects.literal
    "caseless_glob" => Dialect(Syntax { ..dialects.path_glob.syntax, case: :ignore_ascii })
    "unicode_glob" => Dialect(Syntax { ..dialects.path_glob.syntax, case: :ignore_unicode })
    "loose_glob" => Dialect(Syntax { ..dialects.path_glob.syntax, globstar: :anywhere })
    "flat_glob" => Dialect(Syntax { ..dialects.path_glob.syntax, globstar: none })
    "groupless_glob" => Dialect(Syntax { ..dialects.path_glob.syntax, alternatives: none })
    "groups" => Dialect(Syntax { ..dialects.stars.syntax, alternatives: Alternatives {} })
    "substring" => Dialect(Syntax { extent: :substring })
    else => panic("the scripts only name these dialects")
  }
}

fn answer(question: Question) -> Answer {
  (source, target) = (dialect_named(question.source), dialect_named(question.target))
  limits = Limits { max_patterns: question.max_patterns, max_length: question.max_length }
  if question.is_list {
    list = wildcards.parse_list(question.pattern, source) catch error {
      return :refused(error.problem.name)
    }

    translation = list.translate(target, limits, question.can_exclude)
    return translated(
      translation.filter().find,
      translation.filter().leave_out,
      if translation is :wider(_, lost) { lost } else { none },
      question.texts.map(text => list.matches(text)),
    )
  }

  pattern = wildcards.parse(question.pattern, source) catch error {
    return :refused(error.problem.name)
  }

  translation = pattern.translate(target, limits)
  translated(
    translation.filter(),
    leave_out: [],
    if translation is :wider(_, lost) { lost } else { none },
    question.texts.map(text => pattern.matches(text)),
  )
}

// `lost` is none for a translation that's exact.
fn translated(find: Filter, leave_out: [Text], lost: List<Loss>?, matches: [Bool]) -> Answer {
  :translated(Translated {
    patterns: if find is :any_of(patterns) { patterns } else { none },
    leave_out,
    is_exact: lost is none,
    lost: lost.map(all => all.map(loss => "{loss.name}")) else [],
    matches,
  })
}

fn main() {
  io.each_stdin_line(line => Console.print(json.encode(answer(json.decode<Question>(line)))))
}
