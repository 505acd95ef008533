// Lets the scripts in test/ call the built package. Each line of input is a question in JSON, and
// gets a line with its answer.

import io
import json { Json }
import wildcards { Alternatives, Dialect, Limit, Limits, Syntax }
import wildcards/dialects

data Question is Json {
  pattern: Text,
  source: Text,
  target: Text,
  max_patterns: Limit = Limits {}.max_patterns,
  max_length: Limit = Limits {}.max_length,
  texts: List<Text> = [],
  // Whether `pattern` is the text of a list.
  is_list: Bool = false,
  can_exclude: Bool = true,
}

// `patterns` is none if the filter is `:everything`.
data Translated {
  patterns: List<Text>?,
  leave_out: List<Text> = [],
  is_exact: Bool,
  lost: List<Text>,
  matches: List<Bool>,
}

type Answer = refused(Text) | translated(Translated)

Answer is Json

fn dialect_named(name: Str) -> Dialect {
  match name {
    "stars" => dialects.stars
    "path_glob" => dialects.path_glob
    "sql_like" => dialects.sql_like
    "sqlite_like" => dialects.sqlite_like
    "sqlite_glob" => dialects.sqlite_glob
    "prefix" => dialects.prefix
    "literal" => dialects.literal
    "caseless_glob" => Dialect(Syntax { ..dialects.path_glob.syntax, case: :ignore_ascii })
    "unicode_glob" => Dialect(Syntax { ..dialects.path_glob.syntax, case: :ignore_unicode })
    "loose_glob" => Dialect(Syntax { ..dialects.path_glob.syntax, globstar: :anywhere })
    "flat_glob" => Dialect(Syntax { ..dialects.path_glob.syntax, globstar: none })
    "groupless_glob" => Dialect(Syntax { ..dialects.path_glob.syntax, alternatives: none })
    "groups" => Dialect(Syntax { ..dialects.stars.syntax, alternatives: Alternatives {} })
    "substring" => Dialect(Syntax { extent: :substring })
    else => panic("the scripts only name these dialects")
  }
}

fn Question.limits(self) -> Limits {
  Limits { max_patterns: @max_patterns, max_length: @max_length }
}

fn answer_for_list(question: Question) -> Answer {
  (source, target) = (dialect_named(question.source), dialect_named(question.target))
  list = wildcards.parse_list(question.pattern, source) catch error {
    return :refused(error.problem.name)
  }

  translation = list.translate(target, question.limits(), question.can_exclude)
  :translated(Translated {
    patterns: if translation.filter().find is :any_of(patterns) { patterns } else { none },
    leave_out: translation.filter().leave_out,
    is_exact: not translation.needs_second_check(),
    lost: if translation is :wider(_, lost) { lost.map(loss => "{loss.name}") } else { [] },
    matches: question.texts.map(text => list.matches(text)),
  })
}

fn answer(question: Question) -> Answer {
  if question.is_list { return answer_for_list(question) }

  (source, target) = (dialect_named(question.source), dialect_named(question.target))
  pattern = wildcards.parse(question.pattern, source) catch error {
    return :refused(error.problem.name)
  }

  translation = pattern.translate(target, question.limits())
  :translated(Translated {
    patterns: if translation.filter() is :any_of(patterns) { patterns } else { none },
    is_exact: not translation.needs_second_check(),
    lost: if translation is :wider(_, lost) { lost.map(loss => "{loss.name}") } else { [] },
    matches: question.texts.map(text => pattern.matches(text)),
  })
}

fn main() {
  io.each_stdin_line(line => Console.print(json.encode(answer(json.decode<Question>(line)))))
}
