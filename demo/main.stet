// Shows one glob in several dialects, and then runs it on a store that only understands prefixes.

import wildcards { Filter, Limits, Pattern, Translation }
import wildcards/dialects

const keys: List<Text> = [
  "logs/eu/app.gz", "logs/eu/app.txt", "logs/jp/app.gz", "logs/us/2026/db.gz",
]

// This stands in for a store such as S3.
fn list_keys(prefix: Str) -> List<Text> { keys.filter(key => key.starts_with(prefix)) }

fn search(pattern: Pattern) -> List<Text> {
  translation = pattern.translate(dialects.prefix)
  found = match translation.filter() {
    :any_of(prefixes) => prefixes.flat_map(prefix => list_keys(prefix))
    :everything => keys
  }

  if translation.needs_second_check() { found.filter(key => pattern.matches(key)) } else { found }
}

fn show(target_name: Str, translation: Translation) {
  match translation {
    :exact(filter) => Console.print("{target_name}, exact: {describe(filter)}")
    :wider(filter, lost) => {
      Console.print("{target_name}, wider: {describe(filter)}")
      for loss in lost { Console.print("  because {loss.explanation}") }
    }
  }
}

fn describe(filter: Filter) -> Text {
  match filter {
    :any_of([]) => "nothing"
    :any_of(patterns) => patterns.join(" or ")
    :everything => "everything"
  }
}

fn main() {
  pattern = wildcards.parse(`logs/{eu,us}/**/*.gz`, dialects.path_glob)
  show("LIKE", pattern.translate(dialects.sql_like))
  show("One GLOB", pattern.translate(dialects.sqlite_glob, Limits { max_patterns: 1 }))
  show("Prefixes", pattern.translate(dialects.prefix))
  Console.print("Found {search(pattern).join(", ")}")
}
