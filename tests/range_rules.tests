// Tries NOTES.md's rule that a range is as good as its numbers typed out.

import random { Rng }
import wildcards { Dialect, Limits, parse, parse_list }
import wildcards/dialects { literal, path_glob, prefix, sql_like }
import ./model { numbers_of }
import ./samples { pick, some_dialect, some_limits, some_range }

const rounds = 10

// The same text with ranges, and with their numbers.
type Twins { ranged: Text = "", typed_out: Text = "" }

fn Twins.add(edit self, text: Str) {
  @ranged += text
  @typed_out += numbers_of(text)?.join(",") else text
}

fn Twins.add_glob(edit self, edit rng: Rng) {
  @add(pick(edit rng, ["", "", "a/", "**/", "*", "1"]))
  for _ in 0..pick(edit rng, [1, 1, 2]) {
    for at in 0..rng.below(3) + 1 {
      @add(if at == 0 { `{` } else { "," })
      other = pick(edit rng, ["", "a", "7", "1*", "[1-4]", `1\..3`])
      @add(if rng.chance(0.7) { some_range(edit rng, max_numbers: 14) } else { Text(other) })
    }

    @add("}")
  }

  @add(pick(edit rng, ["", "/**", "/**", "*", ".c"]))
}

fn some_target(edit rng: Rng) -> Dialect {
  pick(edit rng, [literal, path_glob, prefix, sql_like, some_dialect(edit rng)])
}

test "a range is translated as its numbers would be" (seed: Int) {
  var rng = random.new(seed)
  for _ in 0..rounds {
    var glob = Twins {}
    glob.add_glob(edit rng)
    (target, limits) = (some_target(edit rng), pick(edit rng, [Limits {}, some_limits(edit rng)]))
    expect parse(glob.ranged, path_glob).translate(target, limits)
      == parse(glob.typed_out, path_glob).translate(target, limits)
  }
}

test "a list's ranges are translated as their numbers would be" (seed: Int, can_exclude: Bool) {
  var rng = random.new(seed), list = Twins {}
  for _ in 0..rng.below(3) + 2 {
    list.add(pick(edit rng, ["\n", "\n!"]))
    list.add_glob(edit rng)
  }

  target = some_target(edit rng)
  limits = pick(edit rng, [Limits {}, Limits { max_patterns: 100 }, some_limits(edit rng)])
  expect parse_list(list.ranged, path_glob).translate(target, limits, can_exclude)
    == parse_list(list.typed_out, path_glob).translate(target, limits, can_exclude)
}
