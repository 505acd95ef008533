import random
import ../dialects { path_glob }
import ../syntax/census { take_census }
import ../syntax/dialect { Dialect }
import ../syntax/reading { read_pattern }
import ../syntax/target { Target }
import ../syntax/writing { write_pattern }
import ../tests/helpers { caseless_glob }
import ../tests/samples { pick, some_path }
import ../tree/inclusion { includes }

fn branches(text: Str, source: Dialect = path_glob) -> Text {
  (node, census) = (read_pattern(text, source), take_census(text, source))
  var effort = Effort(rule_count: 1, size: 0)
  branches_of(node, RuleTree { is_include: true, node, source, census }, edit effort)
    .map(branch => write_pattern(branch.node, Target.usual(source), 100) else "?")
    .join(" ")
}

test branches {
  `{ab,cd}/{x*,y*}` => "ab/x* ab/y* cd/x* cd/y*"
  `{ab,c{de,f}}`    => "ab cf cde"
  `{a,b,[x-z]}/**`  => "[x-z]/** a/** b/**"
  `[ab]{1,2}`       => "[ab]1 [ab]2"
  `{?,/}`           => "? /"
  "**/a"            => "**/a a **/*/a"
  "a[/]"            => ""
}

expect branches(`{a,B}c`, caseless_glob()) == "ac bc"

test "2^100 branches are never listed" {
  expect branches(`{ab,cd}`.repeat(100)).split(' ').count() < 1000
}

test "looking at literals first doesn't change which branches are seen to cover" (seed: Int) {
  var rng = random.new(seed)
  (source, text) = (pick(edit rng, [path_glob, caseless_glob()]), some_path(edit rng))
  (node, census) = (read_pattern(text, source), take_census(text, source))
  var effort = Effort(rule_count: 1, size: 0)
  rivals = branches_of(node, RuleTree { is_include: true, node, source, census }, edit effort)
  for _ in 0..20 {
    other = read_pattern(some_path(edit rng), pick(edit rng, [path_glob, caseless_glob()]))
    expect any_covers(rivals, other, edit effort)
      == rivals.any(rival => includes(rival.node, other))
  }
}
