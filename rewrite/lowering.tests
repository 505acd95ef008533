import ../dialects { path_glob, prefix, sql_like, sqlite_glob, sqlite_like }
import ../syntax/census { take_census }
import ../syntax/dialect { Syntax }
import ../syntax/reading { read_pattern }
import ../tree/sketch { parts, tree, trees }

fn lower(text: Str, source: Dialect, target: Dialect, max_options: Int = 2) -> Rewrite {
  census = take_census(text, source)
  Lowering {
    sources: [source],
    large_sets: census.large_sets,
    target: Target.usual(target),
    max_class_length: 100,
    max_options,
    max_spelled: 4,
  }.lower(read_pattern(text, source))
}

fn spelled_as(options: [Str]) -> Rewrite { Rewrite { node: :choice(trees(options)) } }
fn widened_to(text: Str, loss: Loss) -> Rewrite { Rewrite { node: tree(text), lost: [loss] } }

test "a set that the target can't spell becomes alternatives" {
  expect lower("[ab]", path_glob, sql_like) == spelled_as(["a", "b"])
  expect lower("a", sqlite_like, sql_like) == spelled_as(["A", "a"])
  expect lower("_", sql_like, path_glob) == spelled_as(["?", "/"])
}

test "otherwise it becomes the narrowest wildcard, and the loss is named" {
  expect lower("[abc]", path_glob, sql_like) == widened_to("_", :class)
  expect lower("[1-5]", path_glob, Dialect(Syntax { any_char: '?', any_digit: '#' }))
    == widened_to("#", :class)
  expect lower("a1", sqlite_like, sql_like, max_options: 1) == widened_to("_1", :letter_case)
  expect lower("a_", sql_like, prefix) == widened_to("a%", :any_char)
  expect lower("a?", sql_like, Dialect(Syntax { any_char: '?' })) == widened_to("a_", :literal)
}

test "once too many characters have been spelled out, the later classes are widened" {
  class = Node.choice(trees(["a", "b"]))
  expect lower("[ab]".repeat(4) + "c", path_glob, sql_like)
    == Rewrite { node: :sequence([class, class, class] + parts("_c")), lost: [:class] }
}

test "wildcards that stop at a separator are widened if the target's don't" {
  expect lower("?a*", path_glob, sql_like) == widened_to("_a%", :separator)
  expect lower("?", path_glob, sqlite_glob) == Rewrite { node: tree("?") }
  expect lower("**/", path_glob, sql_like) == spelled_as(["", "%/"])
}

test "a target that ignores case only loses something if case mattered" {
  expect lower("a", path_glob, sqlite_like).lost == [:letter_case]
  expect lower("[aA]1é", path_glob, sqlite_like).lost == []
}

test "a large class isn't shared among classes that have one member each" {
  members = List.filled_by(1001, at => Char.of(u32(0x4e00 + 2 * at)) else panic("no surrogate"))
  (text, source) = ("[{Text.from_chars(members)}]", sqlite_glob)
  (census, target) = (take_census(text, source), Target(source, allows_nul: false))
  lowering = Lowering {
    sources: [source],
    large_sets: census.large_sets,
    target,
    max_class_length: 5,
    max_options: 2000,
    max_spelled: 2000,
  }

  expect lowering.lower(read_pattern(text, source)) == widened_to("_", :class)
}
