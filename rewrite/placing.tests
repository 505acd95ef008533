import ../dialects { path_glob, prefix }
import ../syntax/dialect { Extent, RunPlaces, Syntax }
import ../tree/sketch { parts, tree }

fn placed(text: Str, run_places: RunPlaces) -> Rewrite {
  place_runs(tree(text), Dialect(Syntax { any_run: '%', run_places }))
}

fn opened(text: Str, extent: Extent) -> Rewrite {
  add_implied_runs(tree(text), Dialect(Syntax { extent }))
}

fn kept_as(text: Str) -> Rewrite { Rewrite { node: :sequence(parts(text)) } }
fn moved_to(text: Str) -> Rewrite { Rewrite { ..kept_as(text), lost: [:wildcard_position] } }

test "the longest stretch that the target can match is kept" {
  expect placed("a%bcd%ef", :anywhere) == kept_as("a%bcd%ef")
  expect placed("a%bcd%ef", :end) == moved_to("a%")
  expect placed("a%bcd%ef", :start) == moved_to("%ef")
  expect placed("a%bcd%ef", :both_ends) == moved_to("%bcd%")
  expect placed("a%b", :both_ends) == moved_to("a%")
  expect place_runs(tree("%a"), prefix) == moved_to("%")
}

expect placed("_%a", :start) == kept_as("%_a")
expect place_runs(tree("a/b%c/%"), path_glob) == moved_to("a/%c/%")

test "an implied run only loses something if the pattern had none there" {
  expect opened("a%", :prefix) == kept_as("a%")
  expect opened(each("a", "a*"), :prefix) == moved_to("a%")
  expect opened("%a", :substring) == moved_to("%a%")
  expect opened("%", :substring) == kept_as("%%")
  expect opened("%_", :substring) == kept_as("%_%")
}
