import ../dialects { path_glob, prefix }
import ../syntax/dialect { Extent, RunPlaces, Syntax }
import ../tree/sketch { parts, tree }

fn placed(text: Str, run_places: RunPlaces) -> Rewrite {
  place_runs(tree(text), Dialect(Syntax { any_run: '%', run_places }))
}

fn opened(text: Str, extent: Extent) -> Rewrite {
  add_implied_runs(tree(text), Dialect(Syntax { extent }))
}

fn exact(text: Str) -> Rewrite { Rewrite { node: :sequence(parts(text)) } }
fn wider(text: Str) -> Rewrite { Rewrite { ..exact(text), lost: [:wildcard_position] } }

test "the longest stretch that the target can match is kept" {
  expect placed("a%bcd%ef", :anywhere) == exact("a%bcd%ef")
  expect placed("a%bcd%ef", :end) == wider("a%")
  expect placed("a%bcd%ef", :start) == wider("%ef")
  expect placed("a%bcd%ef", :both_ends) == wider("%bcd%")
  expect placed("a%b", :both_ends) == wider("a%")
  expect place_runs(tree("%a"), prefix) == wider("%")
}

expect placed("_%a", :start) == exact("%_a")
expect place_runs(tree("a/b%c/%"), path_glob) == wider("a/%c/%")

test "an implied run only loses something if the pattern had none there" {
  expect opened("a%", :prefix) == exact("a%")
  expect opened(each("a", "a*"), :prefix) == wider("a%")
  expect opened("%a", :substring) == wider("%a%")
  expect opened("%", :substring) == exact("%%")
  expect opened("%_", :substring) == exact("%_%")
}
