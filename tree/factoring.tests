import ./sketch { parts }

fn expect_factors(a: Str, b: Str, favored: Side, expected: [Str]) {
  (first, second) = (parts(a), parts(b))
  Factors { start, left, right, end } = factored(first, second, favored)
  for at, found in [start, left, right, end] { expect found == parts(expected[at]) }
}

test "what two sequences share is split off at both sides" {
  favored = each(Side.all)
  expect_factors("a/jpg*", "a/png*", favored, ["a/", "jp", "pn", "g*"])
  expect_factors("ab", "cd", favored, ["", "ab", "cd", ""])
  expect_factors("", "a", favored, ["", "", "a", ""])
}

test "a part that's shared at either side goes to the favored one" {
  expect_factors("bf", "bff", :start, ["bf", "", "f", ""])
  expect_factors("bf", "bff", :end, ["b", "", "f", "f"])
}
