import ../tree/chars { most_cases }

const kelvin: Char = '\u{212a}'

expect cases_of('k', :sensitive).members() == ['k']
expect cases_of('k', :ignore_ascii).members() == ['K', 'k']
expect cases_of(kelvin, :ignore_ascii).members() == [kelvin]
expect cases_of('k', :ignore_unicode).members() == ['K', 'k', kelvin]
expect cases_of('ς', :ignore_unicode).members() == ['Σ', 'ς', 'σ']

expect with_other_cases(CharSet.range('Y', 'b'), :ignore_ascii).ranges()
  == [('A', 'B'), ('Y', 'b'), ('y', 'z')]

expect unicode_table.pairs.all(pair => cases_of(pair.0, :ignore_unicode).count() <= most_cases)

// The proofs take these tables as the meaning of "the same letter".
test "the tables pair just the characters that fold alike" {
  var by_fold = Map<Char, List<Char>>()
  for char in CharSet.full().members() {
    folded = unicode.fold_char(char)
    if folded != char { by_fold.get_or_insert(folded, [folded]).push(char) }
  }

  var expected = Set<(Char, Char)>()
  for _, forms in by_fold {
    for a in forms { expected.extend(forms.filter(b => b != a).map(b => (a, b))) }
  }

  expect Set.of(unicode_table.pairs) == expected
  expect ascii_table.pairs == unicode_table.pairs.filter(((a, b)) => max(a, b) <= 'z')
  expect ascii_table.pairs.size == 52
}
