import ../tree/chars { most_cases }

const kelvin: Char = '\u{212a}'

expect cases_of('k', :sensitive).members() == ['k']
expect cases_of('k', :ignore_ascii).members() == ['K', 'k']
expect cases_of(kelvin, :ignore_ascii).members() == [kelvin]
expect cases_of('k', :ignore_unicode).members() == ['K', 'k', kelvin]
expect cases_of('ς', :ignore_unicode).members() == ['Σ', 'ς', 'σ']

expect with_other_cases(CharSet.range('Y', 'b'), :ignore_ascii).ranges()
  == [('A', 'B'), ('Y', 'b'), ('y', 'z')]

expect case_pairs.all(pair => cases_of(pair.0, :ignore_unicode).count() <= most_cases)
