test "a character can't have two meanings in one place" {
  expect Dialect(Syntax { any_run: '%', escape: '%' }) fails :two_meanings('%')
  expect Dialect(Syntax { any_char: '.', separator: '.' }) fails :two_meanings('.')
  expect Dialect(Syntax { reserved: "+/", separator: '/' }) fails :two_meanings('/')
  expect Dialect(Syntax { classes: Classes {}, escape: '^' }) fails :two_meanings('^')
}

test "a character can mean one thing inside a class and another outside" {
  _ = Dialect(Syntax { classes: Classes { has_escapes: false }, escape: '^', separator: '-' })
}

test "a letter can be special only if case matters" {
  expect is_special(Dialect(Syntax { any_digit: 'X' }), 'X')
  expect Dialect(Syntax { any_digit: 'X', case: :ignore_ascii }) fails :has_other_case('X')
}

test "a globstar needs the features that it's made of" {
  syntax = each(
    Syntax { any_run: '*' },
    Syntax { separator: '/' },
    Syntax { any_run: '*', separator: '/', run_places: :end },
    Syntax { any_run: '*', separator: '/', extent: :prefix },
  )

  expect Dialect(Syntax { ..syntax, globstar: :anywhere }) fails :unusable_globstar
}

test "with number ranges, no mark can be a dot or a digit" {
  (mark, has_number_ranges) = (each('.', '0', '9', '/', ':', '٣'), each(false, true))
  group = Alternatives { has_number_ranges }
  plain = Syntax { alternatives: group }
  syntax = each(
    Syntax { ..plain, any_run: mark },
    Syntax { ..plain, any_char: mark },
    Syntax { ..plain, any_digit: mark },
    Syntax { ..plain, escape: mark },
    Syntax { ..plain, classes: Classes { open: mark } },
    Syntax { ..plain, classes: Classes { close: mark } },
    Syntax { ..plain, classes: Classes { range: mark } },
    Syntax { ..plain, classes: Classes { negators: "^{mark}" } },
    Syntax { alternatives: Alternatives { ..group, open: mark } },
    Syntax { alternatives: Alternatives { ..group, divider: mark } },
    Syntax { alternatives: Alternatives { ..group, close: mark } },
  )

  if has_number_ranges and mark is '.' | '0' | '9' {
    expect Dialect(syntax) fails :two_meanings(char) and char == mark
  } else {
    expect Dialect(syntax) succeeds
  }
}

test "with number ranges, a dot can be the separator, and a dot or a digit can be reserved" {
  plain = Syntax { alternatives: Alternatives { has_number_ranges: true } }
  expect Dialect(Syntax { ..plain, separator: '.' }) succeeds
  expect Dialect(Syntax { ..plain, separator: '1' }) fails :two_meanings('1')
  expect Dialect(Syntax { ..plain, reserved: ".1" }) succeeds
}
