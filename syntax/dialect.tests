test "a character can't have two meanings in one place" {
  expect Dialect(Syntax { any_run: '%', escape: '%' }) fails :two_meanings('%')
  expect Dialect(Syntax { any_char: '.', separator: '.' }) fails :two_meanings('.')
  expect Dialect(Syntax { reserved: "+/", separator: '/' }) fails :two_meanings('/')
  expect Dialect(Syntax { classes: Classes {}, escape: '^' }) fails :two_meanings('^')
}

test "a character can mean one thing inside a class and another outside" {
  _ = Dialect(Syntax { classes: Classes { has_escapes: false }, escape: '^', separator: '-' })
}

test "a letter can be special only if case matters" {
  expect is_special(Dialect(Syntax { any_digit: 'X' }), 'X')
  expect Dialect(Syntax { any_digit: 'X', case: :ignore_ascii }) fails :has_other_case('X')
}

test "a globstar needs the features that it's made of" {
  syntax = each(
    Syntax { any_run: '*' },
    Syntax { separator: '/' },
    Syntax { any_run: '*', separator: '/', run_places: :end },
    Syntax { any_run: '*', separator: '/', extent: :prefix },
  )

  expect Dialect(Syntax { ..syntax, globstar: :anywhere }) fails :unusable_globstar
}
