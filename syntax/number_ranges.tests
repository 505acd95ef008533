import ./dialect { Alternatives, Syntax }

fn ends(option: Str, has_number_ranges: Bool = true) -> Text? {
  dialect = Dialect(Syntax { alternatives: Alternatives { has_number_ranges } })
  chars = option.char_list()
  range = try as_number_range(chars, dialect)
  "{Text.from_chars(range.first)} to {Text.from_chars(range.last)}"
}

test "a range is just two numbers with two dots between them" {
  expect ends("08..100") == "08 to 100"
  expect ends("08..100", has_number_ranges: false) is none
  expect ends(each("", "1", "1.", "1..", "..1", "1.2", "1.23", "1...2", "1..9..2")) is none
  expect ends(each("a..e", "-1..1", "1..+2", " 1..2", "1..2 ", "1..2x", "١..٣", `1\..2`)) is none
}
