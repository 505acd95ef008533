import ./dialects

test "a pattern matches by the rules of its own dialect" {
  pictures = parse(`photos/**/[!.]*.{jpg,png}`, dialects.path_glob)
  expect pictures.matches(each("photos/é.jpg", "photos/2026/05/a.b.png"))
  expect not pictures.matches(each("photos/.a.jpg", "photos/a.JPG", "photos/a/.png"))
  expect parse("é_b", dialects.sqlite_like).matches("é🙂B")
  expect not parse("é_b", dialects.sqlite_like).matches("É🙂B")
}
