import ../dialects { stars }
import ./dialect { Syntax }

test "U+0000 is banned unless the pattern or the dialect asks for it" {
  fields = Dialect(Syntax { separator: nul })
  expect Target(stars, allows_nul: false).style == :tight_without_nul
  expect Target(stars, allows_nul: true).style == :usual
  expect Target(fields, allows_nul: each(false, true)).style == :usual
}
