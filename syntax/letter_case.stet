import unicode
import ../tree/chars { CharSet }

// Which letters a dialect takes to be the same. `ignore_unicode` is Unicode's simple case folding,
// in which k, K and the Kelvin sign are one letter, but ß isn't ss.
pub type Case = sensitive | ignore_ascii | ignore_unicode

// Each pair of characters that differ only by case, in both orders, sorted by the first.
const case_pairs: List<(Char, Char)> =
  unicode.case_pairs().chunks(2).map(pair => (char_of(pair[0]), char_of(pair[1])))

const ascii_pairs: List<(Char, Char)> =
  case_pairs.filter(((a, b)) => a.lower_ascii() == b.lower_ascii())

fn char_of(code: Int) -> Char {
  Char.of(u32(code)) else panic("a case pair holds characters")
}

// Adds every character that this way of handling case can't tell from a member of the set.
pub fn with_other_cases(set: CharSet, case: Case) -> CharSet {
  claim every char: Char {
    if set.holds(char) { result.holds(char) }
  }

  match case {
    :sensitive => set
    :ignore_ascii => set.union(partners(set, ascii_pairs))
    :ignore_unicode => set.union(partners(set, case_pairs))
  }
}

fn partners(set: CharSet, pairs: [(Char, Char)]) -> CharSet {
  var found = List<CharSet>()
  for (first, last) in set.ranges() {
    for (member, partner) in pairs[pairs.partition_point(pair => pair.0 < first)..] {
      if member > last { break }
      if not set.has(partner) { found.push(CharSet.single(partner)) }
    }
  }

  CharSet.union_of(found)
}

// The characters that a literal matches.
pub fn cases_of(char: Char, case: Case) -> CharSet {
  claim result.holds(char)

  with_other_cases(CharSet.single(char), case)
}
