import unicode
import ../tree/chars { CharSet }

// Which letters a dialect takes to be the same. `ignore_unicode` is Unicode's simple case folding,
// in which k, K and the Kelvin sign are one letter, but ß isn't ss.
pub type Case = sensitive | ignore_ascii | ignore_unicode

// Each pair of characters that differ only by case, in both orders, sorted by the first.
type CaseTable { pairs: List<(Char, Char)> }
  claim every j in 0..@pairs.size {
    every i in 0..j { @pairs[i].0 <= @pairs[j].0 }
  }
  claim every pair in @pairs { @pairs.has((pair.1, pair.0)) }

const unicode_table: CaseTable =
  CaseTable(unicode.case_pairs().chunks(2).map(pair => (char_of(pair[0]), char_of(pair[1]))))

const ascii_table: CaseTable =
  CaseTable(unicode_table.pairs.filter(((a, b)) => a.lower_ascii() == b.lower_ascii()))

// This only runs when the package is built.
fn CaseTable.new(pairs: [(Char, Char)]) -> CaseTable {
  sorted = pairs.sorted_by(pair => pair.0)
  if not has_both_orders(sorted) { panic("each pair comes in both orders") }
  CaseTable { pairs: sorted }
}

fn has_both_orders(pairs: [(Char, Char)]) -> Bool {
  claim if result {
    every pair in pairs { pairs.has((pair.1, pair.0)) }
  }

  pairs.all(pair => {
    pairs[pairs.partition_point(other => other.0 < pair.1)..].has((pair.1, pair.0))
  })
}

fn char_of(code: Int) -> Char {
  Char.of(u32(code)) else panic("a case pair holds characters")
}

// Whether this way of handling case can't tell two characters apart.
pub spec fn are_alike(a: Char, b: Char, case: Case) -> Bool {
  opaque

  a == b or match case {
    :sensitive => false
    :ignore_ascii => ascii_table.pairs.has((a, b))
    :ignore_unicode => unicode_table.pairs.has((a, b))
  }
}

pub proof fn alike_both_ways(case: Case) {
  claim every a: Char { are_alike(a, a, case) }
  claim every a: Char, b: Char { are_alike(a, b, case) == are_alike(b, a, case) }
}

// Adds every character that this way of handling case can't tell from a member of the set.
pub fn with_other_cases(set: CharSet, case: Case) -> CharSet {
  claim every char: Char {
    if set.holds(char) { result.holds(char) }
  }

  claim every char: Char {
    result.holds(char) == any member: Char { set.holds(member) and are_alike(member, char, case) }
  }

  match case {
    :sensitive => set
    :ignore_ascii => set.union(ascii_table.partners(set))
    :ignore_unicode => set.union(unicode_table.partners(set))
  }
}

// The other cases of the set's members that it doesn't have yet.
fn CaseTable.partners(self, set: CharSet) -> CharSet {
  claim every char: Char {
    result.holds(char)
      == (not set.holds(char) and any pair in @pairs { set.holds(pair.0) and pair.1 == char })
  }

  listed = set.ranges().flat_map(range => @pairs_from(range.0, range.1))
  prove every pair in listed { @pairs.has(pair) and set.holds(pair.0) }
  prove every pair in @pairs {
    if set.holds(pair.0) { listed.has(pair) }
  }

  var found = List<CharSet>()
  for at, pair in listed {
    invariant every char: Char {
      (any one in found { one.holds(char) })
        == (not set.holds(char) and any i in 0..at { listed[i].1 == char })
    }

    if not set.has(pair.1) { found.push(CharSet.single(pair.1)) }
  }

  CharSet.union_of(found)
}

fn CaseTable.pairs_from(self, first: Char, last: Char) -> List<(Char, Char)> {
  claim every pair in result { @pairs.has(pair) and first <= pair.0 <= last }
  claim every pair in @pairs {
    if first <= pair.0 <= last { result.has(pair) }
  }

  rest = @pairs[@pairs.partition_point(pair => pair.0 < first)..]
  rest[..rest.find_where(pair => pair.0 > last) else rest.size]
}

// The characters that a literal matches.
pub fn cases_of(char: Char, case: Case) -> CharSet {
  claim result.holds(char)
  claim every other: Char { result.holds(other) == are_alike(char, other, case) }

  with_other_cases(CharSet.single(char), case)
}
