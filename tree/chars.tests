// These include both ends of Unicode, and both sides of the surrogates.
const probes: List<Char> = ['\u{0}', 'a', 'b', 'c', 'e', '\u{d7ff}', '\u{e000}', '\u{10ffff}']

type Probe = Int where 0 <= it < 8

fn set_between(ends: [(Probe, Probe)]) -> CharSet {
  CharSet.union_of(ends.map(((a, b)) => CharSet.range(probes[min(a, b)], probes[max(a, b)])))
}

expect CharSet.full().count() == 1_112_064
expect CharSet.range('\u{d7ff}', '\u{e000}').members() == ['\u{d7ff}', '\u{e000}']
expect CharSet.range('a', 'e').without(CharSet.single('c')).ranges() == [('a', 'b'), ('d', 'e')]
expect CharSet.single('b').union(CharSet.single('a')) == CharSet.range('a', 'b')
expect CharSet.range('x', 'z').first() == 'x' and CharSet.empty().first() is none

test "a set has the characters of its ranges" (ends: List<(Probe, Probe)>, probe: Probe) {
  expect set_between(ends).has(probes[probe])
    == ends.any(((a, b)) => min(a, b) <= probe <= max(a, b))
}

test "sets obey the laws of sets" (a: List<(Probe, Probe)>, b: List<(Probe, Probe)>) {
  (left, right) = (set_between(a), set_between(b))
  expect left.union(right) == right.union(left)
  expect left.complement().complement() == left
  expect left.union(left.complement()).is_full()
  expect left.has_all(right) == right.without(left).is_empty()
}

test "sets meet just when they share a member" (first: List<u8>, second: List<u8>) {
  a = CharSet.union_of(first.map(byte => CharSet.single(Char(byte))))
  b = CharSet.union_of(second.map(byte => CharSet.single(Char(byte))))
  expect a.meets(b) == first.any(byte => second.has(byte))
}
