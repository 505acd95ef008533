import ../tree/sketch { trees }

fn by_starts() -> List<Node> { trees(["a.dng", "a.jpg", "a.png", "a.psd", "b"]) }
fn by_ends() -> List<Node> { trees(["b", "a.psd", "a.dng", "a.png", "a.jpg"]) }

expect sorted_from(:start, by_ends()) == by_starts() and sorted_from(:end, by_starts()) == by_ends()

test "groups are divided where neighbors share the least, and then as early as they can be" {
  expect group_heads(by_starts(), :start, 1) == Set.of([0])
  expect group_heads(by_starts(), :start, 3) == Set.of([0, 1, 4])
  expect group_heads(by_starts(), :start, 9) == Set.of([0, 1, 2, 3, 4])
  expect group_heads(by_ends(), :end, 4) == Set.of([0, 1, 2, 4])
  expect group_heads([], :start, 0).is_empty()
}

expect fork_count(by_starts(), :start) == 2 and fork_count(by_starts()[..4], :start) == 3
expect fork_count(by_ends(), :end) == 3 and fork_count(by_ends()[2..], :end) == 2

test "the weakest start is the shortest that a group would be merged to" {
  expect have_weakest_start(by_starts(), Set.of([0, 1, 4])) == [true, true, true, true, false]
  expect have_weakest_start(by_starts(), Set.of([0, 1, 2, 4])) == [false, false, true, true, false]
  expect have_weakest_start(by_starts(), Set.of([0, 1, 2, 3, 4])) is none
}
