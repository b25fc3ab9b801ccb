fn group(legs: [(Int, Cents)]) -> List<Leg> {
  legs.map(((line, cents)) => Leg { line, group: "a", cents })
}

fn best_lines(legs: [Leg]) -> List<Int> {
  :remove(lines) = remedy_with(legs, []) else panic("no line is cleared")
  lines
}

fn remedy_with(legs: [Leg], cleared: [Int]) -> Remedy {
  var progress = Progress(), turn = Turn.endless()
  find_remedy(Candidates(legs, Set.of(cleared)), edit progress, edit turn)
}

test "a smaller set is chosen over an earlier one" {
  expect best_lines(group([(2, 300), (3, 400), (5, -700), (8, 700)])) == [8]
}

test "of two equal legs, the earlier is removed" {
  expect best_lines(group([(4, -500), (6, 500), (9, 500)])) == [6]
}

test "sets of equal size are compared by their first lines" {
  // Lines 2 and 3 would balance it too.
  expect best_lines(group([(1, 1), (2, 2), (3, 3), (5, -100), (7, 95), (9, 4)])) == [1, 9]
}

test "every leg is removed if nothing less balances" {
  expect best_lines(group([(1, -1000), (3, 999)])) == [1, 3]
}

test "a cleared leg counts toward the net, so the answer may grow until the group is stuck" {
  legs = group([(2, 300), (3, 400), (5, -700), (8, 700)])
  expect remedy_with(legs, [5]) == :remove([8])
  expect remedy_with(legs, [8]) == :remove([2, 3])
  expect remedy_with(legs, [3, 8]) == :stuck
  expect remedy_with(legs, [2, 3, 5, 8]) == :stuck
}
