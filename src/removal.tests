fn group(legs: [(Int, Cents)]) -> List<Leg> {
  legs.map(((line, cents)) => Leg { line, group: "a", cents })
}

fn best_lines(legs: [Leg]) -> List<Int> {
  var progress = Progress(), turn = Turn.endless()
  :remove(lines) = find_remedy(legs, edit progress, edit turn) else panic("the turn has no end")
  lines
}

test "a smaller set is chosen over an earlier one" {
  expect best_lines(group([(2, 300), (3, 400), (5, -700), (8, 700)])) == [8]
}

test "of two equal legs, the earlier is removed" {
  expect best_lines(group([(4, -500), (6, 500), (9, 500)])) == [6]
}

test "sets of equal size are compared by their first lines" {
  // Lines 2 and 3 would balance it too.
  expect best_lines(group([(1, 1), (2, 2), (3, 3), (5, -100), (7, 95), (9, 4)])) == [1, 9]
}

test "every leg is removed if nothing less balances" {
  expect best_lines(group([(1, -1000), (3, 999)])) == [1, 3]
}
