test "a new table knows only that nothing is left at the end" {
  amounts: List<Cents> = [5, -2, 9]
  tails = TailTable(amounts)
  expect tails.rules_out(3, 1, 9) and not tails.rules_out(2, 1, 1000)
}

test "after enough steps it knows the fewest amounts for each sum" {
  amounts: List<Cents> = [7, -2, 9]
  var tails = TailTable(amounts), turn = Turn.endless()
  for _ in 0..100 { tails.count_step(edit turn) }

  expect tails.rules_out(1, 1, 7) and not tails.rules_out(1, 2, 7)
  expect not tails.rules_out(0, 1, 7)
  expect tails.rules_out(0, 3, 18)  // No amount is used twice.
}

test "a row is dropped if the turn ends while it's being built" {
  amounts = List<Cents>.filled_by(10, at => 1 << at)
  var tails = TailTable(amounts), turn = Turn(MonotonicTime.distant_past(), amounts.size)
  for _ in 0..10_000 { tails.count_step(edit turn) }

  expect tails.rows.map(row => row.size) == [1, 2, 4, 8, 16, 32, 64]
}
