test "a new table rules out only what takes no amounts" {
  amounts: List<Cents> = [5, -2, 9]
  sums = SumTable(amounts)
  expect sums.rules_out(0, 0, 5)
  expect not sums.rules_out(0, 0, 0) and not sums.rules_out(0, 1, 1000)
}

test "after enough steps it knows each sum, and where it can start" {
  amounts: List<Cents> = [5, -2, 9]
  var sums = SumTable(amounts), turn = Turn.endless()
  for _ in 0..20 { sums.count_step(edit turn) }

  expect not sums.rules_out(1, 2, 7) and not sums.rules_out(2, 2, 9)
  expect sums.rules_out(2, 2, 7) and sums.rules_out(0, 1, 7)
  expect sums.rules_out(0, 2, 10)  // No amount is used twice.
}

test "a row that wouldn't fit is never built" {
  amounts = List<Cents>.filled_by(5000, at => at + 1)
  var sums = SumTable(amounts), turn = Turn.endless()
  for _ in 0..=amounts.size { sums.count_step(edit turn) }

  expect sums.rows.size == 2 and sums.steps_until_growth is none
}

test "a row is dropped if the turn ends while it's being built" {
  amounts = List<Cents>.filled_by(100, at => 1000 + at)
  var sums = SumTable(amounts), turn = Turn(MonotonicTime.distant_past(), amounts.size)
  for _ in 0..10_000 { sums.count_step(edit turn) }

  expect sums.depth() == 1
}
