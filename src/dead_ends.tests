test "a dead end rules out the same goal from there on, and nothing else" {
  amounts: List<Cents> = [7, 2, 3, 4]
  var dead_ends = DeadEnds(amounts)
  dead_ends.add(1, 1, 7)

  expect dead_ends.rules_out(each(1, 2), 1, 7)
  expect not dead_ends.rules_out(0, 1, 7)
  expect not dead_ends.rules_out(1, 2, 7) and not dead_ends.rules_out(1, 1, 4)
}
