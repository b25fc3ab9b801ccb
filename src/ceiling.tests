test "a target above all the gains is ruled out without a scan" {
  ceiling = Ceiling([40, 10, 30, -5])
  expect ceiling.rules_out(0, 4, 81, false) and not ceiling.rules_out(0, 4, 80, false)
  expect ceiling.rules_out(1, 4, 41, false) and not ceiling.rules_out(1, 4, 40, false)
}

test "a scan finds the most that so many amounts can make" {
  ceiling = Ceiling([40, 10, 30, 20, -5])
  expect ceiling.rules_out(0, 2, 71, true) and not ceiling.rules_out(0, 2, 70, true)
  expect ceiling.rules_out(1, 2, 51, true) and not ceiling.rules_out(1, 2, 50, true)
}

test "a target below every gain has to pay for a loss" {
  ceiling = Ceiling([40, 10, 30, -79])
  expect ceiling.rules_out(0, 3, 1, true) and not ceiling.rules_out(0, 4, 1, true)
}

test "a gain above the target doesn't count, unless a loss can offset it" {
  expect Ceiling([10, 500, 30, 20, -900]).rules_out(0, 2, 51, true)
  expect not Ceiling([10, 500, 30, 20, -449]).rules_out(0, 2, 51, true)
}
