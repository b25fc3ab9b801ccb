const payroll: List<Cents> = [200, 300, 701, 500, 1100, 1300, 1700, -5000]

test "only an outlier can make up an odd target" {
  bounds = Bounds(payroll)
  expect not bounds.rules_out(0, 8, 901, false, []) and bounds.rules_out(0, 8, 902, false, [])
  expect bounds.rules_out(3, 8, 901, false, [])
}

test "the regular amounts have to make up what the outlier leaves" {
  bounds = Bounds(payroll)
  expect not bounds.rules_out(0, 1, 701, true, []) and bounds.rules_out(0, 1, 901, true, [])
  expect bounds.rules_out(0, 7, 801, true, []) and not bounds.rules_out(0, 8, 801, true, [])
}
