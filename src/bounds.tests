const payroll: List<Cents> = [200, 300, 701, 500, 1100, 1300, 1700, -5000]

test "only an outlier can make up an odd target" {
  bounds = Bounds(payroll)
  expect not bounds.rules_out(0, 8, 901, false) and bounds.rules_out(0, 8, 902, false)
  expect bounds.rules_out(3, 8, 901, false)
}

test "the regular amounts have to make up what the outlier leaves" {
  bounds = Bounds(payroll)
  expect not bounds.rules_out(0, 1, 701, true) and bounds.rules_out(0, 1, 901, true)
  expect bounds.rules_out(0, 7, 801, true) and not bounds.rules_out(0, 8, 801, true)
}

fn take_steps(edit bounds: Bounds, steps: Int, target: i128) {
  var turn = Turn.endless()
  for _ in 0..steps { bounds.count_step(bounds.amounts.size, target, edit turn) }
}

test "a window is built once a search has gone on for long enough, and serves the next" {
  amounts = List<Cents>.filled_by(30, at => [999, -999, 1999, -1999, 4999, -4999][at % 6])
  var bounds = Bounds(amounts)
  bounds.start_search()
  take_steps(edit bounds, unpaid_steps, 1234)
  expect not bounds.rules_out(0, 30, 1234, true)

  take_steps(edit bounds, 1000, 1234)
  expect bounds.rules_out(0, 30, 1234, false)
  expect bounds.plans_for(30, 1234) is none and bounds.plans_for(30, 1000) is not none
}
