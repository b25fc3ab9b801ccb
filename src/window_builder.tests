fn take_steps(edit builder: WindowBuilder, bounds: Bounds, steps: Int, target: i128) {
  var turn = Turn.endless()
  for _ in 0..steps {
    builder.count_step(bounds, bounds.amounts.size, target, edit turn)
  }
}

test "a window is built once a search has gone on for long enough, and serves the next" {
  amounts = List<Cents>.filled_by(30, at => [999, -999, 1999, -1999, 4999, -4999][at % 6])
  bounds = Bounds(amounts)
  var builder = WindowBuilder()
  builder.start_search(amounts.size)
  take_steps(edit builder, bounds, unpaid_steps, 1234)
  expect builder.stage is :waiting_to_plan
  expect not bounds.rules_out(0, 30, 1234, true, builder.windows)

  take_steps(edit builder, bounds, 100, 1234)
  expect builder.stage is :paying(_) and builder.windows.is_empty()

  take_steps(edit builder, bounds, 900, 1234)
  expect builder.stage is :finished
  expect bounds.rules_out(0, 30, 1234, false, builder.windows)
  expect builder.plans_for(bounds, 30, 1234) is none
  expect builder.plans_for(bounds, 30, 1000) is not none
}
