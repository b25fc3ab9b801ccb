import tasks

test "a turn lasts until its end, and then stays over" {
  var turn = Turn(Clock.monotonic() + 1s, 10)
  for _ in 0..1000 { expect not turn.is_over() }

  _ = tasks.sleep(1s)
  for _ in 0..max_steps_between_readings { _ = turn.is_over() }
  for _ in 0..1000 { expect turn.is_over() }
}

fn steps_past_the_end(amounts: Size) -> Int {
  var turn = Turn(MonotonicTime.distant_past(), amounts), steps = 0
  while not turn.is_over() { steps += 1 }
  steps
}

test steps_past_the_end {
  0          => 64
  1000       => 64
  1_000_000  => 4
  10_000_000 => 0
}

test "no step is allowed past the end after slow work" {
  var turn = Turn(MonotonicTime.distant_past(), 10)
  turn.expect_slow_work()
  expect turn.is_over()
}
