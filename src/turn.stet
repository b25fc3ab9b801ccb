// Tells a search when to stop, so that another group can have its turn.

// Reading the clock costs as much as a quick step, so it's only read after several. A slow step
// passes over all of the amounts, so a large group takes fewer.
const max_steps_between_readings = 64
const max_amounts_between_readings = 1 << 22

pub type Turn {
  // This is none if the search may go on to its end.
  pub readonly end: MonotonicTime?,
  steps_between_readings: Size,
  steps_until_reading: Size,
}

// A turn for a search of this many amounts. The steps before its first reading of the clock are
// allowed even if `end` has passed.
pub fn Turn.new(end: MonotonicTime?, amounts: Size) -> Turn {
  claim result.end == end

  steps = min(max_steps_between_readings, max_amounts_between_readings / (amounts + 1))
  Turn { end, steps_between_readings: steps, steps_until_reading: steps }
}

pub fn Turn.endless() -> Turn {
  claim result.end is none

  Turn(none, 0)
}

// Ask before each step. Once the answer is yes, it stays so.
pub fn Turn.is_over(edit self) -> Bool {
  claim @end == old @end
  claim if result { @end is not none }

  end = @end else return false
  if @steps_until_reading > 0 {
    @steps_until_reading -= 1
    return false
  }

  if Clock.monotonic() >= end { return true }
  @steps_until_reading = @steps_between_readings
  false
}

// Call this before work that costs far more than a step, so that the next step reads the clock.
pub fn Turn.expect_slow_work(edit self) {
  claim @end == old @end

  @steps_until_reading = 0
}
