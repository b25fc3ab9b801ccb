// Remembers the branches that a search has already failed in. Where amounts repeat or are round,
// many different choices leave the same target, and only the first has to be followed.

import ./amount { Cents }
import ./subsets { can_reach }

// Past this many, they're all forgotten, which only costs time.
const max_entries = 1 << 21

data Goal { count: Size, target: i128 }

pub type DeadEnds {
  pub readonly amounts: [Cents],
  // For each goal, a position from which it's known to be out of reach.
  starts: Map<Goal, Size>,
}
  claim every goal, start in @starts { not can_reach(@amounts, start, goal.count, goal.target) }

pub fn DeadEnds.new(amounts: [Cents]) -> DeadEnds {
  claim result.amounts == amounts

  DeadEnds { amounts, starts: Map() }
}

pub fn DeadEnds.add(edit self, start: Size, count: Size, target: i128) {
  proved require not can_reach(@amounts, start, count, target)
  claim @amounts == old @amounts

  if @starts.size >= max_entries { @starts.clear() }
  @starts[Goal { count, target }] = start
}

// Whether it's certain that no `count` or fewer amounts from `start` on add up to `target`.
pub fn DeadEnds.rules_out(self, start: Size, count: Size, target: i128) -> Bool {
  claim if result { not can_reach(@amounts, start, count, target) }

  known = @starts.get(Goal { count, target }) else return false
  if start < known { return false }
  proof subsets.more_can_reach(@amounts, start, count, target, known, count)
  true
}
