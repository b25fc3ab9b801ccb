// Tells the search which of its branches lead nowhere. The answer never depends on how many it
// spots, so long as it rules out no branch that does lead to the target.

import ./amount { Cents }
import ./bounds { Bounds }
import ./dead_ends { DeadEnds }
import ./headroom { max_rest }
import ./subsets { can_reach }
import ./sum_table { SumTable }
import ./tail_table { TailTable }
import ./turn { Turn }
import ./window { are_windows_of }
import ./window_builder { WindowBuilder }

pub type Pruner {
  pub readonly amounts: [Cents],
  sums: SumTable,
  tails: TailTable,
  bounds: Bounds,
  window_builder: WindowBuilder,
  dead_ends: DeadEnds,
}
  claim @sums.amounts == @amounts
    and @tails.amounts == @amounts
    and @bounds.amounts == @amounts
    and @dead_ends.amounts == @amounts
  claim are_windows_of(@bounds.regular, @window_builder.windows)

pub fn Pruner.new(amounts: [Cents]) -> Pruner {
  claim result.amounts == amounts

  Pruner {
    amounts,
    sums: SumTable(amounts),
    tails: TailTable(amounts),
    bounds: Bounds(amounts),
    window_builder: WindowBuilder(),
    dead_ends: DeadEnds(amounts),
  }
}

// Whether it's certain that no `count` or fewer amounts from `start` on add up to `target`. It
// takes constant time, unless `may_scan` lets it pass over the amounts.
pub fn Pruner.rules_out(self, start: Size, count: Size, target: i128, may_scan: Bool) -> Bool {
  require start <= @amounts.size, count > 0
  proved require -max_rest <= target <= max_rest
  claim if result { not can_reach(@amounts, start, count, target) }

  // Where the table reaches, it's exact, and a scan could add nothing.
  scans = may_scan and count > @sums.depth()

  @tails.rules_out(start, count, target)
    or @sums.rules_out(start, count, target)
    or @dead_ends.rules_out(start, count, target)
    or @bounds.rules_out(start, count, target, scans, @window_builder.windows)
}

pub fn Pruner.start_search(edit self) {
  claim @amounts == old @amounts

  @window_builder.start_search(@amounts.size)
}

// Counts a step of a search for `count` or fewer amounts that add up to `target`.
pub fn Pruner.count_step(edit self, count: Size, target: i128, edit turn: Turn) {
  proved require -max_rest <= target <= max_rest
  claim @amounts == old @amounts and turn.end == (old turn).end

  @sums.count_step(edit turn)
  @tails.count_step(edit turn)
  @window_builder.count_step(@bounds, count, target, edit turn)
}

pub fn Pruner.add_dead_end(edit self, start: Size, count: Size, target: i128) {
  proved require not can_reach(@amounts, start, count, target)
  claim @amounts == old @amounts

  @dead_ends.add(start, count, target)
}
