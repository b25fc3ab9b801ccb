// Lists every sum that the last few amounts can make. Where most of a group's n legs have to go,
// this takes the search from about 2^n steps to 2^(n/2).

import ./amount { Cents }
import ./subsets { can_reach, is_small }
import ./turn { Turn }

// For each sum, the fewest amounts that make it.
type FewestAmounts = Map<i128, Size>

// Past this, the search is slower, but as exact.
const max_entries = 1 << 22

pub type TailTable {
  pub readonly amounts: [Cents],
  // The row at index k has the sums of the last k amounts.
  rows: List<FewestAmounts>,
  // How many more steps the search takes before a row is added, or none if the table is full.
  steps_until_growth: Int?,
}
  claim 0 < @rows.size <= @amounts.size + 1
  claim every size, row in @rows { misses_nothing(@amounts, @amounts.size - size, row) }

spec fn misses_nothing(amounts: [Cents], start: Int, row: FewestAmounts) -> Bool {
  fits(row, amounts.size - start) and every sum: i128 {
    every count: Size {
      if can_reach(amounts, start, count, sum) { lists(row, sum, count) }
    }
  }
}

spec fn fits(row: FewestAmounts, size: Int) -> Bool {
  every sum, fewest in row { fewest <= size and is_small(sum, size) }
}

spec fn lists(row: FewestAmounts, sum: Int, count: Int) -> Bool {
  i128.of(sum) is some(key) and row.get(key) is some(fewest) and fewest <= count
}

pub fn TailTable.new(amounts: [Cents]) -> TailTable {
  claim result.amounts == amounts

  var only_zero = FewestAmounts()
  only_zero[0] = 0
  TailTable { amounts, rows: [only_zero], steps_until_growth: amounts.size }
}

// Whether it's certain that no `count` or fewer amounts from `start` on add up to `target`.
pub fn TailTable.rules_out(self, start: Size, count: Size, target: i128) -> Bool {
  require start <= @amounts.size
  claim if result { not can_reach(@amounts, start, count, target) }

  row = @rows.get(@amounts.size - start) else return false
  fewest = row.get(target) else return true
  fewest > count
}

// Counts a step of the search, which pays for the rows as it does in a SumTable.
pub fn TailTable.count_step(edit self, edit turn: Turn) {
  claim @amounts == old @amounts and turn.end == (old turn).end

  steps = @steps_until_growth else return
  if steps > 0 {
    @steps_until_growth = steps - 1
    return
  }

  start = @amounts.size - @rows.size
  if start < 0 { return }
  row = next_row(@amounts, start, @rows[@rows.size - 1], edit turn) else return
  cost = 2 * row.size
  @rows.push(row)
  has_room = @rows.sum(each => i128(each.size)) + cost <= max_entries
  @steps_until_growth = if has_room { cost } else { none }
}

// Adds the amount at `start` to each sum of those after it, or returns none if the turn ends first.
fn next_row(amounts: [Cents], start: Size, row: FewestAmounts, edit turn: Turn) -> FewestAmounts? {
  require start < amounts.size
  proved require misses_nothing(amounts, start + 1, row)
  claim if result is some(built) { misses_nothing(amounts, start, built) }
  claim turn.end == (old turn).end

  cents = amounts[start]
  var next = row
  for sum, fewest in row {
    invariant fits(next, amounts.size - start)
    invariant every each, count in row {
      lists(next, each, count) and (_rest.has(each) or lists(next, each + cents, count + 1))
    }

    if turn.is_over() { return none }
    edit known = next.get_or_insert(sum + cents, fewest + 1)
    known = min(known, fewest + 1)
  }

  prove every sum: i128 {
    every count: Size {
      if can_reach(amounts, start, count, sum) { lists(next, sum, count) }
    }
  } by {
    subsets.reachable_is_small(amounts, start + 1, count - 1, sum - cents)
    prove lists(row, sum, count) or lists(row, sum - cents, count - 1)
  }

  next
}
