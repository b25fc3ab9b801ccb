// Lists the sums that a few amounts can make, so that a search can look up its last few choices
// instead of trying them. Meeting in the middle like this takes a search for k of n amounts from
// about n^k steps to n^(k/2).

import ./amount { Cents }
import ./subsets { can_reach, is_small }
import ./turn { Turn }

// For each sum, the last position from which the amounts can still make it.
type LastStarts = Map<i128, Size>

// A table this large takes a few hundred megabytes. Past it the search is slower, but as exact.
const max_entries = 1 << 23

pub type SumTable {
  pub readonly amounts: [Cents],
  // The row at index k has the sums of k or fewer amounts.
  rows: List<LastStarts>,
  // How many more steps the search takes before a row is added, or none if the table is full.
  steps_until_growth: Int?,
}
  claim @rows.size > 0
  claim every count, row in @rows { misses_nothing(@amounts, count, row) }

spec fn misses_nothing(amounts: [Cents], count: Int, row: LastStarts) -> Bool {
  fits(amounts, row) and every sum: i128 {
    every start in 0..=amounts.size {
      if can_reach(amounts, start, count, sum) { lists(row, sum, start) }
    }
  }
}

spec fn lists(row: LastStarts, sum: Int, start: Int) -> Bool {
  i128.of(sum) is some(key) and row.get(key) is some(last) and start <= last
}

pub fn SumTable.new(amounts: [Cents]) -> SumTable {
  claim result.amounts == amounts

  SumTable { amounts, rows: [only_zero(amounts)], steps_until_growth: amounts.size }
}

// The most amounts whose sums the table has.
pub fn SumTable.depth(self) -> Int { @rows.size - 1 }

// Whether it's certain that no `count` or fewer amounts from `start` on add up to `target`.
pub fn SumTable.rules_out(self, start: Size, count: Size, target: i128) -> Bool {
  require start <= @amounts.size
  claim if result { not can_reach(@amounts, start, count, target) }

  row = @rows.get(count) else return false
  last = row.get(target) else return true
  last < start
}

// Counts a step of the search. A row is added only once the search has taken as many steps as
// the row costs to build, so an easy group never pays for a large table.
pub fn SumTable.count_step(edit self, edit turn: Turn) {
  claim @amounts == old @amounts and turn.end == (old turn).end

  steps = @steps_until_growth else return
  if steps > 0 {
    @steps_until_growth = steps - 1
    return
  }

  row = next_row(@amounts, @depth(), @rows[@depth()], edit turn) else return
  cost = row.values().sum(last => i128(last))
  @rows.push(row)
  has_room = @rows.sum(each => i128(each.size)) + cost <= max_entries
  @steps_until_growth = if has_room { Int(cost) } else { none }
}

fn only_zero(amounts: [Cents]) -> LastStarts {
  claim misses_nothing(amounts, 0, result)

  var row = LastStarts()
  row[0] = amounts.size
  row
}

// Puts each amount in front of each sum that the amounts after it can make. A large row takes
// a long time, so it returns none if the turn ends first.
fn next_row(amounts: [Cents], count: Int, row: LastStarts, edit turn: Turn) -> LastStarts? {
  proved require count >= 0 and misses_nothing(amounts, count, row)
  claim if result is some(built) { misses_nothing(amounts, count + 1, built) }
  claim turn.end == (old turn).end

  var next = only_zero(amounts)
  for sum, last in row {
    invariant fits(amounts, next) and lists(next, 0, amounts.size)
    invariant every done, end in row { _rest.has(done) or extends(amounts, next, done, end) }

    if turn.is_over() { return none }
    spec before = next
    for at, cents in amounts[..last] {
      invariant fits(amounts, next) and extends(amounts, next, sum, at)
      invariant every key, start in before { lists(next, key, start) }

      edit latest = next.get_or_insert(sum + cents, at)
      latest = max(latest, at)
    }
  }

  prove every sum: i128 {
    every start in 0..=amounts.size {
      if can_reach(amounts, start, count + 1, sum) { lists(next, sum, start) }
    }
  } by {
    extended_sum_is_listed(amounts, count, row, next, start, sum)
  }

  next
}

spec fn fits(amounts: [Cents], row: LastStarts) -> Bool {
  every sum, last in row { last <= amounts.size and is_small(sum, amounts.size - last) }
}

spec fn extends(amounts: [Cents], next: LastStarts, sum: Int, end: Int) -> Bool {
  every at in 0..min(end, amounts.size) { lists(next, sum + amounts[at], at) }
}

proof fn extended_sum_is_listed(
  amounts: [Cents],
  count: Int,
  row: LastStarts,
  next: LastStarts,
  start: Int,
  sum: Int,
) {
  require misses_nothing(amounts, count, row), lists(next, 0, amounts.size)
  require every done, end in row { extends(amounts, next, done, end) }
  require 0 <= start <= amounts.size <= 1 << 56
  decreases amounts.size - start
  claim if can_reach(amounts, start, count + 1, sum) { lists(next, sum, start) }

  if sum == 0 or start == amounts.size { return }
  rest = sum - amounts[start]
  if can_reach(amounts, start + 1, count, rest) {
    subsets.reachable_is_small(amounts, start + 1, count, rest)
  } else {
    extended_sum_is_listed(amounts, count, row, next, start + 1, sum)
  }
}
