// The terms that the search is proved in. They try every subset, and are never run.

import ./amount { Cents }

// Whether some `count` or fewer of the amounts from position `start` on add up to `target`.
pub spec fn can_reach(amounts: [Cents], start: Int, count: Int, target: Int) -> Bool {
  decreases max(amounts.size - start, 0)

  if target == 0 { return true }
  if count <= 0 or not 0 <= start < amounts.size { return false }
  can_reach(amounts, start + 1, count - 1, target - amounts[start])
    or can_reach(amounts, start + 1, count, target)
}

// The positions of the earliest such amounts: it takes each one that still lets it reach the
// target.
pub spec fn earliest(amounts: [Cents], start: Int, count: Int, target: Int) -> [Int] {
  decreases max(amounts.size - start, 0)
  claim result.size <= max(count, 0)
  claim every at in result { 0 <= at and start <= at < amounts.size }

  if target == 0 or count <= 0 or not 0 <= start < amounts.size { return [] }
  if can_reach(amounts, start + 1, count - 1, target - amounts[start]) {
    [start] + earliest(amounts, start + 1, count - 1, target - amounts[start])
  } else {
    earliest(amounts, start + 1, count, target)
  }
}

// What some amounts can reach, more of them can too.
pub proof fn more_can_reach(
  amounts: [Cents],
  start: Int,
  count: Int,
  target: Int,
  earlier: Int,
  more: Int,
) {
  require 0 <= earlier <= start, count <= more
  decreases max(amounts.size - earlier, 0)
  claim if can_reach(amounts, start, count, target) { can_reach(amounts, earlier, more, target) }

  if earlier >= amounts.size { return }
  if earlier < start {
    more_can_reach(amounts, start, count, target, earlier + 1, more)
  } else {
    more_can_reach(amounts, start + 1, count, target, start + 1, more)
    more_can_reach(amounts, start + 1, count - 1, target - amounts[start], start + 1, more - 1)
  }
}

// All the amounts together reach their own sum.
pub proof fn all_reach_their_sum(amounts: [Cents], start: Int) {
  require 0 <= start <= amounts.size
  decreases amounts.size - start
  claim can_reach(amounts, start, amounts.size - start, amounts[start..].sum())

  if start < amounts.size { all_reach_their_sum(amounts, start + 1) }
}

// A lower limit on the count changes nothing, so long as the earliest amounts are within it.
pub proof fn earliest_within(amounts: [Cents], start: Int, count: Int, target: Int, fewer: Int) {
  require can_reach(amounts, start, count, target)
  require earliest(amounts, start, count, target).size <= fewer <= count
  decreases max(amounts.size - start, 0)
  claim can_reach(amounts, start, fewer, target)
  claim earliest(amounts, start, fewer, target) == earliest(amounts, start, count, target)

  if target == 0 { return }
  rest = target - amounts[start]
  if can_reach(amounts, start + 1, count - 1, rest) {
    earliest_within(amounts, start + 1, count - 1, rest, fewer - 1)
  } else {
    more_can_reach(amounts, start + 1, fewer - 1, rest, start + 1, count - 1)
    earliest_within(amounts, start + 1, count, target, fewer)
  }
}

// If no fewer amounts will do, the earliest are all of them.
pub proof fn earliest_is_all(amounts: [Cents], start: Int, target: Int) {
  spec count = amounts.size - start

  require 0 <= start <= amounts.size, can_reach(amounts, start, count, target)
  require count == 0 or not can_reach(amounts, start, count - 1, target)
  decreases amounts.size - start

  claim earliest(amounts, start, count, target) == range_list(start, amounts.size)

  if count == 0 { return }
  count_is_spare(amounts, start + 1, count, target)
  earliest_is_all(amounts, start + 1, target - amounts[start])
}

// It doesn't help to be allowed more amounts than there are.
proof fn count_is_spare(amounts: [Cents], start: Int, count: Int, target: Int) {
  require 0 <= start <= amounts.size
  decreases amounts.size - start
  claim if can_reach(amounts, start, count, target) {
    can_reach(amounts, start, amounts.size - start, target)
  }

  if start == amounts.size { return }
  count_is_spare(amounts, start + 1, count - 1, target - amounts[start])
  count_is_spare(amounts, start + 1, count, target)
  more_can_reach(
    amounts,
    start + 1,
    amounts.size - start - 1,
    target,
    start + 1,
    amounts.size - start,
  )
}

// Whether `count` amounts could have this sum. Even 2^56 of them are far within an i128.
pub spec fn is_small(sum: Int, count: Int) -> Bool { -(count << 63) <= sum <= count << 63 }

pub proof fn reachable_is_small(amounts: [Cents], start: Int, count: Int, sum: Int) {
  require 0 <= start <= amounts.size
  decreases amounts.size - start
  claim if can_reach(amounts, start, count, sum) { is_small(sum, amounts.size - start) }

  if start == amounts.size { return }
  reachable_is_small(amounts, start + 1, count - 1, sum - amounts[start])
  reachable_is_small(amounts, start + 1, count, sum)
}
