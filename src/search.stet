// Finds the fewest amounts that add up to the same as all of them do.

import ./amount { Cents }
import ./pruner { Pruner }
import ./subsets { can_reach, earliest }

// Returns their positions in order. Of several such sets, it's the one that comes first.
pub fn smallest_subset(amounts: [Cents]) -> List<Int> {
  spec net = amounts.sum()

  claim can_reach(amounts, 0, result.size, net)
  claim result.size == 0 or not can_reach(amounts, 0, result.size - 1, net)
  claim result == earliest(amounts, 0, result.size, net)

  target = amounts.sum(cents => i128(cents))
  if target == 0 { return [] }
  proof subsets.all_reach_their_sum(amounts, 0)

  var pruner = Pruner(amounts)
  var best: List<Int>? = none, too_few = 0, enough = amounts.size
  while too_few + 1 < enough {
    invariant pruner.amounts == amounts and 0 <= too_few < enough <= amounts.size
    invariant can_reach(amounts, 0, enough, net) and not can_reach(amounts, 0, too_few, net)
    invariant if best is some(found) {
      found.size == enough and found == earliest(amounts, 0, enough, net)
    } else {
      enough == amounts.size
    }

    // A search costs much more for each amount that it may take, so small counts are tried one by
    // one. Large ones grow by a quarter until one is enough, and then the gap is halved.
    count = min(too_few + 1 + too_few / 4, (too_few + enough) / 2)
    if first_subset(amounts, count, target, edit pruner) is some(found) {
      proof subsets.earliest_within(amounts, 0, count, net, found.size)
      prove too_few < found.size by {
        if found.size <= too_few {
          subsets.more_can_reach(amounts, 0, found.size, net, 0, too_few)
        }
      }

      enough = found.size
      best = found
    } else {
      too_few = count
    }
  }

  if best is some(found) { return found }
  proof subsets.earliest_is_all(amounts, 0, net)
  List.filled_by(amounts.size, at => at)
}

// Returns the positions of the earliest `count` or fewer amounts that add up to `target`. It's a
// depth-first search, which keeps its own stack since it may go as deep as the list is long.
fn first_subset(amounts: [Cents], count: Size, target: i128, edit pruner: Pruner) -> List<Int>? {
  proved require pruner.amounts == amounts
  proved require -(1 << 111) <= target <= 1 << 111
  claim pruner.amounts == amounts
  claim (result is not none) == can_reach(amounts, 0, count, target)
  claim if result is some(found) { found == earliest(amounts, 0, count, target) }

  var taken = List<Int>(), next = 0, rest = target, may_scan = true
  while rest != 0 {
    invariant pruner.amounts == amounts
    invariant is_on_track(amounts, count, target, taken, next, rest)
    decreases steps_from(amounts.size - next) + taken.sum(at => steps_from(amounts.size - at - 1))

    pruner.count_step()
    if next < amounts.size
        and taken.size < count
        and not pruner.rules_out(next, count - taken.size, rest, may_scan) {
      rest -= amounts[next]
      taken.push(next)
      next += 1
      may_scan = true
    } else {
      last = try taken.pop()

      // A branch that ended at its first step isn't worth remembering, and passing over the amount
      // that began it seldom tightens a bound.
      went_deeper = next > last + 1
      if went_deeper { pruner.add_dead_end(last + 1, count - taken.size - 1, rest) }
      may_scan = went_deeper
      rest += amounts[last]
      next = last + 1
    }
  }

  proof track_leads_to_earliest(amounts, count, target, taken, next, rest)
  taken
}

// The most steps that a branch takes, if it has this many amounts left to choose from.
spec fn steps_from(remaining: Int) -> Int {
  claim result >= 1

  if remaining <= 0 { 1 } else { 1 + 2 * steps_from(remaining - 1) }
}

// Whether a search that has taken these positions, and needs `rest` from `next` on, has passed over
// only amounts that couldn't have led to the target.
spec fn is_on_track(
  amounts: [Cents],
  count: Int,
  target: Int,
  taken: [Int],
  next: Int,
  rest: Int,
) -> Bool {
  decreases taken.size
  claim if result { taken.size <= count and taken.size <= next <= amounts.size }
  claim if result { -(taken.size << 63) <= rest - target <= taken.size << 63 }

  start = if taken.size == 0 { 0 } else { taken[taken.size - 1] + 1 }
  left = count - taken.size
  if left < 0 or not 0 <= start <= next <= amounts.size { return false }
  if can_reach(amounts, start, left, rest) != can_reach(amounts, next, left, rest) { return false }
  if earliest(amounts, start, left, rest) != earliest(amounts, next, left, rest) { return false }

  last = taken.last() else return rest == target
  last >= 0
    and rest + amounts[last] != 0
    and is_on_track(amounts, count, target, taken[..taken.size - 1], last, rest + amounts[last])
}

proof fn track_leads_to_earliest(
  amounts: [Cents],
  count: Int,
  target: Int,
  taken: [Int],
  next: Int,
  rest: Int,
) {
  require is_on_track(amounts, count, target, taken, next, rest)
  require can_reach(amounts, next, count - taken.size, rest)
  decreases taken.size
  claim can_reach(amounts, 0, count, target)
  claim earliest(amounts, 0, count, target)
    == taken + earliest(amounts, next, count - taken.size, rest)

  last = taken.last() else return
  track_leads_to_earliest(
    amounts,
    count,
    target,
    taken[..taken.size - 1],
    last,
    rest + amounts[last],
  )
}
