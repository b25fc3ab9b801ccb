// Finds the fewest amounts that add up to a target.

import ./amount { Cents }
import ./headroom { max_net, max_target }
import ./pruner { Pruner }
import ./subsets { can_reach, earliest }
import ./turn { Turn }

// How far a search has got. It holds none of the pruner's tables, so it's small enough to keep for
// every group that's waiting for its next turn.
pub type Progress {
  // No set of this many amounts or fewer will do.
  too_few: Size,
  // The smallest set so far, or none if the search hasn't found one.
  best: List<Int>?,
  // Where the search for a smaller one was paused.
  paused_at: Branch?,
}

// A search has taken these positions, and needs `rest` from `next` on.
pub data Branch { taken: List<Int>, next: Int, rest: i128 }

// Where a search for `target` begins.
pub fn Branch.root(target: i128) -> Branch { Branch { taken: [], next: 0, rest: target } }

pub type Attempt = found(List<Int>) | out_of_reach | paused(Branch)

// It's `unfinished` if the turn ended first.
pub type Outcome = smallest(List<Int>) | no_subset | unfinished

pub fn Progress.new() -> Progress {
  claim is_new(result)

  Progress { too_few: 0, best: none, paused_at: none }
}

pub spec fn is_new(progress: Progress) -> Bool {
  progress.too_few == 0 and progress.best is none and progress.paused_at is none
}

// The size that a search has to beat. If no set is known, that's more than there are amounts.
spec fn size_to_beat(amounts: [Cents], target: Int, best: List<Int>?) -> Int {
  best?.size else (if amounts.sum() == target { amounts.size } else { amounts.size + 1 })
}

// Whether all that the progress says is true of these amounts and this target.
pub spec fn is_progress_on(amounts: [Cents], target: Int, progress: Progress) -> Bool {
  enough = size_to_beat(amounts, target, progress.best)
  is_new(progress)
    or (progress.too_few < enough
      and not can_reach(amounts, 0, progress.too_few, target)
      and (if progress.best is some(found) {
        enough <= amounts.size
          and can_reach(amounts, 0, enough, target)
          and found == earliest(amounts, 0, enough, target)
      })
      and if progress.paused_at is some(branch) {
        progress.too_few + 1 < enough
          and is_on_track(
            amounts,
            count_to_try(progress.too_few, enough),
            target,
            branch.taken,
            branch.next,
            branch.rest,
          )
      })
}

// Finds their positions in order. Of several such sets, it's the one that comes first. If the turn
// ends before that's known, a later call can go on from `progress`.
pub fn smallest_subset(
  amounts: [Cents],
  target: i128,
  edit progress: Progress,
  edit turn: Turn,
) -> Outcome {
  proved require -max_net <= target <= max_net
  proved require is_progress_on(amounts, target, progress)
  claim match result {
    :smallest(positions) => can_reach(amounts, 0, positions.size, target)
      and (positions.size == 0 or not can_reach(amounts, 0, positions.size - 1, target))
      and positions == earliest(amounts, 0, positions.size, target)
    :no_subset => not can_reach(amounts, 0, amounts.size, target)
    :unfinished => turn.end is not none
  }

  claim is_progress_on(amounts, target, progress) and turn.end == (old turn).end

  if target == 0 { return :smallest([]) }
  all_will_do = amounts.sum(cents => i128(cents)) == target
  proof subsets.all_reach_their_sum(amounts, 0)

  var pruner = Pruner(amounts)
  var enough = progress.best?.size else (if all_will_do { amounts.size } else { amounts.size + 1 })
  while progress.too_few + 1 < enough {
    invariant enough == size_to_beat(amounts, target, progress.best)
      and is_progress_on(amounts, target, progress)

    count = count_to_try(progress.too_few, enough)
    from = progress.paused_at.take() else Branch.root(target)
    match first_subset(amounts, count, target, from, edit pruner, edit turn) {
      :found(found) => {
        proof subsets.earliest_within(amounts, 0, count, target, found.size)
        prove progress.too_few < found.size by {
          if found.size <= progress.too_few {
            subsets.more_can_reach(amounts, 0, found.size, target, 0, progress.too_few)
          }
        }

        enough = found.size
        progress.best = found
      }
      :out_of_reach => progress.too_few = count
      :paused(branch) => {
        progress.paused_at = branch
        return :unfinished
      }
    }
  }

  if progress.best is some(found) { return :smallest(found) }
  if not all_will_do { return :no_subset }
  proof subsets.earliest_is_all(amounts, 0, target)
  :smallest(List.filled_by(amounts.size, at => at))
}

// A search costs much more for each amount that it may take, so small counts are tried one by one.
// Large ones grow by a quarter until one is enough, and then the gap is halved.
fn count_to_try(too_few: Size, enough: Size) -> Size {
  min(too_few + 1 + too_few / 4, (too_few + enough) / 2)
}

// Finds the positions of the earliest `count` or fewer amounts that add up to `target`. It's a
// depth-first search, which keeps its own stack since it may go as deep as the list is long.
pub fn first_subset(
  amounts: [Cents],
  count: Size,
  target: i128,
  take from: Branch,
  edit pruner: Pruner,
  edit turn: Turn,
) -> Attempt {
  proved require pruner.amounts == amounts
  proved require -max_target <= target <= max_target
  proved require is_on_track(amounts, count, target, from.taken, from.next, from.rest)
  claim pruner.amounts == amounts and turn.end == (old turn).end
  claim match result {
    :found(found) =>
      can_reach(amounts, 0, count, target) and found == earliest(amounts, 0, count, target)
    :out_of_reach => not can_reach(amounts, 0, count, target)
    :paused(at) =>
      turn.end is not none and is_on_track(amounts, count, target, at.taken, at.next, at.rest)
  }

  pruner.start_search()
  var taken = take from.taken, next = from.next, rest = from.rest, may_scan = true
  while rest != 0 {
    invariant is_on_track(amounts, count, target, taken, next, rest)
    decreases steps_from(amounts.size - next) + taken.sum(at => steps_from(amounts.size - at - 1))

    if turn.is_over() { return :paused(Branch { taken, next, rest }) }
    pruner.count_step(count, target, edit turn)
    if next < amounts.size
        and taken.size < count
        and not pruner.rules_out(next, count - taken.size, rest, may_scan) {
      rest -= amounts[next]
      taken.push(next)
      next += 1
      may_scan = true
    } else {
      last = taken.pop() else return :out_of_reach

      // A branch that ended at its first step isn't worth remembering, and passing over the amount
      // that began it seldom tightens a bound.
      went_deeper = next > last + 1
      if went_deeper { pruner.add_dead_end(last + 1, count - taken.size - 1, rest) }
      may_scan = went_deeper
      rest += amounts[last]
      next = last + 1
    }
  }

  proof track_leads_to_earliest(amounts, count, target, taken, next, rest)
  :found(taken)
}

// The most steps that a branch takes, if it has this many amounts left to choose from.
spec fn steps_from(remaining: Int) -> Int {
  claim result >= 1

  if remaining <= 0 { 1 } else { 1 + 2 * steps_from(remaining - 1) }
}

// Whether a search that has taken these positions, and needs `rest` from `next` on, has passed over
// only amounts that couldn't have led to the target.
pub spec fn is_on_track(
  amounts: [Cents],
  count: Int,
  target: Int,
  taken: [Int],
  next: Int,
  rest: Int,
) -> Bool {
  decreases taken.size
  claim if result { taken.size <= count and taken.size <= next <= amounts.size }
  claim if result { -(taken.size << 63) <= rest - target <= taken.size << 63 }

  start = if taken.size == 0 { 0 } else { taken[taken.size - 1] + 1 }
  left = count - taken.size
  if left < 0 or not 0 <= start <= next <= amounts.size { return false }
  if can_reach(amounts, start, left, rest) != can_reach(amounts, next, left, rest) { return false }
  if earliest(amounts, start, left, rest) != earliest(amounts, next, left, rest) { return false }

  last = taken.last() else return rest == target
  last >= 0
    and rest + amounts[last] != 0
    and is_on_track(amounts, count, target, taken[..taken.size - 1], last, rest + amounts[last])
}

proof fn track_leads_to_earliest(
  amounts: [Cents],
  count: Int,
  target: Int,
  taken: [Int],
  next: Int,
  rest: Int,
) {
  require is_on_track(amounts, count, target, taken, next, rest)
  require can_reach(amounts, next, count - taken.size, rest)
  decreases taken.size
  claim can_reach(amounts, 0, count, target)
  claim earliest(amounts, 0, count, target)
    == taken + earliest(amounts, next, count - taken.size, rest)

  last = taken.last() else return
  track_leads_to_earliest(
    amounts,
    count,
    target,
    taken[..taken.size - 1],
    last,
    rest + amounts[last],
  )
}
