// Chooses the lines to remove from one settlement group.

import ./amount { Cents }
import ./batch { are_in_file_order }
import ./headroom { max_net }
import ./leg_line { Leg }
import ./search { Progress }
import ./subsets { can_reach, earliest }
import ./turn { Turn }

// What to do about a group that doesn't balance. `remove` has the fewest uncleared lines whose
// removal balances it, in ascending order. Of several such sets, it's the one with the earliest
// first line, then the earliest second line, and so on. It's `stuck` if it's certain that the group
// can't balance without removing a cleared line, and `undecided` if the time limit came first.
pub type Remedy = remove(List<Int>) | stuck | undecided

// What the searches see of a group. A cleared leg counts toward the net, but isn't a candidate for
// removal.
pub type Candidates {
  pub readonly group: ProofOnly<List<Leg>>,
  pub readonly cleared: ProofOnly<Set<Int>>,
  pub readonly net: i128,
  pub readonly legs: List<Leg>,
  pub readonly amounts: List<Cents>,
}
  claim @group.size <= 1 << 48 and are_in_file_order(@group) and are_in_file_order(@legs)
  claim @net == @group.sum(leg => leg.cents) and -max_net <= @net <= max_net
  claim @legs == uncleared(@group, @cleared) and @amounts == @legs.map(leg => leg.cents)

pub fn Candidates.new(group: [Leg], cleared: Set<Int>) -> Candidates {
  proved require are_in_file_order(group)
  claim result.group == group and identical(result.cleared, cleared)

  proof net_is_small(group)
  legs = group.filter(leg => not cleared.has(leg.line))
  Candidates {
    group: proof_only(group),
    cleared: proof_only(cleared),
    net: group.sum(leg => i128(leg.cents)),
    amounts: legs.map(leg => leg.cents),
    legs,
  }
}

// Whether the legs sum to zero once those on these lines are removed.
pub spec fn balances(legs: [Leg], lines: [Int]) -> Bool {
  legs.filter(leg => not lines.has(leg.line)).sum(leg => leg.cents) == 0
}

// Those of the lines that hold one of the legs, once each and in the legs' order.
pub spec fn lines_among(legs: [Leg], lines: [Int]) -> [Int] {
  legs.filter(leg => lines.has(leg.line)).map(leg => leg.line)
}

// Whether none of these lines is cleared, and removing them balances the legs.
pub spec fn will_do(legs: [Leg], cleared: Set<Int>, lines: [Int]) -> Bool {
  balances(legs, lines) and every line in lines { not cleared.has(line) }
}

// Whether these lines will do, and any others that would are more, or are as many and come no
// earlier.
pub spec fn is_best(legs: [Leg], cleared: Set<Int>, lines: [Int]) -> Bool {
  lines == lines_among(legs, lines) and will_do(legs, cleared, lines) and every other: List<Int> {
    if will_do(legs, cleared, other) { is_no_worse(lines, lines_among(legs, other)) }
  }
}

pub spec fn is_stuck(legs: [Leg], cleared: Set<Int>) -> Bool {
  every lines: List<Int> { not will_do(legs, cleared, lines) }
}

pub spec fn is_no_worse(lines: [Int], rival: [Int]) -> Bool {
  lines.size < rival.size or (lines.size == rival.size and comes_no_later(lines, rival))
}

// Compares two sets by their first lines, then by their second, and so on.
pub spec fn comes_no_later(lines: [Int], rival: [Int]) -> Bool {
  if lines.size == 0 { return true }
  if rival.size == 0 { return false }
  lines[0] < rival[0] or (lines[0] == rival[0] and comes_no_later(lines[1..], rival[1..]))
}

pub proof fn remedy_is_unique(legs: [Leg], cleared: Set<Int>, remedy: Remedy, other: Remedy) {
  require is_right_if_decided(legs, cleared, remedy), is_right_if_decided(legs, cleared, other)
  claim remedy is :undecided or other is :undecided or remedy == other

  if remedy is :remove(lines) and other is :remove(rival) { only_equal_sets_tie(lines, rival) }
}

proof fn only_equal_sets_tie(lines: [Int], rival: [Int]) {
  require comes_no_later(lines, rival), comes_no_later(rival, lines)
  decreases lines.size
  claim lines == rival

  if lines.size > 0 { only_equal_sets_tie(lines[1..], rival[1..]) }
}

pub spec fn is_right_if_decided(legs: [Leg], cleared: Set<Int>, remedy: Remedy) -> Bool {
  match remedy {
    :remove(lines) => is_best(legs, cleared, lines)
    :stuck => is_stuck(legs, cleared)
    :undecided => true
  }
}

pub spec fn uncleared(legs: [Leg], cleared: Set<Int>) -> [Leg] {
  legs.filter(leg => not cleared.has(leg.line))
}

pub spec fn is_progress_on(legs: [Leg], cleared: Set<Int>, progress: Progress) -> Bool {
  amounts = uncleared(legs, cleared).map(leg => leg.cents)
  search.is_progress_on(amounts, legs.sum(leg => leg.cents), progress)
}

// Goes on from `progress` until the group is decided or the turn is over.
pub fn find_remedy(candidates: Candidates, edit progress: Progress, edit turn: Turn) -> Remedy {
  spec legs = candidates.group
  spec cleared = candidates.cleared

  proved require is_progress_on(legs, cleared, progress)
  claim is_right_if_decided(legs, cleared, result) and is_progress_on(legs, cleared, progress)
  claim turn.end == (old turn).end and if turn.end is none { result is not :undecided }

  match search.smallest_subset(candidates.amounts, candidates.net, edit progress, edit turn) {
    :smallest(positions) => {
      lines = positions.map(at => candidates.legs[at].line)
      proof smallest_subset_is_best(legs, cleared, candidates.amounts, positions.size, lines)
      :remove(lines)
    }
    :no_subset => {
      proof no_subset_is_stuck(legs, cleared, candidates.amounts)
      :stuck
    }
    :unfinished => :undecided
  }
}

// What follows shows that the search's terms, which are about positions, mean what `is_best` says.

pub spec fn lines_at(legs: [Leg], positions: [Int]) -> [Int] {
  require every at in positions { 0 <= at < legs.size }

  positions.map(at => legs[at].line)
}

pub spec fn cents_on(legs: [Leg], lines: [Int]) -> Int {
  legs.filter(leg => lines.has(leg.line)).sum(leg => leg.cents)
}

proof fn smallest_subset_is_best(
  legs: [Leg],
  cleared: Set<Int>,
  amounts: [Cents],
  count: Int,
  lines: [Int],
) {
  spec open = uncleared(legs, cleared)
  spec net = legs.sum(leg => leg.cents)

  require are_in_file_order(legs), amounts == open.map(leg => leg.cents)
  require can_reach(amounts, 0, count, net)
  require count == 0 or not can_reach(amounts, 0, count - 1, net)
  require lines == lines_at(open, earliest(amounts, 0, count, net)), lines.size == count

  claim is_best(legs, cleared, lines)

  earliest_adds_up(open, amounts, 0, count, net, lines)
  only_uncleared_legs_go(legs, cleared, lines)
  prove every other: List<Int> {
    if will_do(legs, cleared, other) { is_no_worse(lines, lines_among(legs, other)) }
  } by {
    only_uncleared_legs_go(legs, cleared, other)
    earliest_is_no_later(open, amounts, 0, count, other)
    earliest_is_no_later(open, amounts, 0, count - 1, other)
  }
}

proof fn no_subset_is_stuck(legs: [Leg], cleared: Set<Int>, amounts: [Cents]) {
  spec open = uncleared(legs, cleared)

  require are_in_file_order(legs), amounts == open.map(leg => leg.cents)
  require not can_reach(amounts, 0, amounts.size, legs.sum(leg => leg.cents))

  claim is_stuck(legs, cleared)

  prove every lines: List<Int> { not will_do(legs, cleared, lines) } by {
    if will_do(legs, cleared, lines) {
      only_uncleared_legs_go(legs, cleared, lines)
      earliest_is_no_later(open, amounts, 0, amounts.size, lines)
    }
  }
}

// Lines that aren't cleared can be judged among the uncleared legs alone.
pub proof fn only_uncleared_legs_go(legs: [Leg], cleared: Set<Int>, lines: [Int]) {
  spec open = uncleared(legs, cleared)

  require every line in lines { not cleared.has(line) }

  claim lines_among(open, lines) == lines_among(legs, lines)
  claim balances(legs, lines) == (cents_on(open, lines) == legs.sum(leg => leg.cents))

  clearing_hides_no_other_leg(legs, cleared, lines)
  removes_the_net(legs, lines)
}

proof fn clearing_hides_no_other_leg(legs: [Leg], cleared: Set<Int>, lines: [Int]) {
  require every line in lines { not cleared.has(line) }
  decreases legs.size
  claim identical(
    uncleared(legs, cleared).filter(leg => lines.has(leg.line)),
    legs.filter(leg => lines.has(leg.line)),
  )

  last = legs.last() else return
  before = legs[..legs.size - 1]
  clearing_hides_no_other_leg(before, cleared, lines)
  filter_join(uncleared(before, cleared), uncleared([last], cleared), leg => lines.has(leg.line))
}

// Removing all of a group's lines balances it, so it takes a cleared line to make it stuck.
pub proof fn only_clearing_makes_stuck(legs: [Leg], cleared: Set<Int>) {
  require legs.size <= 1 << 48
  claim if cleared.is_empty() { not is_stuck(legs, cleared) }

  all = legs.map(leg => leg.line)
  filter_none(legs, leg => not all.has(leg.line))
  prove if cleared.is_empty() { will_do(legs, cleared, all) }
}

proof fn net_is_small(legs: [Leg]) {
  decreases legs.size
  claim subsets.is_small(legs.sum(leg => leg.cents), legs.size)

  if legs.size > 0 { net_is_small(legs[..legs.size - 1]) }
}

proof fn removes_the_net(legs: [Leg], lines: [Int]) {
  claim balances(legs, lines) == (cents_on(legs, lines) == legs.sum(leg => leg.cents))

  filter_sum(legs, leg => lines.has(leg.line), leg => leg.cents)
}

// The earliest positions hold different legs, whose cents add up to the target.
proof fn earliest_adds_up(
  legs: [Leg],
  amounts: [Cents],
  start: Int,
  count: Int,
  target: Int,
  lines: [Int],
) {
  spec positions = earliest(amounts, start, count, target)

  require are_in_file_order(legs), amounts == legs.map(leg => leg.cents)
  require 0 <= start <= legs.size, can_reach(amounts, start, count, target)
  require every at in start..legs.size { lines.has(legs[at].line) == positions.has(at) }
  decreases legs.size - start

  claim lines_among(legs[start..], lines) == lines_at(legs, positions)
  claim cents_on(legs[start..], lines) == target

  if start == legs.size { return }
  split_first(legs, start, lines)
  if positions.has(start) {
    earliest_adds_up(legs, amounts, start + 1, count - 1, target - amounts[start], lines)
  } else {
    earliest_adds_up(legs, amounts, start + 1, count, target, lines)
  }
}

// The search misses no set of lines, and what it finds for the same cents comes no later.
proof fn earliest_is_no_later(legs: [Leg], amounts: [Cents], start: Int, count: Int, other: [Int]) {
  require are_in_file_order(legs), amounts == legs.map(leg => leg.cents), 0 <= start <= legs.size

  spec rival = lines_among(legs[start..], other)
  spec target = cents_on(legs[start..], other)

  decreases legs.size - start

  claim every line in rival {
    any at in start..legs.size { legs[at].line == line }
  }

  claim if rival.size <= count { can_reach(amounts, start, count, target) }
  claim if rival.size <= count {
    comes_no_later(lines_at(legs, earliest(amounts, start, count, target)), rival)
  }

  if start == legs.size { return }
  split_first(legs, start, other)
  earliest_is_no_later(legs, amounts, start + 1, count - 1, other)
  earliest_is_no_later(legs, amounts, start + 1, count, other)
}

pub proof fn split_first(legs: [Leg], start: Int, lines: [Int]) {
  require 0 <= start < legs.size

  spec first = legs[start]
  spec rest = legs[start + 1..]

  claim if lines.has(first.line) {
    lines_among(legs[start..], lines) == [first.line] + lines_among(rest, lines)
      and cents_on(legs[start..], lines) == first.cents + cents_on(rest, lines)
  } else {
    lines_among(legs[start..], lines) == lines_among(rest, lines)
      and cents_on(legs[start..], lines) == cents_on(rest, lines)
  }

  filter_join([first], rest, leg => lines.has(leg.line))
}
