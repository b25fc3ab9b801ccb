// Chooses the lines to remove from one settlement group.

import ./amount { Cents }
import ./batch { Leg, are_in_file_order }
import ./search { Progress }
import ./subsets { can_reach, earliest }
import ./turn { Turn }

// What to do about a group that doesn't balance. `remove` has the fewest lines whose removal
// balances it, in ascending order. Of several such sets, it's the one with the earliest first line,
// then the earliest second line, and so on. It's `undecided` if the time limit came first.
pub type Remedy = remove(List<Int>) | undecided

// Whether the legs sum to zero once those on these lines are removed.
pub spec fn balances(legs: [Leg], lines: [Int]) -> Bool {
  legs.filter(leg => not lines.has(leg.line)).sum(leg => leg.cents) == 0
}

// Those of the lines that hold one of the legs, once each and in the legs' order.
pub spec fn lines_among(legs: [Leg], lines: [Int]) -> [Int] {
  legs.filter(leg => lines.has(leg.line)).map(leg => leg.line)
}

// Whether removing these lines balances the legs, and any other lines that would are more, or are
// as many and come no earlier.
pub spec fn is_best(legs: [Leg], lines: [Int]) -> Bool {
  lines == lines_among(legs, lines) and balances(legs, lines) and every other: List<Int> {
    if balances(legs, other) { is_no_worse(lines, lines_among(legs, other)) }
  }
}

pub spec fn is_no_worse(lines: [Int], rival: [Int]) -> Bool {
  lines.size < rival.size or (lines.size == rival.size and comes_no_later(lines, rival))
}

// Compares two sets by their first lines, then by their second, and so on.
pub spec fn comes_no_later(lines: [Int], rival: [Int]) -> Bool {
  if lines.size == 0 { return true }
  if rival.size == 0 { return false }
  lines[0] < rival[0] or (lines[0] == rival[0] and comes_no_later(lines[1..], rival[1..]))
}

pub proof fn best_is_unique(legs: [Leg], lines: [Int], rival: [Int]) {
  require is_best(legs, lines), is_best(legs, rival)
  claim lines == rival

  only_equal_sets_tie(lines, rival)
}

proof fn only_equal_sets_tie(lines: [Int], rival: [Int]) {
  require comes_no_later(lines, rival), comes_no_later(rival, lines)
  decreases lines.size
  claim lines == rival

  if lines.size > 0 { only_equal_sets_tie(lines[1..], rival[1..]) }
}

pub spec fn is_best_if_decided(legs: [Leg], remedy: Remedy) -> Bool {
  if remedy is :remove(lines) { is_best(legs, lines) }
}

pub spec fn is_progress_on(legs: [Leg], progress: Progress) -> Bool {
  search.is_progress_on(legs.map(leg => leg.cents), legs.sum(leg => leg.cents), progress)
}

// Goes on from `progress` until the group is solved or the turn is over.
pub fn find_remedy(legs: [Leg], edit progress: Progress, edit turn: Turn) -> Remedy {
  proved require are_in_file_order(legs), is_progress_on(legs, progress)
  claim is_best_if_decided(legs, result) and is_progress_on(legs, progress)
  claim if (old turn).end is none { result is :remove(_) }

  amounts = legs.map(leg => leg.cents)
  net = legs.sum(leg => i128(leg.cents))
  outcome = search.smallest_subset(amounts, net, edit progress, edit turn)
  :smallest(positions) = outcome else return :undecided
  lines = positions.map(at => legs[at].line)
  proof smallest_subset_is_best(legs, amounts, positions.size, lines)
  :remove(lines)
}

// What follows shows that the search's terms, which are about positions, mean what `is_best` says.

spec fn lines_at(legs: [Leg], positions: [Int]) -> [Int] {
  require every at in positions { 0 <= at < legs.size }

  positions.map(at => legs[at].line)
}

spec fn cents_on(legs: [Leg], lines: [Int]) -> Int {
  legs.filter(leg => lines.has(leg.line)).sum(leg => leg.cents)
}

proof fn smallest_subset_is_best(legs: [Leg], amounts: [Cents], count: Int, lines: [Int]) {
  spec net = amounts.sum()

  require are_in_file_order(legs), amounts == legs.map(leg => leg.cents)
  require can_reach(amounts, 0, count, net)
  require count == 0 or not can_reach(amounts, 0, count - 1, net)
  require lines == lines_at(legs, earliest(amounts, 0, count, net)), lines.size == count

  claim is_best(legs, lines)

  prove net == legs.sum(leg => leg.cents)
  earliest_adds_up(legs, amounts, 0, count, net, lines)
  removes_the_net(legs, lines)
  prove every other: List<Int> {
    if balances(legs, other) { is_no_worse(lines, lines_among(legs, other)) }
  } by {
    earliest_is_no_later(legs, amounts, 0, count, other)
    earliest_is_no_later(legs, amounts, 0, count - 1, other)
  }
}

proof fn removes_the_net(legs: [Leg], lines: [Int]) {
  claim balances(legs, lines) == (cents_on(legs, lines) == legs.sum(leg => leg.cents))

  filter_sum(legs, leg => lines.has(leg.line), leg => leg.cents)
}

// The earliest positions hold different legs, whose cents add up to the target.
proof fn earliest_adds_up(
  legs: [Leg],
  amounts: [Cents],
  start: Int,
  count: Int,
  target: Int,
  lines: [Int],
) {
  spec positions = earliest(amounts, start, count, target)

  require are_in_file_order(legs), amounts == legs.map(leg => leg.cents)
  require 0 <= start <= legs.size, can_reach(amounts, start, count, target)
  require every at in start..legs.size { lines.has(legs[at].line) == positions.has(at) }
  decreases legs.size - start

  claim lines_among(legs[start..], lines) == lines_at(legs, positions)
  claim cents_on(legs[start..], lines) == target

  if start == legs.size { return }
  split_first(legs, start, lines)
  if positions.has(start) {
    earliest_adds_up(legs, amounts, start + 1, count - 1, target - amounts[start], lines)
  } else {
    earliest_adds_up(legs, amounts, start + 1, count, target, lines)
  }
}

// The search misses no set of lines, and what it finds for the same cents comes no later.
proof fn earliest_is_no_later(legs: [Leg], amounts: [Cents], start: Int, count: Int, other: [Int]) {
  require are_in_file_order(legs), amounts == legs.map(leg => leg.cents), 0 <= start <= legs.size

  spec rival = lines_among(legs[start..], other)
  spec target = cents_on(legs[start..], other)

  decreases legs.size - start

  claim every line in rival {
    any at in start..legs.size { legs[at].line == line }
  }

  claim if rival.size <= count { can_reach(amounts, start, count, target) }
  claim if rival.size <= count {
    comes_no_later(lines_at(legs, earliest(amounts, start, count, target)), rival)
  }

  if start == legs.size { return }
  split_first(legs, start, other)
  earliest_is_no_later(legs, amounts, start + 1, count - 1, other)
  earliest_is_no_later(legs, amounts, start + 1, count, other)
}

proof fn split_first(legs: [Leg], start: Int, lines: [Int]) {
  require 0 <= start < legs.size

  spec first = legs[start]
  spec rest = legs[start + 1..]

  claim if lines.has(first.line) {
    lines_among(legs[start..], lines) == [first.line] + lines_among(rest, lines)
      and cents_on(legs[start..], lines) == first.cents + cents_on(rest, lines)
  } else {
    lines_among(legs[start..], lines) == lines_among(rest, lines)
      and cents_on(legs[start..], lines) == cents_on(rest, lines)
  }

  filter_join([first], rest, leg => lines.has(leg.line))
}
