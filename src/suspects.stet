// Names the lines that could have been removed from a group in place of those that were chosen.

import ./amount { Cents }
import ./batch { are_in_file_order }
import ./leg_line { Leg }
import ./removal {
  Candidates, Remedy, cents_on, is_best, lines_among, lines_at, uncleared, will_do,
}
import ./ties { Sweep, can_reach_without, is_in_a_set }
import ./turn { Turn }

// A group's other suspects. `found` has every line that's in some smallest balancing set with no
// cleared line, but isn't among the lines to remove, in ascending order. If it's empty, the lines
// to remove are the only such set, or the group is stuck. They're `undecided` if the time limit
// came before all of them were known.
pub type Suspects = not_asked | found(List<Int>) | undecided

// Whether these lines will do, and no fewer would.
spec fn is_smallest(legs: [Leg], cleared: Set<Int>, lines: [Int]) -> Bool {
  lines == lines_among(legs, lines) and will_do(legs, cleared, lines) and every other: List<Int> {
    if will_do(legs, cleared, other) { lines.size <= lines_among(legs, other).size }
  }
}

spec fn is_suspect(legs: [Leg], cleared: Set<Int>, line: Int) -> Bool {
  any set: List<Int> { is_smallest(legs, cleared, set) and set.has(line) }
}

// Whether the two lists are together exactly the suspects, once each, with the others in order.
spec fn are_the_others(legs: [Leg], cleared: Set<Int>, lines: [Int], others: [Int]) -> Bool {
  (every line: Int {
    is_suspect(legs, cleared, line) == (lines.has(line) or others.has(line))
  })
    and (every line in others { not lines.has(line) })
    and is_ascending(others)
}

spec fn is_ascending(lines: [Int]) -> Bool {
  every later in 0..lines.size {
    every earlier in 0..later { lines[earlier] < lines[later] }
  }
}

pub spec fn are_right_if_found(
  legs: [Leg],
  cleared: Set<Int>,
  remedy: Remedy,
  suspects: Suspects,
) -> Bool {
  :found(others) = suspects else return true
  match remedy {
    :remove(lines) => are_the_others(legs, cleared, lines, others)
    :stuck => others.size == 0
    :undecided => false
  }
}

pub spec fn is_sweep_of(legs: [Leg], cleared: Set<Int>, remedy: Remedy, sweep: Sweep) -> Bool {
  amounts = uncleared(legs, cleared).map(leg => leg.cents)
  ties.is_new(sweep)
    or (remedy is :remove(lines)
      and ties.is_sweep_of(amounts, lines.size, legs.sum(leg => leg.cents), sweep))
}

// Goes on from `sweep` until all of the suspects are known or the turn is over.
pub fn find_others(
  candidates: Candidates,
  remedy: Remedy,
  edit sweep: Sweep,
  edit turn: Turn,
) -> Suspects {
  spec legs = candidates.group
  spec cleared = candidates.cleared

  proved require removal.is_right_if_decided(legs, cleared, remedy)
  proved require is_sweep_of(legs, cleared, remedy, sweep)
  claim result is not :not_asked and are_right_if_found(legs, cleared, remedy, result)
  claim if (old turn).end is none and remedy is not :undecided { result is :found(_) }
  claim is_sweep_of(legs, cleared, remedy, sweep)

  if remedy is :stuck { return :found([]) }
  :remove(lines) = remedy else return :undecided

  Candidates { net, amounts, .. } = candidates
  removed = Set.of(lines)
  proof members_are_suspects(legs, cleared, amounts, lines)
  var known = List<Int>()
  for at, leg in candidates.legs {
    if removed.has(leg.line) { known.push(at) }
  }

  members = ties.members_of_sets(amounts, lines.size, net, known, edit sweep, edit turn)
    else return :undecided
  others = lines_where(candidates.legs, members, except: removed)
  proof others_complete_the_suspects(legs, cleared, lines, members, others)
  :found(others)
}

fn lines_where(legs: [Leg], is_chosen: [Bool], except: Set<Int>) -> List<Int> {
  proved require are_in_file_order(legs), is_chosen.size == legs.size
  claim is_ascending(result)
  claim every line: Int {
    result.has(line)
      == (is_chosen_before(legs, is_chosen, legs.size, line) and not except.has(line))
  }

  var lines = List<Int>()
  for at, leg in legs {
    if is_chosen[at] and not except.has(leg.line) { lines.push(leg.line) }
  }

  lines
}

spec fn is_chosen_before(legs: [Leg], is_chosen: [Bool], end: Int, line: Int) -> Bool {
  require end <= legs.size, end <= is_chosen.size

  any at in 0..end { is_chosen[at] and legs[at].line == line }
}

// What follows shows that the sweep's terms, which are about positions, mean what `is_suspect`
// says.

proof fn others_complete_the_suspects(
  legs: [Leg],
  cleared: Set<Int>,
  lines: [Int],
  members: [Bool],
  others: [Int],
) {
  spec open = uncleared(legs, cleared)

  require members.size == open.size, is_ascending(others)
  require every at, leg in open { members[at] == is_suspect(legs, cleared, leg.line) }
  require every line in lines { is_suspect(legs, cleared, line) }
  require every line: Int {
    others.has(line) == (is_chosen_before(open, members, open.size, line) and not lines.has(line))
  }

  claim are_the_others(legs, cleared, lines, others)

  prove every line: Int {
    is_suspect(legs, cleared, line) == is_chosen_before(open, members, open.size, line)
  } by {
    suspect_is_uncleared(legs, cleared, line)
  }
}

proof fn suspect_is_uncleared(legs: [Leg], cleared: Set<Int>, line: Int) {
  claim if is_suspect(legs, cleared, line) {
    any leg in uncleared(legs, cleared) { leg.line == line }
  }
}

proof fn members_are_suspects(legs: [Leg], cleared: Set<Int>, amounts: [Cents], lines: List<Int>) {
  spec open = uncleared(legs, cleared)
  spec net = legs.sum(leg => leg.cents)

  require are_in_file_order(open), amounts == open.map(leg => leg.cents)
  require is_best(legs, cleared, lines), legs.size <= 1 << 48

  claim every line in lines { is_suspect(legs, cleared, line) }
  claim every at, leg in open {
    is_in_a_set(amounts, lines.size, net, at) == is_suspect(legs, cleared, leg.line)
  } by {
    suspect_is_member(legs, cleared, amounts, lines, at)
    if is_in_a_set(amounts, lines.size, net, at) {
      member_is_suspect(legs, cleared, amounts, lines, at)
    }
  }
}

proof fn suspect_is_member(
  legs: [Leg],
  cleared: Set<Int>,
  amounts: [Cents],
  lines: List<Int>,
  at: Int,
) {
  spec open = uncleared(legs, cleared)
  spec net = legs.sum(leg => leg.cents)

  require amounts == open.map(leg => leg.cents), 0 <= at < open.size
  require is_smallest(legs, cleared, lines)

  claim if is_suspect(legs, cleared, open[at].line) { is_in_a_set(amounts, lines.size, net, at) }

  prove every set: List<Int> {
    if is_smallest(legs, cleared, set) and set.has(open[at].line) {
      is_in_a_set(amounts, lines.size, net, at)
    }
  } by {
    removal.only_uncleared_legs_go(legs, cleared, set)
    rest_of_set_is_reached(open, amounts, set, at, 0)
  }
}

// The sweep misses no set of lines that has the leg at `at`.
proof fn rest_of_set_is_reached(legs: [Leg], amounts: [Cents], set: [Int], at: Int, start: Int) {
  require amounts == legs.map(leg => leg.cents), 0 <= start <= legs.size
  require 0 <= at < legs.size, set.has(legs[at].line)

  spec count = lines_among(legs[start..], set).size - if start <= at { 1 } else { 0 }
  spec rest = cents_on(legs[start..], set) - if start <= at { amounts[at] } else { 0 }

  decreases legs.size - start

  claim count >= 0 and can_reach_without(amounts, at, start, count, rest)

  if start == legs.size { return }
  removal.split_first(legs, start, set)
  rest_of_set_is_reached(legs, amounts, set, at, start + 1)
}

proof fn member_is_suspect(
  legs: [Leg],
  cleared: Set<Int>,
  amounts: [Cents],
  lines: List<Int>,
  at: Int,
) {
  spec open = uncleared(legs, cleared)
  spec net = legs.sum(leg => leg.cents)

  require are_in_file_order(open), amounts == open.map(leg => leg.cents)
  require is_smallest(legs, cleared, lines), is_in_a_set(amounts, lines.size, net, at)

  claim is_suspect(legs, cleared, open[at].line)

  rest = net - amounts[at]
  positions = set_with(amounts, at, 0, lines.size - 1, rest)
  set = lines_at(open, positions)
  set_adds_up(open, amounts, at, 0, lines.size - 1, rest, set)
  removal.only_uncleared_legs_go(legs, cleared, set)

  // It will do, and it's no larger than the lines to remove.
  prove is_smallest(legs, cleared, set)
}

// The positions from `start` on of a set that has `at`, and whose other amounts add up to `rest`.
spec fn set_with(amounts: [Cents], at: Int, start: Int, count: Int, rest: Int) -> [Int] {
  decreases max(amounts.size - start, 0)
  claim every each in result { 0 <= each and start <= each < amounts.size }
  claim result.size <= max(count, 0) + if start <= at { 1 } else { 0 }
  claim if 0 <= start <= at < amounts.size { result.has(at) }

  if not 0 <= start < amounts.size { return [] }
  if start == at { return [at] + set_with(amounts, at, start + 1, count, rest) }
  if count > 0 and can_reach_without(amounts, at, start + 1, count - 1, rest - amounts[start]) {
    [start] + set_with(amounts, at, start + 1, count - 1, rest - amounts[start])
  } else {
    set_with(amounts, at, start + 1, count, rest)
  }
}

proof fn set_adds_up(
  legs: [Leg],
  amounts: [Cents],
  at: Int,
  start: Int,
  count: Int,
  rest: Int,
  set: [Int],
) {
  spec positions = set_with(amounts, at, start, count, rest)

  require amounts == legs.map(leg => leg.cents), 0 <= start <= legs.size, 0 <= at < legs.size
  require can_reach_without(amounts, at, start, count, rest)
  require every each in start..legs.size { set.has(legs[each].line) == positions.has(each) }
  decreases legs.size - start

  claim lines_among(legs[start..], set) == lines_at(legs, positions)
  claim cents_on(legs[start..], set) == rest + if start <= at { amounts[at] } else { 0 }

  if start == legs.size { return }
  removal.split_first(legs, start, set)
  if start != at and positions.has(start) {
    set_adds_up(legs, amounts, at, start + 1, count - 1, rest - amounts[start], set)
  } else {
    set_adds_up(legs, amounts, at, start + 1, count, rest, set)
  }
}
