// Names the lines that could have been removed from a group in place of those that were chosen.

import ./batch { Leg, are_in_file_order }
import ./removal { Remedy, is_best, lines_among, uncleared, will_do }
import ./ties { Sweep }
import ./turn { Turn }

// A group's other suspects. `found` has every line that's in some smallest balancing set with no
// cleared line, but isn't among the lines to remove, in ascending order. If it's empty, the lines
// to remove are the only such set, or the group is stuck. They're `undecided` if the time limit
// came before all of them were known.
pub type Suspects = not_asked | found(List<Int>) | undecided

// Whether these lines will do, and no fewer would.
spec fn is_smallest(legs: [Leg], cleared: Set<Int>, lines: [Int]) -> Bool {
  lines == lines_among(legs, lines) and will_do(legs, cleared, lines) and every other: List<Int> {
    if will_do(legs, cleared, other) { lines.size <= lines_among(legs, other).size }
  }
}

spec fn is_suspect(legs: [Leg], cleared: Set<Int>, line: Int) -> Bool {
  any set: List<Int> { is_smallest(legs, cleared, set) and set.has(line) }
}

// Whether the two lists are together exactly the suspects, once each, with the others in order.
spec fn are_the_others(legs: [Leg], cleared: Set<Int>, lines: [Int], others: [Int]) -> Bool {
  (every line: Int {
    is_suspect(legs, cleared, line) == (lines.has(line) or others.has(line))
  })
    and (every line in others { not lines.has(line) })
    and every later in 0..others.size {
      every earlier in 0..later { others[earlier] < others[later] }
    }
}

pub spec fn are_right_if_found(
  legs: [Leg],
  cleared: Set<Int>,
  remedy: Remedy,
  suspects: Suspects,
) -> Bool {
  :found(others) = suspects else return true
  match remedy {
    :remove(lines) => are_the_others(legs, cleared, lines, others)
    :stuck => others.size == 0
    :undecided => false
  }
}

pub spec fn is_sweep_of(legs: [Leg], cleared: Set<Int>, remedy: Remedy, sweep: Sweep) -> Bool {
  amounts = uncleared(legs, cleared).map(leg => leg.cents)
  ties.is_new(sweep)
    or (remedy is :remove(lines)
      and ties.is_sweep_of(amounts, lines.size, legs.sum(leg => leg.cents), sweep))
}

// Goes on from `sweep` until all of the suspects are known or the turn is over.
pub fn find_others(
  legs: [Leg],
  cleared: Set<Int>,
  remedy: Remedy,
  edit sweep: Sweep,
  edit turn: Turn,
) -> Suspects {
  proved require are_in_file_order(legs), removal.is_right_if_decided(legs, cleared, remedy)
  proved require is_sweep_of(legs, cleared, remedy, sweep)
  claim result is not :not_asked and are_right_if_found(legs, cleared, remedy, result)
  claim if (old turn).end is none and remedy is not :undecided { result is :found(_) }
  claim is_sweep_of(legs, cleared, remedy, sweep)

  if remedy is :stuck { return :found([]) }
  :remove(lines) = remedy else return :undecided

  net = legs.sum(leg => i128(leg.cents))
  open = legs.filter(leg => not cleared.has(leg.line))
  amounts = open.map(leg => leg.cents)
  removed = Set.of(lines)
  var known = List<Int>()
  for at, leg in open {
    if removed.has(leg.line) { known.push(at) }
  }

  members = ties.members_of_sets(amounts, lines.size, net, known, edit sweep, edit turn)
    else return :undecided

  var others = List<Int>()
  for at, leg in open {
    if members[at] and not removed.has(leg.line) { others.push(leg.line) }
  }

  :found(others)
}
