// Shares the time until a deadline among the groups. Only one is searched at a time, and its tables
// are dropped when its turn ends, so many hard groups take no more memory than one.

import ./batch { Leg, are_in_file_order }
import ./removal { Remedy }
import ./search { Progress }
import ./turn { Turn }

// The first round is short. It clears the easy groups away, so that the others get long turns,
// which they need to build their tables.
const first_round_divisor = 16

// The first round may run this far past the deadline, so that the easy groups get their answers
// even if parsing took up the time.
const first_round_grace = 500ms

// A group that isn't solved yet, by its position among all of them.
data Waiting { at: Size, legs: Size, progress: Progress }

type Weight = Int where 1 <= it <= 1 << 58

pub spec fn are_remedies_for(groups: [[Leg]], cleared: Set<Int>, remedies: [Remedy]) -> Bool {
  remedies.size == groups.size
    and every at, remedy in remedies { removal.is_right_if_decided(groups[at], cleared, remedy) }
}

spec fn can_resume(groups: [[Leg]], cleared: Set<Int>, each: Waiting) -> Bool {
  each.at < groups.size
    and are_in_file_order(groups[each.at])
    and removal.is_progress_on(groups[each.at], cleared, each.progress)
}

// Returns a remedy for each group. With no deadline, each one is searched to the end.
pub fn remedies_for(groups: [[Leg]], cleared: Set<Int>, deadline: MonotonicTime?) -> List<Remedy> {
  proved require every legs in groups { are_in_file_order(legs) }
  claim are_remedies_for(groups, cleared, result)
  claim if deadline is none {
    every remedy in result { remedy is not :undecided }
  }

  if deadline is some(end) { return remedies_by(groups, cleared, end) }

  var remedies = List<Remedy>()
  for legs in groups {
    var progress = Progress(), turn = Turn.endless()
    remedies.push(removal.find_remedy(legs, cleared, edit progress, edit turn))
  }

  remedies
}

fn remedies_by(groups: [[Leg]], cleared: Set<Int>, deadline: MonotonicTime) -> List<Remedy> {
  proved require every legs in groups { are_in_file_order(legs) }
  claim are_remedies_for(groups, cleared, result)

  var remedies = List.filled(groups.size, Remedy.undecided)
  var waiting =
    List.filled_by(groups.size, at => Waiting { at, legs: groups[at].size, progress: Progress() })

  // The smallest go first, since a large group is likelier to overrun its turn.
  waiting.sort_by_int(each => each.legs)

  now = Clock.monotonic()
  first_end = now + (deadline - now) / first_round_divisor
  run_round(
    groups,
    cleared,
    edit waiting,
    edit remedies,
    first_end,
    cutoff: deadline + first_round_grace,
  )
  loop {
    decreases waiting.size

    unsolved = waiting.size
    run_round(groups, cleared, edit waiting, edit remedies, deadline, cutoff: deadline)

    // A round's last turn lasts until its end, so if that group wasn't decided, the time is up.
    if waiting.size == unsolved { return remedies }
  }
}

// Gives each waiting group its share of the time until `end`, and keeps those that aren't solved.
// A turn may overrun, so a round may too, but no turn starts after `cutoff`.
fn run_round(
  groups: [[Leg]],
  cleared: Set<Int>,
  edit waiting: List<Waiting>,
  edit remedies: List<Remedy>,
  end: MonotonicTime,
  cutoff: MonotonicTime,
) {
  proved require are_remedies_for(groups, cleared, remedies),
    every each in waiting { can_resume(groups, cleared, each) }
  claim are_remedies_for(groups, cleared, remedies)
    and every each in waiting { can_resume(groups, cleared, each) }
  claim waiting.size <= old waiting.size

  weights = weights_of(waiting.map(each => each.legs))
  var weight_left = weights.sum(weight => i128(weight))
  for place, edit each in waiting {
    invariant weight_left == weights[place..].sum()

    now = Clock.monotonic()
    if now >= cutoff { break }
    var turn = Turn(now + share_of(end - now, weights[place], weight_left), each.legs)
    weight_left -= weights[place]
    remedies[each.at] = removal.find_remedy(groups[each.at], cleared, edit each.progress, edit turn)
  }

  waiting.retain(each => remedies[each.at] is :undecided)
}

// Half of the time is shared equally and half by size, since even an easy group takes long if it's
// large.
fn weights_of(sizes: [Size]) -> List<Weight> {
  claim result.size == sizes.size

  if sizes.is_empty() { return [] }
  mean = Size(sizes.sum(size => i128(size)) / sizes.size)
  sizes.map(size => 1 + size + mean)
}

fn share_of(time: Duration, weight: Weight, total: i128) -> Duration {
  require weight <= total

  Int(i128(time.micros()) * weight / total) * 1us
}
