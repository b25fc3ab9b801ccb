// Splits a group into its round amounts, which are multiples of one unit such as a dollar, and the
// few odd ones that aren't. Only the odd ones can make up the odd cents of a target. An amount that
// dwarfs the others, as a payroll's debit does, is odd too. Bounds are far tighter without it.

import ./amount { Cents }
import ./subsets { can_reach, is_small }

// Each odd amount doubles the choices that a step of the search goes through.
const max_odd = 4

// An amount dwarfs another if it's more than this many times as large.
const dwarfing_factor = 16

pub type Unit = Int where it > 0

// A round amount is a multiple of `unit`, and is no further from zero than `largest`.
pub data Scale { unit: Unit, largest: i128 }

// Some of the odd amounts. `first` is the position of the earliest, or the end if there are none.
pub data Choice { first: Size, count: Size, sum: i128 }

pub fn Scale.is_round(self, cents: Cents) -> Bool { cents % @unit == 0 and cents.abs() <= @largest }

// Leaves only a few amounts odd. The unit has the first call on those, and then the largest do.
pub fn scale_of(amounts: [Cents]) -> Scale {
  unit = unit_of(amounts)
  spare = max_odd - amounts.count(cents => cents % unit != 0)

  // These are the largest multiples of the unit, smallest first. All but the first may be odd.
  var sizes = List<Int>()
  for cents in amounts {
    if sizes.size > spare and sizes.first() is some(least) and cents.abs() <= least { continue }
    if cents % unit != 0 { continue }
    sizes.push(cents.abs())
    sizes.sort()
    if sizes.size > spare + 1 { sizes.remove_range(0, 1) }
  }

  Scale { unit, largest: dwarfing_factor * i128(sizes.first() else 0) }
}

// The largest unit that all but a few of the amounts are multiples of.
fn unit_of(amounts: [Cents]) -> Unit {
  // For each unit that's still possible, the fewest odd amounts that it has met. The unit 0 hasn't
  // been given a round amount yet.
  var units = Map<Cents, Int>()
  units[0] = 0

  // There may be thousands of units, and a turn can't end here. So a multiple of them all is kept,
  // which spares most amounts a pass over them.
  var multiple = 0
  for cents in amounts {
    if multiple.gcd(cents) == multiple { continue }
    if units.all((unit, _) => unit.gcd(cents) == unit) {
      multiple = multiple.gcd(cents)
      continue
    }

    var next = Map<Cents, Int>()
    for unit, odd in units {
      edit fewest = next.get_or_insert(unit.gcd(cents), odd)
      fewest = min(fewest, odd)
    }

    for unit, odd in units {
      if odd >= max_odd { continue }
      edit fewest = next.get_or_insert(unit, odd + 1)
      fewest = min(fewest, odd + 1)
    }

    units = next
  }

  var largest = 1
  for unit, _ in units { largest = max(largest, unit) }
  largest
}

// Whether `round` is the amounts in units, with a zero in place of each odd one.
pub spec fn is_round_part(amounts: [Cents], scale: Scale, round: [Cents]) -> Bool {
  round.size == amounts.size and every at, cents in amounts {
    round[at] == if scale.is_round(cents) { cents / scale.unit } else { 0 }
  }
}

// Whether the choices hold every subset of the odd amounts from `start` on.
pub spec fn are_choices(amounts: [Cents], scale: Scale, start: Int, choices: [Choice]) -> Bool {
  lists(choices, amounts.size, 0, 0) and every choice in choices {
    0 <= start <= choice.first <= amounts.size
      and choice.count <= amounts.size - choice.first
      and is_small(choice.sum, choice.count)
      and every at in start..choice.first {
        scale.is_round(amounts[at])
          or lists(choices, at, choice.count + 1, choice.sum + amounts[at])
      }
  }
}

spec fn lists(choices: [Choice], first: Int, count: Int, sum: Int) -> Bool {
  any choice in choices {
    choice.first == first and choice.count == count and choice.sum == sum
  }
}

pub fn odd_choices(amounts: [Cents], scale: Scale) -> List<Choice> {
  claim are_choices(amounts, scale, 0, result)

  var choices: List<Choice> = [Choice { first: amounts.size, count: 0, sum: 0 }]
  for at, cents in reverse amounts {
    invariant are_choices(amounts, scale, at, choices)

    if scale.is_round(cents) { continue }
    choices.append(choices.map(each => Choice {
      first: at,
      count: each.count + 1,
      sum: each.sum + cents,
    }))
  }

  choices
}

// Whether round amounts can make up what this choice of odd ones leaves of the target.
spec fn leads_to(
  round: [Cents],
  unit: Unit,
  choice: Choice,
  start: Int,
  count: Int,
  target: Int,
) -> Bool {
  start <= choice.first
    and choice.count <= count
    and (target - choice.sum) % unit == 0
    and can_reach(round, start, count - choice.count, (target - choice.sum) / unit)
}

pub proof fn some_choice_leads_there(
  amounts: [Cents],
  scale: Scale,
  round: [Cents],
  choices: [Choice],
  start: Int,
  count: Int,
  target: Int,
) {
  require is_round_part(amounts, scale, round), are_choices(amounts, scale, 0, choices)
  require 0 <= start <= amounts.size, count >= 0
  decreases amounts.size - start
  claim if can_reach(amounts, start, count, target) {
    any choice in choices { leads_to(round, scale.unit, choice, start, count, target) }
  }

  if start == amounts.size or count == 0 { return }
  rest = target - amounts[start]
  some_choice_leads_there(amounts, scale, round, choices, start + 1, count - 1, rest)
  some_choice_leads_there(amounts, scale, round, choices, start + 1, count, target)
}
