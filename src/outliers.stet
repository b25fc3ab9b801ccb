// Splits a group into its regular amounts and a few outliers, since bounds are far tighter without
// those. An amount is an outlier if it isn't a multiple of the unit that the others share, such as
// a dollar, or if it dwarfs the others, as a payroll's debit does.

import ./amount { Cents }
import ./subsets { can_reach, is_small }

// Each outlier doubles the choices that a step of the search goes through.
const max_outliers = 4

// An amount dwarfs another if it's more than this many times as large.
const dwarfing_factor = 16

pub type Unit = Int where it > 0

// A regular amount is a multiple of `unit`, and is no further from zero than `largest`.
pub data Scale { unit: Unit, largest: i128 }

// Some of the outliers. `first` is the position of the earliest, or the end if there are none.
pub data Choice { first: Size, count: Size, sum: i128 }

pub fn Scale.is_regular(self, cents: Cents) -> Bool {
  cents % @unit == 0 and cents.abs() <= @largest
}

// Allows only a few outliers. The unit has the first call on those, and large amounts get the rest.
pub fn scale_of(amounts: [Cents]) -> Scale {
  unit = unit_of(amounts)
  spare = max_outliers - amounts.count(cents => cents % unit != 0)

  // Only the `spare` largest multiples may be outliers, so they're measured against the next one.
  next_largest = largest_multiples(amounts, unit, spare + 1).last() else 0
  Scale { unit, largest: dwarfing_factor * i128(next_largest) }
}

// The sizes of the `count` largest amounts that are multiples of `unit`, largest first.
fn largest_multiples(amounts: [Cents], unit: Unit, count: Int) -> List<Int> {
  var sizes = List<Int>()
  for cents in amounts {
    size = cents.abs()
    is_too_small = sizes.size >= count and sizes.last() is some(least) and size <= least
    if is_too_small or cents % unit != 0 { continue }

    sizes.insert(sizes.partition_point(other => other >= size), size)
    if sizes.size > count { _ = sizes.pop() }
  }

  sizes
}

// The largest unit that all but a few of the amounts are multiples of.
fn unit_of(amounts: [Cents]) -> Unit {
  // For each unit that's still possible, the fewest outliers that it has met. The unit 0 hasn't
  // been given a regular amount yet.
  var units = Map<Cents, Int>()
  units[0] = 0

  // There may be thousands of units, and a turn can't end here. So a multiple of them all is kept,
  // which spares most amounts a pass over them.
  var multiple = 0
  for cents in amounts {
    if multiple.gcd(cents) == multiple { continue }
    if units.all((unit, _) => unit.gcd(cents) == unit) {
      multiple = multiple.gcd(cents)
      continue
    }

    var next = Map<Cents, Int>()
    for unit, outliers in units {
      edit fewest = next.get_or_insert(unit.gcd(cents), outliers)
      fewest = min(fewest, outliers)
    }

    for unit, outliers in units {
      if outliers >= max_outliers { continue }
      edit fewest = next.get_or_insert(unit, outliers + 1)
      fewest = min(fewest, outliers + 1)
    }

    units = next
  }

  var largest = 1
  for unit, _ in units { largest = max(largest, unit) }
  largest
}

// Whether `regular` is the amounts in units, with a zero in place of each outlier.
pub spec fn is_regular_part(amounts: [Cents], scale: Scale, regular: [Cents]) -> Bool {
  regular.size == amounts.size and every at, cents in amounts {
    regular[at] == if scale.is_regular(cents) { cents / scale.unit } else { 0 }
  }
}

// Whether the choices hold every subset of the outliers from `start` on.
pub spec fn are_choices(amounts: [Cents], scale: Scale, start: Int, choices: [Choice]) -> Bool {
  lists(choices, amounts.size, 0, 0) and every choice in choices {
    0 <= start <= choice.first <= amounts.size
      and choice.count <= amounts.size - choice.first
      and is_small(choice.sum, choice.count)
      and every at in start..choice.first {
        scale.is_regular(amounts[at])
          or lists(choices, at, choice.count + 1, choice.sum + amounts[at])
      }
  }
}

spec fn lists(choices: [Choice], first: Int, count: Int, sum: Int) -> Bool {
  any choice in choices {
    choice.first == first and choice.count == count and choice.sum == sum
  }
}

pub fn choices_of(amounts: [Cents], scale: Scale) -> List<Choice> {
  claim are_choices(amounts, scale, 0, result)

  var choices: List<Choice> = [Choice { first: amounts.size, count: 0, sum: 0 }]
  for at, cents in reverse amounts {
    invariant are_choices(amounts, scale, at, choices)

    if scale.is_regular(cents) { continue }
    choices.append(choices.map(each => Choice {
      first: at,
      count: each.count + 1,
      sum: each.sum + cents,
    }))
  }

  choices
}

// Whether regular amounts can make up what this choice of outliers leaves of the target.
spec fn leads_to(
  regular: [Cents],
  unit: Unit,
  choice: Choice,
  start: Int,
  count: Int,
  target: Int,
) -> Bool {
  start <= choice.first
    and choice.count <= count
    and (target - choice.sum) % unit == 0
    and can_reach(regular, start, count - choice.count, (target - choice.sum) / unit)
}

pub proof fn some_choice_leads_there(
  amounts: [Cents],
  scale: Scale,
  regular: [Cents],
  choices: [Choice],
  start: Int,
  count: Int,
  target: Int,
) {
  require is_regular_part(amounts, scale, regular), are_choices(amounts, scale, 0, choices)
  require 0 <= start <= amounts.size, count >= 0
  decreases amounts.size - start
  claim if can_reach(amounts, start, count, target) {
    any choice in choices { leads_to(regular, scale.unit, choice, start, count, target) }
  }

  if start == amounts.size or count == 0 { return }
  rest = target - amounts[start]
  some_choice_leads_there(amounts, scale, regular, choices, start + 1, count - 1, rest)
  some_choice_leads_there(amounts, scale, regular, choices, start + 1, count, target)
}
