// Rules out a target if, whichever outliers are taken, the regular amounts can't make up the rest.

import ./amount { Cents }
import ./ceiling { Ceiling }
import ./headroom { max_regular_rest, max_rest }
import ./outliers { Choice, Scale }
import ./subsets { can_reach }
import ./window { Window, are_windows_of }

pub type Bounds {
  pub readonly amounts: [Cents],
  scale: Scale,
  pub readonly choices: List<Choice>,
  // The amounts in units, with a zero in place of each outlier.
  pub readonly regular: List<Cents>,
  // These see only the regular amounts. The floor is a ceiling on their negatives.
  ceiling: Ceiling,
  floor: Ceiling,
}
  claim outliers.are_choices(@amounts, @scale, 0, @choices)
  claim outliers.is_regular_part(@amounts, @scale, @regular)
  claim @ceiling.amounts == @regular and are_negated(@regular, @floor.amounts)

pub fn Bounds.new(amounts: [Cents]) -> Bounds {
  claim result.amounts == amounts

  scale = outliers.scale_of(amounts)
  regular: List<Cents> =
    amounts.map(cents => if scale.is_regular(cents) { cents / scale.unit } else { 0 })
  Bounds {
    amounts,
    scale,
    choices: outliers.choices_of(amounts, scale),
    floor: Ceiling(regular.map(cents => -cents)),
    ceiling: Ceiling(regular),
    regular,
  }
}

// Whether it's certain that no `count` or fewer amounts from `start` on add up to `target`. It
// takes constant time, unless `may_scan` lets it pass over the amounts for a tighter bound.
pub fn Bounds.rules_out(
  self,
  start: Size,
  count: Size,
  target: i128,
  may_scan: Bool,
  windows: [Window],
) -> Bool {
  require start <= @amounts.size
  proved require -max_rest <= target <= max_rest, are_windows_of(@regular, windows)
  claim if result { not can_reach(@amounts, start, count, target) }

  proof outliers.some_choice_leads_there(@amounts, @scale, @regular, @choices, start, count, target)
  for choice in @choices {
    rest = @rest_after(choice, start, count, target) else continue
    left = count - choice.count
    if window.any_rules_out(windows, @regular, start, left, rest) { continue }
    if not @rules_out_regular(start, left, rest, may_scan) { return false }
  }

  true
}

// The units that the regular amounts have to make up in a whole search that takes these outliers,
// or none if it's certain that they can't.
pub fn Bounds.regular_target(self, choice: Choice, count: Size, target: i128) -> i128? {
  proved require -max_rest <= target <= max_rest, @choices.has(choice)
  claim if result is some(rest) { -max_regular_rest <= rest <= max_regular_rest }

  rest = try @rest_after(choice, 0, count, target)
  if @rules_out_regular(0, count - choice.count, rest, true) { return none }
  rest
}

// The units that the regular amounts have to make up, or none if these outliers can't be the
// choice.
fn Bounds.rest_after(self, choice: Choice, start: Size, count: Size, target: i128) -> i128? {
  proved require -max_rest <= target <= max_rest, subsets.is_small(choice.sum, choice.count)

  if choice.first < start or choice.count > count { return none }
  rest = target - choice.sum
  if rest % @scale.unit != 0 { return none }
  rest / @scale.unit
}

fn Bounds.rules_out_regular(self, start: Size, count: Size, target: i128, may_scan: Bool) -> Bool {
  require start <= @amounts.size
  proved require -max_regular_rest <= target <= max_regular_rest
  claim if result { not can_reach(@regular, start, count, target) }

  if count == 0 { return target != 0 }
  proof negated_reach(@regular, @floor.amounts, start, count, target)
  @ceiling.rules_out(start, count, target, may_scan)
    or @floor.rules_out(start, count, -target, may_scan)
}

spec fn are_negated(amounts: [Cents], negated: [Cents]) -> Bool {
  negated.size == amounts.size and every at, cents in amounts { negated[at] == -cents }
}

proof fn negated_reach(amounts: [Cents], negated: [Cents], start: Int, count: Int, target: Int) {
  require are_negated(amounts, negated), 0 <= start <= amounts.size
  decreases amounts.size - start
  claim can_reach(amounts, start, count, target) == can_reach(negated, start, count, -target)

  if start == amounts.size { return }
  negated_reach(amounts, negated, start + 1, count - 1, target - amounts[start])
  negated_reach(amounts, negated, start + 1, count, target)
}
