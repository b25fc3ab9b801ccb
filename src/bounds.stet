// Rules out a target if, whichever odd amounts are taken, the round ones can't make up the rest.

import ./amount { Cents }
import ./ceiling { Ceiling }
import ./round { Choice, Unit }
import ./subsets { can_reach }

pub type Bounds {
  pub readonly amounts: [Cents],
  unit: Unit,
  odd_choices: List<Choice>,
  // These see only the round amounts, in units. A ceiling on their negatives is a floor under them.
  ceiling: Ceiling,
  floor: Ceiling,
}
  claim round.are_choices(@amounts, @unit, 0, @odd_choices)
  claim round.is_round_part(@amounts, @unit, @ceiling.ranking.amounts)
  claim are_negated(@ceiling.ranking.amounts, @floor.ranking.amounts)

pub fn Bounds.new(amounts: [Cents]) -> Bounds {
  claim result.amounts == amounts

  unit = round.unit_of(amounts)
  round_part: List<Cents> = amounts.map(cents => if cents % unit == 0 { cents / unit } else { 0 })
  Bounds {
    amounts,
    unit,
    odd_choices: round.odd_choices(amounts, unit),
    floor: Ceiling(round_part.map(cents => -cents)),
    ceiling: Ceiling(round_part),
  }
}

// Whether it's certain that no `count` or fewer amounts from `start` on add up to `target`. It
// takes constant time, unless `may_scan` lets it pass over the amounts for a tighter bound.
pub fn Bounds.rules_out(self, start: Size, count: Size, target: i128, may_scan: Bool) -> Bool {
  spec round_part = @ceiling.ranking.amounts

  require start <= @amounts.size
  proved require -(1 << 119) <= target <= 1 << 119
  claim if result { not can_reach(@amounts, start, count, target) }

  proof round.some_choice_leads_there(
    @amounts, @unit, round_part, @odd_choices, start, count, target,
  )
  for odd in @odd_choices {
    rest = @rest_after(odd, start, count, target) else continue
    if not @rules_out_round(start, count - odd.count, rest, may_scan) { return false }
  }

  true
}

// The units that the round amounts have to make up, or none if these odd ones can't be the choice.
fn Bounds.rest_after(self, odd: Choice, start: Size, count: Size, target: i128) -> i128? {
  proved require -(1 << 119) <= target <= 1 << 119, subsets.is_small(odd.sum, odd.count)

  if odd.first < start or odd.count > count { return none }
  rest = target - odd.sum
  if rest % @unit != 0 { return none }
  rest / @unit
}

fn Bounds.rules_out_round(self, start: Size, count: Size, target: i128, may_scan: Bool) -> Bool {
  spec round_part = @ceiling.ranking.amounts

  require start <= @amounts.size
  proved require -(1 << 120) <= target <= 1 << 120
  claim if result { not can_reach(round_part, start, count, target) }

  if count == 0 { return target != 0 }
  proof negated_reach(round_part, @floor.ranking.amounts, start, count, target)
  @ceiling.rules_out(start, count, target, may_scan)
    or @floor.rules_out(start, count, -target, may_scan)
}

spec fn are_negated(amounts: [Cents], negated: [Cents]) -> Bool {
  negated.size == amounts.size and every at, cents in amounts { negated[at] == -cents }
}

proof fn negated_reach(amounts: [Cents], negated: [Cents], start: Int, count: Int, target: Int) {
  require are_negated(amounts, negated), 0 <= start <= amounts.size
  decreases amounts.size - start
  claim can_reach(amounts, start, count, target) == can_reach(negated, start, count, -target)

  if start == amounts.size { return }
  negated_reach(amounts, negated, start + 1, count - 1, target - amounts[start])
  negated_reach(amounts, negated, start + 1, count, target)
}
