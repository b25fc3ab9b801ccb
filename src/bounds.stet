// Rules out a target if, whichever odd amounts are taken, the round ones can't make up the rest.

import ./amount { Cents }
import ./ceiling { Ceiling }
import ./round { Choice, Scale }
import ./subsets { can_reach }
import ./turn { Turn }
import ./window { Plan, Window }

// The windows keep about this many cells among them, which take 256 MB.
const max_cells = 1 << 27

// Even planning a window would slow a batch of many small groups, so these steps earn nothing.
const unpaid_steps = 1 << 14

pub type Bounds {
  pub readonly amounts: [Cents],
  scale: Scale,
  odd_choices: List<Choice>,
  // These see only the round amounts, in units. The floor is a ceiling on their negatives.
  ceiling: Ceiling,
  floor: Ceiling,
  windows: List<Window>,
  // The windows that the search is paying for.
  plans: List<Plan>,
  // How many more steps it takes before they're planned or built, or none if it gets no more.
  steps_until_growth: Int?,
}
  claim round.are_choices(@amounts, @scale, 0, @odd_choices)
  claim round.is_round_part(@amounts, @scale, @ceiling.ranking.amounts)
  claim are_negated(@ceiling.ranking.amounts, @floor.ranking.amounts)
  claim every each in @windows { window.is_window_of(@ceiling.ranking.amounts, each) }

pub fn Bounds.new(amounts: [Cents]) -> Bounds {
  claim result.amounts == amounts

  scale = round.scale_of(amounts)
  round_part: List<Cents> =
    amounts.map(cents => if scale.is_round(cents) { cents / scale.unit } else { 0 })
  Bounds {
    amounts,
    scale,
    odd_choices: round.odd_choices(amounts, scale),
    floor: Ceiling(round_part.map(cents => -cents)),
    ceiling: Ceiling(round_part),
    windows: [],
    plans: [],
    steps_until_growth: none,
  }
}

// Whether it's certain that no `count` or fewer amounts from `start` on add up to `target`. It
// takes constant time, unless `may_scan` lets it pass over the amounts for a tighter bound.
pub fn Bounds.rules_out(self, start: Size, count: Size, target: i128, may_scan: Bool) -> Bool {
  spec round_part = @ceiling.ranking.amounts

  require start <= @amounts.size
  proved require -(1 << 119) <= target <= 1 << 119
  claim if result { not can_reach(@amounts, start, count, target) }

  proof round.some_choice_leads_there(
    @amounts, @scale, round_part, @odd_choices, start, count, target,
  )
  for odd in @odd_choices {
    rest = @rest_after(odd, start, count, target) else continue
    left = count - odd.count
    if @has_window_against(start, left, rest) { continue }
    if not @rules_out_round(start, left, rest, may_scan) { return false }
  }

  true
}

fn Bounds.has_window_against(self, start: Size, count: Size, target: i128) -> Bool {
  claim if result {
    not can_reach(@ceiling.ranking.amounts, start, count, target)
  }

  for each in @windows {
    if each.rules_out(@ceiling.ranking.amounts, start, count, target) { return true }
  }

  false
}

// Call this before each search. One that passes over the amounts only once gets no windows.
pub fn Bounds.start_search(edit self) {
  claim @amounts == old @amounts

  @plans.clear()
  @steps_until_growth = 2 * @amounts.size + unpaid_steps
}

// Counts a step of a search for `count` or fewer amounts that add up to `target`. Its windows are
// built only once it has taken about as long as they would, so an easy group never pays for them.
pub fn Bounds.count_step(edit self, count: Size, target: i128, edit turn: Turn) {
  proved require -(1 << 119) <= target <= 1 << 119
  claim @amounts == old @amounts and turn.end == (old turn).end

  steps = @steps_until_growth.take() else return
  if steps > 0 {
    @steps_until_growth = steps - 1
  } else if @plans.is_empty() {
    @plans = @plans_for(count, target) else return
    cells = @plans.sum(plan => i128(plan.cells))
    @steps_until_growth = Int.of(cells / cells_per_step(count))
  } else {
    @windows.clear()
    room = max_cells / @plans.size
    for plan in @plans {
      @windows.push(Window(@ceiling.ranking.amounts, plan, room, edit turn) else return)
    }
  }
}

// How many cells can be filled in about the time of a step. A scan passes over as many amounts as
// may be taken, but many searches need no scans, so a long one is never counted in full.
fn cells_per_step(count: Size) -> Int { 1024 + 16 * min(count, 4096) }

// Plans a window for each choice of odd amounts that may lead to the target. It returns none if
// those are built already, or if one would be too wide, since the search would be as slow with the
// rest.
fn Bounds.plans_for(self, count: Size, target: i128) -> List<Plan>? {
  proved require -(1 << 119) <= target <= 1 << 119

  var plans = List<Plan>()
  for odd in @odd_choices {
    rest = @rest_after(odd, 0, count, target) else continue
    if @rules_out_round(0, count - odd.count, rest, true) { continue }
    plans.push(try window.plan(@ceiling.ranking.amounts, count, rest))
  }

  if plans.all(plan => @windows.any(each => each.is_for(count, plan.target))) { return none }
  plans
}

// The units that the round amounts have to make up, or none if these odd ones can't be the choice.
fn Bounds.rest_after(self, odd: Choice, start: Size, count: Size, target: i128) -> i128? {
  proved require -(1 << 119) <= target <= 1 << 119, subsets.is_small(odd.sum, odd.count)

  if odd.first < start or odd.count > count { return none }
  rest = target - odd.sum
  if rest % @scale.unit != 0 { return none }
  rest / @scale.unit
}

fn Bounds.rules_out_round(self, start: Size, count: Size, target: i128, may_scan: Bool) -> Bool {
  spec round_part = @ceiling.ranking.amounts

  require start <= @amounts.size
  proved require -(1 << 120) <= target <= 1 << 120
  claim if result { not can_reach(round_part, start, count, target) }

  if count == 0 { return target != 0 }
  proof negated_reach(round_part, @floor.ranking.amounts, start, count, target)
  @ceiling.rules_out(start, count, target, may_scan)
    or @floor.rules_out(start, count, -target, may_scan)
}

spec fn are_negated(amounts: [Cents], negated: [Cents]) -> Bool {
  negated.size == amounts.size and every at, cents in amounts { negated[at] == -cents }
}

proof fn negated_reach(amounts: [Cents], negated: [Cents], start: Int, count: Int, target: Int) {
  require are_negated(amounts, negated), 0 <= start <= amounts.size
  decreases amounts.size - start
  claim can_reach(amounts, start, count, target) == can_reach(negated, start, count, -target)

  if start == amounts.size { return }
  negated_reach(amounts, negated, start + 1, count - 1, target - amounts[start])
  negated_reach(amounts, negated, start + 1, count, target)
}
