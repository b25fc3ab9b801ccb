// Rules out a target if, whichever outliers are taken, the regular ones can't make up the rest.

import ./amount { Cents }
import ./ceiling { Ceiling }
import ./headroom { max_regular_rest, max_rest }
import ./outliers { Choice, Scale }
import ./subsets { can_reach }
import ./turn { Turn }
import ./window { Plan, Window }

// The windows keep about this many cells among them, which take 256 MB.
const max_cells = 1 << 27

// Even planning a window would slow a batch of many small groups, so these steps earn nothing.
const unpaid_steps = 1 << 14

pub type Bounds {
  pub readonly amounts: [Cents],
  scale: Scale,
  choices: List<Choice>,
  // The amounts in units, with a zero in place of each outlier.
  pub readonly regular: List<Cents>,
  // These see only the regular amounts. The floor is a ceiling on their negatives.
  ceiling: Ceiling,
  floor: Ceiling,
  windows: List<Window>,
  // The windows that the search is paying for.
  plans: List<Plan>,
  // How many more steps it takes before they're planned or built, or none if it gets no more.
  steps_until_growth: Int?,
}
  claim outliers.are_choices(@amounts, @scale, 0, @choices)
  claim outliers.is_regular_part(@amounts, @scale, @regular)
  claim @ceiling.amounts == @regular and are_negated(@regular, @floor.amounts)
  claim every each in @windows { window.is_window_of(@regular, each) }

pub fn Bounds.new(amounts: [Cents]) -> Bounds {
  claim result.amounts == amounts

  scale = outliers.scale_of(amounts)
  regular: List<Cents> =
    amounts.map(cents => if scale.is_regular(cents) { cents / scale.unit } else { 0 })
  Bounds {
    amounts,
    scale,
    choices: outliers.choices_of(amounts, scale),
    floor: Ceiling(regular.map(cents => -cents)),
    ceiling: Ceiling(regular),
    regular,
    windows: [],
    plans: [],
    steps_until_growth: none,
  }
}

// Whether it's certain that no `count` or fewer amounts from `start` on add up to `target`. It
// takes constant time, unless `may_scan` lets it pass over the amounts for a tighter bound.
pub fn Bounds.rules_out(self, start: Size, count: Size, target: i128, may_scan: Bool) -> Bool {
  require start <= @amounts.size
  proved require -max_rest <= target <= max_rest
  claim if result { not can_reach(@amounts, start, count, target) }

  proof outliers.some_choice_leads_there(@amounts, @scale, @regular, @choices, start, count, target)
  for choice in @choices {
    rest = @rest_after(choice, start, count, target) else continue
    left = count - choice.count
    if @has_window_against(start, left, rest) { continue }
    if not @rules_out_regular(start, left, rest, may_scan) { return false }
  }

  true
}

fn Bounds.has_window_against(self, start: Size, count: Size, target: i128) -> Bool {
  claim if result { not can_reach(@regular, start, count, target) }

  for each in @windows {
    if each.rules_out(@regular, start, count, target) { return true }
  }

  false
}

// Call this before each search. One that passes over the amounts only once gets no windows.
pub fn Bounds.start_search(edit self) {
  claim @amounts == old @amounts

  @plans.clear()
  @steps_until_growth = 2 * @amounts.size + unpaid_steps
}

// Counts a step of a search for `count` or fewer amounts that add up to `target`. Its windows are
// built only once it has taken about as long as they would, so an easy group never pays for them.
pub fn Bounds.count_step(edit self, count: Size, target: i128, edit turn: Turn) {
  proved require -max_rest <= target <= max_rest
  claim @amounts == old @amounts and turn.end == (old turn).end

  steps = @steps_until_growth.take() else return
  if steps > 0 {
    @steps_until_growth = steps - 1
  } else if @plans.is_empty() {
    @plans = @plans_for(count, target) else return
    cells = @plans.sum(plan => i128(plan.cells))
    @steps_until_growth = Int.of(cells / cells_per_step(count))
  } else {
    @windows.clear()
    room = max_cells / @plans.size
    for plan in @plans {
      @windows.push(Window(@regular, plan, room, edit turn) else return)
    }
  }
}

// How many cells can be filled in about the time of a step. A scan passes over as many amounts as
// may be taken, but many searches need no scans, so a long one is never counted in full.
fn cells_per_step(count: Size) -> Int { 1024 + 16 * min(count, 4096) }

// Plans a window for each choice of outliers that may lead to the target. It returns none if
// those are built already, or if one would be too wide, since the search would be as slow with the
// rest.
fn Bounds.plans_for(self, count: Size, target: i128) -> List<Plan>? {
  proved require -max_rest <= target <= max_rest

  var plans = List<Plan>()
  for choice in @choices {
    rest = @rest_after(choice, 0, count, target) else continue
    if @rules_out_regular(0, count - choice.count, rest, true) { continue }
    plans.push(try window.plan(@regular, count, rest))
  }

  if plans.all(plan => @windows.any(each => each.is_for(count, plan.target))) { return none }
  plans
}

// The units that the regular amounts have to make up, or none if these outliers can't be the
// choice.
fn Bounds.rest_after(self, choice: Choice, start: Size, count: Size, target: i128) -> i128? {
  proved require -max_rest <= target <= max_rest, subsets.is_small(choice.sum, choice.count)

  if choice.first < start or choice.count > count { return none }
  rest = target - choice.sum
  if rest % @scale.unit != 0 { return none }
  rest / @scale.unit
}

fn Bounds.rules_out_regular(self, start: Size, count: Size, target: i128, may_scan: Bool) -> Bool {
  require start <= @amounts.size
  proved require -max_regular_rest <= target <= max_regular_rest
  claim if result { not can_reach(@regular, start, count, target) }

  if count == 0 { return target != 0 }
  proof negated_reach(@regular, @floor.amounts, start, count, target)
  @ceiling.rules_out(start, count, target, may_scan)
    or @floor.rules_out(start, count, -target, may_scan)
}

spec fn are_negated(amounts: [Cents], negated: [Cents]) -> Bool {
  negated.size == amounts.size and every at, cents in amounts { negated[at] == -cents }
}

proof fn negated_reach(amounts: [Cents], negated: [Cents], start: Int, count: Int, target: Int) {
  require are_negated(amounts, negated), 0 <= start <= amounts.size
  decreases amounts.size - start
  claim can_reach(amounts, start, count, target) == can_reach(negated, start, count, -target)

  if start == amounts.size { return }
  negated_reach(amounts, negated, start + 1, count - 1, target - amounts[start])
  negated_reach(amounts, negated, start + 1, count, target)
}
