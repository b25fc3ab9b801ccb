// Plans a search's windows, and builds them once it has paid for them. A search pays in steps: it
// has to take about as long as the windows would, so an easy group never waits for any.

import ./amount { Cents }
import ./bounds { Bounds }
import ./headroom { max_rest }
import ./turn { Turn }
import ./window { Plan, Window, are_windows_of }

// The windows keep about this many cells among them, which take 256 MB.
const max_cells = 1 << 27

// Even planning a window would slow a batch of many small groups, so these steps earn nothing.
const unpaid_steps = 1 << 14

// Each search goes through these in order. It skips `paying` if new windows wouldn't help it.
type Stage = waiting_to_plan | paying(List<Plan>) | finished

pub type WindowBuilder {
  // These are of the regular amounts. They serve later searches too, until new ones are built.
  pub readonly windows: List<Window>,
  stage: Stage,
  steps_left_in_stage: Int,
}

pub fn WindowBuilder.new() -> WindowBuilder {
  claim result.windows.is_empty()

  WindowBuilder { windows: [], stage: :finished, steps_left_in_stage: 0 }
}

// Call this before each search of this many amounts. One that passes over them only once gets no
// windows.
pub fn WindowBuilder.start_search(edit self, amounts: Size) {
  claim identical(@windows, old @windows)

  @stage = :waiting_to_plan
  @steps_left_in_stage = 2 * amounts + unpaid_steps
}

// Counts a step of a search for `count` or fewer amounts that add up to `target`.
pub fn WindowBuilder.count_step(
  edit self,
  bounds: Bounds,
  count: Size,
  target: i128,
  edit turn: Turn,
) {
  proved require -max_rest <= target <= max_rest, are_windows_of(bounds.regular, @windows)
  claim are_windows_of(bounds.regular, @windows) and turn.end == (old turn).end

  if @steps_left_in_stage > 0 {
    @steps_left_in_stage -= 1
    return
  }

  match replace(edit @stage, :finished) {
    :waiting_to_plan => {
      plans = @plans_for(bounds, count, target) else return
      @steps_left_in_stage = price_in_steps(plans, count) else return
      @stage = :paying(plans)
    }
    :paying(plans) => @build(bounds.regular, plans, edit turn)
    :finished => {}
  }
}

// Plans a window for each choice of outliers that may lead to the target. It returns none if those
// are built already, or if one would be too wide, since the search would be as slow with the rest.
fn WindowBuilder.plans_for(self, bounds: Bounds, count: Size, target: i128) -> List<Plan>? {
  proved require -max_rest <= target <= max_rest

  var plans = List<Plan>()
  for choice in bounds.choices {
    rest = bounds.regular_target(choice, count, target) else continue
    plans.push(try window.plan(bounds.regular, count, rest))
  }

  if plans.all(plan => @windows.any(each => each.is_for(count, plan.target))) { return none }
  plans
}

// How many steps take about as long as building these would, or none if that's too many to count.
fn price_in_steps(plans: [Plan], count: Size) -> Int? {
  Int.of(plans.sum(plan => i128(plan.cells)) / cells_per_step(count))
}

// How many cells can be filled in about the time of a step. A scan passes over as many amounts as
// may be taken, but many searches need no scans, so a long one is never counted in full.
fn cells_per_step(count: Size) -> Int { 1024 + 16 * min(count, 4096) }

// Replaces the windows. If the turn ends first, it keeps those that it has finished.
fn WindowBuilder.build(edit self, regular: [Cents], plans: [Plan], edit turn: Turn) {
  claim are_windows_of(regular, @windows) and turn.end == (old turn).end

  @windows.clear()
  for plan in plans {
    @windows.push(Window(regular, plan, max_cells / plans.size, edit turn) else return)
  }
}
