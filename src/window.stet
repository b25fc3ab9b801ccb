// Lists the sums that a search for one target may still need at each position. Those are few and
// close together if the amounts are small, as a few prices are, or if the target takes nearly all
// of them. The search then goes almost straight to its answer.

import ./amount { Cents }
import ./headroom { max_needed, max_regular_rest }
import ./layer { Layer, Span, max_width, misses_nothing }
import ./subsets { can_reach }
import ./turn { Turn }

// A search crosses a short gap between layers sooner than fresh memory for them could be had.
const max_layers = 64

// A window to build. It answers for `limit` amounts or fewer, and fills about this many cells.
pub data Plan { target: i128, limit: Size, cells: Size }
  where -max_regular_rest <= target <= max_regular_rest

// The layers come latest start first. There isn't room for one at every position, so a layer stands
// in for the missing ones after it, and rules out less than they would.
pub type Window { plan: Plan, layers: List<Layer> }

spec fn is_window_of(amounts: [Cents], window: Window) -> Bool {
  every each in window.layers { misses_nothing(amounts, window.plan.limit, each) }
}

pub spec fn are_windows_of(amounts: [Cents], windows: [Window]) -> Bool {
  every each in windows { is_window_of(amounts, each) }
}

// Plans a window for a search of `count` amounts, or returns none if it would be too wide. A search
// that fails goes on to larger counts, so the plan covers some, or all if that costs little more.
pub fn plan(amounts: [Cents], count: Size, target: i128) -> Plan? {
  proved require -max_regular_rest <= target <= max_regular_rest

  limited = try plan_within(amounts, min(2 * count, amounts.size), target)
  whole = plan_within(amounts, amounts.size, target) else return limited
  if whole.cells <= 2 * limited.cells { whole } else { limited }
}

fn plan_within(amounts: [Cents], limit: Size, target: i128) -> Plan? {
  proved require -max_regular_rest <= target <= max_regular_rest

  // No layer is wider than the target is far from the most or the least that the amounts can make.
  // Nor is it wider than the sums of `limit` amounts, and of one more before it's trimmed.
  needed = needed_at_end(amounts, target)
  distance = max(min(1 - needed.low, needed.high), 0)
  spread = i128(max(amounts.max() else 0, 0)) - min(amounts.min() else 0, 0)
  width = min(distance, (limit + 1) * spread + 1)
  if width > max_width { return none }

  var copies = Map<Cents, Size>(), layers = 0
  for cents in amounts {
    if admit(edit copies, cents, limit) { layers += 1 }
  }

  Plan { target, limit, cells: try Size.of(width * layers) }
}

// Counts one more copy of an amount, unless `limit` of them are counted already. More than that can
// never be taken, so they need no layers.
fn admit(edit copies: Map<Cents, Size>, cents: Cents, limit: Size) -> Bool {
  edit counted = copies.get_or_insert(cents, 0)
  if counted >= limit { return false }
  counted += 1
  true
}

// What may be left of the target once some of the amounts are taken.
fn needed_at_end(amounts: [Cents], target: i128) -> Span {
  proved require -max_regular_rest <= target <= max_regular_rest
  claim -max_needed <= result.low <= max_needed and -max_needed <= result.high <= max_needed

  Span {
    low: target - amounts.sum(cents => i128(max(cents, 0))),
    high: target - amounts.sum(cents => i128(min(cents, 0))) + 1,
  }
}

// Builds a window that keeps about `room` cells, or returns none if the turn ends first.
pub fn Window.new(amounts: [Cents], plan: Plan, room: Size, edit turn: Turn) -> Window? {
  claim if result is some(window) { is_window_of(amounts, window) }
  claim turn.end == (old turn).end

  var needed = needed_at_end(amounts, plan.target)
  var front = Layer.at_end(amounts, needed), layers = List<Layer>(), copies = Map<Cents, Size>()
  for at, cents in reverse amounts {
    invariant front.start == at and misses_nothing(amounts, plan.limit, front)
    invariant every each, counted in copies { counted <= amounts[at..].count_of(each) }

    // A search that has come only this far can't have taken this amount yet.
    needed = Span { low: needed.low + max(cents, 0), high: needed.high + min(cents, 0) }
    if not admit(edit copies, cents, plan.limit) {
      prove every sum: i128 {
        every count in 0..=plan.limit {
          if can_reach(amounts, at, count, sum) { can_reach(amounts, at + 1, count, sum) }
        }
      } by {
        spare_copy_adds_nothing(amounts, cents, at + 1, count, sum)
      }

      front.start = at
      continue
    }

    turn.expect_slow_work()
    if turn.is_over() { return none }
    next = try front.next(amounts, plan.limit, needed)
    layers.push(replace(edit front, next))
    thin(edit layers, amounts.size + 1, room)
  }

  layers.push(front)
  Window { plan, layers }
}

pub fn Window.is_for(self, count: Size, target: i128) -> Bool {
  count <= @plan.limit and target == @plan.target
}

// Whether it's certain that no `count` or fewer amounts from `start` on add up to `target`.
fn Window.rules_out(self, amounts: [Cents], start: Size, count: Size, target: i128) -> Bool {
  proved require is_window_of(amounts, self)
  claim if result { not can_reach(amounts, start, count, target) }

  if count > @plan.limit { return false }

  // What an earlier start can't reach, this one can't either.
  nearest = @layers.first_where(each => each.start <= start) else return false
  nearest.rules_out(count, target)
}

pub fn any_rules_out(
  windows: [Window],
  amounts: [Cents],
  start: Size,
  count: Size,
  target: i128,
) -> Bool {
  proved require are_windows_of(amounts, windows)
  claim if result { not can_reach(amounts, start, count, target) }

  for each in windows {
    if each.rules_out(amounts, start, count, target) { return true }
  }

  false
}

// Makes room by dropping the layers that serve the fewest of the positions before `end`.
fn thin(edit layers: List<Layer>, end: Int, room: Size) {
  proved require end >= 0
  claim every each in layers { (old layers).has(each) }

  while layers.size > max_layers or layers.sum(each => i128(each.fewest.size)) > room {
    decreases layers.size

    served = List.filled_by(layers.size, at => {
      (if at == 0 { end } else { layers[at - 1].start }) - layers[at].start
    })

    _ = layers.remove(served.find_min_by(positions => positions) else return)
  }
}

// An amount is of no use if there are as many copies of it to come as may be taken.
proof fn spare_copy_adds_nothing(amounts: [Cents], cents: Cents, start: Int, count: Int, sum: Int) {
  require 0 <= start <= amounts.size, count <= amounts[start..].count_of(cents)
  decreases amounts.size - start
  claim if count > 0 and can_reach(amounts, start, count - 1, sum - cents) {
    can_reach(amounts, start, count, sum)
  }

  if count <= 0 or start == amounts.size { return }
  spare_copy_adds_nothing(amounts, cents, start + 1, count - 1, sum - amounts[start])
  if amounts[start] != cents {
    spare_copy_adds_nothing(amounts, cents, start + 1, count, sum)
  }
}
