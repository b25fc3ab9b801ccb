// Lists the fewest amounts that make each sum in a span, with a cell for each. That's far quicker
// to fill than a Map, but only of use where the sums are close together.

import ./amount { Cents }
import ./headroom { max_span_end }
import ./subsets { can_reach }

// A layer this wide takes 16 MB.
pub const max_width = 1 << 23

pub type Sum = i128 where -max_span_end <= it <= max_span_end

// The sums from `low` up to but not including `high`.
pub data Span { low: Sum, high: Sum }

// What the amounts from `start` on can make of the needed sums. `fewest` has a cell for each sum
// from `first` on, and a needed sum that has no cell takes more amounts than the layer's limit.
pub data Layer { start: Size, needed: Span, first: Sum, fewest: List<u16> }

pub spec fn misses_nothing(amounts: [Cents], limit: Int, layer: Layer) -> Bool {
  every sum: i128 {
    every count in 0..=limit {
      if layer.needed.low <= sum < layer.needed.high
          and can_reach(amounts, layer.start, count, sum) {
        lists(layer, sum, count)
      }
    }
  }
}

spec fn lists(layer: Layer, sum: Int, count: Int) -> Bool {
  0 <= sum - layer.first < layer.fewest.size and layer.fewest[sum - layer.first] <= count
}

// The layer that comes after the last amount, and so has only the sum 0.
pub fn Layer.at_end(amounts: [Cents], needed: Span) -> Layer {
  Layer { start: amounts.size, needed, first: 0, fewest: [0] }
}

// Whether this is a needed sum, and it takes more than `count` amounts if any make it.
pub fn Layer.rules_out(self, count: Size, target: i128) -> Bool {
  claim result == (@needed.low <= target < @needed.high and not lists(self, target, count))

  if not @needed.low <= target < @needed.high { return false }
  at = target - @first
  not 0 <= at < @fewest.size or @fewest[Int(at)] > count
}

// Puts one more amount in front of this layer's, or returns none if that makes it too wide.
pub fn Layer.next(self, amounts: [Cents], limit: Size, needed: Span) -> Layer? {
  proved require 0 < @start <= amounts.size, misses_nothing(amounts, limit, self)
  proved require @needed.low + max(amounts[@start - 1], 0) <= needed.low
  proved require needed.high <= @needed.high + min(amounts[@start - 1], 0)
  claim if result is some(next) {
    next.start == @start - 1 and next.needed == needed and misses_nothing(amounts, limit, next)
  }

  cents = amounts[@start - 1]
  first = max(needed.low, @first + min(cents, 0))
  end = min(needed.high, @first + @fewest.size + max(cents, 0))
  if end - first > max_width { return none }

  fewest = List.filled(Int(max(end - first, 0)), u16.max_value())
  var next = Layer { start: @start - 1, needed, first, fewest }

  // Each sum is made either without the new amount or with it.
  next.merge(self, 0, 0)
  next.merge(self, cents, 1)
  next.trim(limit)
  next
}

// Takes in the sums of another layer, with `count` more amounts that add `cents` to each.
fn Layer.merge(edit self, other: Layer, cents: Cents, count: u16) {
  claim @start == old @start and @needed == old @needed
  claim @first == old @first and @fewest.size == old @fewest.size
  claim every at, cell in @fewest {
    from = @first + at - cents - other.first
    cell <= (old @fewest)[at]
      and if 0 <= from < other.fewest.size { cell <= other.fewest[from] + count }
  }

  shift = other.first + cents - @first
  begin = max(shift, 0)
  end = min(shift + other.fewest.size, @fewest.size)
  if begin >= end { return }
  others = other.fewest[Int(begin - shift)..Int(end - shift)]
  lower(edit @fewest[Int(begin)..Int(end)], others, count)
}

// A cell stops at its largest value, which stands for that many amounts or more, or for none.
simd fn lower(edit cells: [u16], others: [u16], count: u16) {
  require cells.size == others.size
  claim every at, cell in cells { cell <= (old cells)[at] and cell <= others[at] + count }

  for at in 0..cells.size { cells[at] = min(cells[at], others[at].saturating_add(count)) }
}

// Drops the cells at either end that take more than `limit` amounts.
fn Layer.trim(edit self, limit: Size) {
  proved require @fewest.size == 0 or @first + @fewest.size <= @needed.high
  claim @start == old @start and @needed == old @needed
  claim every sum: i128 {
    every count in 0..=limit {
      if lists(old self, sum, count) { lists(self, sum, count) }
    }
  }

  begin = @fewest.find_where(cell => cell <= limit) else @fewest.size
  end = @fewest.find_last_where(cell => cell <= limit).map(last => last + 1) else begin
  @fewest.truncate(end)
  @fewest.remove_range(0, begin)
  @first += begin
}
