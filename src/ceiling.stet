// Bounds the sum that some amounts can make. This is what settles a group such as a payroll, whose
// one debit can only be removed along with nearly all of its credits.

import ./amount { Cents }
import ./subsets { can_reach }

// The amounts from some position on. A gain is a positive amount, and a loss is the size of a
// negative one. Where there are none, the least is the largest Int.
data Suffix { least_gain: Cents, least_loss: Cents, greatest_gain: Cents, total_gain: i128 }

pub type Ceiling {
  pub readonly amounts: List<Cents>,
  // One for each position, counted from the end.
  suffixes: List<Suffix>,
  // The gains with their positions, largest first. Only the search's speed depends on these.
  ranked: List<(Int, Gain)>,
}
  claim @suffixes.size == @amounts.size + 1
  claim every size, suffix in @suffixes { describes(suffix, @amounts, @amounts.size - size) }

type Gain = Int where it >= 0

const no_cap = 0x7fff_ffff_ffff_ffff

spec fn describes(suffix: Suffix, amounts: [Cents], start: Int) -> Bool {
  require 0 <= start <= amounts.size

  suffix.total_gain == excess(amounts, start, 0, no_cap) and has_least(suffix, amounts, start)
}

spec fn has_least(suffix: Suffix, amounts: [Cents], start: Int) -> Bool {
  require 0 <= start <= amounts.size

  suffix.least_gain > 0 and suffix.least_loss > 0 and every at in start..amounts.size {
    amounts[at] >= suffix.least_gain or amounts[at] <= -suffix.least_loss or amounts[at] == 0
  }
}

// How far the amounts from `start` on stand above `level`, in all, leaving out those above `cap`.
spec fn excess(amounts: [Cents], start: Int, level: Int, cap: Int) -> Int {
  require 0 <= start <= amounts.size
  decreases amounts.size - start
  claim 0 <= result and (level < 0 or result <= (amounts.size - start) << 63)

  if start == amounts.size { return 0 }
  own = if level < amounts[start] <= cap { amounts[start] - level } else { 0 }
  own + excess(amounts, start + 1, level, cap)
}

pub fn Ceiling.new(take amounts: List<Cents>) -> Ceiling {
  claim result.amounts == old amounts

  most = Int.max_value()
  var suffix = Suffix { least_gain: most, least_loss: most, greatest_gain: 0, total_gain: 0 }
  var suffixes: List<Suffix> = [suffix], ranked = List<(Int, Gain)>()
  for at, cents in reverse amounts {
    invariant suffixes.size == amounts.size - at + 1 and describes(suffix, amounts, at)
    invariant every size, each in suffixes { describes(each, amounts, amounts.size - size) }

    if cents > 0 {
      suffix.least_gain = min(suffix.least_gain, cents)
      suffix.greatest_gain = max(suffix.greatest_gain, cents)
      suffix.total_gain += cents
      ranked.push((at, cents))
    } else if cents < 0 {
      suffix.least_loss = min(suffix.least_loss, -cents)
    }

    suffixes.push(suffix)
  }

  ranked.sort_by_int(((_, gain)) => -gain)
  Ceiling { amounts, suffixes, ranked }
}

// Whether it's certain that no `count` or fewer amounts from `start` on add up to `target`. It
// takes constant time, unless `may_scan` lets it pass over the amounts for a tighter bound.
pub fn Ceiling.rules_out(self, start: Size, count: Size, target: i128, may_scan: Bool) -> Bool {
  require start <= @amounts.size, count > 0
  proved require -(1 << 120) <= target <= 1 << 120
  claim if result { not can_reach(@amounts, start, count, target) }

  suffix = @suffixes[@amounts.size - start]

  // Either a loss is taken, and the other amounts make it up, or only gains are, and then none of
  // them is above the target.
  with_loss = target + suffix.least_loss
  needs_loss = target != 0 and target < suffix.least_gain
  proof ceiling_holds(@amounts, start, count, target, 0, suffix)
  if (if needs_loss { with_loss } else { target }) > suffix.total_gain { return true }
  if not may_scan or with_loss <= suffix.greatest_gain { return false }

  cap = Int(target.clamp(0, no_cap))
  gains_only = if needs_loss { Bound { level: 0, total: 0 } } else { @bound(start, count, cap) }
  if not needs_loss and target <= gains_only.total { return false }

  any_gains = @bound(start, count - 1, no_cap)
  proof ceiling_holds(@amounts, start, count, target, any_gains.level, suffix)
  proof capped_ceiling_holds(
    @amounts, start, count, target, cap, gains_only.level, any_gains.level, suffix,
  )
  with_loss > any_gains.total
}

// A bound on the sum of some gains, in which each counts as `level` plus whatever it has above
// that.
data Bound { level: Gain, total: i128 }

// Bounds the sum of `count` gains from `start` on, leaving out those above `cap`. Any level gives a
// true bound, and the one that's chosen makes it just the sum of the largest gains.
fn Ceiling.bound(self, start: Size, count: Size, cap: Int) -> Bound {
  require start <= @amounts.size
  claim result.total == count * result.level + excess(@amounts, start, result.level, cap)

  level = @ranked_gain(start, count, cap)
  Bound { level, total: i128(count) * level + excess_over(@amounts, start, level, cap) }
}

// Of the gains from `start` on that are within `cap`, returns the one that has `rank` larger ones,
// or 0 if there are too few.
fn Ceiling.ranked_gain(self, start: Size, rank: Size, cap: Int) -> Gain {
  var larger = 0
  for (at, gain) in @ranked {
    if at < start or gain > cap { continue }
    if larger == rank { return gain }
    larger += 1
  }

  0
}

fn excess_over(amounts: [Cents], start: Size, level: Gain, cap: Int) -> i128 {
  require start <= amounts.size
  claim result == excess(amounts, start, level, cap)

  var total = i128(0)
  for at in reverse start..amounts.size {
    invariant total == excess(amounts, at, level, cap)

    total += if amounts[at] <= cap { max(amounts[at], level) - level } else { 0 }
  }

  total
}

// Each amount that's taken adds at most `level`, plus whatever it has above that.
proof fn ceiling_holds(
  amounts: [Cents],
  start: Int,
  count: Int,
  target: Int,
  level: Int,
  suffix: Suffix,
) {
  require 0 <= start <= amounts.size, count >= 0, level >= 0
  require has_least(suffix, amounts, start)

  decreases amounts.size - start
  claim if can_reach(amounts, start, count, target) {
    target <= count * level + excess(amounts, start, level, no_cap)
  }

  claim if can_reach(amounts, start, count, target) and target != 0 and target < suffix.least_gain {
    target + suffix.least_loss <= (count - 1) * level + excess(amounts, start, level, no_cap)
  }

  if start == amounts.size or count == 0 { return }
  ceiling_holds(amounts, start + 1, count - 1, target - amounts[start], level, suffix)
  ceiling_holds(amounts, start + 1, count, target, level, suffix)
}

// An amount above the target can only be taken along with a loss.
proof fn capped_ceiling_holds(
  amounts: [Cents],
  start: Int,
  count: Int,
  target: Int,
  cap: Int,
  capped_level: Int,
  level: Int,
  suffix: Suffix,
) {
  require 0 <= start <= amounts.size, count >= 0, capped_level >= 0, level >= 0
  require target <= cap or cap == no_cap
  require has_least(suffix, amounts, start)
  decreases amounts.size - start
  claim if can_reach(amounts, start, count, target) {
    target <= count * capped_level + excess(amounts, start, capped_level, cap)
      or target + suffix.least_loss <= (count - 1) * level + excess(amounts, start, level, no_cap)
  }

  if start == amounts.size or count == 0 { return }
  rest = target - amounts[start]
  capped_ceiling_holds(amounts, start + 1, count, target, cap, capped_level, level, suffix)
  if 0 <= amounts[start] <= cap {
    capped_ceiling_holds(amounts, start + 1, count - 1, rest, cap, capped_level, level, suffix)
  } else {
    ceiling_holds(amounts, start + 1, count - 1, rest, level, suffix)
  }
}
