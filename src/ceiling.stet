// Bounds the sum that some amounts can make. This is what settles a group such as a payroll, whose
// one debit can only be removed along with nearly all of its credits.

import ./amount { Cents }
import ./headroom { max_regular_rest }
import ./ranking { Ranking, excess }
import ./subsets { can_reach }

// The amounts from some position on. A gain is a positive amount, and a loss is the size of a
// negative one. Where there are none, the least is the largest Int.
data Suffix { least_gain: Cents, least_loss: Cents, greatest_gain: Cents, total_gain: i128 }

pub type Ceiling {
  pub readonly amounts: ProofOnly<List<Cents>>,
  ranking: Ranking,
  // One for each position, counted from the end.
  suffixes: List<Suffix>,
}
  claim @ranking.amounts == @amounts and @suffixes.size == @amounts.size + 1
  claim every size, suffix in @suffixes { describes(suffix, @amounts, @amounts.size - size) }

const no_cap = 0x7fff_ffff_ffff_ffff

spec fn describes(suffix: Suffix, amounts: [Cents], start: Int) -> Bool {
  require 0 <= start <= amounts.size

  suffix.total_gain == excess(amounts, start, 0, no_cap) and has_least(suffix, amounts, start)
}

spec fn has_least(suffix: Suffix, amounts: [Cents], start: Int) -> Bool {
  require 0 <= start <= amounts.size

  suffix.least_gain > 0 and suffix.least_loss > 0 and every at in start..amounts.size {
    amounts[at] >= suffix.least_gain or amounts[at] <= -suffix.least_loss or amounts[at] == 0
  }
}

pub fn Ceiling.new(amounts: [Cents]) -> Ceiling {
  claim result.amounts == amounts

  most = Int.max_value()
  var suffix = Suffix { least_gain: most, least_loss: most, greatest_gain: 0, total_gain: 0 }
  var suffixes: List<Suffix> = [suffix]
  for at, cents in reverse amounts {
    invariant suffixes.size == amounts.size - at + 1 and describes(suffix, amounts, at)

    if cents > 0 {
      suffix.least_gain = min(suffix.least_gain, cents)
      suffix.greatest_gain = max(suffix.greatest_gain, cents)
      suffix.total_gain += cents
    } else if cents < 0 {
      suffix.least_loss = min(suffix.least_loss, -cents)
    }

    suffixes.push(suffix)
  }

  Ceiling { amounts: proof_only(amounts), ranking: Ranking(amounts), suffixes }
}

// Whether it's certain that no `count` or fewer amounts from `start` on add up to `target`. It
// takes constant time, unless `may_scan` lets it pass over the amounts for a tighter bound.
pub fn Ceiling.rules_out(self, start: Size, count: Size, target: i128, may_scan: Bool) -> Bool {
  spec amounts = @amounts

  require count > 0
  proved require start <= @amounts.size, -max_regular_rest <= target <= max_regular_rest
  claim if result { not can_reach(amounts, start, count, target) }

  suffix = @suffixes[@suffixes.size - 1 - start]

  // Either a loss is taken, and the other amounts make it up, or only gains are, and then none of
  // them is above the target.
  with_loss = target + suffix.least_loss
  needs_loss = target != 0 and target < suffix.least_gain
  proof ceiling_holds(amounts, start, count, target, 0, suffix)
  if (if needs_loss { with_loss } else { target }) > suffix.total_gain { return true }
  if not may_scan or with_loss <= suffix.greatest_gain { return false }

  // A scan would find nothing if any `count` gains are enough, and none is above the target.
  if suffix.greatest_gain <= target and target <= i128(count) * suffix.least_gain { return false }

  cap = Int(target.clamp(0, no_cap))
  spec var capped_level = 0
  if not needs_loss {
    gains_only = @ranking.largest(start, count, cap)
    if target <= gains_only.total { return false }
    spec capped_level = gains_only.level

    // A second scan isn't needed if not even all of the gains could make up a loss.
    proof capped_ceiling_holds(amounts, start, count, target, cap, capped_level, 0, suffix)
    if with_loss > suffix.total_gain { return true }
  }

  others = @ranking.largest(start, count - 1, no_cap)
  proof ceiling_holds(amounts, start, count, target, others.level, suffix)
  proof capped_ceiling_holds(amounts, start, count, target, cap, capped_level, others.level, suffix)
  with_loss > others.total
}

// Each amount that's taken adds at most `level`, plus whatever it has above that.
proof fn ceiling_holds(
  amounts: [Cents],
  start: Int,
  count: Int,
  target: Int,
  level: Int,
  suffix: Suffix,
) {
  require 0 <= start <= amounts.size, count >= 0, level >= 0
  require has_least(suffix, amounts, start)

  decreases amounts.size - start
  claim if can_reach(amounts, start, count, target) {
    target <= count * level + excess(amounts, start, level, no_cap)
  }

  claim if can_reach(amounts, start, count, target) and target != 0 and target < suffix.least_gain {
    target + suffix.least_loss <= (count - 1) * level + excess(amounts, start, level, no_cap)
  }

  if start == amounts.size or count == 0 { return }
  ceiling_holds(amounts, start + 1, count - 1, target - amounts[start], level, suffix)
  ceiling_holds(amounts, start + 1, count, target, level, suffix)
}

// An amount above the target can only be taken along with a loss.
proof fn capped_ceiling_holds(
  amounts: [Cents],
  start: Int,
  count: Int,
  target: Int,
  cap: Int,
  capped_level: Int,
  level: Int,
  suffix: Suffix,
) {
  require 0 <= start <= amounts.size, count >= 0, capped_level >= 0, level >= 0
  require target <= cap or cap == no_cap
  require has_least(suffix, amounts, start)
  decreases amounts.size - start
  claim if can_reach(amounts, start, count, target) {
    target <= count * capped_level + excess(amounts, start, capped_level, cap)
      or target + suffix.least_loss <= (count - 1) * level + excess(amounts, start, level, no_cap)
  }

  if start == amounts.size or count == 0 { return }
  rest = target - amounts[start]
  capped_ceiling_holds(amounts, start + 1, count, target, cap, capped_level, level, suffix)
  if 0 <= amounts[start] <= cap {
    capped_ceiling_holds(amounts, start + 1, count - 1, rest, cap, capped_level, level, suffix)
  } else {
    ceiling_holds(amounts, start + 1, count - 1, rest, level, suffix)
  }
}
