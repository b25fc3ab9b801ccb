// Finds every amount that's in some smallest set. There may be far too many sets to list, so it
// asks of each amount whether the others can make up the rest of the target.

import ./amount { Cents }
import ./headroom { max_net }
import ./pruner { Pruner }
import ./search { Branch }
import ./subsets { can_reach }
import ./turn { Turn }

// Whether some `count` or fewer of the amounts from `start` on add up to `target`, without the one
// at `skipped`.
pub spec fn can_reach_without(
  amounts: [Cents],
  skipped: Int,
  start: Int,
  count: Int,
  target: Int,
) -> Bool {
  decreases max(amounts.size - start, 0)

  if target == 0 { return true }
  if count <= 0 or not 0 <= start < amounts.size { return false }
  (start != skipped
      and can_reach_without(amounts, skipped, start + 1, count - 1, target - amounts[start]))
    or can_reach_without(amounts, skipped, start + 1, count, target)
}

// Whether the amount at `at` is one of some `count` or fewer that add up to `target`.
pub spec fn is_in_a_set(amounts: [Cents], count: Int, target: Int, at: Int) -> Bool {
  0 <= at < amounts.size
    and count > 0
    and can_reach_without(amounts, at, 0, count - 1, target - amounts[at])
}

// How far a sweep through the amounts has got. Like a search's Progress, it holds no tables.
pub type Sweep {
  // Whether each amount that's been judged is in a set. Equal amounts are judged as one.
  verdicts: Map<Cents, Bool>,
  // It's boxed because every waiting group has a sweep, and there may be a million.
  paused_at: Box<Trial>?,
}

// A search for the rest of a set that has the amount at `at`.
data Trial { at: Int, among: Among, branch: Branch }

// Whether a trial searches all of the amounts, or leaves out the one that it's judging.
type Among = all | others

type Judgment = verdict(Bool) | paused(Trial)

pub fn Sweep.new() -> Sweep {
  claim is_new(result)

  Sweep { verdicts: Map(), paused_at: none }
}

pub spec fn is_new(sweep: Sweep) -> Bool { sweep.verdicts.size == 0 and sweep.paused_at is none }

// Whether all that the sweep says is true of these amounts.
pub spec fn is_sweep_of(amounts: [Cents], count: Int, target: Int, sweep: Sweep) -> Bool {
  are_verdicts_on(amounts, count, target, sweep.verdicts)
    and can_resume(amounts, count, target, sweep.paused_at)
}

spec fn are_verdicts_on(
  amounts: [Cents],
  count: Int,
  target: Int,
  verdicts: Map<Cents, Bool>,
) -> Bool {
  every at, cents in amounts {
    if verdicts.get(cents) is some(verdict) { verdict == is_in_a_set(amounts, count, target, at) }
  }
}

spec fn can_resume(amounts: [Cents], count: Int, target: Int, paused_at: Box<Trial>?) -> Bool {
  trial = paused_at else return true
  is_trial_of(amounts, count, target, trial.value)
}

spec fn is_trial_of(amounts: [Cents], count: Int, target: Int, trial: Trial) -> Bool {
  0 <= trial.at < amounts.size
    and search.is_on_track(
      if trial.among is :others { amounts.with_item_at(trial.at, 0) } else { amounts },
      count - 1,
      target - amounts[trial.at],
      trial.branch.taken,
      trial.branch.next,
      trial.branch.rest,
    )
}

spec fn is_judgment_on(
  amounts: [Cents],
  count: Int,
  target: Int,
  at: Int,
  judgment: Judgment,
) -> Bool {
  match judgment {
    :verdict(verdict) => verdict == is_in_a_set(amounts, count, target, at)
    :paused(trial) => is_trial_of(amounts, count, target, trial)
  }
}

// Says of each amount whether it's one of some `count` or fewer that add up to `target`. Those at
// the `known` positions are. If the turn ends first it returns none, and a later call can go on
// from `sweep`.
pub fn members_of_sets(
  amounts: [Cents],
  count: Size,
  target: i128,
  known: [Int],
  edit sweep: Sweep,
  edit turn: Turn,
) -> List<Bool>? {
  proved require -max_net <= target <= max_net
  proved require is_sweep_of(amounts, count, target, sweep)
  proved require every at in known { is_in_a_set(amounts, count, target, at) }
  claim if result is some(members) { are_members(amounts, count, target, members) }
  claim turn.end == (old turn).end and if turn.end is none { result is not none }
  claim is_sweep_of(amounts, count, target, sweep)

  if count == 0 { return List.filled(amounts.size, false) }
  if count == 1 { return amounts.map(cents => cents == target) }
  if count == 2 { return members_of_pairs(amounts, target) }

  for at in known {
    proof equal_amounts_agree(amounts, count, target, at)
    sweep.verdicts[amounts[at]] = true
  }

  // A search takes early amounts, so going backward keeps it away from the one that's being judged.
  var shared: Pruner? = none
  for at, cents in reverse amounts {
    invariant is_sweep_of(amounts, count, target, sweep) and turn.end == (old turn).end
    invariant every done in amounts[at..] { sweep.verdicts.has(done) }

    if sweep.verdicts.has(cents) { continue }
    verdict = try judge(amounts, count, target, at, edit shared, edit sweep.paused_at, edit turn)
    proof equal_amounts_agree(amounts, count, target, at)
    sweep.verdicts[cents] = verdict
  }

  amounts.map(cents => sweep.verdicts.get(cents) == some(true))
}

pub spec fn are_members(amounts: [Cents], count: Int, target: Int, members: [Bool]) -> Bool {
  members.size == amounts.size
    and every at, is_member in members { is_member == is_in_a_set(amounts, count, target, at) }
}

// A search would pass over the amounts to find each partner, where this looks it up.
fn members_of_pairs(amounts: [Cents], target: i128) -> List<Bool> {
  proved require -max_net <= target <= max_net
  claim are_members(amounts, 2, target, result)

  var last_at = Map<i128, Int>()
  for at, cents in amounts {
    invariant every key, last in last_at { 0 <= last < at and amounts[last] == key }
    invariant every done in 0..at { last_at.get(amounts[done]) is some(last) and done <= last }

    last_at[cents] = at
  }

  var members = List<Bool>()
  for at, cents in amounts {
    invariant members.size == at
      and every done, is_member in members { is_member == is_in_a_set(amounts, 2, target, done) }

    rest = target - cents
    has_partner = last_at.get(rest) is some(last) and (last != at or amounts[..at].has(cents))
    proof one_other_reaches(amounts, at, 0, rest)

    // If the last candidate is this amount itself, only an earlier copy can be its partner.
    prove has_partner == any other in 0..amounts.size { other != at and amounts[other] == rest }
    members.push(rest == 0 or has_partner)
  }

  members
}

// Whether the amount at `at` is in a set. If the turn ends first it returns none, and leaves its
// trial in `paused_at`.
fn judge(
  amounts: [Cents],
  count: Size,
  target: i128,
  at: Size,
  edit shared: Pruner?,
  edit paused_at: Box<Trial>?,
  edit turn: Turn,
) -> Bool? {
  from amounts

  proved require -max_net <= target <= max_net, count > 0, at < amounts.size
  proved require can_resume(amounts, count, target, paused_at)
  proved require if shared is some(pruner) { pruner.amounts == amounts }
  claim if result is some(verdict) { verdict == is_in_a_set(amounts, count, target, at) }
  claim turn.end == (old turn).end and if turn.end is none { result is not none }
  claim can_resume(amounts, count, target, paused_at)
  claim if shared is some(pruner) { pruner.amounts == amounts }

  var trial = Trial { at, among: :all, branch: Branch.root(target - amounts[at]) }
  if paused_at.take() is some(paused) and paused.at == at { trial = paused.value }

  judgment = match trial.among {
    :all => judge_among_all(amounts, count, target, trial, edit shared, edit turn)
    :others => judge_among_others(amounts, count, target, trial, edit turn)
  }

  match take judgment {
    :verdict(verdict) => verdict
    :paused(unfinished) => {
      paused_at = Box.of(unfinished)
      none
    }
  }
}

// Searching all of the amounts lets one pruner's tables serve for nearly every amount that's
// judged. But the set that's found may use the amount a second time, and then the others have to
// decide.
fn judge_among_all(
  amounts: [Cents],
  count: Size,
  target: i128,
  take trial: Trial,
  edit shared: Pruner?,
  edit turn: Turn,
) -> Judgment {
  from amounts

  proved require -max_net <= target <= max_net, count > 0
  proved require trial.among is :all, is_trial_of(amounts, count, target, trial)
  proved require if shared is some(pruner) { pruner.amounts == amounts }
  claim is_judgment_on(amounts, count, target, (old trial).at, result)
  claim turn.end == (old turn).end and if turn.end is none { result is :verdict(_) }
  claim if shared is some(pruner) { pruner.amounts == amounts }

  at = trial.at
  rest = target - amounts[at]
  if shared is none { shared = Pruner(amounts) }
  edit pruner = shared else never
  attempt = search.first_subset(amounts, count - 1, rest, take trial.branch, edit pruner, edit turn)
  proof reaches_with_or_without(amounts, at, 0, count - 1, rest)
  proof earliest_does_without(amounts, at, 0, count - 1, rest)
  match take attempt {
    :found(set) if set.has(at) => {
      // The shared tables are dropped to make room for those of the next search.
      shared = none
      turn.expect_slow_work()
      retrial = Trial { at, among: :others, branch: Branch.root(rest) }
      judge_among_others(amounts, count, target, retrial, edit turn)
    }
    :found(_) => :verdict(true)
    :out_of_reach => :verdict(false)
    :paused(branch) => :paused(Trial { at, among: :all, branch })
  }
}

// Searches a copy of the amounts with a zero in place of the one that's judged. That always gives a
// verdict in the end, but needs a pruner of its own.
fn judge_among_others(
  amounts: [Cents],
  count: Size,
  target: i128,
  take trial: Trial,
  edit turn: Turn,
) -> Judgment {
  proved require -max_net <= target <= max_net, count > 0
  proved require trial.among is :others, is_trial_of(amounts, count, target, trial)
  claim is_judgment_on(amounts, count, target, (old trial).at, result)
  claim turn.end == (old turn).end and if turn.end is none { result is :verdict(_) }

  at = trial.at
  rest = target - amounts[at]
  var others = copy amounts
  others[at] = 0
  var pruner = Pruner(others)
  attempt = search.first_subset(others, count - 1, rest, take trial.branch, edit pruner, edit turn)
  turn.expect_slow_work()
  proof zero_is_as_good_as_skipped(amounts, at, 0, count - 1, rest)
  match take attempt {
    :found(_) => :verdict(true)
    :out_of_reach => :verdict(false)
    :paused(branch) => :paused(Trial { at, among: :others, branch })
  }
}

proof fn one_other_reaches(amounts: [Cents], skipped: Int, start: Int, target: Int) {
  require 0 <= start <= amounts.size
  decreases amounts.size - start
  claim can_reach_without(amounts, skipped, start, 1, target)
    == (target == 0 or any at in start..amounts.size { at != skipped and amounts[at] == target })

  if start < amounts.size { one_other_reaches(amounts, skipped, start + 1, target) }
}

// A set either has the amount at `at` or it doesn't.
proof fn reaches_with_or_without(amounts: [Cents], at: Int, start: Int, count: Int, target: Int) {
  require 0 <= start <= amounts.size, 0 <= at < amounts.size
  decreases amounts.size - start
  claim can_reach(amounts, start, count, target)
    == (can_reach_without(amounts, at, start, count, target)
      or (start <= at
        and count > 0
        and can_reach_without(amounts, at, start, count - 1, target - amounts[at])))

  if start == amounts.size { return }
  reaches_with_or_without(amounts, at, start + 1, count - 1, target - amounts[start])
  reaches_with_or_without(amounts, at, start + 1, count, target)
}

proof fn earliest_does_without(amounts: [Cents], at: Int, start: Int, count: Int, target: Int) {
  require 0 <= start <= amounts.size
  decreases amounts.size - start
  claim if can_reach(amounts, start, count, target) {
    subsets.earliest(amounts, start, count, target).has(at)
      or can_reach_without(amounts, at, start, count, target)
  }

  if start == amounts.size { return }
  earliest_does_without(amounts, at, start + 1, count - 1, target - amounts[start])
  earliest_does_without(amounts, at, start + 1, count, target)
}

proof fn zero_is_as_good_as_skipped(
  amounts: [Cents],
  at: Int,
  start: Int,
  count: Int,
  target: Int,
) {
  require 0 <= start <= amounts.size, 0 <= at < amounts.size

  spec others = amounts.with_item_at(at, 0)

  decreases amounts.size - start

  claim can_reach(others, start, count, target)
    == can_reach_without(amounts, at, start, count, target)

  if start == amounts.size { return }
  subsets.more_can_reach(others, start + 1, count - 1, target, start + 1, count)
  zero_is_as_good_as_skipped(amounts, at, start + 1, count - 1, target - amounts[start])
  zero_is_as_good_as_skipped(amounts, at, start + 1, count, target)
}

// An amount can take the place of an equal one in any set.
proof fn equal_amounts_agree(amounts: [Cents], count: Int, target: Int, at: Int) {
  require 0 <= at < amounts.size
  claim every other in 0..amounts.size {
    if amounts[other] == amounts[at] {
      is_in_a_set(amounts, count, target, other) == is_in_a_set(amounts, count, target, at)
    }
  } by {
    either_can_be_skipped(
      amounts,
      min(at, other),
      max(at, other),
      0,
      count - 1,
      target - amounts[at],
    )
  }
}

proof fn either_can_be_skipped(
  amounts: [Cents],
  first: Int,
  second: Int,
  start: Int,
  count: Int,
  target: Int,
) {
  require 0 <= start <= first <= second < amounts.size, amounts[first] == amounts[second]
  decreases first - start
  claim can_reach_without(amounts, first, start, count, target)
    == can_reach_without(amounts, second, start, count, target)

  if start == first {
    reaches_with_or_without(amounts, first, start + 1, count, target)
  } else {
    either_can_be_skipped(amounts, first, second, start + 1, count - 1, target - amounts[start])
    either_can_be_skipped(amounts, first, second, start + 1, count, target)
  }
}
