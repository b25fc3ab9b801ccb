import random

// Sweeps to the end in one turn, and again in the shortest turns that there are, which must make no
// difference. It returns the positions of the members.
fn swept(amounts: [Cents], count: Size, target: i128, known: [Int] = []) -> List<Int> {
  turns = [
    Turn.endless(),
    Turn(MonotonicTime.distant_past(), amounts.size),
    Turn(MonotonicTime.distant_past(), 3_000_000),
  ]

  answers = turns.map(turn => in_turns(amounts, count, target, known, turn))
  expect answers.all(members => members == answers[0])
  List.filled_by(amounts.size, at => at).filter(at => answers[0][at])
}

fn in_turns(
  amounts: [Cents],
  count: Size,
  target: i128,
  known: [Int],
  each_turn: Turn,
) -> List<Bool> {
  var sweep = Sweep()
  loop {
    var turn = copy each_turn
    members = members_of_sets(amounts, count, target, known, edit sweep, edit turn) else continue
    return members
  }
}

test "every copy of a member is a member" {
  expect swept([5, 2, 5, 0], 1, 5) == [0, 2]
  expect swept([1, 4, 7, 4, 1, 0], 2, 5) == [0, 1, 3, 4]
  expect swept([1, 2, 40, 4, 2, 0], 3, 7) == [0, 1, 3, 4]
}

test "an amount can't be used twice, but its copy can be used with it" {
  expect swept([3, 1, 5], 2, 6) == [1, 2]
  expect swept([3, 1, 5, 3], 2, 6) == [0, 1, 2, 3]
  expect swept([10, 1, 7, 13], 3, 21) == [1, 2, 3]
  expect swept([10, 1, 7, 13, 10], 3, 21) == [0, 1, 2, 3, 4]
}

test "an amount is a member even if the earliest sum for its rest would use it twice" {
  expect swept([10, 1, 4, 7, 500], 3, 21) == [0, 2, 3]
}

test "sums beyond 64 bits are exact" {
  most = Int.max_value()
  expect swept([most, -most, most, 1], 2, 2 * i128(most)) == [0, 2]
  expect swept([most, -most, most, 1, most], 3, 3 * i128(most)) == [0, 2, 4]
}

// Checks each target that the amounts can reach against all of its smallest sets.
fn check_by_brute_force(amounts: [Cents]) {
  var smallest = Map<i128, List<List<Int>>>()
  for bits in 1..1 << amounts.size {
    set = List.filled_by(amounts.size, at => at).filter(at => ((bits >> at) & 1) == 1)
    edit sets = smallest.get_or_insert(set.sum(at => i128(amounts[at])), [])
    if sets.any(other => set.size < other.size) { sets.clear() }
    if sets.all(other => set.size == other.size) { sets.push(set) }
  }

  for target, sets in smallest {
    members = List.filled_by(amounts.size, at => at).filter(at => sets.any(set => set.has(at)))
    expect swept(amounts, sets[0].size, target) == members
    expect swept(amounts, sets[0].size, target, sets[0]) == members
  }
}

test "agrees with brute force on random amounts" (seed: u64) {
  var rng = random.new(seed)
  spread = rng.choice([2, 6, 20]) else panic("there are choices")
  check_by_brute_force(List<Cents>.filled_by(rng.below(9), _ => rng.below(3 * spread) - spread))
}

type ShortList = List<Cents> where it.size <= 5

test "agrees with brute force on any amounts" (amounts: ShortList) { check_by_brute_force(amounts) }
