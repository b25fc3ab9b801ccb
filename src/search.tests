import random

// Searches to the end in one turn, and again in the shortest turns that there are, which must make
// no difference. An overstated size cuts each of those to a single step.
fn searched_for(amounts: [Cents], target: i128) -> Outcome {
  outcome = in_turns(amounts, target, Turn.endless())
  expect in_turns(amounts, target, Turn(MonotonicTime.distant_past(), amounts.size)) == outcome
  expect in_turns(amounts, target, Turn(MonotonicTime.distant_past(), 3_000_000)) == outcome
  outcome
}

fn in_turns(amounts: [Cents], target: i128, each_turn: Turn) -> Outcome {
  var progress = Progress()
  loop {
    var turn = copy each_turn
    outcome = smallest_subset(amounts, target, edit progress, edit turn)
    if outcome is not :unfinished { return outcome }
  }
}

// Searches for the sum of all the amounts.
fn searched(amounts: [Cents]) -> List<Int> {
  net = amounts.sum(cents => i128(cents))
  :smallest(positions) = searched_for(amounts, net) else panic("all of them would do")
  positions
}

test searched {
  []                     => []
  [500, -500]            => []
  [0, 0]                 => []
  [700]                  => [0]
  [500, -500, 7]         => [2]
  [500, -500, 500]       => [0]
  [3, 4, -7, 7]          => [3]
  [0, 5, 0, -4]          => [1, 3]
  [1, 2, 3, 4, -100, 95] => [0, 3]
  [-1000, 300, 300, 401] => [0, 1, 2, 3]
}

test "sums beyond 64 bits are exact" {
  most = Int.max_value()
  expect searched([most, most, 2]) == [0, 1, 2]
  expect searched([most, most, most, -most]) == [0, 1]
  expect searched([-most, -most, most, most]).is_empty()
}

// Tries every subset, and keeps the best one whose removal leaves a sum of zero.
fn by_brute_force(amounts: [Cents]) -> List<Int> {
  var best = List.filled_by(amounts.size, at => at)
  for bits in 0..1 << amounts.size {
    var removed = List<Int>(), kept = i128(0)
    for at, cents in amounts {
      if ((bits >> at) & 1) == 1 { removed.push(at) } else { kept += cents }
    }

    if kept == 0 and (removed.size, removed) < (best.size, best) { best = removed }
  }

  best
}

test "agrees with brute force on every short list of small amounts" {
  for code in 0..7.pow(5) {
    amounts = List<Cents>.filled_by(5, at => code / 7.pow(at) % 7 - 3)
    expect searched(amounts) == by_brute_force(amounts)
  }
}

test "agrees with brute force on random groups" (seed: u64) {
  var rng = random.new(seed)
  spread = rng.choice([4, 30, 300, 5000]) else panic("there are choices")
  amounts = List<Cents>.filled_by(rng.below(13), _ => rng.below(2 * spread + 1) - spread)
  expect searched(amounts) == by_brute_force(amounts)
}

test "agrees with brute force where all but a few amounts are round" (seed: u64) {
  var rng = random.new(seed)
  unit = rng.choice([2, 5, 100, 999]) else panic("there are choices")
  amounts = List<Cents>.filled_by(rng.below(13), _ => {
    unit * (rng.below(13) - 6) + if rng.below(4) == 0 { rng.below(7) - 3 } else { 0 }
  })

  expect searched(amounts) == by_brute_force(amounts)
}

type ShortList = List<Cents> where it.size <= 10

test "agrees with brute force on any amounts" (amounts: ShortList) {
  expect searched(amounts) == by_brute_force(amounts)
}

test "a target other than the sum may be out of reach" {
  expect searched_for([], 5) == :no_subset
  expect searched_for([3, 4], 5) == :no_subset
  expect searched_for([3, 4], 8) == :no_subset
  expect searched_for([3, 4, -2, 9], 5) == :smallest([0, 1, 2])
}

test "agrees with brute force on any target" (seed: u64) {
  var rng = random.new(seed)
  spread = rng.choice([4, 30, 300]) else panic("there are choices")
  amounts = List<Cents>.filled_by(rng.below(11), _ => rng.below(2 * spread + 1) - spread)
  target = rng.below(6 * spread + 1) - 3 * spread

  sets = List.filled_by(1 << amounts.size, bits => {
    List.filled_by(amounts.size, at => at).filter(at => ((bits >> at) & 1) == 1)
  })

  best = sets.filter(set => set.sum(at => amounts[at]) == target).min_by(set => (set.size, set[..]))
  expect searched_for(amounts, target)
    == if best is some(set) { Outcome.smallest(set) } else { Outcome.no_subset }
}
