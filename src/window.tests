import random

fn built(amounts: [Cents], count: Size, target: i128, room: Size) -> Window {
  var turn = Turn.endless()
  planned = plan(amounts, count, target) else panic("it's narrow")
  Window(amounts, planned, room, edit turn) else panic("the turn is endless")
}

// The size and the sum of each subset.
fn subsets_of(amounts: [Cents]) -> List<(Int, Int)> {
  var all: List<(Int, Int)> = [(0, 0)]
  for cents in amounts {
    all.append(all.map(((size, sum)) => (size + 1, sum + cents)))
  }

  all
}

test "a window is exact wherever a search can get to, and never wrong if it's cramped" (seed: u64) {
  var rng = random.new(seed)
  spread = rng.choice([1, 3, 30]) else panic("there are choices")
  amounts = List<Cents>.filled_by(rng.below(9), _ => rng.below(2 * spread + 1) - spread)
  target = rng.below(6 * spread + 1) - 3 * spread
  count = rng.below(amounts.size + 1)

  roomy = built(amounts, count, target, 1 << 20)
  cramped = built(amounts, count, target, rng.below(8 * spread))
  for start in 0..=amounts.size {
    later = subsets_of(amounts[start..])
    for (_, taken) in subsets_of(amounts[..start]) {
      rest = target - taken
      is_reached = later.any(((size, sum)) => size <= count and sum == rest)
      expect roomy.rules_out(amounts, start, count, rest) == not is_reached
      expect not (is_reached and cramped.rules_out(amounts, start, count, rest))
    }
  }
}

test "a target near the most or the least that large amounts can make has a narrow window" {
  amounts = List<Cents>.filled_by(100, at => 1_000_000 + at)
  expect plan(amounts, 100, each(99, amounts.sum() - 99))?.cells == 100 * 100
  expect plan(amounts, 100, amounts.sum() / 2) is none
}

test "many copies of a few amounts need few layers, and a larger count gets no answer" {
  amounts = List<Cents>.filled_by(3000, at => [10, -10, 7][at % 3])
  window = built(amounts, 2, 24, 1 << 20)
  expect window.plan.limit == 4 and window.layers.size == 1 + 3 * 4
  expect window.rules_out(amounts, 0, 2, 24) and not window.rules_out(amounts, 0, 3, 24)
  expect window.rules_out(amounts, 100, 4, 50) and not window.rules_out(amounts, 100, 5, 50)
}

test "the layers that are kept are spread over the positions" {
  amounts = List<Cents>.filled_by(1000, at => 1 + at % 7)
  starts = built(amounts, 1000, 100, each(1 << 20, 4000)).layers.map(each => each.start)
  expect 30 < starts.size <= max_layers + 1 and starts.last() == 0
  for at in 1..starts.size {
    expect starts[at - 1] - starts[at] < 3 * amounts.size / starts.size
  }
}

test "a window is dropped if the turn ends while it's being built" {
  amounts: List<Cents> = [5, -2, 9]
  var turn = Turn(MonotonicTime.distant_past(), amounts.size)
  expect Window(amounts, plan(amounts, 3, 7) else panic("it's narrow"), 1000, edit turn) is none
}
