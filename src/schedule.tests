import clock { FakeClock }
import random
import ./amount { Cents }

// Time passes only as the clock is read, a millisecond each time.
with Clock = FakeClock { step: 1 }

fn group(amounts: [Cents]) -> List<Leg> {
  List.filled_by(amounts.size, at => Leg { line: at + 1, group: "a", cents: amounts[at] })
}

fn drawn_group(size: Size, spread: Int, edit rng: random.Rng) -> List<Leg> {
  group(List<Cents>.filled_by(size, _ => rng.below(2 * spread + 1) - spread))
}

fn hard_group() -> List<Leg> {
  var rng = random.new(1)
  drawn_group(60, 1 << 60, edit rng)
}

test "an easy group is solved wherever it stands, and the hard ones use all of the time" {
  hard = hard_group()
  easy = group([500, -500, 100])
  place = each(0, 10, 20)
  groups = List<[Leg]>.filled_by(21, at => if at == place { easy } else { hard })

  deadline = Clock.monotonic() + each(0s, 300ms)
  request = Request { wants_suspects: each(false, true) }
  solved = Finding {
    remedy: :remove([3]),
    other_suspects: if request.wants_suspects { :found([]) } else { :not_asked },
  }

  expect findings_for(groups, request, deadline)
    == List.filled_by(21, at => if at == place { solved } else { Finding(request) })
  expect deadline <= Clock.monotonic() < deadline + 100ms
}

test "no turn starts once the first round's grace is over" {
  hard = hard_group()
  deadline = Clock.monotonic()
  _ = findings_for(List<[Leg]>.filled(1000, hard), Request {}, deadline)
  expect Clock.monotonic() < deadline + first_round_grace + 10ms
}

test "a group keeps its lines if its suspects are undecided, and holds up no other group" {
  // The first few legs are the only ones small enough to take, unless the huge ones cancel.
  var rng = random.new(2)
  huge = List<Cents>.filled_by(40, _ => (1 << 50) + rng.below(1 << 50))
  slow = group([1, 2, 4, 8] + huge + huge.map(cents => -cents))
  easy = group([500, -500, 500])

  deadline = Clock.monotonic() + 300ms
  expect findings_for([slow, easy], Request { wants_suspects: true }, deadline) == [
    Finding { remedy: :remove([1, 2, 3, 4]), other_suspects: :undecided },
    Finding { remedy: :remove([1]), other_suspects: :found([3]) },
  ]
  expect deadline <= Clock.monotonic() < deadline + 100ms
}

type Milliseconds = Int where 0 <= it <= 150

test "a deadline changes no answer, and nothing is given up before it" (
  seed: u64,
  limit: Milliseconds,
  wants_suspects: Bool,
) {
  var rng = random.new(seed)
  drawn =
    List.filled_by(rng.below(6), _ => drawn_group(rng.below(15), 1 << rng.below(14), edit rng))
  groups = List<[Leg]>.filled_by(drawn.size, at => drawn[at])
  cleared = Set.of(List.filled_by(rng.below(4), _ => 1 + rng.below(14)))
  request = Request { cleared, wants_suspects }
  unlimited = findings_for(groups, request, none)

  deadline = Clock.monotonic() + limit * 1ms
  for at, finding in findings_for(groups, request, deadline) {
    expect finding.is_decided() or Clock.monotonic() >= deadline
    expect finding.remedy is :undecided or finding.remedy == unlimited[at].remedy
    expect finding.other_suspects is :undecided
      or finding.other_suspects == unlimited[at].other_suspects
  }
}

test "a large group gets about half of the time, and each of the others a fair share of the rest" {
  weights = weights_of([100, 100, 100, 1_000_000])
  total = weights.sum(weight => i128(weight))
  expect weights.map(weight => share_of(8s, weight, total).round_down(100ms))
    == [1s, 1s, 1s, 4900ms]
}

test "the last turn of a round gets all that's left" (time: Duration, weight: Weight) {
  expect share_of(time, weight, weight) == time
}
