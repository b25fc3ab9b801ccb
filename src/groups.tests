import ./batch

fn imbalances(contents: Str) -> List<Imbalance> {
  parsed = batch.parse(contents)
  imbalances_in(parsed.legs, parsed.unparsed_by_name, Request {}, none)
}

fn solved(group: Str, net_cents: i128, take lines: List<Int>) -> Imbalance {
  Imbalance {
    group,
    net_cents,
    remedy: :remove(lines),
    other_suspects: :not_asked,
    unparsed_lines: [],
  }
}

test "groups are judged apart, and come in the order of their first legs" {
  expect imbalances("z,1\nok,5\na,-1\nz,-1\nok,-5\nz,0.05\nOK,2")
    == [solved("z", 5, [6]), solved("a", -100, [3]), solved("OK", 200, [7])]
}

test "a group that balances keeps every line, even those that cancel or are zero" {
  expect imbalances("a,0.10\na,0.20\na,-0.30\na,0\na,4\na,-4\nb,0.00").is_empty()
}

test "a net beyond 64 bits is exact" {
  expect imbalances("a,92233720368547758.07\na,92233720368547758.07\na,0.02")
    == [solved("a", 1 << 64, [1, 2, 3])]
}

type Group = rent | fees | cards | wires | fx
type SmallCents = Int where -3 <= it <= 3
type Postings = List<(Group, SmallCents)> where it.size <= 30

test "however the legs are mixed, groups come in the order of their first" (postings: Postings) {
  var legs = List<Leg>(), seen = List<Group>()
  for at, (group, cents) in postings {
    legs.push(Leg { line: at + 1, group: group.name, cents })
    seen.push_unique(group)
  }

  unbalanced =
    seen.filter(group => postings.filter(each => each.0 == group).sum(each => each.1) != 0)
  expect imbalances_in(legs, Map(), Request {}, none).map(found => found.group)
    == unbalanced.map(group => "{group.name}")
}
