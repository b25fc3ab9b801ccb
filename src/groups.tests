import ./batch

fn imbalances(contents: Str) -> List<Imbalance> {
  parsed = batch.parse(contents)
  imbalances_in(parsed.legs, parsed.unparsed_by_name, Set(), none)
}

test "groups are judged apart, and come in the order of their first legs" {
  expect imbalances("z,1\nok,5\na,-1\nz,-1\nok,-5\nz,0.05\nOK,2") == [
    Imbalance { group: "z", net_cents: 5, remedy: :remove([6]), unparsed_lines: [] },
    Imbalance { group: "a", net_cents: -100, remedy: :remove([3]), unparsed_lines: [] },
    Imbalance { group: "OK", net_cents: 200, remedy: :remove([7]), unparsed_lines: [] },
  ]
}

test "a group that balances keeps every line, even those that cancel or are zero" {
  expect imbalances("a,0.10\na,0.20\na,-0.30\na,0\na,4\na,-4\nb,0.00").is_empty()
}

test "a net beyond 64 bits is exact" {
  expect imbalances("a,92233720368547758.07\na,92233720368547758.07\na,0.02") == [
    Imbalance { group: "a", net_cents: 1 << 64, remedy: :remove([1, 2, 3]), unparsed_lines: [] },
  ]
}

type Group = rent | fees | cards | wires | fx
type SmallCents = Int where -3 <= it <= 3
type Postings = List<(Group, SmallCents)> where it.size <= 30

test "however the legs are mixed, groups come in the order of their first" (postings: Postings) {
  var legs = List<Leg>(), seen = List<Group>()
  for at, (group, cents) in postings {
    legs.push(Leg { line: at + 1, group: group.name, cents })
    seen.push_unique(group)
  }

  unbalanced =
    seen.filter(group => postings.filter(each => each.0 == group).sum(each => each.1) != 0)
  expect imbalances_in(legs, Map(), Set(), none).map(found => found.group)
    == unbalanced.map(group => "{group.name}")
}
