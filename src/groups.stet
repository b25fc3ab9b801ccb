// Sorts a batch's legs into settlement groups, and finds the imbalance in each.

import ./batch { Leg, are_in_file_order }
import ./removal

// A settlement group whose legs don't sum to zero.
pub data Imbalance {
  group: Text,
  // The sum of the group's legs, and so also the sum of those to remove.
  net_cents: i128,
  // The fewest lines whose removal balances the group, in ascending order. Of several such sets,
  // it's the one with the earliest first line, then the earliest second line, and so on.
  lines_to_remove: List<Int>,
}

spec fn legs_in(legs: [Leg], group: Str) -> [Leg] { legs.filter(leg => leg.group == group) }

spec fn net_of(legs: [Leg], group: Str) -> Int { legs_in(legs, group).sum(leg => leg.cents) }

spec fn is_imbalance_of(legs: [Leg], imbalance: Imbalance) -> Bool {
  imbalance.net_cents == net_of(legs, imbalance.group)
    and imbalance.net_cents != 0
    and removal.is_best(legs_in(legs, imbalance.group), imbalance.lines_to_remove)
}

// Whether these are just the unbalanced groups, once each, with their nets and their best lines.
pub spec fn are_imbalances_of(legs: [Leg], imbalances: [Imbalance]) -> Bool {
  (every imbalance in imbalances { is_imbalance_of(legs, imbalance) })
    and (every leg in legs {
      net_of(legs, leg.group) == 0 or any imbalance in imbalances { imbalance.group == leg.group }
    })
    and every later in 0..imbalances.size {
      every earlier in 0..later { imbalances[earlier].group != imbalances[later].group }
    }
}

// The groups come in the order of their first legs.
pub fn imbalances_in(legs: [Leg]) -> List<Imbalance> {
  proved require are_in_file_order(legs)
  claim are_imbalances_of(legs, result)

  var imbalances = List<Imbalance>()
  groups = legs.group_by(leg => leg.group)
  for group, members in groups {
    invariant every imbalance in imbalances { is_imbalance_of(legs, imbalance) }
    invariant every imbalance in imbalances { not _rest.has(imbalance.group) }
    invariant every name, _ in groups {
      _rest.has(name)
        or net_of(legs, name) == 0
        or any imbalance in imbalances { imbalance.group == name }
    }

    invariant every later in 0..imbalances.size {
      every earlier in 0..later { imbalances[earlier].group != imbalances[later].group }
    }

    prove members == legs_in(legs, group)
    net_cents = members.sum(leg => i128(leg.cents))
    if net_cents == 0 { continue }
    proof group_is_in_file_order(legs, group)
    imbalances.push(Imbalance { group, net_cents, lines_to_remove: removal.best_lines(members) })
  }

  imbalances
}

proof fn group_is_in_file_order(legs: [Leg], group: Str) {
  require are_in_file_order(legs)
  claim are_in_file_order(legs_in(legs, group))
}
