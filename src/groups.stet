// Sorts a batch's legs into settlement groups, and finds the imbalance in each.

import ./batch { LinesByName, are_in_file_order }
import ./job { Request }
import ./leg_line { Leg }
import ./removal { Remedy }
import ./schedule
import ./suspects { Suspects }

// A settlement group whose legs don't sum to zero.
pub data Imbalance {
  group: Text,
  // The sum of the group's legs, and so also the sum of any to remove.
  net_cents: i128,
  remedy: Remedy,
  other_suspects: Suspects,
  // The unparsed lines that have this group's name before their first comma, in ascending order.
  // Mend these first, since the group was judged without them.
  unparsed_lines: List<Int>,
}

// A group that doesn't balance, before it's searched.
data Unbalanced { name: Str, legs: List<Leg>, net: i128 }

spec fn legs_in(legs: [Leg], group: Str) -> [Leg] { legs.filter(leg => leg.group == group) }

spec fn net_of(legs: [Leg], group: Str) -> Int { legs_in(legs, group).sum(leg => leg.cents) }

spec fn is_imbalance_of(legs: [Leg], request: Request, imbalance: Imbalance) -> Bool {
  imbalance.net_cents == net_of(legs, imbalance.group)
    and imbalance.net_cents != 0
    and job.is_right(
      legs_in(legs, imbalance.group),
      request,
      imbalance.remedy,
      imbalance.other_suspects,
    )
}

// Whether these are just the unbalanced groups, once each, with their nets, and with the right
// remedies and suspects unless they're undecided.
pub spec fn are_imbalances_of(legs: [Leg], request: Request, imbalances: [Imbalance]) -> Bool {
  (every imbalance in imbalances { is_imbalance_of(legs, request, imbalance) })
    and (every leg in legs {
      net_of(legs, leg.group) == 0 or any imbalance in imbalances { imbalance.group == leg.group }
    })
    and every later in 0..imbalances.size {
      every earlier in 0..later { imbalances[earlier].group != imbalances[later].group }
    }
}

spec fn first_leg_at(legs: [Leg], group: Str) -> Int {
  legs.find_where(leg => leg.group == group) else legs.size
}

// Whether each group's first leg comes before that of every group that's reported after it.
pub spec fn are_in_order_of_first_legs(legs: [Leg], imbalances: [Imbalance]) -> Bool {
  every later in 0..imbalances.size {
    every earlier in 0..later {
      first_leg_at(legs, imbalances[earlier].group) < first_leg_at(legs, imbalances[later].group)
    }
  }
}

pub spec fn are_all_solved(imbalances: [Imbalance]) -> Bool {
  every imbalance in imbalances { imbalance.remedy is :remove(_) }
}

pub spec fn are_all_decided(imbalances: [Imbalance]) -> Bool {
  every imbalance in imbalances {
    imbalance.remedy is not :undecided and imbalance.other_suspects is not :undecided
  }
}

spec fn is_unsolved(imbalances: [Imbalance], group: Str) -> Bool {
  any imbalance in imbalances {
    imbalance.group == group and imbalance.remedy is :undecided | :stuck
  }
}

spec fn lines_to_remove(imbalance: Imbalance) -> [Int] {
  if imbalance.remedy is :remove(lines) { lines } else { [] }
}

spec fn is_removed(imbalances: [Imbalance], line: Int) -> Bool {
  any imbalance in imbalances { lines_to_remove(imbalance).has(line) }
}

spec fn kept_cents(legs: [Leg], imbalances: [Imbalance], group: Str) -> Int {
  legs_in(legs, group).filter(leg => not is_removed(imbalances, leg.line)).sum(leg => leg.cents)
}

// Whether every group but the undecided and stuck ones sums to zero once all the reported lines are
// deleted from the file.
pub spec fn lets_batch_settle(legs: [Leg], imbalances: [Imbalance]) -> Bool {
  every leg in legs { settles(legs, imbalances, leg.group) }
}

spec fn settles(legs: [Leg], imbalances: [Imbalance], group: Str) -> Bool {
  is_unsolved(imbalances, group) or kept_cents(legs, imbalances, group) == 0
}

pub spec fn spares_cleared_lines(cleared: Set<Int>, imbalances: [Imbalance]) -> Bool {
  every line in cleared { not is_removed(imbalances, line) }
}

// Whether every reported line is a leg of a group that doesn't balance.
pub spec fn spares_good_lines(legs: [Leg], imbalances: [Imbalance]) -> Bool {
  every line: Int {
    if is_removed(imbalances, line) {
      (any leg in legs { leg.line == line })
        and every leg in legs { leg.line != line or net_of(legs, leg.group) != 0 }
    }
  }
}

pub fn imbalances_in(
  legs: [Leg],
  unparsed: LinesByName,
  request: Request,
  deadline: MonotonicTime?,
) -> List<Imbalance> {
  proved require are_in_file_order(legs)
  claim are_imbalances_of(legs, request, result) and are_in_order_of_first_legs(legs, result)
  claim lets_batch_settle(legs, result) and spares_good_lines(legs, result)
  claim spares_cleared_lines(request.cleared, result)
  claim if deadline is none { are_all_decided(result) }
  claim if deadline is none and request.cleared.is_empty() { are_all_solved(result) }
  claim every imbalance in result {
    imbalance.unparsed_lines == (unparsed.get(imbalance.group) else [])
  }

  groups = unbalanced_groups(legs)
  findings = schedule.findings_for(groups.map(group => group.legs[..]), request, deadline)
  var imbalances = List<Imbalance>()
  imbalances.reserve(groups.size)
  for at, finding in take findings {
    imbalances.push(Imbalance {
      group: groups[at].name,
      net_cents: groups[at].net,
      remedy: finding.remedy,
      other_suspects: finding.other_suspects,
      unparsed_lines: unparsed.get(groups[at].name) else [],
    })
  }

  proof removals_do_no_harm(legs, request, imbalances)
  prove every imbalance in imbalances {
    if request.cleared.is_empty() { imbalance.remedy is not :stuck }
  } by {
    removal.only_clearing_makes_stuck(legs_in(legs, imbalance.group), request.cleared)
  }

  imbalances
}

// These come in the order of their first legs.
fn unbalanced_groups(legs: [Leg]) -> List<Unbalanced> {
  proved require are_in_file_order(legs)
  claim every group in result { is_unbalanced_group(legs, group) }
  claim every leg in legs { is_balanced_or_among(legs, leg.group, result) }
  claim are_sorted_by_first_leg(legs, result.map(group => group.name))

  var unbalanced = List<Unbalanced>()
  groups = by_group(legs).into_list()
  spec all = groups
  for at, (name, members) in take groups {
    // The list stays in order, because each group that's left begins after all those in it.
    invariant are_sorted_by_first_leg(legs, unbalanced.map(group => group.name))
    invariant every group in unbalanced {
      every later in at..all.size {
        first_leg_at(legs, group.name) < first_leg_at(legs, all[later].0)
      }
    }

    invariant every done in 0..at { is_balanced_or_among(legs, all[done].0, unbalanced) }

    net = members.sum(leg => i128(leg.cents))
    if net != 0 { unbalanced.push(Unbalanced { name, legs: members, net }) }
  }

  unbalanced
}

spec fn is_unbalanced_group(legs: [Leg], group: Unbalanced) -> Bool {
  group.legs == legs_in(legs, group.name)
    and are_in_file_order(group.legs)
    and group.net == net_of(legs, group.name)
    and group.net != 0
}

spec fn is_balanced_or_among(legs: [Leg], name: Str, unbalanced: [Unbalanced]) -> Bool {
  net_of(legs, name) == 0 or any group in unbalanced { group.name == name }
}

// `group_by` gives the same order, but doesn't claim it, so a proof can't rely on that.
fn by_group(legs: [Leg]) -> Map<Str, List<Leg>> {
  claim are_groups_of(legs, result)

  var groups = Map<Str, List<Leg>>()
  for at, leg in legs {
    invariant every done in legs[..at] { groups.has(done.group) }
    invariant every group, members in groups {
      members == legs_in(legs[..at], group) and first_leg_at(legs, group) < at
    }

    invariant are_sorted_by_first_leg(legs, groups.keys())

    groups.get_or_insert(leg.group, []).push(leg)
  }

  groups
}

spec fn are_groups_of(legs: [Leg], groups: Map<Str, List<Leg>>) -> Bool {
  (every leg in legs { groups.has(leg.group) })
    and (every group, members in groups { members == legs_in(legs, group) })
    and are_sorted_by_first_leg(legs, groups.keys())
}

spec fn are_sorted_by_first_leg(legs: [Leg], names: [Str]) -> Bool {
  every later in 0..names.size {
    every earlier in 0..later {
      first_leg_at(legs, names[earlier]) < first_leg_at(legs, names[later])
    }
  }
}

proof fn removals_do_no_harm(legs: [Leg], request: Request, imbalances: [Imbalance]) {
  require are_in_file_order(legs), are_imbalances_of(legs, request, imbalances)
  claim lets_batch_settle(legs, imbalances) by {
    prove every leg in legs { settles(legs, imbalances, leg.group) } by {
      group_settles(legs, request, imbalances, leg)
    }
  }

  claim spares_cleared_lines(request.cleared, imbalances)
  claim spares_good_lines(legs, imbalances) by {
    prove every imbalance in imbalances { names_own_legs(legs, imbalance) } by {
      lines_are_its_own(legs, request, imbalance)
    }
  }
}

proof fn group_settles(legs: [Leg], request: Request, imbalances: [Imbalance], leg: Leg) {
  require are_in_file_order(legs), are_imbalances_of(legs, request, imbalances), legs.has(leg)
  claim settles(legs, imbalances, leg.group)

  members = legs_in(legs, leg.group)
  prove every imbalance in imbalances { names_own_legs(legs, imbalance) } by {
    lines_are_its_own(legs, request, imbalance)
  }

  if imbalances.first_where(imbalance => imbalance.group == leg.group) is some(own) {
    :remove(lines) = own.remedy else return
    filter_same(
      members,
      each => not is_removed(imbalances, each.line),
      each => not lines.has(each.line),
    )
  } else {
    filter_all(members, each => not is_removed(imbalances, each.line))
  }
}

spec fn names_own_legs(legs: [Leg], imbalance: Imbalance) -> Bool {
  (every line in lines_to_remove(imbalance) {
    any leg in legs { leg.line == line }
  })
    and every leg in legs {
      if lines_to_remove(imbalance).has(leg.line) { leg.group == imbalance.group }
    }
}

proof fn lines_are_its_own(legs: [Leg], request: Request, imbalance: Imbalance) {
  require are_in_file_order(legs), is_imbalance_of(legs, request, imbalance)
  claim names_own_legs(legs, imbalance)

  prove every line in lines_to_remove(imbalance) {
    any leg in legs_in(legs, imbalance.group) { leg.line == line }
  }
}

// Two reports of the same legs, with the same lines cleared, differ in their remedies only where
// one is undecided. So neither a time limit nor asking for suspects changes a solved group's lines.
pub proof fn solved_groups_agree(
  legs: [Leg],
  request: Request,
  limited: [Imbalance],
  other_request: Request,
  unlimited: [Imbalance],
) {
  require request.cleared == other_request.cleared, are_imbalances_of(legs, request, limited)
  require are_imbalances_of(legs, other_request, unlimited), are_all_decided(unlimited)
  claim every found in limited {
    any other in unlimited {
      other.group == found.group and (found.remedy is :undecided or found.remedy == other.remedy)
    }
  } by {
    group_agrees(legs, request, found, other_request, unlimited)
  }
}

proof fn group_agrees(
  legs: [Leg],
  request: Request,
  found: Imbalance,
  other_request: Request,
  unlimited: [Imbalance],
) {
  require request.cleared == other_request.cleared, is_imbalance_of(legs, request, found)
  require are_imbalances_of(legs, other_request, unlimited), are_all_decided(unlimited)
  claim any other in unlimited {
    other.group == found.group and (found.remedy is :undecided or found.remedy == other.remedy)
  }

  members = legs_in(legs, found.group)
  other = unlimited.first_where(each => each.group == found.group) else return
  removal.remedy_is_unique(members, request.cleared, found.remedy, other.remedy)
}
