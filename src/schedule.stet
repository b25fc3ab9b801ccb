// Shares the time until a deadline among the groups. Only one is searched at a time, and its tables
// are dropped when its turn ends, so many hard groups take no more memory than one.

import ./batch { are_in_file_order }
import ./leg_line { Leg }
import ./removal { Candidates, Remedy }
import ./search { Progress }
import ./suspects { Suspects }
import ./ties { Sweep }
import ./turn { Turn }

// The first round is short. It clears the easy groups away, so that the others get long turns,
// which they need to build their tables.
const first_round_divisor = 16

// The first round may run this far past the deadline, so that the easy groups get their answers
// even if parsing took up the time.
const first_round_grace = 500ms

// What the caller wants of every group.
pub data Request { cleared: Set<Int> = Set(), wants_suspects: Bool = false }

pub data Finding { remedy: Remedy, other_suspects: Suspects }

// A group that has something undecided, by its position among all of them.
data Waiting { at: Size, legs: Size, progress: Progress, sweep: Sweep }

type Weight = Int where 1 <= it <= 1 << 58

pub spec fn is_right(legs: [Leg], request: Request, remedy: Remedy, others: Suspects) -> Bool {
  removal.is_right_if_decided(legs, request.cleared, remedy)
    and suspects.are_right_if_found(legs, request.cleared, remedy, others)
    and request.wants_suspects == (others is not :not_asked)
}

pub spec fn are_findings_for(groups: [[Leg]], request: Request, findings: [Finding]) -> Bool {
  findings.size == groups.size and every at, finding in findings {
    is_right(groups[at], request, finding.remedy, finding.other_suspects)
  }
}

spec fn can_resume(
  legs: [Leg],
  cleared: Set<Int>,
  remedy: Remedy,
  progress: Progress,
  sweep: Sweep,
) -> Bool {
  are_in_file_order(legs)
    and removal.is_progress_on(legs, cleared, progress)
    and suspects.is_sweep_of(legs, cleared, remedy, sweep)
}

spec fn can_all_resume(
  groups: [[Leg]],
  cleared: Set<Int>,
  findings: [Finding],
  waiting: [Waiting],
) -> Bool {
  findings.size == groups.size and every each in waiting {
    each.at < groups.size
      and can_resume(groups[each.at], cleared, findings[each.at].remedy, each.progress, each.sweep)
  }
}

fn Finding.new(request: Request) -> Finding {
  Finding {
    remedy: :undecided,
    other_suspects: if request.wants_suspects { :undecided } else { :not_asked },
  }
}

fn Finding.is_decided(self) -> Bool {
  @remedy is not :undecided and @other_suspects is not :undecided
}

// Goes on with a group until nothing is undecided or the turn is over. Its set comes first, and
// stands whatever becomes of its suspects.
fn Finding.advance(
  edit self,
  legs: [Leg],
  request: Request,
  edit progress: Progress,
  edit sweep: Sweep,
  edit turn: Turn,
) {
  proved require is_right(legs, request, @remedy, @other_suspects)
  proved require can_resume(legs, request.cleared, @remedy, progress, sweep)
  claim is_right(legs, request, @remedy, @other_suspects)
  claim can_resume(legs, request.cleared, @remedy, progress, sweep)
  claim (old @remedy) is :undecided or @remedy == old @remedy
  claim if (old turn).end is none { @is_decided() }

  candidates = Candidates(legs, request.cleared)
  if @remedy is :undecided {
    @remedy = removal.find_remedy(candidates, edit progress, edit turn)
  }

  if @other_suspects is :undecided {
    @other_suspects = suspects.find_others(candidates, @remedy, edit sweep, edit turn)
  }
}

// Returns a finding for each group. With no deadline, each one is searched to the end.
pub fn findings_for(groups: [[Leg]], request: Request, deadline: MonotonicTime?) -> List<Finding> {
  proved require every legs in groups { are_in_file_order(legs) }
  claim are_findings_for(groups, request, result)
  claim if deadline is none {
    every finding in result { finding.is_decided() }
  }

  if deadline is some(end) { return findings_by(groups, request, end) }

  var findings = List<Finding>()
  for legs in groups {
    var finding = Finding(request), progress = Progress(), sweep = Sweep(), turn = Turn.endless()
    finding.advance(legs, request, edit progress, edit sweep, edit turn)
    findings.push(finding)
  }

  findings
}

fn findings_by(groups: [[Leg]], request: Request, deadline: MonotonicTime) -> List<Finding> {
  proved require every legs in groups { are_in_file_order(legs) }
  claim are_findings_for(groups, request, result)

  var findings = List.filled(groups.size, Finding(request))
  var waiting = List.filled_by(groups.size, at => {
    Waiting { at, legs: groups[at].size, progress: Progress(), sweep: Sweep() }
  })

  // The smallest go first, since a large group is likelier to overrun its turn.
  waiting.sort_by_int(each => each.legs)

  now = Clock.monotonic()
  first_end = now + (deadline - now) / first_round_divisor
  grace_end = deadline + first_round_grace
  run_round(groups, request, edit waiting, edit findings, first_end, cutoff: grace_end)
  loop {
    decreases waiting.size

    undecided = waiting.size
    run_round(groups, request, edit waiting, edit findings, deadline, cutoff: deadline)

    // A round's last turn lasts until its end, so if that group is still waiting, the time is up.
    if waiting.size == undecided { return findings }
  }
}

// Gives each waiting group its share of the time until `end`, and keeps those that need more. A
// turn may overrun, so a round may too, but no turn starts after `cutoff`.
fn run_round(
  groups: [[Leg]],
  request: Request,
  edit waiting: List<Waiting>,
  edit findings: List<Finding>,
  end: MonotonicTime,
  cutoff: MonotonicTime,
) {
  proved require are_findings_for(groups, request, findings)
  proved require can_all_resume(groups, request.cleared, findings, waiting)
  claim are_findings_for(groups, request, findings)
  claim can_all_resume(groups, request.cleared, findings, waiting)
  claim waiting.size <= old waiting.size

  weights = weights_of(waiting.map(each => each.legs))
  var weight_left = weights.sum(weight => i128(weight))
  for place, edit each in waiting {
    invariant weight_left == weights[place..].sum()
    invariant are_findings_for(groups, request, findings)
    invariant can_all_resume(groups, request.cleared, findings, waiting)

    now = Clock.monotonic()
    if now >= cutoff { break }
    var turn = Turn(now + share_of(end - now, weights[place], weight_left), each.legs)
    weight_left -= weights[place]
    edit finding = findings[each.at]
    finding.advance(groups[each.at], request, edit each.progress, edit each.sweep, edit turn)
  }

  waiting.retain(each => not findings[each.at].is_decided())
}

// Half of the time is shared equally and half by size, since even an easy group takes long if it's
// large.
fn weights_of(sizes: [Size]) -> List<Weight> {
  claim result.size == sizes.size

  if sizes.is_empty() { return [] }
  mean = Size(sizes.sum(size => i128(size)) / sizes.size)
  sizes.map(size => 1 + size + mean)
}

fn share_of(time: Duration, weight: Weight, total: i128) -> Duration {
  require weight <= total

  Int(i128(time.micros()) * weight / total) * 1us
}
