// Shares the time until a deadline among the groups. Only one is searched at a time, and its tables
// are dropped when its turn ends, so many hard groups take no more memory than one.

import ./batch { are_in_file_order }
import ./job { Finding, Job, Request, is_job_for, is_right }
import ./leg_line { Leg }
import ./turn { Turn }

// The first round is short. It clears the easy groups away, so that the others get long turns,
// which they need to build their tables.
const first_round_divisor = 16

// The first round may run this far past the deadline, so that the easy groups get their answers
// even if parsing took up the time.
const first_round_grace = 500ms

// A job that has something undecided, by its position among all of them.
data Waiting { at: Size, legs: Size }

type Weight = Int where 1 <= it <= 1 << 58

pub spec fn are_findings_for(groups: [[Leg]], request: Request, findings: [Finding]) -> Bool {
  findings.size == groups.size and every at, finding in findings {
    is_right(groups[at], request, finding.remedy, finding.other_suspects)
  }
}

spec fn are_jobs_for(groups: [[Leg]], request: Request, jobs: [Job]) -> Bool {
  jobs.size == groups.size and every at, job in jobs { is_job_for(groups[at], request, job) }
}

// Returns a finding for each group. With no deadline, each one is searched to the end.
pub fn findings_for(groups: [[Leg]], request: Request, deadline: MonotonicTime?) -> List<Finding> {
  proved require every legs in groups { are_in_file_order(legs) }
  claim are_findings_for(groups, request, result)
  claim if deadline is none {
    every finding in result { finding.is_decided() }
  }

  match deadline {
    some(end) => search_in_turns(groups, request, end)
    none => groups.map(legs => search_to_the_end(legs, request))
  }
}

fn search_to_the_end(legs: [Leg], request: Request) -> Finding {
  proved require are_in_file_order(legs)
  claim is_right(legs, request, result.remedy, result.other_suspects) and result.is_decided()

  var job = Job(legs, request), turn = Turn.endless()
  job.advance(edit turn)
  job.into_finding()
}

fn search_in_turns(groups: [[Leg]], request: Request, deadline: MonotonicTime) -> List<Finding> {
  proved require every legs in groups { are_in_file_order(legs) }
  claim are_findings_for(groups, request, result)

  var jobs = groups.map(legs => Job(legs, request))

  // The smallest go first, since a large group is likelier to overrun its turn.
  var waiting = List.filled_by(groups.size, at => Waiting { at, legs: groups[at].size })
  waiting.sort_by_int(each => each.legs)

  now = Clock.monotonic()
  first_end = now + (deadline - now) / first_round_divisor
  run_round(edit jobs, edit waiting, first_end, cutoff: deadline + first_round_grace)
  loop {
    invariant are_jobs_for(groups, request, jobs)
    decreases waiting.size

    undecided = waiting.size
    run_round(edit jobs, edit waiting, deadline, cutoff: deadline)

    // A round's last turn lasts until its end, so if that group is still waiting, the time is up.
    if waiting.size == undecided { break }
  }

  var findings = List<Finding>()
  findings.reserve(jobs.size)
  for job in take jobs { findings.push(job.into_finding()) }
  findings
}

// Gives each waiting job its share of the time until `end`, and keeps those that need more. A turn
// may overrun, so a round may too, but no turn starts after `cutoff`.
fn run_round(
  edit jobs: List<Job>,
  edit waiting: List<Waiting>,
  end: MonotonicTime,
  cutoff: MonotonicTime,
) {
  proved require every each in waiting { each.at < jobs.size }
  claim are_same_jobs(old jobs, jobs)
  claim waiting.size <= old waiting.size and every each in waiting { each.at < jobs.size }

  weights = weights_of(waiting.map(each => each.legs))
  var weight_left = weights.sum(weight => i128(weight))
  for place, each in waiting {
    invariant weight_left == weights[place..].sum()
    invariant are_same_jobs(old jobs, jobs)

    now = Clock.monotonic()
    if now >= cutoff { break }
    var turn = Turn(now + share_of(end - now, weights[place], weight_left), each.legs)
    weight_left -= weights[place]
    jobs[each.at].advance(edit turn)
  }

  waiting.retain(each => not jobs[each.at].finding.is_decided())
}

spec fn are_same_jobs(before: [Job], after: [Job]) -> Bool {
  after.size == before.size
    and every at, job in after { is_job_for(before[at].legs, before[at].request, job) }
}

// Half of the time is shared equally and half by size, since even an easy group takes long if it's
// large.
fn weights_of(sizes: [Size]) -> List<Weight> {
  claim result.size == sizes.size

  if sizes.is_empty() { return [] }
  mean = Size(sizes.sum(size => i128(size)) / sizes.size)
  sizes.map(size => 1 + size + mean)
}

fn share_of(time: Duration, weight: Weight, total: i128) -> Duration {
  require weight <= total

  Int(i128(time.micros()) * weight / total) * 1us
}
