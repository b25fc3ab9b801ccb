// Keeps the work on one group, so that it can go on over several turns.

import ./batch { are_in_file_order }
import ./leg_line { Leg }
import ./removal { Candidates, Remedy }
import ./search { Progress }
import ./suspects { Suspects }
import ./ties { Sweep }
import ./turn { Turn }

// What the caller wants of every group.
pub data Request { cleared: Set<Int> = Set(), wants_suspects: Bool = false }

// What's known of a group so far.
pub data Finding { remedy: Remedy, other_suspects: Suspects }

pub spec fn is_right(legs: [Leg], request: Request, remedy: Remedy, others: Suspects) -> Bool {
  removal.is_right_if_decided(legs, request.cleared, remedy)
    and suspects.are_right_if_found(legs, request.cleared, remedy, others)
    and request.wants_suspects == (others is not :not_asked)
}

pub fn Finding.new(request: Request) -> Finding {
  Finding {
    remedy: :undecided,
    other_suspects: if request.wants_suspects { :undecided } else { :not_asked },
  }
}

pub fn Finding.is_decided(self) -> Bool {
  @remedy is not :undecided and @other_suspects is not :undecided
}

// A job holds no tables between its turns, so it's small enough to keep for every group.
pub type Job {
  pub readonly legs: [Leg],
  pub readonly request: read Request,
  pub readonly finding: Finding,
  // How far the search for the set has got, and then the one for the suspects.
  progress: Progress,
  sweep: Sweep,
}
  claim are_in_file_order(@legs)
  claim is_right(@legs, @request, @finding.remedy, @finding.other_suspects)
  claim removal.is_progress_on(@legs, @request.cleared, @progress)
  claim suspects.is_sweep_of(@legs, @request.cleared, @finding.remedy, @sweep)

pub spec fn is_job_for(legs: [Leg], request: Request, job: Job) -> Bool {
  job.legs == legs and identical(job.request, request)
}

pub fn Job.new(legs: [Leg], request: Request) -> Job {
  proved require are_in_file_order(legs)
  claim is_job_for(legs, request, result)

  Job { legs, request, finding: Finding(request), progress: Progress(), sweep: Sweep() }
}

// Goes on until nothing is undecided or the turn is over. The group's set comes first, and stands
// whatever becomes of its suspects.
pub fn Job.advance(edit self, edit turn: Turn) {
  claim is_job_for(old @legs, old @request, self)
  claim (old @finding).remedy is :undecided or @finding.remedy == (old @finding).remedy
  claim if (old turn).end is none { @finding.is_decided() }

  candidates = Candidates(@legs, @request.cleared)
  if @finding.remedy is :undecided {
    @finding.remedy = removal.find_remedy(candidates, edit @progress, edit turn)
  }

  if @finding.other_suspects is :undecided {
    @finding.other_suspects =
      suspects.find_others(candidates, @finding.remedy, edit @sweep, edit turn)
  }
}

pub fn Job.into_finding(take self) -> Finding {
  claim result == (old self).finding

  take @finding
}
