// Decides what a large group's move was, from the numbers alone.
import ./criteria { Criteria }
import ./history { handful }

// In a takeover, the new employer succeeds the old one as a whole.
pub table Verdict | is_reorganization: Bool | is_takeover: Bool {
  renaming        | true                    | true
  merger          | true                    | true
  spin_off        | true                    | false
  job_changes     | false                   | false
  unconfirmed     | false                   | false
}

pub data Evidence {
  workers: Size,
  reported_stops: Size,   // How many of them have a stop notice from the old employer.
  stops_elsewhere: Size,  // How many of the rest have one from another, that fits the same move.
  brief_jobs: Size,       // How many of their new jobs soon stop, with no move to another employer.
  // At the old employer around the time of the move, with the group's own, but not those that stop
  // while their workers are at the new one already.
  source_jobs: Size,
  target_jobs: Size,  // At the new employer around the time of the move, with the group's own.
  target_jobs_before: Size,  // At the new employer the day before the first of the group starts.
  source_carries_on: Bool,  // It starts, renews or stops a job well after the move.
}

// Returns none if the group isn't large.
pub fn classify(evidence: Evidence, criteria: Criteria) -> Verdict? {
  claim (result is none) == (evidence.workers < criteria.min_group)
  claim if result is not none { evidence.workers > handful }

  // Two going concerns are never linked just because a lot of people move between them.
  claim if result is some(verdict) and verdict.is_reorganization {
    2 * evidence.workers > min(evidence.source_jobs, evidence.target_jobs)
  }

  // An employer that keeps half of its jobs is never taken to be gone.
  claim if result is some(verdict) and verdict.is_takeover {
    2 * evidence.workers > evidence.source_jobs
  }

  if evidence.workers < criteria.min_group { return none }

  if evidence.reported_stops < criteria.min_group and suggests_second_jobs(evidence) {
    return :unconfirmed
  }

  verdict_for(
    empties_source: evidence.workers * 100 >= evidence.source_jobs * criteria.min_share,
    fills_target: evidence.workers * 100 >= evidence.target_jobs * criteria.min_share,
    // A few managers often start under a new number ahead of the rest.
    is_target_new: evidence.target_jobs_before <= handful,
  )
}

// Workers with no stop notice may still have their jobs at the old employer, if it carries on, or
// if most of them are known to have come from elsewhere, or most of their new jobs are brief.
fn suggests_second_jobs(evidence: Evidence) -> Bool {
  evidence.source_carries_on
    or 2 * evidence.stops_elsewhere > evidence.workers
    or 2 * evidence.brief_jobs > evidence.workers
}

table verdict_for(empties_source: Bool, fills_target: Bool, is_target_new: Bool) -> Verdict {
  true  | true  | true => :renaming
  true  | _     | _    => :merger
  false | true  | _    => :spin_off
  false | false | _    => :job_changes
}
