// Decides what a large group's move was, from the numbers alone.
import ./criteria { Criteria }
import ./evidence { Evidence }
import ./history { handful }

// In a takeover, the new employer succeeds the old one as a whole.
pub table Verdict | is_reorganization: Bool | is_takeover: Bool {
  renaming        | true                    | true
  merger          | true                    | true
  spin_off        | true                    | false
  job_changes     | false                   | false
  unconfirmed     | false                   | false
}

// Returns none if the group isn't large.
pub fn classify(evidence: Evidence, criteria: Criteria) -> Verdict? {
  claim (result is none) == (evidence.workers < criteria.min_group)
  claim if result is not none { evidence.workers > handful }

  // Two going concerns are never linked just because a lot of people move between them.
  claim if result is some(verdict) and verdict.is_reorganization {
    2 * evidence.workers > min(evidence.from_jobs, evidence.to_jobs)
  }

  // An employer that keeps half of its jobs is never taken to be gone.
  claim if result is some(verdict) and verdict.is_takeover {
    2 * evidence.workers > evidence.from_jobs
  }

  if evidence.workers < criteria.min_group { return none }

  if evidence.reported_stops < criteria.min_group and suggests_second_jobs(evidence) {
    return :unconfirmed
  }

  verdict_for(
    empties_source: evidence.workers * 100 >= evidence.from_jobs * criteria.min_share,
    fills_target: evidence.workers * 100 >= evidence.to_jobs * criteria.min_share,
    // A few managers often start under a new number ahead of the rest.
    is_target_new: evidence.to_jobs_before <= handful,
  )
}

// Workers with no stop notice may still have their jobs at the old employer, if it carries on, or
// if most of them are known to have come from elsewhere, or most of their new jobs are brief.
fn suggests_second_jobs(evidence: Evidence) -> Bool {
  evidence.from_carries_on
    or 2 * evidence.stops_elsewhere > evidence.workers
    or 2 * evidence.brief_jobs > evidence.workers
}

table verdict_for(empties_source: Bool, fills_target: Bool, is_target_new: Bool) -> Verdict {
  true  | true  | true => :renaming
  true  | _     | _    => :merger
  false | true  | _    => :spin_off
  false | false | _    => :job_changes
}
