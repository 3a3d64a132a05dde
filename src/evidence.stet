// Gathers the numbers that a group is judged by.
import ./calendar { Days }
import ./moves { Group, Move, can_continue }
import ./spells { Spell }
import ./workforces { Workforces }

// A linked row of the register may have part of the same move. Its jobs are in none of these
// counts.
pub data Evidence {
  workers: Size,
  reported_stops: Size,   // How many of them have a stop notice from the old employer.
  stops_elsewhere: Size,  // How many of the rest have one from another, that fits the same move.
  brief_jobs: Size,       // How many of their new jobs soon stop, with no move to another employer.
  // At the old employer around the time of the move, with the group's own, but not a linked row's
  // or those that stop while their workers are at the new one already.
  from_jobs: Size,
  to_jobs: Size,          // At the new employer around the time of the move, with the group's own.
  to_jobs_before: Size,   // At the new employer the day before the first of the group starts.
  from_carries_on: Bool,  // The old employer starts, renews or stops a job well after the move.
}

// `registered` has the linked rows' moves whose jobs aren't to be counted.
pub fn weigh(
  group: Group,
  registered: [Move],
  spells: [Spell],
  workforces: Workforces,
  max_gap: Days,
) -> Evidence {
  claim result.workers == group.moves.size

  starts = group.starts()
  (eve, until) = (starts.first - 1, starts.last + max_gap)
  Evidence {
    workers: group.moves.size,
    reported_stops: group.moves.count((_, move) => spells[move.leaving].end is :stop(_)),
    stops_elsewhere: group.moves.count((_, move) => has_only_another_stop(spells, move, max_gap)),
    brief_jobs: group.moves.count((_, move) => is_brief_job(spells, move.joining, max_gap)),
    from_jobs: workforces.from_jobs(spells, group, starts, registered),
    to_jobs: workforces.to_jobs(spells, group, starts.first, until, registered),
    to_jobs_before: workforces.to_jobs(spells, group, eve, eve, registered),
    from_carries_on: workforces.payrolls[group.from].has_notice_after(until),
  }
}

// Whether the move has no stop notice, while the new spell could continue another job that has one.
fn has_only_another_stop(spells: [Spell], move: Move, max_gap: Days) -> Bool {
  if spells[move.leaving].end is :stop(_) { return false }
  joining = spells[move.joining]
  for _, other in reverse spells[..move.joining] {
    if other.worker != joining.worker { break }
    if other.end is :stop(_) and can_continue(other, joining, max_gap) { return true }
  }

  false
}

// Whether the spell stops within `max_gap` days, and its worker doesn't move on from it. One that
// has been transferred already doesn't end in a stop.
fn is_brief_job(spells: [Spell], at: Size, max_gap: Days) -> Bool {
  spell = spells[at]
  :stop(last_day) = spell.end else return false
  if last_day - spell.enters() > max_gap { return false }
  for later in spells[at + 1..] {
    if later.worker != spell.worker { break }
    if can_continue(spell, later, max_gap) { return false }
  }

  true
}
