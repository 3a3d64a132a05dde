// Judges each large group of movers, and links the employers if it was a reorganization.
import ./calendar { Day, Days, Period }
import ./clusters { Agenda, Cluster, are_together, busiest_day, can_continue, find_routes, is_move }
import ./coverage { Candidates }
import ./criteria { Criteria, Window }
import ./history { Group, History, Move, can_transfer, is_linked, keeps_notices, transfer_count }
import ./matches { Match, deciding_rows, matches_every_row, outcome_of }
import ./payroll { Payroll }
import ./register { Register, Row, never_clash }
import ./shared_staff { SharedStaff }
import ./spells { Spell, is_by_first_day }
import ./verdicts { Evidence, Verdict }

pub type Authority = notices | register

// A group, and what was made of it. Its workers started during `starts`, and most on `day`.
pub data Finding {
  day: Day,
  starts: Period,
  group: Group,
  verdict: Verdict,
  evidence: Evidence,
  decided_by: Authority,
}

// There's a match for each row of the register.
pub data Recognized { findings: List<Finding>, matches: List<Match> }

// The kinds are written out, so that a slip in Verdict's table can't change the claims too.
spec fn Finding.should_link(self) -> Bool { @verdict is :renaming | :merger | :spin_off }

// A renaming, a merger or a spin-off is more than five different workers, and they were all linked.
pub spec fn links_every_reorganization(spells: [Spell], findings: [Finding]) -> Bool {
  every finding in findings {
    if finding.should_link() {
      is_linked(spells, finding.group) and finding.group.moves.size == finding.evidence.workers > 5
    }
  }
}

// Every transfer is one of those workers', and none is counted in two groups.
pub spec fn links_nothing_else(spells: [Spell], findings: [Finding]) -> Bool {
  transfer_count(spells)
      == findings.sum(finding => if finding.should_link() { finding.evidence.workers } else { 0 })
    and every at, spell in spells {
      (spell.start is not :transfer(_, _) or any finding in findings {
        finding.should_link() and finding.group.joins(spell.worker, at)
      })
        and (spell.end is not :transfer(_, _) or any finding in findings {
          finding.should_link() and finding.group.leaves(spell.worker, at)
        })
    }
}

// Those who link two employers by the notices moved together, and were most of the jobs that were
// counted at one of them. In a renaming or a merger, that's the old one.
pub spec fn links_only_workforces(findings: [Finding], window: Int) -> Bool {
  every finding in findings {
    if finding.should_link() and finding.decided_by is :notices {
      Evidence { workers, source_jobs, target_jobs, .. } = finding.evidence
      are_together(finding.group.moves.values(), window)
        and (2 * workers > source_jobs
          or finding.verdict is :spin_off and 2 * workers > target_jobs)
    }
  }
}

pub spec fn Finding.links_on_few_stops(self, criteria: Criteria) -> Bool {
  @should_link() and @decided_by is :notices and @evidence.reported_stops < criteria.min_group
}

// The day is more than `max_gap` days after each of the group's moves.
pub spec fn Finding.is_over_by(self, day: Int, max_gap: Days) -> Bool {
  every _, move in @group.moves { day > move.day + max_gap }
}

// If the notices link a group on too few stops, its old employer had nothing more to say after it.
pub spec fn links_no_busy_employer(
  spells: [Spell],
  findings: [Finding],
  criteria: Criteria,
) -> Bool {
  every finding in findings {
    if finding.links_on_few_stops(criteria) {
      every spell in spells {
        spell.employer != finding.group.from
          or not finding.is_over_by(spell.latest_notice(), criteria.max_gap)
      }
    }
  }
}

// A job only ends with its employer's number if a renaming or a merger left it behind. One that was
// transferred in once that had begun wasn't left behind.
pub spec fn closes_only_jobs_left_behind(spells: [Spell], findings: [Finding]) -> Bool {
  every spell in spells {
    spell.end is not :inferred_from_closure(_) or any finding in findings {
      finding.verdict is :renaming | :merger
        and finding.group.from == spell.employer
        and (spell.start is not :transfer(_, _) or spell.enters() < finding.starts.first)
    }
  }
}

// The group is this linked row's: it has the row's employers, kind and workers, in its period.
spec fn Finding.comes_from(self, found: Match) -> Bool {
  found.outcome is :linked
    and @decided_by is :register
    and (found.row.kind, @verdict) is (:renaming, :renaming)
      | (:merger, :merger)
      | (:spin_off, :spin_off)
    and @group.from == found.row.from
    and @group.to == found.row.to
    and @evidence.workers == found.workers
    and every _, move in @group.moves { found.row.is_about(@group.from, @group.to, move.day) }
}

spec fn Finding.avoids(self, row: Row) -> Bool {
  every _, move in @group.moves { not row.is_about(@group.from, @group.to, move.day) }
}

// Each linked row has a group, and the register decides no other. A group of the notices' has no
// move on the route and in the period of a row that's linked or kept apart.
pub spec fn follows_register(findings: [Finding], matches: [Match]) -> Bool {
  (every found in matches {
    found.outcome is not :linked or any finding in findings { finding.comes_from(found) }
  })
    and every finding in findings {
      if finding.decided_by is :register {
        any found in matches { finding.comes_from(found) }
      } else {
        every found in matches { found.outcome is :too_few or finding.avoids(found.row) }
      }
    }
}

// Nobody is transferred on an unrelated row's route in its period.
pub spec fn keeps_unrelated_apart(spells: [Spell], rows: [Row]) -> Bool {
  every row in rows {
    every spell in spells {
      if row.kind is :unrelated and spell.start is :transfer(day, previous) {
        previous < spells.size and not row.is_about(spells[previous].employer, spell.employer, day)
      }
    }
  }
}

pub proof fn unrelated_stay_apart(
  spells: [Spell],
  findings: [Finding],
  matches: [Match],
  rows: [Row],
) {
  require never_clash(rows)
    and matches_every_row(matches, rows)
    and follows_register(findings, matches)
  require links_every_reorganization(spells, findings) and links_nothing_else(spells, findings)
  claim keeps_unrelated_apart(spells, rows)
}

// The register's rows come first. The other groups are judged in order of time, so each is judged
// on a history whose past has been repaired.
pub fn recognize(edit history: History, register: Register, criteria: Criteria) -> Recognized {
  proved require history.max_gap == criteria.max_gap and is_by_first_day(history.spells)
  proved require links_nothing_else(history.spells, [])
  proved require closes_only_jobs_left_behind(history.spells, [])
  claim keeps_notices(old history.spells, history.spells)
  claim links_every_reorganization(history.spells, result.findings)
  claim links_nothing_else(history.spells, result.findings)
  claim links_only_workforces(result.findings, criteria.window)
  claim links_no_busy_employer(old history.spells, result.findings, criteria)
  claim closes_only_jobs_left_behind(history.spells, result.findings)
  claim matches_every_row(result.matches, register.rows)
  claim follows_register(result.findings, result.matches)

  routes = find_routes(history.spells, criteria)
  pairs = routes.map(route => (copy route.from, copy route.to))
    + register.rows.map(row => (copy row.from, copy row.to))
  shared_staff =
    SharedStaff.new(history.spells, pairs, register.max_stretch(criteria.max_gap), criteria)
  var payrolls = payrolls_of(history, pairs)
  Recognized { findings: registered, matches } =
    apply_register(edit history, edit payrolls, shared_staff, register, criteria)

  var agenda = Agenda.new(routes, deciding_rows(matches), history.spells, criteria)
  row_moves = moves_by_route(registered)
  var findings = registered
  while agenda.next(history.spells, criteria) is some(cluster) {
    invariant agenda.is_about(history.spells, criteria.window)
    invariant keeps_notices(old history.spells, history.spells)
    invariant links_every_reorganization(history.spells, findings)
    invariant links_nothing_else(history.spells, findings)
    invariant links_only_workforces(findings, criteria.window)
    invariant links_no_busy_employer(old history.spells, findings, criteria)
    invariant have_every_notice(payrolls, old history.spells)
    invariant closes_only_jobs_left_behind(history.spells, [])
    invariant follows_register(findings, matches)
    invariant every found in matches { found.outcome is :too_few or agenda.avoids(found.row) }

    group = first_moves(history, cluster, criteria)
    prove every found in matches {
      found.outcome is :too_few
        or every _, move in group.moves { not found.row.is_about(group.from, group.to, move.day) }
    }

    left_out = moves_beside(group, row_moves, criteria.window)
    evidence = weigh(group, left_out, history, payrolls, shared_staff, criteria)
    verdict = verdicts.classify(evidence, criteria) else continue
    if verdict.is_reorganization {
      link(edit history, edit payrolls, group)
      prove closes_only_jobs_left_behind(history.spells, [])
      agenda.follow(group, history.spells, criteria)
    }

    findings.push(Finding.new(group, verdict, evidence, decided_by: :notices))
  }

  // The register's groups came first, and a transfer can move a group to a date that's had its
  // turn.
  findings.sort_by(
    found => (found.day, -found.evidence.workers, found.group.from[..], found.group.to[..])
  )

  // This comes last, since a job that one group leaves behind may belong to another.
  history.close(closures(history.spells, findings, payrolls, criteria))
  Recognized { findings, matches }
}

fn apply_register(
  edit history: History,
  edit payrolls: Map<Text, Payroll>,
  shared_staff: SharedStaff,
  register: Register,
  criteria: Criteria,
) -> Recognized {
  proved require history.max_gap == criteria.max_gap and is_by_first_day(history.spells)
  proved require links_nothing_else(history.spells, [])
  proved require closes_only_jobs_left_behind(history.spells, [])
  proved require have_every_notice(payrolls, history.spells)
  claim history.max_gap == criteria.max_gap and keeps_notices(old history.spells, history.spells)
  claim links_every_reorganization(history.spells, result.findings)
  claim links_nothing_else(history.spells, result.findings)
  claim closes_only_jobs_left_behind(history.spells, [])
  claim have_every_notice(payrolls, old history.spells)
  claim matches_every_row(result.matches, register.rows)
  claim follows_register(result.findings, result.matches)
  claim every finding in result.findings { finding.decided_by is :register }

  candidates = Candidates.new(history.spells, register)
  var findings = List<Finding>(), matches = List<Match>()
  for at, row in register.rows {
    invariant history.max_gap == criteria.max_gap
    invariant keeps_notices(old history.spells, history.spells)
    invariant candidates.is_about(history.spells)
    invariant links_every_reorganization(history.spells, findings)
    invariant links_nothing_else(history.spells, findings)
    invariant closes_only_jobs_left_behind(history.spells, [])
    invariant have_every_notice(payrolls, old history.spells)
    invariant matches_every_row(matches, register.rows[..at])
    invariant follows_register(findings, matches)
    invariant every finding in findings { finding.decided_by is :register }

    cluster = candidates.covered_by(row, history.spells, criteria.max_gap)
    group = first_moves(history, cluster, criteria)
    outcome = outcome_of(row.kind, group.moves.size)
    matches.push(Match { row, workers: group.moves.size, outcome })
    if outcome is :linked and row.kind.verdict is some(verdict) {
      evidence = weigh(group, left_out: [], history, payrolls, shared_staff, criteria)
      link(edit history, edit payrolls, group)
      findings.push(Finding.new(group, verdict, evidence, decided_by: :register))
    }
  }

  Recognized { findings, matches }
}

// The old employer's payroll follows its spells' new endings.
fn link(edit history: History, edit payrolls: Map<Text, Payroll>, group: Group) {
  proved require group.moves.size > 5
  proved require every worker, move in group.moves {
    can_transfer(history.spells, worker, group.from, group.to, move, history.max_gap)
  }

  claim every employer, payroll in payrolls {
    (old payrolls).get(employer) is some(before) and before.latest_notice <= payroll.latest_notice
  }

  edit source = payrolls[group.from]
  for _, move in group.moves { source.remove(history.spells[move.leaving]) }
  history.link(group)
  for _, move in group.moves { source.add(history.spells[move.leaving]) }
}

fn Finding.new(
  take group: Group,
  verdict: Verdict,
  evidence: Evidence,
  decided_by: Authority,
) -> Finding {
  day = busiest_day(group.moves.values())
  Finding { day, starts: starts_of(group), group, verdict, evidence, decided_by }
}

fn starts_of(group: Group) -> Period {
  Period.around(group.moves.map((_, move) => move.day)) else panic("a group has moves")
}

// Returns the last day of each employer that was taken over, and never heard from again.
fn closures(
  spells: [Spell],
  findings: [Finding],
  payrolls: Map<Text, Payroll>,
  criteria: Criteria,
) -> Map<Text, Day> {
  claim every employer, _ in result {
    any finding in findings {
      finding.verdict is :renaming | :merger
        and finding.group.from == employer
        and every spell in spells {
          not is_open_transfer(spell, employer) or spell.enters() < finding.starts.first
        }
    }
  }

  arrivals = latest_arrivals(spells)
  var last_days = Map<Text, Day>()
  for finding in findings {
    from = finding.group.from
    is_reused = arrivals.get(from) is some(day) and day >= finding.starts.first
    limit = finding.starts.last + criteria.max_gap
    if finding.verdict.is_takeover
        and not is_reused
        and not payrolls[from].has_start_after(limit)
        and not payrolls[from].has_end_after(limit) {
      last_days[from] = finding.day - 1
    }
  }

  last_days
}

spec fn is_open_transfer(spell: Spell, employer: Str) -> Bool {
  spell.employer == employer and spell.start is :transfer(_, _) and spell.end is :open
}

// For each employer, the latest day on which a job that's still open was transferred to it.
fn latest_arrivals(spells: [Spell]) -> Map<Text, Day> {
  claim every spell in spells {
    if is_open_transfer(spell, spell.employer) {
      result.get(spell.employer) is some(latest) and spell.enters() <= latest
    }
  }

  var arrivals = Map<Text, Day>()
  for spell in spells {
    if spell.start is :transfer(day, _) and spell.end is :open {
      edit latest = arrivals.get_or_insert(spell.employer, day)
      latest = max(latest, day)
    }
  }

  arrivals
}

spec fn have_every_notice(payrolls: Map<Text, Payroll>, spells: [Spell]) -> Bool {
  every spell in spells {
    payrolls.get(spell.employer) is not some(payroll)
      or spell.latest_notice() <= payroll.latest_notice
  }
}

fn payrolls_of(history: History, routes: [(Text, Text)]) -> Map<Text, Payroll> {
  claim have_every_notice(result, history.spells)

  employers = routes.flat_map(((from, to)) => [copy from, copy to])
  var payrolls = Map.of(employers, employer => (copy employer, Payroll.new()))
  for spell in history.spells {
    if edit payrolls.get(spell.employer) is some(payroll) { payroll.add(spell) }
  }

  payrolls
}

// Takes each worker's first move.
fn first_moves(history: History, cluster: Cluster, criteria: Criteria) -> Group {
  proved require cluster.can_transfer(history.spells, criteria.max_gap)
  claim every worker, move in result.moves {
    can_transfer(history.spells, worker, result.from, result.to, move, criteria.max_gap)
  }

  claim every _, move in result.moves { cluster.moves.has(move) }

  var moves = Map<Text, Move>()
  for move in cluster.moves {
    worker = history.spells[move.leaving].worker
    if not moves.has(worker) { moves[worker] = move }
  }

  Group { from: cluster.from, to: cluster.to, moves }
}

// By old employer and new one, these groups' moves in order of day.
fn moves_by_route(findings: [Finding]) -> Map<(Text, Text), List<Move>> {
  var routes = Map<(Text, Text), List<Move>>()
  for Finding { group, .. } in findings {
    routes.get_or_insert((copy group.from, copy group.to), []).append(group.moves.values())
  }

  for _, edit moves in routes { moves.sort_by_int(move => move.day) }
  routes
}

// The rows' moves on the group's route, fewer than `window` days from its date. A row's period may
// have only part of a move, and the jobs in that part mustn't count against the rest.
fn moves_beside(
  group: Group,
  row_moves: Map<(Text, Text), List<Move>>,
  window: Window,
) -> List<Move> {
  moves = row_moves.get((group.from, group.to)) else return []
  day = busiest_day(group.moves.values())
  from = moves.partition_point(move => move.day <= day - window)
  until = moves.partition_point(move => move.day < day + window)
  copy moves[from..until]
}

// Neither spell of a move in `left_out` is among the employers' jobs.
fn weigh(
  group: Group,
  left_out: [Move],
  history: History,
  payrolls: Map<Text, Payroll>,
  shared_staff: SharedStaff,
  criteria: Criteria,
) -> Evidence {
  spells = history.spells
  Period { first, last } = starts_of(group)
  (since, until) = (first - 1 - criteria.max_gap, last + criteria.max_gap)
  old_spells = left_out.map(move => move.leaving)
  new_spells = left_out.map(move => move.joining)

  // Only a row of the register can have workers who stopped this long before they moved.
  on_leave = group.moves.count((_, move) => spells[move.leaving].leaves() < since)

  // Jobs are counted over a stretch of days. On any one day, the last few to leave a firm that's
  // closing, or the first few to join one that's opening, could pass for its whole workforce.
  Evidence {
    workers: group.moves.size,
    reported_stops: group.moves.count((_, move) => spells[move.leaving].end is :stop(_)),
    stops_elsewhere: group.moves.count(
      (_, move) => has_only_another_stop(spells, move, criteria.max_gap)
    ),
    brief_jobs: group.moves.count(
      (_, move) => is_brief_job(spells, move.joining, criteria.max_gap)
    ),
    source_jobs: jobs_during(payrolls[group.from], spells, old_spells, since, last)
      + on_leave
      - shared_staff.jobs_ending(spells, group, old_spells, since, last, criteria.max_gap),
    target_jobs: jobs_during(payrolls[group.to], spells, new_spells, first, until),
    target_jobs_before: jobs_during(payrolls[group.to], spells, new_spells, first - 1, first - 1),
    source_carries_on: payrolls[group.from].has_notice_after(until),
  }
}

// The payroll's spells from `first` to `last`, other than those at the positions in `left_out`.
fn jobs_during(payroll: Payroll, spells: [Spell], left_out: [Size], first: Int, last: Int) -> Size {
  payroll.jobs_during(first, last) - left_out.count(at => spells[at].has_day_in(first, last))
}

// Whether the move has no stop notice, while the new spell could continue another job that has one.
fn has_only_another_stop(spells: [Spell], move: Move, max_gap: Days) -> Bool {
  if spells[move.leaving].end is :stop(_) { return false }
  joining = spells[move.joining]
  for _, other in reverse spells[..move.joining] {
    if other.worker != joining.worker { break }
    if other.end is :stop(_) and can_continue(other, joining, max_gap) { return true }
  }

  false
}

// Whether the spell stops within `max_gap` days, and its worker doesn't move on from it. One that
// has been transferred already doesn't end in a stop.
fn is_brief_job(spells: [Spell], at: Size, max_gap: Days) -> Bool {
  spell = spells[at]
  :stop(last_day) = spell.end else return false
  if last_day - spell.enters() > max_gap { return false }
  for later in spells[at + 1..] {
    if later.worker != spell.worker { break }
    if can_continue(spell, later, max_gap) { return false }
  }

  true
}
