// Judges each large group of movers, and links the employers if it was a reorganization.
import ./calendar { Day, Days, Period }
import ./clusters { Agenda, Cluster, are_together, busiest_day, can_continue, find_routes, is_move }
import ./coverage { Candidates }
import ./criteria { Criteria, Window }
import ./evidence { weigh }
import ./findings {
  Finding, Recognized, closes_only_jobs_left_behind, follows_register, links_every_reorganization,
  links_no_busy_employer, links_nothing_else, links_only_workforces,
}
import ./history {
  Group, History, Move, can_transfer, has_no_closures, has_no_transfers, keeps_notices,
}
import ./matches { Match, deciding_rows, matches_every_row, outcome_of }
import ./payroll { Payroll }
import ./register { Register, Row, never_clash }
import ./spells { Spell, is_by_first_day }
import ./verdicts
import ./workforces { Workforces }

// The register's rows come first. The other groups are judged in order of time, so each is judged
// on a history whose past has been repaired.
pub fn recognize(edit history: History, register: Register, criteria: Criteria) -> Recognized {
  proved require history.max_gap == criteria.max_gap and is_by_first_day(history.spells)
  proved require has_no_transfers(history.spells)
  proved require has_no_closures(history.spells)
  claim keeps_notices(old history.spells, history.spells)
  claim links_every_reorganization(history.spells, result.findings)
  claim links_nothing_else(history.spells, result.findings)
  claim links_only_workforces(result.findings, criteria.window)
  claim links_no_busy_employer(old history.spells, result.findings, criteria)
  claim closes_only_jobs_left_behind(history.spells, result.findings)
  claim matches_every_row(result.matches, register.rows)
  claim follows_register(result.findings, result.matches)

  routes = find_routes(history.spells, criteria)
  pairs = routes.map(route => (copy route.from, copy route.to))
    + register.rows.map(row => (copy row.from, copy row.to))
  var workforces =
    Workforces.new(history.spells, pairs, register.max_stretch(criteria.max_gap), criteria)
  Recognized { findings: registered, matches } =
    apply_register(edit history, edit workforces, register, criteria)

  var agenda = Agenda.new(routes, deciding_rows(matches), history.spells, criteria)
  row_moves = moves_by_route(registered)
  var findings = registered
  while agenda.next(history.spells, criteria) is some(cluster) {
    invariant agenda.is_about(history.spells, criteria.window)
    invariant keeps_notices(old history.spells, history.spells)
    invariant links_every_reorganization(history.spells, findings)
    invariant links_nothing_else(history.spells, findings)
    invariant links_only_workforces(findings, criteria.window)
    invariant links_no_busy_employer(old history.spells, findings, criteria)
    invariant workforces.have_every_notice(old history.spells)
    invariant has_no_closures(history.spells)
    invariant follows_register(findings, matches)
    invariant every found in matches { found.outcome is :too_few or agenda.avoids(found.row) }

    group = first_moves(history, cluster, criteria)
    prove every found in matches {
      found.outcome is :too_few
        or every _, move in group.moves { not found.row.is_about(group.from, group.to, move.day) }
    }

    beside = moves_beside(group, row_moves, criteria.window)
    evidence = weigh(group, beside, history.spells, workforces, criteria.max_gap)
    verdict = verdicts.classify(evidence, criteria) else continue
    if verdict.is_reorganization {
      workforces.link(edit history, group)
      prove has_no_closures(history.spells)
      agenda.follow(group, history.spells, criteria)
    }

    findings.push(Finding.new(group, verdict, evidence, decided_by: :notices))
  }

  // The register's groups came first, and a transfer can move a group to a date that's had its
  // turn.
  findings.sort_by(
    found => (found.day, -found.evidence.workers, found.group.from[..], found.group.to[..])
  )

  // This comes last, since a job that one group leaves behind may belong to another.
  history.close(closures(history.spells, findings, workforces.payrolls, criteria))
  Recognized { findings, matches }
}

fn apply_register(
  edit history: History,
  edit workforces: Workforces,
  register: Register,
  criteria: Criteria,
) -> Recognized {
  proved require history.max_gap == criteria.max_gap and is_by_first_day(history.spells)
  proved require has_no_transfers(history.spells)
  proved require has_no_closures(history.spells)
  proved require workforces.have_every_notice(history.spells)
  claim history.max_gap == criteria.max_gap and keeps_notices(old history.spells, history.spells)
  claim links_every_reorganization(history.spells, result.findings)
  claim links_nothing_else(history.spells, result.findings)
  claim has_no_closures(history.spells)
  claim workforces.have_every_notice(old history.spells)
  claim matches_every_row(result.matches, register.rows)
  claim follows_register(result.findings, result.matches)
  claim every finding in result.findings { finding.decided_by is :register }

  candidates = Candidates.new(history.spells, register)
  var findings = List<Finding>(), matches = List<Match>()
  for at, row in register.rows {
    invariant history.max_gap == criteria.max_gap
    invariant keeps_notices(old history.spells, history.spells)
    invariant candidates.is_about(history.spells)
    invariant links_every_reorganization(history.spells, findings)
    invariant links_nothing_else(history.spells, findings)
    invariant has_no_closures(history.spells)
    invariant workforces.have_every_notice(old history.spells)
    invariant matches_every_row(matches, register.rows[..at])
    invariant follows_register(findings, matches)
    invariant every finding in findings { finding.decided_by is :register }

    cluster = candidates.covered_by(row, history.spells, criteria.max_gap)
    group = first_moves(history, cluster, criteria)
    outcome = outcome_of(row.kind, group.moves.size)
    matches.push(Match { row, workers: group.moves.size, outcome })
    if outcome is :linked and row.kind.verdict is some(verdict) {
      evidence = weigh(group, registered: [], history.spells, workforces, criteria.max_gap)
      workforces.link(edit history, group)
      findings.push(Finding.new(group, verdict, evidence, decided_by: :register))
    }
  }

  Recognized { findings, matches }
}

// Returns the last day of each employer that was taken over, and never heard from again.
fn closures(
  spells: [Spell],
  findings: [Finding],
  payrolls: Map<Text, Payroll>,
  criteria: Criteria,
) -> Map<Text, Day> {
  claim every employer, _ in result {
    any finding in findings {
      finding.verdict is :renaming | :merger
        and finding.group.from == employer
        and every spell in spells {
          not is_open_transfer(spell, employer) or spell.enters() < finding.starts.first
        }
    }
  }

  arrivals = latest_arrivals(spells)
  var last_days = Map<Text, Day>()
  for finding in findings {
    from = finding.group.from
    is_reused = arrivals.get(from) is some(day) and day >= finding.starts.first
    limit = finding.starts.last + criteria.max_gap
    if finding.verdict.is_takeover
        and not is_reused
        and not payrolls[from].has_start_after(limit)
        and not payrolls[from].has_end_after(limit) {
      last_days[from] = finding.day - 1
    }
  }

  last_days
}

spec fn is_open_transfer(spell: Spell, employer: Str) -> Bool {
  spell.employer == employer and spell.start is :transfer(_, _) and spell.end is :open
}

// For each employer, the latest day on which a job that's still open was transferred to it.
fn latest_arrivals(spells: [Spell]) -> Map<Text, Day> {
  claim every spell in spells {
    if is_open_transfer(spell, spell.employer) {
      result.get(spell.employer) is some(latest) and spell.enters() <= latest
    }
  }

  var arrivals = Map<Text, Day>()
  for spell in spells {
    if spell.start is :transfer(day, _) and spell.end is :open {
      edit latest = arrivals.get_or_insert(spell.employer, day)
      latest = max(latest, day)
    }
  }

  arrivals
}

// Takes each worker's first move.
fn first_moves(history: History, cluster: Cluster, criteria: Criteria) -> Group {
  proved require cluster.can_transfer(history.spells, criteria.max_gap)
  claim every worker, move in result.moves {
    can_transfer(history.spells, worker, result.from, result.to, move, criteria.max_gap)
  }

  claim every _, move in result.moves { cluster.moves.has(move) }

  var moves = Map<Text, Move>()
  for move in cluster.moves {
    worker = history.spells[move.leaving].worker
    if not moves.has(worker) { moves[worker] = move }
  }

  Group { from: cluster.from, to: cluster.to, moves }
}

// By old employer and new one, these groups' moves in order of day.
fn moves_by_route(findings: [Finding]) -> Map<(Text, Text), List<Move>> {
  var routes = Map<(Text, Text), List<Move>>()
  for Finding { group, .. } in findings {
    routes.get_or_insert((copy group.from, copy group.to), []).append(group.moves.values())
  }

  for _, edit moves in routes { moves.sort_by_int(move => move.day) }
  routes
}

// The rows' moves on the group's route, fewer than `window` days from its date. A row's period may
// have only part of a move, and the jobs in that part mustn't count against the rest.
fn moves_beside(
  group: Group,
  row_moves: Map<(Text, Text), List<Move>>,
  window: Window,
) -> List<Move> {
  moves = row_moves.get((group.from, group.to)) else return []
  day = busiest_day(group.moves.values())
  from = moves.partition_point(move => move.day <= day - window)
  until = moves.partition_point(move => move.day < day + window)
  copy moves[from..until]
}
