// Judges each large group of movers, and links the employers if it was a reorganization.
import ./agenda { Agenda }
import ./closures
import ./criteria { Criteria }
import ./evidence { weigh }
import ./findings {
  Finding, Recognized, closes_only_jobs_left_behind, follows_register, links_every_reorganization,
  links_no_busy_employer, links_nothing_else, links_only_workforces,
}
import ./history { History, has_no_closures, has_no_transfers, keeps_notices }
import ./matches { deciding_rows, matches_every_row }
import ./register { Register }
import ./register_groups { RegisteredMoves, apply_register }
import ./routes { find_routes }
import ./spells { is_by_first_day }
import ./verdicts
import ./workforces { Workforces }

// The register's rows come first. The other groups are judged in order of time, so each is judged
// on a history whose past has been repaired.
pub fn recognize(edit history: History, register: Register, criteria: Criteria) -> Recognized {
  proved require history.max_gap == criteria.max_gap and is_by_first_day(history.spells)
  proved require has_no_transfers(history.spells)
  proved require has_no_closures(history.spells)
  claim keeps_notices(old history.spells, history.spells)
  claim links_every_reorganization(history.spells, result.findings)
  claim links_nothing_else(history.spells, result.findings)
  claim links_only_workforces(result.findings, criteria.window)
  claim links_no_busy_employer(old history.spells, result.findings, criteria)
  claim closes_only_jobs_left_behind(history.spells, result.findings)
  claim matches_every_row(result.matches, register.rows)
  claim follows_register(result.findings, result.matches)

  routes = find_routes(history.spells, criteria)
  pairs = routes.map(route => (copy route.from, copy route.to))
    + register.rows.map(row => (copy row.from, copy row.to))
  var workforces =
    Workforces.new(history.spells, pairs, register.max_stretch(criteria.max_gap), criteria)
  Recognized { findings: registered, matches } =
    apply_register(edit history, edit workforces, register, criteria)

  var agenda = Agenda.new(routes, deciding_rows(matches), history.spells, criteria)
  row_moves = RegisteredMoves.new(registered)
  var findings = registered
  while agenda.next(history.spells, criteria) is some(group) {
    invariant agenda.is_about(history.spells, criteria.window)
    invariant keeps_notices(old history.spells, history.spells)
    invariant links_every_reorganization(history.spells, findings)
    invariant links_nothing_else(history.spells, findings)
    invariant links_only_workforces(findings, criteria.window)
    invariant links_no_busy_employer(old history.spells, findings, criteria)
    invariant workforces.have_every_notice(old history.spells)
    invariant has_no_closures(history.spells)
    invariant follows_register(findings, matches)
    invariant every found in matches { found.outcome is :too_few or agenda.avoids(found.row) }

    prove every found in matches {
      found.outcome is :too_few
        or every _, move in group.moves { not found.row.is_about(group.from, group.to, move.day) }
    }

    beside = row_moves.beside(group, criteria.window)
    evidence = weigh(group, beside, history.spells, workforces, criteria.max_gap)
    verdict = verdicts.classify(evidence, criteria) else continue
    if verdict.is_reorganization {
      workforces.link(edit history, group)
      prove agenda.is_about(history.spells, criteria.window)
      agenda.follow(group, history.spells, criteria)
    }

    findings.push(Finding.new(group, verdict, evidence, decided_by: :notices))
  }

  // The register's groups came first, and a transfer can move a group to a date that's had its
  // turn.
  findings.sort_by(
    found => (found.day, -found.evidence.workers, found.group.from[..], found.group.to[..])
  )

  // This comes last, since a job that one group leaves behind may belong to another.
  history.close(closures.find(history.spells, findings, workforces.payrolls, criteria.max_gap))
  Recognized { findings, matches }
}
