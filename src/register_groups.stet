// Links the groups that the register's rows confirm, before the notices decide any.
import ./coverage { Candidates }
import ./criteria { Criteria, Window }
import ./evidence { weigh }
import ./findings {
  Finding, Recognized, follows_register, links_every_reorganization, links_nothing_else,
}
import ./history { History, has_no_closures, has_no_transfers, keeps_notices }
import ./matches { Match, matches_every_row, outcome_of }
import ./moves { Group, Move }
import ./register { Register }
import ./spells { is_by_first_day }
import ./workforces { Workforces }

pub fn apply_register(
  edit history: History,
  edit workforces: Workforces,
  register: Register,
  criteria: Criteria,
) -> Recognized {
  proved require history.max_gap == criteria.max_gap and is_by_first_day(history.spells)
  proved require has_no_transfers(history.spells)
  proved require has_no_closures(history.spells)
  proved require workforces.have_every_notice(history.spells)
  claim history.max_gap == criteria.max_gap and keeps_notices(old history.spells, history.spells)
  claim links_every_reorganization(history.spells, result.findings)
  claim links_nothing_else(history.spells, result.findings)
  claim has_no_closures(history.spells)
  claim workforces.have_every_notice(old history.spells)
  claim matches_every_row(result.matches, register.rows)
  claim follows_register(result.findings, result.matches)
  claim every finding in result.findings { finding.decided_by is :register }

  candidates = Candidates.new(history.spells, register)
  var findings = List<Finding>(), matches = List<Match>()
  for at, row in register.rows {
    invariant history.max_gap == criteria.max_gap
    invariant keeps_notices(old history.spells, history.spells)
    invariant candidates.is_about(history.spells)
    invariant links_every_reorganization(history.spells, findings)
    invariant links_nothing_else(history.spells, findings)
    invariant has_no_closures(history.spells)
    invariant workforces.have_every_notice(old history.spells)
    invariant matches_every_row(matches, register.rows[..at])
    invariant follows_register(findings, matches)
    invariant every finding in findings { finding.decided_by is :register }

    covered = candidates.covered_by(row, history.spells, criteria.max_gap)
    group = Group.new(row.from, row.to, covered, history.spells)
    prove every _, move in group.moves { row.is_about(group.from, group.to, move.day) }
    outcome = outcome_of(row.kind, group.moves.size)
    matches.push(Match { row, workers: group.moves.size, outcome })
    if outcome is :linked and row.kind.verdict is some(verdict) {
      evidence = weigh(group, registered: [], history.spells, workforces, criteria.max_gap)
      workforces.link(edit history, group)
      findings.push(Finding.new(group, verdict, evidence, decided_by: :register))
      prove findings[findings.size - 1].comes_from(matches[at])
    }
  }

  Recognized { findings, matches }
}

// By old employer and new one, the moves that the rows transferred, in order of day.
pub type RegisteredMoves { by_route: Map<(Text, Text), List<Move>> }

pub fn RegisteredMoves.new(findings: [Finding]) -> RegisteredMoves {
  var by_route = Map<(Text, Text), List<Move>>()
  for Finding { group, .. } in findings {
    by_route.get_or_insert((copy group.from, copy group.to), []).append(group.moves.values())
  }

  for _, edit moves in by_route { moves.sort_by_int(move => move.day) }
  RegisteredMoves { by_route }
}

// Those on the group's route, fewer than `window` days from its date. A row's period may have only
// part of a move, and the jobs in that part mustn't count against the rest.
pub fn RegisteredMoves.beside(self, group: Group, window: Window) -> List<Move> {
  moves = @by_route.get((group.from, group.to)) else return []
  day = group.date()
  from = moves.partition_point(move => move.day <= day - window)
  until = moves.partition_point(move => move.day < day + window)
  copy moves[from..until]
}
