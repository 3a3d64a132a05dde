// Turns notices into repaired histories, by taking each step in its order.
import ./criteria { Criteria }
import ./findings {
  Finding, Recognized, closes_only_jobs_left_behind, follows_register, keeps_unrelated_apart,
  links_every_reorganization, links_nothing_else, links_only_workforces, unrelated_stay_apart,
}
import ./history { History, keeps_notices }
import ./matches { Match, matches_every_row }
import ./notices { Notice }
import ./pairing { Ignored, Paired, is_backed_by }
import ./recalls
import ./register { Register }
import ./reorganizations
import ./spells { Spell }

pub data Repaired {
  history: History,
  findings: List<Finding>,
  matches: List<Match>,
  ignored: List<Ignored>,
}

// A transfer can move a spell's last day to before its stop notice, which it then still reports.
spec fn fits(notice: Notice, spell: Spell) -> Bool {
  notice.worker == spell.worker
    and notice.employer == spell.employer
    and (spell.includes(notice.day) or notice.kind is :stop and spell.reported_stop() == notice.day)
}

pub fn repair(
  take notices: List<Notice>,
  criteria: Criteria,
  register: Register = Register.empty(),
) -> Repaired {
  claim every notice in old notices {
    (any spell in result.history.spells { fits(notice, spell) })
      or any ignored in result.ignored { ignored.notice == notice }
  }

  claim every spell in result.history.spells { is_backed_by(spell, old notices) }
  claim links_every_reorganization(result.history.spells, result.findings)
  claim links_nothing_else(result.history.spells, result.findings)
  claim links_only_workforces(result.findings, criteria.window)
  claim closes_only_jobs_left_behind(result.history.spells, result.findings)
  claim matches_every_row(result.matches, register.rows)
  claim follows_register(result.findings, result.matches)
  claim keeps_unrelated_apart(result.history.spells, register.rows)

  // The notices never link an employer that's still starting or stopping jobs on too few stops.
  claim every finding in result.findings {
    if finding.links_on_few_stops(criteria) {
      every notice in old notices {
        notice.employer != finding.group.from
          or not finding.is_over_by(notice.day, criteria.max_gap)
          or any ignored in result.ignored { ignored.notice == notice }
      }
    }
  }

  Paired { spells, ignored } = pairing.pair(notices, criteria.max_gap)
  var history = History.new(spells, criteria.max_gap)
  spec unrepaired = history.spells
  Recognized { findings, matches } = reorganizations.recognize(edit history, register, criteria)
  for at in recalls.find(history.spells, findings, criteria) {
    invariant keeps_notices(unrepaired, history.spells)

    history.mark_recall(at)
  }

  proof unrelated_stay_apart(history.spells, findings, matches, register.rows)
  Repaired { history, findings, matches, ignored }
}
