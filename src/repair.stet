// Turns notices into repaired histories, by taking each step in its order.
import ./criteria { Criteria }
import ./history { History }
import ./notices { Notice }
import ./pairing { Ignored, Paired }
import ./recalls
import ./reorganizations { Finding, links_every_reorganization, links_nothing_else }

pub data Repaired { history: History, findings: List<Finding>, ignored: List<Ignored> }

pub fn repair(take notices: List<Notice>, criteria: Criteria) -> Repaired {
  claim links_every_reorganization(result.history.spells, result.findings)
  claim links_nothing_else(result.history.spells, result.findings)

  Paired { spells, ignored } = pairing.pair(notices, criteria.max_gap)
  var history = History.new(spells, criteria.max_gap)
  findings = reorganizations.recognize(edit history, criteria)
  for at in recalls.find(history.spells, findings, criteria) {
    invariant links_every_reorganization(history.spells, findings)
    invariant links_nothing_else(history.spells, findings)

    history.mark_recall(at)
  }

  Repaired { history, findings, ignored }
}
