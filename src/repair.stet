// Turns notices into repaired histories, by taking each step in its order.
import ./criteria { Criteria }
import ./history { History }
import ./notices { Notice }
import ./pairing { Ignored, Paired }
import ./recalls
import ./reorganizations { Finding }

pub data Repaired { history: History, findings: List<Finding>, ignored: List<Ignored> }

pub fn repair(take notices: List<Notice>, criteria: Criteria) -> Repaired {
  Paired { spells, ignored } = pairing.pair(notices, criteria.max_gap)
  var history = History.new(spells)
  findings = reorganizations.recognize(edit history, criteria)
  for at in recalls.find(history.spells, findings, criteria) { history.mark_recall(at) }
  Repaired { history, findings, ignored }
}
