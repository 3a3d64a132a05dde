// Tells seasonal recalls from other hires.
import ./calendar { Day }
import ./criteria { Criteria }
import ./reorganizations { Finding }
import ./spells { Spell }

// Returns the positions of the hires that are recalls. `spells` is in order of worker and then
// first day, and `findings` in order of day.
pub fn find(spells: [Spell], findings: [Finding], criteria: Criteria) -> List<Size> {
  takeovers = findings
    .filter(finding => finding.verdict.is_takeover)
    .group_by(finding => copy finding.group.from)
  var recalls = List<Size>()
  for at in 0..spells.size {
    if is_recall(spells[at], spells[..at], takeovers, criteria) { recalls.push(at) }
  }

  recalls
}

// The worker's latest spell at this employer, under this number or an older one, decides.
fn is_recall(
  spell: Spell,
  before: [Spell],
  takeovers: Map<Text, List<Finding>>,
  criteria: Criteria,
) -> Bool {
  :hire(day) = spell.start else return false
  for _, earlier in reverse before {
    if earlier.worker != spell.worker { break }
    last_day = earlier.last_day() else continue

    // An inferred ending says nothing of the off-season, so then it's measured from the last start.
    off_season = day - (earlier.reported_stop() else earlier.latest_start()) - 1
    if last_day >= day or off_season > criteria.max_off_season { continue }
    if became(earlier.employer, spell.employer, last_day, day, takeovers, criteria) {
      return earlier.is_departure() and off_season >= criteria.min_off_season
    }
  }

  false
}

// Whether `from` is `to`, or was renamed or merged into it, in any number of steps, while a worker
// was away.
fn became(
  from: Str,
  to: Str,
  left: Day,
  returned: Day,
  takeovers: Map<Text, List<Finding>>,
  criteria: Criteria,
) -> Bool {
  var employer = from, previous_step: Day? = none
  while employer != to {
    steps = takeovers.get(employer) else return false
    step = steps.first_where(
      finding => (previous_step is not some(day) or finding.day > day)
        and left <= finding.starts.last + criteria.max_gap
        and returned >= finding.starts.first - criteria.max_gap
    ) else return false
    employer = step.group.to
    previous_step = step.day
  }

  true
}
