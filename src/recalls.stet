// Tells seasonal recalls from other hires.
import ./calendar { Day, earliest_day }
import ./criteria { Criteria }
import ./findings { Finding }
import ./spells { Spell, lookbacks }

// Returns the positions of the hires that are recalls. `spells` is in order of worker and then
// first day.
pub fn find(spells: [Spell], findings: [Finding], criteria: Criteria) -> List<Size> {
  takeovers = findings
    .filter(finding => finding.verdict.is_takeover)
    .group_by(finding => copy finding.group.from)
  var recalls = List<Size>()
  for at, from in lookbacks(spells, criteria.max_off_season, last_seen) {
    if is_recall(spells[at], spells[from..at], takeovers, criteria) { recalls.push(at) }
  }

  recalls
}

// Of the worker's spells `before` this one at its employer, under this number or an older one, the
// last to end decides.
fn is_recall(
  spell: Spell,
  before: [Spell],
  takeovers: Map<Text, List<Finding>>,
  criteria: Criteria,
) -> Bool {
  :hire(day) = spell.start else return false
  var latest: Size? = none
  for at, earlier in reverse before {
    if day - last_seen(earlier) - 1 > criteria.max_off_season { continue }
    if (latest is not some(other) or last_seen(earlier) > last_seen(before[other]))
        and is_return(earlier, spell, takeovers, criteria) {
      latest = at
    }
  }

  at = latest else return false
  season = before[at]
  season.is_departure()
    and day - last_seen(season) - 1 >= criteria.min_off_season
    and not before[at + 1..].any(other => is_return(season, other, takeovers, criteria))
}

// An inferred departure says nothing of the off-season, so then it's measured from the last start.
fn last_seen(spell: Spell) -> Int {
  if spell.end is :stop(day) | :transfer(day, _) { day } else { spell.latest_start() }
}

// Whether `later` begins after `earlier` has ended, at what's by then the same employer.
fn is_return(
  earlier: Spell,
  later: Spell,
  takeovers: Map<Text, List<Finding>>,
  criteria: Criteria,
) -> Bool {
  left = earlier.last_day() else return false
  returned = later.first_day() else return false
  left < returned and became(earlier.employer, later.employer, left, returned, takeovers, criteria)
}

// Whether `from` is `to`, or was renamed or merged into it, in any number of steps, while a worker
// was away. An employer that's taken over in parts becomes each of its buyers.
fn became(
  from: Str,
  to: Str,
  left: Day,
  returned: Day,
  takeovers: Map<Text, List<Finding>>,
  criteria: Criteria,
) -> Bool {
  if from == to { return true }
  if not takeovers.has(from) { return false }  // This is the usual case, and needs no search.

  // Each of these is a number that the business passed to, and the day when it did.
  var pending: List<(Str, Int)> = [(from, earliest_day - 1)], seen = Set<(Text, Day)>()
  while pending.pop() is some((employer, since)) {
    steps = takeovers.get(employer) else continue
    for step in steps {
      is_while_away = left <= step.starts.last + criteria.max_gap
        and returned >= step.starts.first - criteria.max_gap
      if step.day <= since or not is_while_away { continue }
      if step.group.to == to { return true }
      if seen.add((step.group.to, step.day)) { pending.push((step.group.to, step.day)) }
    }
  }

  false
}
