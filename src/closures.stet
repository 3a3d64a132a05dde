// Finds the employers whose numbers were given up.
import ./calendar { Day, Days }
import ./findings { Finding }
import ./payroll { Payroll }
import ./spells { Spell }

// Returns the last day of each employer that was taken over, and never heard from again.
pub fn find(
  spells: [Spell],
  findings: [Finding],
  payrolls: Map<Text, Payroll>,
  max_gap: Days,
) -> Map<Text, Day> {
  claim every employer, _ in result {
    any finding in findings {
      finding.verdict is :renaming | :merger
        and finding.group.from == employer
        and every spell in spells {
          not is_open_transfer(spell, employer) or spell.enters() < finding.starts.first
        }
    }
  }

  arrivals = latest_arrivals(spells)
  var last_days = Map<Text, Day>()
  for finding in findings {
    from = finding.group.from
    is_reused = arrivals.get(from) is some(day) and day >= finding.starts.first
    limit = finding.starts.last + max_gap
    if finding.verdict.is_takeover
        and not is_reused
        and not payrolls[from].has_start_after(limit)
        and not payrolls[from].has_end_after(limit) {
      last_days[from] = finding.day - 1
    }
  }

  last_days
}

spec fn is_open_transfer(spell: Spell, employer: Str) -> Bool {
  spell.employer == employer and spell.start is :transfer(_, _) and spell.end is :open
}

// For each employer, the latest day on which a job that's still open was transferred to it.
fn latest_arrivals(spells: [Spell]) -> Map<Text, Day> {
  claim every spell in spells {
    if is_open_transfer(spell, spell.employer) {
      result.get(spell.employer) is some(latest) and spell.enters() <= latest
    }
  }

  var arrivals = Map<Text, Day>()
  for spell in spells {
    if spell.start is :transfer(day, _) and spell.end is :open {
      edit latest = arrivals.get_or_insert(spell.employer, day)
      latest = max(latest, day)
    }
  }

  arrivals
}
