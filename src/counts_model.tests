// A slow model of one employer's counts.
import ./calendar { Period }
import ./counts { Counts, Unbalanced }
import ./generated { Deal, Era, Event, Firm, with_deals }
import ./model
import ./spells { Spell }

// Counts a firm's jobs from the days that the histories table shows.
fn counts_at(spells: [Spell], firm: Firm, period: Period) -> Counts {
  own = spells.filter(spell => spell.employer == firm.name)
  Counts {
    opening: own.count(spell => outlasts(spell, period.first - 1)),
    hires: own.count(spell => spell.start is :hire(day) | :recall(day) and period.has(day)),
    departures: own.count(
      spell => spell.end is not :transfer(_, _)
        and spell.last_day() is some(day)
        and period.has(day)
    ),
    closing: own.count(spell => outlasts(spell, period.last)),
    recalls: own.count(spell => spell.start is :recall(day) and period.has(day)),
  }
}

// The spell includes this day, and its job goes on after it, here or at another employer.
fn outlasts(spell: Spell, day: Int) -> Bool {
  model.covers(spell, day) and (spell.last_day() != day or spell.end is :transfer(_, _))
}

test "an employer's counts are a slow model's, or are refused if transfers changed its jobs" (
  events: List<Event>,
  deals: List<Deal>,
  era: Era,
) {
  set_time_limit(120s)
  history = with_deals(events, deals, era).repaired().history
  for week in 0..8 {
    period = Period { first: era.origin + week * 7, last: era.origin + week * 7 + 6 }
    var net = Map<Text, Int>()
    for spell in history.spells {
      if spell.start is :transfer(day, previous) and period.has(day) {
        net.get_or_insert(spell.employer, 0) += 1
        net.get_or_insert(history.spells[previous].employer, 0) -= 1
      }
    }

    for firm in Firm.all {
      net_transfers = net.get(firm.name) else 0
      rows = counts.count_employer(history, firm.name, [period]) catch refusal {
        expect net_transfers != 0 and refusal == Unbalanced { at: 0, net_transfers }
        continue
      }

      expect net_transfers == 0 and rows == [counts_at(history.spells, firm, period)]
    }
  }
}
