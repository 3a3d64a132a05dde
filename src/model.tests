// What the slow models share. They follow README.md and NOTES.md with the `tight` criteria, and
// mustn't call the code that they check.
import ./calendar { Day, Period, latest_day }
import ./generated { tight }
import ./moves { Move }
import ./spells { Spell }

pub fn covers(spell: Spell, day: Int) -> Bool {
  spell.enters() <= day <= (spell.last_day() else latest_day)
}

// The stop is up to max_gap days after the start, or leaves a break of up to that many before it.
pub fn is_near(stop: Day, start: Day) -> Bool {
  if stop >= start { stop - start <= tight.max_gap } else { start - stop - 1 <= tight.max_gap }
}

pub fn transfer(edit spells: List<Spell>, moves: [Move]) {
  for Move { day, leaving, joining } in moves {
    spells[leaving].end = :transfer(day - 1, spells[leaving].reported_stop())
    spells[joining].start = :transfer(day, leaving)
  }
}

// The from_jobs of a group with these moves. The spells at the positions in `left_out` aren't
// counted.
pub fn from_jobs(
  from: Str,
  to: Str,
  spells: [Spell],
  moves: [Move],
  left_out: List<Size> = [],
) -> Int {
  Period { first, last } = Period.around(moves.map(move => move.day)) else panic("there are moves")
  var jobs = 0
  for at, spell in spells {
    if left_out.has(at) { continue }
    is_around = spell.enters() <= last and (spell.last_day() else last) >= first - 1 - tight.max_gap
    has_stopped = spell.reported_stop() is some(day) and day <= last + tight.max_gap
    is_at_target = spells.any(
      other => other.worker == spell.worker and other.employer == to and covers(other, last)
    )
    if moves.any(move => move.leaving == at)
        or spell.employer == from and is_around and not (has_stopped and is_at_target) {
      jobs += 1
    }
  }

  jobs
}
