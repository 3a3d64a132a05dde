// One employer's jobs over time.
import ./calendar { earliest_day }
import ./spells { Spell }

// How many spells have each first day and each last day. A large employer has far fewer days than
// spells, which keeps a question about it cheap.
pub type Payroll {
  first_days: Map<Int, Int>,
  last_days: Map<Int, Int>,
  latest_start: Int = earliest_day - 1,
  pub readonly latest_notice: Int = earliest_day - 1,
}

pub fn Payroll.new() -> Payroll { Payroll { first_days: Map(), last_days: Map() } }

pub fn Payroll.add(edit self, spell: Spell) {
  @change(spell, 1)
  @latest_start = max(@latest_start, spell.latest_start())
  @latest_notice = max(@latest_notice, spell.latest_notice())
}

// This is for a spell that's about to get a new ending, so its notices are still remembered.
pub fn Payroll.remove(edit self, spell: Spell) { @change(spell, -1) }

fn Payroll.change(edit self, spell: Spell, amount: Int) {
  @first_days.get_or_insert(spell.enters(), 0) += amount
  if spell.last_day() is some(day) { @last_days.get_or_insert(day, 0) += amount }
}

// Counts the spells that include any day from `first` to `last`.
pub fn Payroll.jobs_during(self, first: Int, last: Int) -> Size {
  total(@first_days, day => day <= last) - total(@last_days, day => day < first)
}

// A renewal counts, since it shows as well as a hire does that the employer carries on.
pub fn Payroll.has_start_after(self, limit: Int) -> Bool { @latest_start > limit }

// A stop notice counts on its own day, even if a transfer has ended its spell on another.
pub fn Payroll.has_notice_after(self, limit: Int) -> Bool { @latest_notice > limit }

pub fn Payroll.has_end_after(self, limit: Int) -> Bool { total(@last_days, day => day > limit) > 0 }

fn total(spells_by_day: Map<Int, Int>, is_wanted: fn(Int) -> Bool) -> Int {
  var sum = 0
  for day, spells in spells_by_day {
    if is_wanted(day) { sum += spells }
  }

  sum
}
