// One employer's jobs over time.
import ./calendar { earliest_day }
import ./spells { Spell }

// How many spells have each first day and each last day.
pub type Payroll {
  first_days: DayCounts = DayCounts {},
  last_days: DayCounts = DayCounts {},
  latest_start: Int = earliest_day - 1,
  pub readonly latest_notice: Int = earliest_day - 1,
}

// Each of an employer's groups asks for totals, and the blocks spare it a pass over all the days.
type DayCounts { by_day: Map<Int, Int> = Map(), by_block: Map<Int, Int> = Map(), total: Int = 0 }

const block_days = 64

pub fn Payroll.new() -> Payroll { Payroll {} }

pub fn Payroll.add(edit self, spell: Spell) {
  @change(spell, 1)
  @latest_start = max(@latest_start, spell.latest_start())
  @latest_notice = max(@latest_notice, spell.latest_notice())
}

// This is for a spell that's about to get a new ending, so its notices are still remembered.
pub fn Payroll.remove(edit self, spell: Spell) { @change(spell, -1) }

fn Payroll.change(edit self, spell: Spell, amount: Int) {
  @first_days.add(spell.enters(), amount)
  if spell.last_day() is some(day) { @last_days.add(day, amount) }
}

// Counts the spells that include any day from `first` to `last`.
pub fn Payroll.jobs_during(self, first: Int, last: Int) -> Size {
  @first_days.before(last + 1) - @last_days.before(first)
}

// A renewal counts, since it shows as well as a hire does that the employer carries on.
pub fn Payroll.has_start_after(self, limit: Int) -> Bool { @latest_start > limit }

// A stop notice counts on its own day, even if a transfer has ended its spell on another.
pub fn Payroll.has_notice_after(self, limit: Int) -> Bool { @latest_notice > limit }

pub fn Payroll.has_end_after(self, limit: Int) -> Bool {
  @last_days.before(limit + 1) < @last_days.total
}

fn DayCounts.add(edit self, day: Int, amount: Int) {
  @by_day.get_or_insert(day, 0) += amount
  @by_block.get_or_insert(day.floor_div(block_days), 0) += amount
  @total += amount
}

fn DayCounts.before(self, limit: Int) -> Int {
  last_block = limit.floor_div(block_days)
  var sum = 0
  for block, spells in @by_block {
    if block < last_block { sum += spells }
  }

  for day in last_block * block_days..limit { sum += @by_day.get(day) else 0 }
  sum
}
