// Counts the jobs, hires and departures in periods of time.
import ./calendar { Period, are_consecutive }
import ./history { History, transfers_in, transfers_out }
import ./spells { Spell }

// `recalls` are among the hires.
pub data Counts { opening: Int, hires: Int, departures: Int, closing: Int, recalls: Int }

// Jobs are counted at the midnight that begins `day`, so a job whose last day is 31 January is a
// departure in January, and isn't among January's closing jobs.
spec fn jobs_at(spells: [Spell], day: Int) -> Int {
  spells.count(spell => spell.enters() < day <= spell.leaves())
}

spec fn hires_in(spells: [Spell], period: Period) -> Int {
  spells.count(
    spell => spell.start is :hire(day) | :recall(day) and period.first <= day <= period.last
  )
}

spec fn recalls_in(spells: [Spell], period: Period) -> Int {
  spells.count(spell => spell.start is :recall(day) and period.first <= day <= period.last)
}

spec fn departures_in(spells: [Spell], period: Period) -> Int {
  spells.count(
    spell => spell.end is :stop(day) | :inferred_from_restart(day) | :inferred_from_closure(day)
      and period.first <= day <= period.last
  )
}

spec fn are_true_counts(counts: Counts, spells: [Spell], period: Period) -> Bool {
  counts.opening == jobs_at(spells, period.first)
    and counts.hires == hires_in(spells, period)
    and counts.departures == departures_in(spells, period)
    and counts.closing == jobs_at(spells, period.last + 1)
    and counts.recalls == recalls_in(spells, period)
}

pub spec fn is_balanced(counts: Counts) -> Bool {
  counts.opening + counts.hires - counts.departures == counts.closing
}

// Each row opens with the jobs that the one before it closed with.
pub spec fn carries_over(rows: [Counts]) -> Bool {
  every at in 1..rows.size { rows[at].opening == rows[at - 1].closing }
}

// How many more jobs were transferred into these spells in the period than out of them.
spec fn net_transfers_in(spells: [Spell], period: Period) -> Int {
  (transfers_in(spells, period.last + 1) - transfers_in(spells, period.first))
    - (transfers_out(spells, period.last + 1) - transfers_out(spells, period.first))
}

pub fn count(history: History, periods: [Period]) -> List<Counts> {
  claim result.size == periods.size
  claim every at, counts in result { are_true_counts(counts, history.spells, periods[at]) }
  claim every counts in result { is_balanced(counts) }
  claim if are_consecutive(periods) { carries_over(result) }

  count_spells(history.spells, periods)
}

// In the period at this position, `net_transfers` more jobs were transferred in than out.
pub data Unbalanced { at: Size, net_transfers: Int }

// A transfer changes an employer's jobs with no hire or departure, so no true row can show it and
// still balance. This fails at the first period whose transfers don't cancel out.
pub fn count_employer(history: History, employer: Str, periods: [Period]) -> List<Counts> {
  spec own = history.spells.filter(spell => spell.employer == employer)
  claim fails == any period in periods { net_transfers_in(own, period) != 0 }
  claim if succeeds {
    result.size == periods.size
      and every at, counts in result { are_true_counts(counts, own, periods[at]) }
  }

  claim if succeeds {
    every counts in result { is_balanced(counts) }
  }

  claim if succeeds and are_consecutive(periods) { carries_over(result) }

  // An only employer's table is the whole table.
  claim if history.spells.all(spell => spell.employer == employer) {
    succeeds and result == count(history, periods)
  }

  rows = count_spells(history.spells.filter(spell => spell.employer == employer), periods)
  for at, row in rows {
    net_transfers = row.closing - (row.opening + row.hires - row.departures)
    if net_transfers != 0 { fail Unbalanced { at, net_transfers } }
  }

  rows
}

// The stocks and the flows are counted separately, so that the balance isn't true by definition.
fn count_spells(spells: [Spell], periods: [Period]) -> List<Counts> {
  claim result.size == periods.size
  claim every at, counts in result { are_true_counts(counts, spells, periods[at]) }
  claim every at, counts in result {
    counts.opening + counts.hires - counts.departures + net_transfers_in(spells, periods[at])
      == counts.closing
  }

  entered = Tally.new(spells.map(spell => spell.enters()))
  left = Tally.new(spells.map(spell => spell.leaves()))
  hired = Tally.new(hire_days(spells))
  recalled = Tally.new(recall_days(spells))
  departed = Tally.new(departure_days(spells))

  var rows = List<Counts>()
  for at, period in periods {
    invariant rows.size == at

    next_day = period.last + 1
    counts = Counts {
      opening: entered.before(period.first) - left.before(period.first),
      hires: hired.before(next_day) - hired.before(period.first),
      departures: departed.before(next_day) - departed.before(period.first),
      closing: entered.before(next_day) - left.before(next_day),
      recalls: recalled.before(next_day) - recalled.before(period.first),
    }

    proof jobs_from_days(spells, period.first)
    proof jobs_from_days(spells, next_day)
    proof flows_from_days(spells, period)
    proof flows_explain_stocks(spells, period)
    rows.push(counts)
  }

  rows
}

fn hire_days(spells: [Spell]) -> List<Int> {
  claim every limit: Int { count_before(result, limit) == hires_before(spells, limit) }

  spells.filter_map(spell => if spell.is_hire() { spell.enters() } else { none })
}

fn recall_days(spells: [Spell]) -> List<Int> {
  claim every limit: Int { count_before(result, limit) == recalls_before(spells, limit) }

  spells.filter_map(spell => if spell.start is :recall(_) { spell.enters() } else { none })
}

fn departure_days(spells: [Spell]) -> List<Int> {
  claim every limit: Int {
    count_before(result, limit) == departures_before(spells, limit)
  }

  spells.filter_map(spell => if spell.is_departure() { spell.leaves() } else { none })
}

spec fn count_before(days: [Int], limit: Int) -> Int { days.count(day => day < limit) }

spec fn hires_before(spells: [Spell], limit: Int) -> Int {
  spells.count(spell => spell.is_hire() and spell.enters() < limit)
}

spec fn recalls_before(spells: [Spell], limit: Int) -> Int {
  spells.count(spell => spell.start is :recall(_) and spell.enters() < limit)
}

spec fn departures_before(spells: [Spell], limit: Int) -> Int {
  spells.count(spell => spell.is_departure() and spell.leaves() < limit)
}

proof fn jobs_from_days(spells: [Spell], day: Int) {
  claim jobs_at(spells, day)
    == count_before(spells.map(spell => spell.enters()), day)
      - count_before(spells.map(spell => spell.leaves()), day)
}

proof fn flows_from_days(spells: [Spell], period: Period) {
  claim hires_in(spells, period)
    == hires_before(spells, period.last + 1) - hires_before(spells, period.first)
  claim recalls_in(spells, period)
    == recalls_before(spells, period.last + 1) - recalls_before(spells, period.first)
  claim departures_in(spells, period)
    == departures_before(spells, period.last + 1) - departures_before(spells, period.first)
}

proof fn flows_explain_stocks(spells: [Spell], period: Period) {
  claim jobs_at(spells, period.last + 1) - jobs_at(spells, period.first)
    == hires_in(spells, period) - departures_in(spells, period) + net_transfers_in(spells, period)
}

// The days on which something happened, once for each time.
type Tally { days: List<Int> }
  claim every i in 0..@days.size {
    every j in i..@days.size { @days[i] <= @days[j] }
  }

fn Tally.new(take days: List<Int>) -> Tally {
  claim every limit: Int {
    count_before(result.days, limit) == count_before(old days, limit)
  }

  days.sort_by_int(day => day)
  Tally { days }
}

fn Tally.before(self, limit: Int) -> Size {
  claim result == count_before(@days, limit)

  @days.partition_point(day => day < limit)
}
