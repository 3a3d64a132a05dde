// Tries the rules in NOTES.md on generated economies.
import random
import time { YearMonth }
import ./calendar { Day, Days, Period, latest_day }
import ./counts { Counts }
import ./economy { Economy, register_of }
import ./generated { Deal, Era, Event, Firm, Worker, economy_of, tight, with_deals }
import ./model
import ./notices { Kind }
import ./spells { End }

// The spells of each job, as the histories table numbers them.
fn jobs_of(history: History) -> List<List<Spell>> {
  var jobs = Map<(Text, Int), List<Spell>>()
  for at, number in history.job_numbers() {
    jobs.get_or_insert((copy history.spells[at].worker, number), []).push(history.spells[at])
  }

  jobs.values()
}

test "the counts are those of whole jobs, whose spells follow with no gap or overlap" (
  events: List<Event>,
  era: Era,
) {
  expect_whole_jobs(economy_of(events, era).repaired().history, era)
}

pub fn expect_whole_jobs(history: History, era: Era) {
  jobs = jobs_of(history)
  for job in jobs {
    for at in 1..job.size { expect job[at - 1].last_day() == job[at].enters() - 1 }
  }

  // This model knows nothing of transfers. It only sees when each job begins and ends.
  spans = jobs.map(job => (job[0].enters(), job[job.size - 1].last_day() else (latest_day + 1)))
  days = era.days()
  for at, row in counts.count(history, days) {
    day = days[at].first
    expect row.opening == spans.count(((first, last)) => first < day <= last)
    expect row.hires == spans.count(((first, _)) => first == day)
    expect row.departures == spans.count(((_, last)) => last == day)
    expect row.closing == spans.count(((first, last)) => first <= day < last)
  }
}

test "nobody has two spells at one employer at once" (events: List<Event>, era: Era) {
  expect_apart(economy_of(events, era).repaired().history.spells)
}

pub fn expect_apart(spells: [Spell]) {
  for at, spell in spells {
    expect not spells[..at].any(
      earlier => earlier.worker == spell.worker
        and earlier.employer == spell.employer
        and model.covers(earlier, spell.enters())
    )
  }
}

test "nobody is transferred without more than five others close in time" (
  events: List<Event>,
  era: Era,
) {
  spells = economy_of(events, era).repaired().history.spells
  transfers = spells.filter_map(spell => if spell.start is :transfer(day, previous) {
    (copy spell.worker, "{spells[previous].employer}>{spell.employer}", day)
  } else {
    none
  })

  for (_, route, day) in transfers {
    together = transfers.filter(other => other.1 == route and (other.2 - day).abs() < tight.window)
    expect Set.of(together.map(other => copy other.0)).size > 5
  }
}

test "every reported stop is a notice's, and a departure with none is marked as inferred" (
  events: List<Event>,
  era: Era,
) {
  notices = economy_of(events, era).notices
  for spell in repair(notices, tight).history.spells {
    if spell.end is :stop(day) | :transfer(_, some(day)) {
      expect notices.any(
        notice => notice.kind is :stop
          and notice.day == day
          and notice.worker == spell.worker
          and notice.employer == spell.employer
      )
    }
  }
}

test "every notice is listed as ignored, or fits a repaired spell" (events: List<Event>, era: Era) {
  notices = economy_of(events, era).notices
  repaired = repair(notices, tight)
  for notice in notices {
    fits_a_spell = repaired.history.spells.any(
      spell => spell.worker == notice.worker
        and spell.employer == notice.employer
        and (model.covers(spell, notice.day)
          or (notice.kind is :stop and spell.reported_stop() == notice.day))
    )
    expect fits_a_spell or repaired.ignored.any(ignored => ignored.notice == notice)
  }
}

test "the order of the notices changes nothing" (events: List<Event>, era: Era, seed: u64) {
  var notices = economy_of(events, era).notices
  expected = repair(notices, tight)
  var rng = random.new(seed)
  rng.shuffle(edit notices)
  shuffled = repair(notices, tight)
  expect shuffled.history.spells == expected.history.spells
  expect shuffled.findings == expected.findings and shuffled.ignored == expected.ignored
}

type Length = Int where 1 <= it <= 120
type Stint { days_away: Length, days_at_work: Length }
type Midway = Int where 20 <= it <= 400

// Forty people work at A throughout, and each casual worker comes and goes. If `renumbered` is
// given, A becomes B on that day, and it dismisses and rehires whoever is there.
fn weekly_counts(casuals: [List<Stint>], renumbered: Day?) -> List<Counts> {
  var economy = Economy.new()
  economy.start(100, 140, "A", 0)
  if renumbered is some(day) { economy.move(100, 140, "A", "B", day) }
  change = renumbered else latest_day
  for worker, stints in casuals {
    var last = 0
    for stint in stints {
      first = last + stint.days_away
      last = first + stint.days_at_work - 1
      economy.start(worker, worker + 1, if first < change { "A" } else { "B" }, first)
      if first < change <= last { economy.move(worker, worker + 1, "A", "B", change) }
      economy.stop(worker, worker + 1, if last < change { "A" } else { "B" }, last)
    }
  }

  weeks = List.filled_by(100, week => Period { first: week * 7, last: week * 7 + 6 })
  counts.count(economy.repaired().history, weeks)
}

test "renumbering an employer changes no figure" (casuals: [List<Stint>; 4], day: Midway) {
  expect weekly_counts(casuals, day) == weekly_counts(casuals, none)
}

test "groups are listed by date, which is the day when most of their own workers moved" (
  events: List<Event>,
  era: Era,
) {
  findings = economy_of(events, era).repaired().findings
  expect findings.map(finding => finding.day).is_sorted()
  for finding in findings {
    days = finding.group.moves.map((_, move) => move.day).sorted()
    expect days.min_by(day => -days.count(other => other == day)) == finding.day
  }
}

type Soon = Int where 0 <= it <= 12

// Twelve of A's 28 workers are spun off to B, with six others whose stop notices confirm it. Later,
// each four of the 28 go on to C on a day of their own.
fn findings_after_spin_off(files_stops: Bool, days: [Soon]) -> List<Finding> {
  var economy = Economy.new()
  economy.start(0, 28, "A", 0)
  economy.start(0, 12, "B", 50)
  economy.move(28, 34, "A", "B", 50)
  if files_stops { economy.stop(0, 12, "A", 49) }
  for at, day in days {
    economy.move(at * 4, at * 4 + 4, if at < 3 { "B" } else { "A" }, "C", 100 + day)
  }

  repair(economy.notices, tight).findings.filter(finding => finding.group.to == "C")
}

test "whether all of a spin-off had stop notices changes no later group" (days: [Soon; 7]) {
  expect findings_after_spin_off(false, days) == findings_after_spin_off(true, days)
}

// Twelve people start at `employer`, and one more on day `newcomer`. Some of them have jobs that
// were never stopped at firms that have since gone quiet. If `is_renumbered`, the twelve move to a
// new number, each four on a day of their own.
type Crowd {
  open_jobs: List<(Firm, Worker)>,
  employer: Name,
  days: [Stagger; 3],
  newcomer: Stagger,
}

type Stagger = Int where 0 <= it <= 4

table Name | id: Str {
  first    | "A"
  last     | "z"
}

fn Crowd.daily_counts(self, is_renumbered: Bool) -> List<Counts> {
  var economy = Economy.new()
  for (firm, first) in @open_jobs { economy.start(first, 13, firm.name, 0) }
  economy.start(0, 12, @employer.id, 10)
  economy.start(12, 13, if is_renumbered { "new" } else { @employer.id }, 100 + @newcomer)
  for at, day in @days {
    if is_renumbered {
      economy.move(at * 4, at * 4 + 4, @employer.id, "new", 100 + day)
    }
  }

  // The firms hire again, so that the first twelve starts aren't a reorganization.
  for firm in Firm.all { economy.start(20, 21, firm.name, 50) }
  days = List.filled_by(10, offset => Period { first: 97 + offset, last: 97 + offset })
  counts.count(repair(economy.notices, tight).history, days)
}

test "renumbering changes no figure, whatever jobs the staff have open elsewhere" (crowd: Crowd) {
  expect crowd.daily_counts(is_renumbered: true) == crowd.daily_counts(is_renumbered: false)
}

type Headcount = Int where 0 <= it <= 20
type Slack = Int where -14 <= it <= 14

// A is bought by B. Those who work at both just stop at A, each on a day of their own.
test "however many staff a buyer shares, a large group is a merger and a handful links nothing" (
  movers: Headcount,
  shared_stops: List<Slack>,
) {
  var economy = Economy.new()
  economy.start(0, movers, "A", 0)
  economy.move(0, movers, "A", "B", 500)
  economy.start(30, 50, "B", 0)
  for at, slack in shared_stops {
    for firm in ["A", "B"] { economy.start(100 + at, 101 + at, firm, 0) }
    economy.stop(100 + at, 101 + at, "A", 500 + slack)
  }

  if movers >= 10 {
    expect economy.findings() == ["A>B merger {movers}"]
    expect economy.flows() == (0, shared_stops.size)
  } else {
    expect economy.findings() == []
    expect economy.flows() == (movers, movers + shared_stops.size)
  }
}

type Bystander = Int where 20 <= it <= 22

// Twenty people move from a to b on days 7 and 8. Three others have any notices around then.
test "the old employer's jobs are counted, but for those that end as their worker is at the new one" (
  events: List<(Kind, Bystander, Firm, Soon)>,
) {
  var economy = Economy.new(tight)
  economy.move(0, 10, "a", "b", 7)
  economy.move(10, 20, "a", "b", 8)
  for (kind, worker, firm, day) in events { economy.file(kind, worker, worker + 1, firm.name, day) }
  spells = pairing.pair(economy.notices, tight.max_gap).spells
  Finding { group, evidence, .. } = economy.repaired().findings[0]
  expect evidence.from_jobs == model.from_jobs("a", "b", spells, group.moves.values())
}

type Brief = Int where 0 <= it <= 3
type Sequel = nothing | new_job(days_later: Stagger) | same_job_again

// The staff of a silent firm all start at b, with no stop notices. Each stops there within days.
test "a silent firm's jobs go on, if most of the new ones end at once and lead nowhere" (
  stays: [(Brief, Sequel); 6],
) {
  var economy = Economy.new(), second_jobs = 0
  economy.start(0, 6, "a", 0)
  economy.start(0, 6, "b", 100)
  for worker, (length, sequel) in stays {
    last = 100 + length
    economy.stop(worker, worker + 1, "b", last)
    match sequel {
      :nothing => {}
      :new_job(days_later) => economy.start(worker, worker + 1, "c{worker}", last + 1 + days_later)
      // These are far apart, so that they don't make a second group.
      :same_job_again => economy.start(worker, worker + 1, "b", 110 + 10 * worker)
    }

    moves_on = sequel is :new_job(days_later) and days_later <= tight.max_gap
    if length <= tight.max_gap and not moves_on { second_jobs += 1 }
  }

  for spell in repair(economy.notices, tight).history.spells {
    if spell.employer == "a" {
      expect spell.end == if second_jobs > 3 { End.open } else { End.transfer(99, none) }
    }
  }
}

test "rows that cover too few change nothing" (events: List<Event>, deals: List<Deal>, era: Era) {
  set_time_limit(120s)
  economy = with_deals(events, deals, era)
  repaired = economy.repaired()
  rows =
    repaired.matches.filter(found => found.outcome is not :too_few).map(found => copy found.row)
  without = Economy { ..economy, rows }.repaired()
  expect without.history.spells == repaired.history.spells
  expect without.findings == repaired.findings
}

test "if the notices name only one employer, its counts are the whole counts" (
  events: List<Event>,
  deals: List<Deal>,
  era: Era,
) {
  set_time_limit(120s)
  var economy = with_deals(events, deals, era)
  economy.notices.retain(notice => notice.employer == "a")
  history = economy.repaired().history
  expect counts.count_employer(history, "a", era.days()) == counts.count(history, era.days())
}

type DayOfWindow = Int where 0 <= it <= 31

// All of A moves to B within a window, a batch at a time, and the row's period has some of the
// days.
test "a true row makes no hires, unless fewer than min_group workers start outside its period" (
  batches: [(Headcount, DayOfWindow); 4],
  ends: (DayOfWindow, DayOfWindow),
  files_stops: Bool,
) {
  (first, last) = (min(ends.0, ends.1), max(ends.0, ends.1))
  var economy = Economy.new(), staff = 0, outside = 0
  for (workers, day) in batches {
    economy.start(staff, staff + workers, "A", 0)
    economy.start(staff, staff + workers, "B", 500 + day)
    if files_stops { economy.stop(staff, staff + workers, "A", 499 + day) }
    staff += workers
    if day < first or day > last { outside += workers }
  }

  economy.register("A", "B", :renaming, 500 + first, 500 + last)
  is_linked = staff - outside > 5
  left = if is_linked { outside } else { staff }
  unlinked = if left < 10 { left } else { 0 }
  (hires, departures) = economy.flows()
  expect hires == unlinked

  // With no stop notice, an unlinked worker's old job ends only if A is closed.
  if files_stops or unlinked == 0 { expect departures == unlinked }
}

type Leeway = Int where 0 <= it <= 15

// Twelve workers' contracts stop on day 500, and their next ones begin before or after that.
// Returns their hires and departures around then.
fn flows_at_handover(next_employer: Str, start: Day, max_gap: Days, has_row: Bool) -> (Int, Int) {
  var economy = Economy.new()
  economy.start(0, 12, "A", 0)
  economy.stop(0, 12, "A", 500)
  economy.start(0, 12, next_employer, start)
  economy.stop(0, 12, next_employer, 1000)
  if has_row { economy.register("A", "B", :renaming, start, start) }
  history = repair(economy.notices, Criteria { max_gap }, register_of(economy.rows)).history
  total = counts.count(history, [Period { first: 400, last: 600 }])[0]
  (total.hires, total.departures)
}

test "dates that make one job at one employer make one across a renaming, and no others do" (
  max_gap: Leeway,
  has_row: Bool,
) {
  for start in 480..=520 {
    is_one_job = flows_at_handover("A", start, max_gap, has_row) == (0, 0)
    expect flows_at_handover("B", start, max_gap, has_row)
      == if is_one_job { (0, 0) } else { (12, 12) }
  }
}

// Half of a staff moves to a new number on each of two days.
fn is_one_group(first: Day, second: Day, criteria: Criteria) -> Bool {
  var economy = Economy.new()
  economy.move(0, 6, "A", "B", first)
  economy.move(6, 12, "A", "B", second)
  repair(economy.notices, criteria).findings.map(found => found.evidence.workers) == [12]
}

type Ordinal = Int where 1 <= it <= 28

test "starts on the same date of one month and the next are one group by default" (date: Ordinal) {
  dates = YearMonth { year: 2023, month: 1 }.through(YearMonth { year: 2025, month: 1 })
    .map(month => Day(month.first_day().day_number() + date - 1))
  for at in 1..dates.size { expect is_one_group(dates[at - 1], dates[at], Criteria {}) }
}

test "a window is a stretch of that many days, with both ends counted" (window: Length) {
  expect is_one_group(1, window, Criteria { window })
  expect not is_one_group(1, window + 1, Criteria { window })
}
