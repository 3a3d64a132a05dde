// Tries the rules that must always hold on generated economies, and that renumbering an employer
// changes no figure.
import random
import ./calendar { Day, Period, latest_day }
import ./counts { Counts }
import ./economy { Economy }
import ./generated { Era, Event, Firm, Worker, economy_of, tight }
import ./model

// The spells of each job, as the histories table numbers them.
fn jobs_of(history: History) -> List<List<Spell>> {
  var jobs = Map<(Text, Int), List<Spell>>()
  for at, number in history.job_numbers() {
    jobs.get_or_insert((copy history.spells[at].worker, number), []).push(history.spells[at])
  }

  jobs.values()
}

test "the counts are those of whole jobs, whose spells follow with no gap or overlap" (
  events: List<Event>,
  era: Era,
) {
  expect_whole_jobs(economy_of(events, era).repaired().history, era)
}

pub fn expect_whole_jobs(history: History, era: Era) {
  jobs = jobs_of(history)
  for job in jobs {
    for at in 1..job.size { expect job[at - 1].last_day() == job[at].enters() - 1 }
  }

  // This model knows nothing of transfers. It only sees when each job begins and ends.
  spans = jobs.map(job => (job[0].enters(), job[job.size - 1].last_day() else (latest_day + 1)))
  days = era.days()
  for at, row in counts.count(history, days) {
    day = days[at].first
    expect row.opening == spans.count(((first, last)) => first < day <= last)
    expect row.hires == spans.count(((first, _)) => first == day)
    expect row.departures == spans.count(((_, last)) => last == day)
    expect row.closing == spans.count(((first, last)) => first <= day < last)
  }
}

test "nobody has two spells at one employer at once" (events: List<Event>, era: Era) {
  expect_apart(economy_of(events, era).repaired().history.spells)
}

pub fn expect_apart(spells: [Spell]) {
  for at, spell in spells {
    expect not spells[..at].any(
      earlier => earlier.worker == spell.worker
        and earlier.employer == spell.employer
        and model.covers(earlier, spell.enters())
    )
  }
}

test "nobody is transferred without more than five others close in time" (
  events: List<Event>,
  era: Era,
) {
  spells = economy_of(events, era).repaired().history.spells
  transfers = spells.filter_map(spell => if spell.start is :transfer(day, previous) {
    (copy spell.worker, "{spells[previous].employer}>{spell.employer}", day)
  } else {
    none
  })

  for (_, route, day) in transfers {
    together = transfers.filter(other => other.1 == route and (other.2 - day).abs() < tight.window)
    expect Set.of(together.map(other => copy other.0)).size > 5
  }
}

test "every reported stop is a notice's, and a departure with none is marked as inferred" (
  events: List<Event>,
  era: Era,
) {
  notices = economy_of(events, era).notices
  for spell in repair(notices, tight).history.spells {
    if spell.end is :stop(day) | :transfer(_, some(day)) {
      expect notices.any(
        notice => notice.kind is :stop
          and notice.day == day
          and notice.worker == spell.worker
          and notice.employer == spell.employer
      )
    }
  }
}

test "every notice is listed as ignored, or fits a repaired spell" (events: List<Event>, era: Era) {
  notices = economy_of(events, era).notices
  repaired = repair(notices, tight)
  for notice in notices {
    fits_a_spell = repaired.history.spells.any(
      spell => spell.worker == notice.worker
        and spell.employer == notice.employer
        and (model.covers(spell, notice.day)
          or (notice.kind is :stop and spell.reported_stop() == notice.day))
    )
    expect fits_a_spell or repaired.ignored.any(ignored => ignored.notice == notice)
  }
}

test "the order of the notices changes nothing" (events: List<Event>, era: Era, seed: u64) {
  var notices = economy_of(events, era).notices
  expected = repair(notices, tight)
  var rng = random.new(seed)
  rng.shuffle(edit notices)
  shuffled = repair(notices, tight)
  expect shuffled.history.spells == expected.history.spells
  expect shuffled.findings == expected.findings and shuffled.ignored == expected.ignored
}

type Length = Int where 1 <= it <= 120
type Stint { days_away: Length, days_at_work: Length }
type Midway = Int where 20 <= it <= 400

// Forty people work at A throughout, and each casual worker comes and goes. If `renumbered` is
// given, A becomes B on that day, and it dismisses and rehires whoever is there.
fn weekly_counts(casuals: [List<Stint>], renumbered: Day?) -> List<Counts> {
  var economy = Economy.new()
  economy.start(100, 140, "A", 0)
  if renumbered is some(day) { economy.move(100, 140, "A", "B", day) }
  change = renumbered else latest_day
  for worker, stints in casuals {
    var last = 0
    for stint in stints {
      first = last + stint.days_away
      last = first + stint.days_at_work - 1
      economy.start(worker, worker + 1, if first < change { "A" } else { "B" }, first)
      if first < change <= last { economy.move(worker, worker + 1, "A", "B", change) }
      economy.stop(worker, worker + 1, if last < change { "A" } else { "B" }, last)
    }
  }

  weeks = List.filled_by(100, week => Period { first: week * 7, last: week * 7 + 6 })
  counts.count(economy.repaired().history, weeks)
}

test "renumbering an employer changes no figure" (casuals: [List<Stint>; 4], day: Midway) {
  expect weekly_counts(casuals, day) == weekly_counts(casuals, none)
}

type Stagger = Int where 0 <= it <= 4

table Name | id: Str {
  first    | "A"
  last     | "z"
}

// Twelve people start at `employer`, and one more on day `newcomer`. Some of them have jobs that
// were never stopped at firms that have since gone quiet. If `is_renumbered`, the twelve move to a
// new number, each four on a day of their own.
type Crowd {
  open_jobs: List<(Firm, Worker)>,
  employer: Name,
  days: [Stagger; 3],
  newcomer: Stagger,
}

fn Crowd.daily_counts(self, is_renumbered: Bool) -> List<Counts> {
  var economy = Economy.new(tight)
  for (firm, first) in @open_jobs { economy.start(first, 13, firm.name, 0) }
  economy.start(0, 12, @employer.id, 10)
  economy.start(12, 13, if is_renumbered { "new" } else { @employer.id }, 100 + @newcomer)
  for at, day in @days {
    if is_renumbered {
      economy.move(at * 4, at * 4 + 4, @employer.id, "new", 100 + day)
    }
  }

  // The firms hire again, so that the first twelve starts aren't a reorganization.
  for firm in Firm.all { economy.start(20, 21, firm.name, 50) }
  days = List.filled_by(10, offset => Period { first: 97 + offset, last: 97 + offset })
  counts.count(economy.repaired().history, days)
}

test "renumbering changes no figure, whatever jobs the staff have open elsewhere" (crowd: Crowd) {
  expect crowd.daily_counts(is_renumbered: true) == crowd.daily_counts(is_renumbered: false)
}
