import time { YearMonth }
import ./economy { Economy }
import ./findings { Finding }
import ./generated { Era, Event, economy_of, tight }
import ./routes { find_routes }

// One worker moves from A to B on each of the days. Returns each group's date and size.
fn groups_of(days: [Day]) -> List<(Int, Int)> {
  var spells = List<Spell>()
  for at, day in days {
    spells.push(Spell { worker: "w{at}", employer: "A", start: :unknown, end: :stop(day - 1) })
    spells.push(Spell { worker: "w{at}", employer: "B", start: :hire(day), end: :open })
  }

  var agenda = Agenda.new(find_routes(spells, Criteria {}), [], spells, Criteria {})
  var found = List<(Int, Int)>()
  while agenda.next(spells, Criteria {}) is some(group) {
    found.push((group.date(), group.moves.size))
  }

  found
}

fn on(day: Day, workers: Size) -> List<Day> { List.filled(workers, day) }

test "a group needs min_group moves within the window, and is dated by its busiest day" {
  expect groups_of(on(100, 9)) == []
  expect groups_of(on(100, 4) + on(131, 6)) == [(131, 10)]
  expect groups_of(on(100, 4) + on(132, 6)) == []
}

test "a steady trickle is no group, however long it lasts" {
  expect groups_of(List.filled_by(200, week => Day(week * 7))) == []
}

test "an early mover doesn't split a group, and other waves are found on both sides" {
  days = on(0, 10) + on(75, 1) + on(100, 8) + on(110, 7) + on(200, 11)
  expect groups_of(days) == [(0, 10), (100, 15), (200, 11)]
}

test "if two days or windows are equally full, the earlier one is taken" {
  expect groups_of(on(100, 5) + on(101, 5)) == [(100, 10)]
  expect groups_of(on(100, 6) + on(120, 4) + on(140, 6)) == [(100, 10)]
}

// Half of a staff moves to a new number on each of two days.
fn is_one_group(first: Day, second: Day, criteria: Criteria) -> Bool {
  var economy = Economy.new(criteria)
  economy.move(0, 6, "A", "B", first)
  economy.move(6, 12, "A", "B", second)
  economy.repaired().findings.map(found => found.evidence.workers) == [12]
}

type Ordinal = Int where 1 <= it <= 28

test "starts on the same date of one month and the next are one group by default" (date: Ordinal) {
  dates = YearMonth { year: 2023, month: 1 }.through(YearMonth { year: 2025, month: 1 })
    .map(month => Day(month.first_day().day_number() + date - 1))
  for at in 1..dates.size { expect is_one_group(dates[at - 1], dates[at], Criteria {}) }
}

type WindowDays = Int where 1 <= it <= 120

test "a window is a stretch of that many days, with both ends counted" (window: WindowDays) {
  expect is_one_group(1, window, Criteria { window })
  expect not is_one_group(1, window + 1, Criteria { window })
}

test "groups are listed by date, which is the day when most of their own workers moved" (
  events: List<Event>,
  era: Era,
) {
  findings = economy_of(events, era).repaired().findings
  expect findings.map(finding => finding.day).is_sorted()
  for finding in findings {
    days = finding.group.moves.map((_, move) => move.day).sorted()
    expect days.min_by(day => -days.count(other => other == day)) == finding.day
  }
}

type Soon = Int where 0 <= it <= 12

// Twelve of A's 28 workers are spun off to B, with six others whose stop notices confirm it. Later,
// each four of the 28 go on to C on a day of their own.
fn findings_after_spin_off(files_stops: Bool, days: [Soon]) -> List<Finding> {
  var economy = Economy.new(tight)
  economy.start(0, 28, "A", 0)
  economy.start(0, 12, "B", 50)
  economy.move(28, 34, "A", "B", 50)
  if files_stops { economy.stop(0, 12, "A", 49) }
  for at, day in days {
    economy.move(at * 4, at * 4 + 4, if at < 3 { "B" } else { "A" }, "C", 100 + day)
  }

  economy.repaired().findings.filter(finding => finding.group.to == "C")
}

test "whether all of a spin-off had stop notices changes no later group" (days: [Soon; 7]) {
  expect findings_after_spin_off(false, days) == findings_after_spin_off(true, days)
}
