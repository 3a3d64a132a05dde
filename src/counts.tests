import ./calendar { Day, earliest_day, latest_day }
import ./economy { Economy }
import ./generated { Deal, Era, Event, with_deals }
import ./spells { End, Start }

fn counts_of(start: Start, end: End, first: Day, last: Day) -> (Int, Int, Int, Int) {
  history = History.new([Spell { worker: "ann", employer: "A", start, end }], max_gap: 14)
  row = count(history, [Period { first, last }])[0]
  (row.opening, row.hires, row.departures, row.closing)
}

test "a job that fills a period is hired and departs in it, and is in neither stock" {
  expect counts_of(:hire(10), :stop(19), 0, 9) == (0, 0, 0, 0)
  expect counts_of(:hire(10), :stop(19), 10, 19) == (0, 1, 1, 0)
  expect counts_of(:hire(10), :stop(19), 20, 29) == (0, 0, 0, 0)
}

test "a job that's older than the records is never a hire, and an open one never departs" {
  expect counts_of(:unknown, :stop(earliest_day), earliest_day, latest_day) == (1, 0, 1, 0)
  expect counts_of(:hire(latest_day), :open, earliest_day, latest_day) == (0, 1, 0, 1)
}

// The periods are days 0 to 99, 100 to 199 and 200 to 299, from the one at position `first` on.
fn rows_at(economy: Economy, employer: Str, first: Size = 0) -> List<(Int, Int, Int, Int)> {
  periods = [0, 100, 200].map(day => Period { first: day, last: day + 99 })
  count_employer(economy.repaired().history, employer, periods[first..])
    .map(row => (row.opening, row.hires, row.departures, row.closing))
}

test "someone with a job at each of two employers counts at each" {
  var economy = Economy.new()
  economy.start(0, 3, "A", 0)
  economy.start(0, 1, "B", 150)
  economy.stop(0, 2, "A", 250)
  expect rows_at(economy, "A") == [(0, 3, 0, 3), (3, 0, 0, 3), (3, 0, 2, 1)]
  expect rows_at(economy, "B") == [(0, 0, 0, 0), (0, 1, 0, 1), (1, 0, 0, 1)]
}

test "a transfer fails just the period that the new spell begins in, at both employers" {
  var economy = Economy.new()
  economy.start(0, 12, "A", 0)
  economy.move(0, 12, "A", "B", each(100, 199))
  expect rows_at(economy, "A") fails Unbalanced { at: 1, net_transfers: -12 }
  expect rows_at(economy, "B") fails Unbalanced { at: 1, net_transfers: 12 }
  expect rows_at(economy, "A", first: 2) == [(0, 0, 0, 0)]
  expect rows_at(economy, "B", first: 2) == [(12, 0, 0, 12)]
}

fn passing_through(leaving_day: Day) -> Economy {
  var economy = Economy.new()
  economy.start(0, 12, "A", 0)
  economy.move(0, 12, "A", "B", 110)
  economy.start(12, 13, "B", 130)
  economy.stop(12, 13, "B", 140)
  economy.move(0, 12, "B", "C", leaving_day)
  economy
}

test "transfers cancel out within a period, but not across two" {
  expect rows_at(passing_through(199), "B") == [(0, 0, 0, 0), (0, 1, 1, 0), (0, 0, 0, 0)]
  expect rows_at(passing_through(200), "B") fails Unbalanced { at: 1, net_transfers: 12 }
}

test "if the notices name only one employer, its counts are the whole counts" (
  events: List<Event>,
  deals: List<Deal>,
  era: Era,
) {
  set_time_limit(120s)
  var economy = with_deals(events, deals, era)
  economy.notices.retain(notice => notice.employer == "a")
  history = economy.repaired().history
  expect count_employer(history, "a", era.days()) == count(history, era.days())
}
