import ./calendar { Day, earliest_day, latest_day }
import ./spells { End, Start }

fn counts_of(start: Start, end: End, first: Day, last: Day) -> (Int, Int, Int, Int) {
  history = History.new([Spell { worker: "ann", employer: "A", start, end }], max_gap: 14)
  row = count(history, [Period { first, last }])[0]
  (row.opening, row.hires, row.departures, row.closing)
}

test "a job that fills a period is hired and departs in it, and is in neither stock" {
  expect counts_of(:hire(10), :stop(19), 0, 9) == (0, 0, 0, 0)
  expect counts_of(:hire(10), :stop(19), 10, 19) == (0, 1, 1, 0)
  expect counts_of(:hire(10), :stop(19), 20, 29) == (0, 0, 0, 0)
}

test "a job that's older than the records is never a hire, and an open one never departs" {
  expect counts_of(:unknown, :stop(earliest_day), earliest_day, latest_day) == (1, 0, 1, 0)
  expect counts_of(:hire(latest_day), :open, earliest_day, latest_day) == (0, 1, 0, 1)
}
