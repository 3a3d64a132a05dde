// Chooses the months to report.
import time { YearMonth }
import ./calendar { Day, Period }

// A bound that isn't given comes from the days that the notices cover.
pub fn choose(covered: Period?, from: YearMonth?, to: YearMonth?) -> List<YearMonth> {
  first = from else covered.map(days => month_of(days.first)) else return []
  last = to else covered.map(days => month_of(days.last)) else return []
  first.through(last)
}

pub fn period(month: YearMonth) -> Period {
  Period { first: month.first_day().day_number(), last: month.last_day().day_number() }
}

fn month_of(day: Day) -> YearMonth { time.Date.from_day_number(day).year_month() }

test "the months of the whole calendar follow one another with no day missed or shared" {
  periods = choose(none, YearMonth { year: 0, month: 1 }, YearMonth { year: 9999, month: 12 })
    .map(month => period(month))
  expect periods.size == 120_000
  for at in 1..periods.size { expect periods[at].first == periods[at - 1].last + 1 }
}
