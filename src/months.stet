// Chooses the months to report.
import time { YearMonth }
import ./calendar { Day, Period, are_consecutive }

// A bound that isn't given comes from the days that the notices cover.
pub fn choose(covered: Period?, from: YearMonth?, to: YearMonth?) -> List<YearMonth> {
  claim are_consecutive(result.map(month => period(month)))

  first = from else covered.map(days => month_of(days.first)) else return []
  last = to else covered.map(days => month_of(days.last)) else return []
  chosen = first.through(last)
  prove every at in 0..chosen.size { first.months_until(chosen[at]) == at }
  prove every at in 1..chosen.size {
    period(chosen[at]).first == period(chosen[at - 1]).last + 1
  } by {
    next_month_follows(chosen[at - 1], chosen[at])
  }

  chosen
}

pub fn period(month: YearMonth) -> Period {
  Period { first: month.first_day().day_number(), last: month.last_day().day_number() }
}

proof fn next_month_follows(month: YearMonth, next: YearMonth) {
  require month.months_until(next) == 1
  claim period(next).first == period(month).last + 1
}

fn month_of(day: Day) -> YearMonth { time.Date.from_day_number(day).year_month() }

test "the months of the whole calendar follow one another with no day missed or shared" {
  periods = choose(none, YearMonth { year: 0, month: 1 }, YearMonth { year: 9999, month: 12 })
    .map(month => period(month))
  expect periods.size == 120_000
  for at in 1..periods.size { expect periods[at].first == periods[at - 1].last + 1 }
}
