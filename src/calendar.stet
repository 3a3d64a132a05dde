// Days are numbers everywhere but in the input and the output, since most of the work on them is
// subtraction.
import time

pub type Day = time.DayNumber

// These are 0000-01-01 and 9999-12-31.
pub const earliest_day = -719_528
pub const latest_day = 2_932_896

pub const max_days = latest_day - earliest_day
pub type Days = Int where 0 <= it <= max_days

// The days from `first` to `last`, including both.
pub data Period { first: Day, last: Day } where first <= last

// The shortest period that has all these days, or none if there are none.
pub fn Period.around(days: [Day]) -> Period? {
  Period { first: try days.min(), last: try days.max() }
}

pub fn Period.has(self, day: Int) -> Bool { @first <= day <= @last }

// No day between the periods is missed, and none is in two of them.
pub spec fn are_consecutive(periods: [Period]) -> Bool {
  every at in 1..periods.size { periods[at].first == periods[at - 1].last + 1 }
}

pub fn date_text(day: Day) -> Text { "{time.Date.from_day_number(day)}" }

expect date_text(earliest_day) == "0000-01-01" and date_text(latest_day) == "9999-12-31"
