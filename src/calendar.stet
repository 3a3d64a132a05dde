// Days are numbers everywhere but in the input and the output, since most of the work on them is
// subtraction.
import time

pub type Day = time.DayNumber

pub fn date_text(day: Day) -> Text { "{time.Date.from_day_number(day)}" }

expect date_text(0) == "1970-01-01"
