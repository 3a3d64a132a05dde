// Writes the results as CSV.
import csv
import io
import time { YearMonth }
import ./calendar { Day, date_text }
import ./counts { Counts }
import ./pairing { Flaw, Ignored }
import ./spells { End, Spell, Start }

pub fn write_histories(spells: [Spell], add: fn([u8]) fails io.Error) {
  add("worker,employer,first_day,last_day,began,ended\n")
  for spell in spells {
    add(row([
      spell.worker,
      spell.employer,
      optional_date(spell.first_day()),
      optional_date(spell.last_day()),
      start_name(spell.start),
      end_name(spell.end),
    ]))
  }
}

pub fn write_months(months: [YearMonth], all_counts: [Counts], add: fn([u8]) fails io.Error) {
  require months.size == all_counts.size

  add("month,opening,hires,departures,closing\n")
  for at, Counts { opening, hires, departures, closing } in all_counts {
    add("{months[at]},{opening},{hires},{departures},{closing}\n")
  }
}

pub fn write_ignored(all_ignored: [Ignored], add: fn([u8]) fails io.Error) {
  add("notice,worker,employer,date,reason\n")
  for Ignored { notice, flaw } in all_ignored {
    add(row([notice.id, notice.worker, notice.employer, date_text(notice.day), flaw.name]))
  }
}

table start_name(start: Start) -> Str {
  :unknown => "unknown"
  :hire(_) => "hire"
}

table end_name(end: End) -> Str {
  :open                     => "open"
  :stop(_)                  => "stop"
  :inferred_from_restart(_) => "inferred_from_restart"
}

fn optional_date(day: Day?) -> Text {
  if day is some(known) { date_text(known) } else { "" }
}

fn row(cells: [Text]) -> Text {
  var writer = csv.Writer.for_programs(',', line_ending: :lf)
  writer.write_row(cells)
  writer.take_text()
}
