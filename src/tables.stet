// Writes the results as CSV.
import csv
import io
import time { YearMonth }
import ./calendar { Day, date_text }
import ./counts { Counts, carries_over, is_balanced }
import ./findings { Finding }
import ./history { History }
import ./matches { Match }
import ./pairing { Flaw, Ignored }
import ./spells { End, Start }

pub fn write_histories(history: History, add: fn([u8]) fails io.Error) {
  add("worker,job,employer,first_day,last_day,began,ended,reported_stop\n")
  job_numbers = history.job_numbers()
  for at, spell in history.spells {
    add(row([
      spell.worker,
      "{job_numbers[at]}",
      spell.employer,
      optional_date(spell.first_day()),
      optional_date(spell.last_day()),
      start_name(spell.start),
      end_name(spell.end),
      optional_date(spell.reported_stop()),
    ]))
  }
}

pub fn write_months(months: [YearMonth], all_counts: [Counts], add: fn([u8]) fails io.Error) {
  require months.size == all_counts.size
  proved require every counts in all_counts { is_balanced(counts) }
  proved require carries_over(all_counts)

  add("month,opening,hires,departures,closing,recalls\n")
  for at, Counts { opening, hires, departures, closing, recalls } in all_counts {
    add("{months[at]},{opening},{hires},{departures},{closing},{recalls}\n")
  }
}

pub fn write_groups(findings: [Finding], has_register: Bool, add: fn([u8]) fails io.Error) {
  add("date,from,to,kind,workers,reported_stops,from_jobs,to_jobs,to_jobs_before")
  add(if has_register { ",decided_by\n" } else { "\n" })
  for Finding { day, starts: _, group, verdict, evidence, decided_by } in findings {
    var cells: List<Text> = [
      date_text(day),
      group.from,
      group.to,
      verdict.name,
      "{evidence.workers}",
      "{evidence.reported_stops}",
      "{evidence.from_jobs}",
      "{evidence.to_jobs}",
      "{evidence.to_jobs_before}",
    ]
    if has_register { cells.push(decided_by.name) }
    add(row(cells))
  }
}

pub fn write_matches(matches: [Match], add: fn([u8]) fails io.Error) {
  add("from,to,kind,first,last,workers,outcome\n")
  for found in matches {
    add(row([
      found.row.from,
      found.row.to,
      found.row.kind.name,
      date_text(found.row.period.first),
      date_text(found.row.period.last),
      "{found.workers}",
      found.outcome.name,
    ]))
  }
}

pub fn write_ignored(all_ignored: [Ignored], add: fn([u8]) fails io.Error) {
  add("notice,worker,employer,date,reason\n")
  for Ignored { notice, flaw } in all_ignored {
    add(row([notice.id, notice.worker, notice.employer, date_text(notice.day), flaw.name]))
  }
}

table start_name(start: Start) -> Str {
  :unknown        => "unknown"
  :hire(_)        => "hire"
  :recall(_)      => "recall"
  :transfer(_, _) => "transfer"
}

table end_name(end: End) -> Str {
  :open                     => "open"
  :stop(_)                  => "stop"
  :inferred_from_restart(_) => "inferred_from_restart"
  :inferred_from_closure(_) => "inferred_from_closure"
  :transfer(_, some(_))     => "transfer"
  :transfer(_, none)        => "inferred_from_transfer"
}

// Each ending that no stop notice gives is marked as inferred, and no other is.
claim every end: End {
  end_name(end).starts_with("inferred_") == (end is not :open | :stop(_) | :transfer(_, some(_)))
}

fn optional_date(day: Day?) -> Text {
  if day is some(known) { date_text(known) } else { "" }
}

fn row(cells: [Text]) -> Text {
  var writer = csv.Writer.for_programs(',', line_ending: :lf)
  writer.write_row(cells)
  writer.take_text()
}
