// Reads the business register, which says what really passed between two employers.
import csv
import ./calendar { Days, Period }
import ./input { BadInput, BadRow, cell, day_cell }
import ./verdicts { Verdict }

// A kind that has a verdict is a linking row's.
pub table Kind | verdict: Verdict? {
  renaming     | :renaming
  merger       | :merger
  spin_off     | :spin_off
  unrelated    | none
}

pub data Row { from: Text, to: Text, kind: Kind, period: Period }

// Whether the row speaks of someone who goes from one employer to another, and starts on `day`.
pub spec fn Row.is_about(self, from: Str, to: Str, day: Int) -> Bool {
  @from == from and @to == to and @period.first <= day <= @period.last
}

spec fn Row.clashes_with(self, other: Row) -> Bool {
  @from == other.from
    and @to == other.to
    and @period.first <= other.period.last
    and other.period.first <= @period.last
}

// The rows are in the order in which they're applied.
pub type Register { pub readonly rows: List<Row> }
  claim never_clash(@rows)

pub spec fn never_clash(rows: [Row]) -> Bool {
  every j in 0..rows.size {
    every i in 0..j { not rows[i].clashes_with(rows[j]) }
  }
}

pub fn Register.empty() -> Register { Register { rows: [] } }

// No linking row's period ends more than this many days after it begins. So no transfer stretches a
// spell further past its stop notice, since it bridges either a short break or part of a period.
pub fn Register.max_stretch(self, max_gap: Days) -> Days {
  var days = max_gap
  for Row { kind, period, .. } in @rows {
    if kind.verdict is not none { days = max(days, period.last - period.first) }
  }

  days
}

const columns: List<Text> = ["from", "to", "kind", "first", "last"]
const max_linking_days = 366

type Entry { row: Row, line: Int }

// The file's name is only for messages.
pub fn Register.read(file: Str, text: Str) -> Register {
  var entries = List<Entry>()
  input.each_row(file, text, columns, cells => {
    entries.push(Entry { row: parse_row(cells), line: cells.line })
  })

  entries.sort_by(entry => (entry.row.period.first, entry.row.from[..], entry.row.to[..]))

  // In this order, a row that shares a day with any earlier one shares one with its route's latest.
  var rows = List<Row>(), latest = Map<(Text, Text), Entry>()
  for entry in entries {
    invariant every row in rows {
      latest.get((row.from, row.to)) is some(other) and row.period.last <= other.row.period.last
    }

    Entry { row, line } = entry
    route = (copy row.from, copy row.to)
    if latest.get(route) is some(other) and row.period.first <= other.row.period.last {
      if row == other.row { continue }
      reason = "its period shares a day with line {other.line}, which has the same from and to"
      fail BadInput { file, line, reason }
    }

    rows.push(row)
    latest[route] = entry
  }

  Register { rows }
}

fn parse_row(cells: csv.Reader) -> Row {
  from = cell(cells, "from")
  to = cell(cells, "to")
  if from == to { fail BadRow { reason: "from and to are the same employer" } }

  kind = Kind.from_name(cell(cells, "kind"))
    else fail BadRow { reason: "the kind should be renaming, merger, spin_off or unrelated" }
  first = day_cell(cells, "first")
  last = day_cell(cells, "last")
  if last < first { fail BadRow { reason: "last is before first" } }
  if kind.verdict is not none and last - first + 1 > max_linking_days {
    fail BadRow { reason: "the period of a {kind.name} can be at most {max_linking_days} days" }
  }

  Row { from, to, kind, period: Period { first, last } }
}
