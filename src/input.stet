// Reads the rows and cells of a CSV file.
import csv
import time
import unicode
import ./calendar { Day }

pub data BadInput { file: Text, line: Int, reason: Text }

pub fn BadInput.message(self) -> Text { "{@file}: line {@line}: {@reason}" }

pub data BadRow { reason: Text }

// Passes on each row of a file that has these columns. Its name is only for messages.
pub fn each_row(file: Str, text: Str, columns: [Text], handle: fn(csv.Reader) fails BadRow) {
  {
    var rows = csv.named_reader(text, ',')
    rows.rename_columns(name => unicode.trim(name))
    if columns.first_where(name => not rows.names.has(name)) is some(missing) {
      fail BadInput { file, line: 1, reason: "the header has no column named {missing}" }
    }

    while rows.next() {
      handle(rows) catch e { fail BadInput { file, line: rows.line, reason: e.reason } }
    }
  } catch csv.ParseError(e) {
    fail BadInput { file, line: e.line, reason: "{e.kind.message()}" }
  }
}

// A stray space mustn't turn one employer into two, so cells are trimmed.
pub fn cell(row: csv.Reader, column: Str) -> Str {
  text = unicode.trim(row.get(column) else panic("the header was checked"))
  if text.is_empty() { fail BadRow { reason: "the {column} is blank" } }
  text
}

pub fn day_cell(row: csv.Reader, column: Str) -> Day {
  date = time.Date.parse(cell(row, column))
    else fail BadRow { reason: "the {column} should be a real day, written as YYYY-MM-DD" }
  date.day_number()
}
