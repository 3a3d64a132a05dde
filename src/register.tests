import ./calendar { date_text }

const header = "from,to,kind,first,last\n"

fn refusal(text: Str) -> Text {
  _ = Register.read("file", text) catch e { return e.message() }
  "accepted"
}

test "columns are found by name, others are ignored, and cells are trimmed" {
  text =
    "\u{feff}last,note, kind ,to,from,first\r\n1970-01-03,sold,merger,\u{a0}B, A ,1970-01-02\r\n"
  expect Register.read("file", text).rows
    == [Row { from: "A", to: "B", kind: :merger, period: Period { first: 1, last: 2 } }]
  expect Register.read("file", header).rows == []
}

test "a bad row is refused with its line and the reason" {
  for (row, reason) in [
    (" ,B,merger,2024-01-01,2024-01-01", "the from is blank"),
    ("A,,merger,2024-01-01,2024-01-01", "the to is blank"),
    ("A, A,unrelated,2024-01-01,2024-01-01", "from and to are the same employer"),
    (
      "A,B,job_changes,2024-01-01,2024-01-01",
      "the kind should be renaming, merger, spin_off or unrelated",
    ),
    ("A,B,merger,2023-02-29,2024-01-01", "the first should be a real day, written as YYYY-MM-DD"),
    ("A,B,merger,2024-01-01,2024-1-2", "the last should be a real day, written as YYYY-MM-DD"),
    ("A,B,unrelated,2024-01-02,2024-01-01", "last is before first"),
    ("A,\"B,merger,2024-01-01,2024-01-01", "a quote isn't closed"),
  ] {
    expect refusal(header + row) == "file: line 2: {reason}"
  }

  expect refusal("from,to,kind,first\n") == "file: line 1: the header has no column named last"
}

test "a linking row can last 366 days, and an unrelated one any time" {
  kind = each("renaming", "merger", "spin_off")
  expect refusal("{header}A,B,{kind},2024-01-01,2024-12-31") == "accepted"
  expect refusal("{header}A,B,{kind},2024-01-01,2025-01-01")
    == "file: line 2: the period of a {kind} can be at most 366 days"
  expect refusal("{header}A,B,unrelated,0000-01-01,9999-12-31") == "accepted"
}

test "two rows that share a day are both named" {
  expect refusal("{header}A,B,unrelated,2024-04-30,2024-12-31\nA,B,merger,2024-04-01,2024-04-30")
    == "file: line 2: its period shares a day with line 3, which has the same from and to"
}

type Few = Int where 0 <= it <= 3

table Route | from: Str | to: Str {
  a_to_b    | "A"       | "B"
  a_to_c    | "A"       | "C"
  b_to_a    | "B"       | "A"
}

test "any rows count once each and in order, or are refused if two share a route and a day" (
  drawn: List<(Route, Kind, Few, Few)>,
) {
  var text = copy header, rows = List<Row>()
  for (route, kind, slot, length) in drawn {
    (first, last) = (slot * 2, slot * 2 + length)
    text.add("{route.from},{route.to},{kind.name},{date_text(first)},{date_text(last)}\n")
    rows.push_unique(Row { from: route.from, to: route.to, kind, period: Period { first, last } })
  }

  var taken = Set<(Text, Text, Int)>()
  for row in rows {
    for day in row.period.first..=row.period.last {
      if not taken.add((row.from, row.to, day)) {
        expect Register.read("file", text) fails BadInput { .. }
        return
      }
    }
  }

  expect Register.read("file", text).rows
    == rows.sorted_by(row => (row.period.first, row.from[..], row.to[..]))
}
