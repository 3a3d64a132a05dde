// Reads payroll notices from CSV, and applies their corrections.
import csv
import ./calendar { Day }
import ./input { BadInput, BadRow, cell, day_cell }

pub type Kind = start | stop

// `day` is the first day of the job for a start, and the last day for a stop.
pub data Notice { id: Text, kind: Kind, worker: Text, employer: Text, day: Day }

const columns: List<Text> = ["notice", "revision", "kind", "worker", "employer", "date"]

// One row of the input. A row that cancels its notice has none.
type Revision { number: u64, notice: Notice? }

// `conflict` is about another row with the same revision number, which says something else. It only
// becomes a failure if no later revision settles the matter.
type Latest { revision: Revision, conflict: Box<BadInput>? = none }

// The latest revision of each notice that has been read so far, by the notice's id. The claims
// describe it by the rows that were added, and say nothing of their order.
pub type Inbox { latest: Map<Text, Latest>, rows: ProofOnly<List<Row>> = proof_only([]) }
  claim every row in @rows { @latest.has(row.id) }
  claim every id, latest in @latest {
    is_highest(@rows, id, latest.revision)
      and (latest.conflict is not none) == is_contradicted(@rows, id, latest.revision)
  }

type Row { id: Text, revision: Revision }

spec fn is_highest(rows: [Row], id: Text, revision: Revision) -> Bool {
  (any row in rows { row.id == id and row.revision == revision })
    and every row in rows { row.id != id or row.revision.number <= revision.number }
}

spec fn is_contradicted(rows: [Row], id: Text, revision: Revision) -> Bool {
  any row in rows {
    row.id == id and row.revision.number == revision.number and row.revision != revision
  }
}

spec fn Row.is_latest(self, rows: [Row]) -> Bool { is_highest(rows, @id, @revision) }

pub fn Inbox.new() -> Inbox {
  claim result.rows.is_empty()

  Inbox { latest: Map() }
}

// Adds the rows of a CSV file. Its name is only for messages.
pub fn Inbox.read(edit self, file: Str, text: Str) {
  input.each_row(file, text, columns, row => {
    (id, revision) = parse_row(row)
    @add(id, revision, file, row.line)
  })
}

fn Inbox.add(edit self, id: Str, take revision: Revision, file: Str, line: Int) {
  claim @rows == old @rows + [Row { id, revision: old revision }]

  @rows = proof_only(@rows + [Row { id, revision }])
  if edit @latest.get(id) is some(latest) and revision.number <= latest.revision.number {
    if revision.number == latest.revision.number and revision != latest.revision {
      reason = "notice {id} has another, different row with revision {revision.number}"
      latest.conflict = Box.of(BadInput { file, line, reason })
    }

    return
  }

  @latest[id] = Latest { revision }
}

// Returns the latest revision of each notice that hasn't been canceled.
pub fn Inbox.into_notices(take self) -> List<Notice> {
  spec rows = (old self).rows
  claim fails == any row in rows {
    row.is_latest(rows) and is_contradicted(rows, row.id, row.revision)
  }

  claim if succeeds {
    every notice: Notice {
      result.has(notice)
        == any row in rows { row.is_latest(rows) and row.revision.notice == notice }
    }
  }

  var notices = List<Notice>()
  for _, latest in take @latest {
    if latest.conflict is some(conflict) { fail conflict.value }
    if take latest.revision.notice is some(notice) { notices.push(notice) }
  }

  notices
}

fn parse_row(row: csv.Reader) -> (Text, Revision) {
  id = cell(row, "notice")
  number = cell(row, "revision").to_u64()
    else fail BadRow { reason: "the revision should be a whole number from 0 to 2^64 - 1" }
  kind_name = cell(row, "kind")
  if kind_name == "cancel" { return (id, Revision { number, notice: none }) }

  kind = Kind.from_name(kind_name)
    else fail BadRow { reason: "the kind should be start, stop or cancel" }
  worker = cell(row, "worker")
  employer = cell(row, "employer")
  day = day_cell(row, "date")
  (id, Revision { number, notice: Notice { id, kind, worker, employer, day } })
}
