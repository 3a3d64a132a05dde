// Decides what comes of a row of the register, from how many workers it covers.
import ./history { handful }
import ./register { Kind, Row }

pub type Outcome = linked | too_few | kept_apart

pub data Match { row: Row, workers: Size, outcome: Outcome }

// Each row has a match. The kinds and the number are written out, so that a slip in Kind's table or
// in `handful` can't change the claim too.
pub spec fn matches_every_row(matches: [Match], rows: [Row]) -> Bool {
  matches.size == rows.size and every at, found in matches {
    found.row == rows[at]
      and (found.outcome is :kept_apart) == (found.row.kind is :unrelated)
      and (found.outcome is :linked) == (found.row.kind is not :unrelated and found.workers > 5)
  }
}

pub fn outcome_of(kind: Kind, workers: Size) -> Outcome {
  if kind.verdict is none { :kept_apart } else if workers > handful { :linked } else { :too_few }
}

// The rows whose moves are in no group of the notices'.
pub fn deciding_rows(matches: [Match]) -> List<Row> {
  claim every found in matches { found.outcome is :too_few or result.has(found.row) }

  matches.filter(found => found.outcome is not :too_few).map(found => copy found.row)
}
