// Decides what comes of a row of the register, from how many workers it covers.
import ./history { handful }
import ./register { Kind, Row }

pub type Outcome = linked | too_few | kept_apart

pub data Match { row: Row, workers: Size, outcome: Outcome }

pub fn outcome_of(kind: Kind, workers: Size) -> Outcome {
  if kind.verdict is none { :kept_apart } else if workers > handful { :linked } else { :too_few }
}

// The rows whose moves are in no group of the notices'.
pub fn deciding_rows(matches: [Match]) -> List<Row> {
  matches.filter(found => found.outcome is not :too_few).map(found => copy found.row)
}
