// A slow model of what the register's rows cover and transfer.
import ./calendar { earliest_day }
import ./economy { register_of }
import ./generated { Deal, Era, Event, tight, with_deals }
import ./model
import ./moves { Move }
import ./pairing
import ./register { Row }
import ./repair { expect_apart, expect_whole_jobs }
import ./spells { Spell }

// Whether the row covers a move between these two spells, as far as they now show.
fn row_covers(row: Row, spells: [Spell], leaving: Size, joining: Size) -> Bool {
  (before, after) = (spells[leaving], spells[joining])
  :hire(day) = after.start else return false
  latest = spells.find_last_where(
    spell => spell.worker == after.worker and spell.employer == row.from and spell.enters() < day
  )
  after.employer == row.to
    and row.period.first <= day <= row.period.last
    and latest == leaving
    and day > max(before.latest_start(), earliest_day)
    and match before.end {
      :open | :inferred_from_restart(_) => true
      :stop(stop) => after.leaves() >= stop
        and (model.is_near(stop, day) or row.period.first <= stop <= row.period.last)
      else => false
    }
}

// The moves that the row covered before any repair, and still does, in order of worker and day.
fn covered_moves(row: Row, unrepaired: [Spell], spells: [Spell]) -> List<Move> {
  var moves = List<Move>()
  for joining, spell in spells {
    :hire(day) = spell.start else continue
    for leaving in 0..joining {
      if spells[leaving].worker == spell.worker
          and row_covers(row, unrepaired, leaving, joining)
          and row_covers(row, spells, leaving, joining) {
        moves.push(Move { day, leaving, joining })
      }
    }
  }

  moves
}

test "the rows cover, transfer and keep apart what a slow model says" (
  events: List<Event>,
  deals: List<Deal>,
  era: Era,
) {
  set_time_limit(120s)
  economy = with_deals(events, deals, era)
  repaired = economy.repaired()
  unrepaired = pairing.pair(economy.notices, tight.max_gap).spells
  var spells = copy unrepaired
  for at, row in register_of(economy.rows).rows {
    covered = covered_moves(row, unrepaired, spells)
    earliest = covered.chunks_by(move => spells[move.joining].worker[..]).map(moves => moves[0])
    outcome = if row.kind is :unrelated {
      "kept_apart"
    } else if earliest.size >= 6 {
      "linked"
    } else {
      "too_few"
    }

    expect repaired.matches[at].workers == earliest.size
    expect repaired.matches[at].outcome.name == outcome
    if outcome == "too_few" { continue }
    for move in covered {
      expect (repaired.history.spells[move.joining].start == :transfer(move.day, move.leaving))
        == (outcome == "linked" and earliest.has(move))
    }

    if outcome == "kept_apart" { continue }
    finding = repaired.findings.first_where(
      found => found.group.from == row.from
        and found.group.to == row.to
        and row.period.has(found.day)
    ) else panic("a linked row has a group")
    expect finding.evidence.from_jobs == model.from_jobs(row.from, row.to, spells, earliest)

    model.transfer(edit spells, earliest)
    for move in earliest {
      expect repaired.history.spells[move.leaving].end == spells[move.leaving].end
    }
  }

  expect_whole_jobs(repaired.history, era)
  expect_apart(repaired.history.spells)
}
