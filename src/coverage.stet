// Finds the moves that each row of the register covers.
import ./calendar { Days, latest_day, max_days }
import ./clusters { Cluster, can_continue }
import ./history { Move }
import ./register { Register, Row }
import ./spells { Spell }

// By old employer and then new one, the moves on the register's routes that some period could
// cover, in order of day. They're found before any repair, so a transfer can only rule some out.
pub type Candidates { moves: Map<Text, Map<Text, List<Move>>> }

// `spells` is in order of worker and then first day.
pub fn Candidates.new(spells: [Spell], register: Register) -> Candidates {
  var moves = Map<Text, Map<Text, List<Move>>>()
  for row in register.rows { moves.get_or_insert(row.from, Map())[row.to] = [] }

  for leaving, spell in spells {
    edit by_target = moves.get(spell.employer) else continue
    for move in moves_from(spells, leaving) {
      if edit by_target.get(spells[move.joining].employer) is some(found) { found.push(move) }
    }
  }

  for _, edit by_target in moves {
    for _, edit found in by_target { found.sort_by_int(move => move.day) }
  }

  Candidates { moves }
}

// The moves from this spell while it's its worker's latest at that employer, whenever it stopped.
fn moves_from(spells: [Spell], leaving: Size) -> List<Move> {
  spell = spells[leaving]
  var moves = List<Move>(), returned: Int = latest_day
  for joining in leaving + 1..spells.size {
    later = spells[joining]
    if later.worker != spell.worker or later.enters() > returned { break }
    if later.employer == spell.employer { returned = later.enters() }
    if later.start is :hire(day) and can_continue(spell, later, max_days) {
      moves.push(Move { day, leaving, joining })
    }
  }

  moves
}

// The moves that one of the register's rows covers, of those that are still possible in `spells`.
pub fn Candidates.covered_by(self, row: Row, spells: [Spell], max_gap: Days) -> Cluster {
  moves = @moves[row.from][row.to].filter(
    move => row.period.has(move.day) and is_possible(row, spells, move, max_gap)
  )
  Cluster { from: row.from, to: row.to, moves }
}

// A stop notice in the row's period may be any distance from the new start.
fn is_possible(row: Row, spells: [Spell], move: Move, max_gap: Days) -> Bool {
  leaving = spells[move.leaving]
  stops_in_period = leaving.end is :stop(day) and row.period.has(day)
  can_continue(leaving, spells[move.joining], if stops_in_period { max_days } else { max_gap })
}
