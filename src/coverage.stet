// Finds the moves that each row of the register covers.
import ./calendar { Days, latest_day, max_days }
import ./history { can_transfer }
import ./moves { Move, can_continue, is_move }
import ./register { Register, Row }
import ./spells { Spell, is_by_first_day, is_by_worker, is_latest_before }

// By old employer and then new one, the moves on the register's routes that some period could
// cover. They're found before any repair, so a transfer can only rule some out.
pub type Candidates { moves: Map<Text, Map<Text, List<Move>>> }

spec fn is_candidate(spells: [Spell], move: Move, from: Str, to: Str) -> Bool {
  is_move(spells, move, from, to) and is_latest_before(spells, spells[move.leaving], move.day)
}

pub spec fn Candidates.is_about(self, spells: [Spell]) -> Bool { are_candidates(spells, @moves) }

spec fn are_candidates(spells: [Spell], moves: Map<Text, Map<Text, List<Move>>>) -> Bool {
  every from, by_target in moves {
    every to, found in by_target {
      every move in found { is_candidate(spells, move, from, to) }
    }
  }
}

pub fn Candidates.new(spells: [Spell], register: Register) -> Candidates {
  proved require is_by_worker(spells) and is_by_first_day(spells)
  claim result.is_about(spells)

  var moves = Map<Text, Map<Text, List<Move>>>()
  for row in register.rows { moves.get_or_insert(row.from, Map())[row.to] = [] }

  for leaving, spell in spells {
    invariant are_candidates(spells, moves)

    edit by_target = moves.get(spell.employer) else continue
    for move in moves_from(spells, leaving) {
      invariant every to, found in by_target {
        every other in found { is_candidate(spells, other, spell.employer, to) }
      }

      if edit by_target.get(spells[move.joining].employer) is some(found) { found.push(move) }
    }
  }

  Candidates { moves }
}

// The moves from this spell while it's its worker's latest at that employer, whenever it stopped.
fn moves_from(spells: [Spell], leaving: Size) -> List<Move> {
  proved require is_by_worker(spells) and is_by_first_day(spells)
  claim every move in result {
    move.joining < spells.size
      and is_candidate(spells, move, spells[leaving].employer, spells[move.joining].employer)
  }

  spell = spells[leaving]
  var moves = List<Move>(), returned: Int = latest_day
  for joining in leaving + 1..spells.size {
    invariant every between in leaving + 1..joining {
      spells[between].employer != spell.employer or spells[between].enters() >= returned
    }

    later = spells[joining]
    if later.worker != spell.worker or later.enters() > returned { break }
    if later.employer == spell.employer { returned = later.enters() }
    if later.start is :hire(day) and can_continue(spell, later, max_days) {
      moves.push(Move { day, leaving, joining })
    }
  }

  moves
}

// The moves that one of the register's rows covers, of those that are still possible in `spells`.
pub fn Candidates.covered_by(self, row: Row, spells: [Spell], max_gap: Days) -> List<Move> {
  proved require @is_about(spells)
  claim every move in result {
    move.leaving < spells.size
      and can_transfer(spells, spells[move.leaving].worker, row.from, row.to, move, max_gap)
  }

  claim every move in result { row.period.first <= move.day <= row.period.last }

  @moves[row.from][row.to].filter(
    move => row.period.has(move.day) and is_possible(row, spells, move, max_gap)
  )
}

// A stop notice in the row's period may be any distance from the new start.
fn is_possible(row: Row, spells: [Spell], move: Move, max_gap: Days) -> Bool {
  leaving = spells[move.leaving]
  stops_in_period = leaving.end is :stop(day) and row.period.has(day)
  can_continue(leaving, spells[move.joining], if stops_in_period { max_days } else { max_gap })
}
