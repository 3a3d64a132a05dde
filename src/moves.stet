// Says what a move between two employers is, and how moves make a group.
import ./calendar { Day, Days, Period, earliest_day }
import ./spells { Spell }

// A worker leaves one spell, and joins another on `day`. Spells are named by their positions.
pub data Move { day: Day, leaving: Size, joining: Size }

// Whether a worker's spell `joining` could be the same job as their spell `leaving`.
pub fn can_continue(leaving: Spell, joining: Spell, max_gap: Days) -> Bool {
  :hire(day) = joining.start else return false
  if leaving.employer == joining.employer or day <= max(leaving.latest_start(), earliest_day) {
    return false
  }

  match leaving.end {
    // The edges are a renewal's. A job that's over before the old one is was only a second job.
    :stop(last_day) =>
      last_day - max_gap <= day <= last_day + 1 + max_gap and joining.leaves() >= last_day
    // With no stop notice, the job may have ended at any time. The group's verdict decides.
    :open => true
    :inferred_from_restart(last_day) => day <= last_day + 1
    :inferred_from_closure(_) | :transfer(_, _) => false
  }
}

// A transfer of either spell can rule out a move that was found before it.
pub fn Move.is_possible(self, spells: [Spell], max_gap: Days) -> Bool {
  can_continue(spells[@leaving], spells[@joining], max_gap)
}

// The move is from one of a worker's spells to a later one, on the day when that one begins.
pub spec fn is_move(spells: [Spell], move: Move, from: Str, to: Str) -> Bool {
  move.leaving < move.joining < spells.size
    and spells[move.leaving].worker == spells[move.joining].worker
    and spells[move.leaving].employer == from
    and spells[move.joining].employer == to
    and spells[move.joining].enters() == move.day
}

pub spec fn are_together(moves: [Move], window: Int) -> Bool {
  every a in moves {
    every b in moves { b.day - a.day < window }
  }
}

// Workers who move together. The moves are kept by worker, so nobody counts twice.
pub data Group { from: Text, to: Text, moves: Map<Text, Move> }

pub spec fn Group.leaves(self, worker: Text, at: Int) -> Bool {
  @moves.get(worker) is some(move) and move.leaving == at
}

pub spec fn Group.joins(self, worker: Text, at: Int) -> Bool {
  @moves.get(worker) is some(move) and move.joining == at
}

// A worker may have several of these moves, and the group has their first.
pub fn Group.new(from: Str, to: Str, candidates: [Move], spells: [Spell]) -> Group {
  claim result.from == from and result.to == to
  claim every worker, move in result.moves {
    candidates.has(move) and move.leaving < spells.size and spells[move.leaving].worker == worker
  }

  var moves = Map<Text, Move>()
  for move in candidates {
    edit first = moves.get_or_insert(spells[move.leaving].worker, move)
    if move.day < first.day { first = move }
  }

  Group { from, to, moves }
}

// The days from the group's first move to its last.
pub fn Group.starts(self) -> Period {
  Period.around(@moves.map((_, move) => move.day)) else panic("a group has moves")
}

// The day on which most of the group's workers move. If there's a tie, it's the earliest.
pub fn Group.date(self) -> Day {
  days = @moves.map((_, move) => move.day).sorted()
  (days.chunks_by(day => day).min_by(run => -run.size) else panic("a group has moves"))[0]
}
