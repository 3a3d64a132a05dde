// Everyone's spells. Only this module can change them, so that a transfer always has both its ends.
import ./calendar { Day, earliest_day }
import ./spells { Spell }

// So few workers moving together never link two employers, whatever the options say.
pub const handful = 5

// A worker leaves one spell, and joins another on `day`. Spells are named by their positions.
pub data Move { day: Day, leaving: Size, joining: Size }

// Workers who move together. The moves are kept by worker, so nobody counts twice.
pub data Group { from: Text, to: Text, moves: Map<Text, Move> }

pub type History { pub readonly spells: List<Spell> }
  // By any day, as many jobs have been transferred in as out, so transfers never make or lose one.
  claim every day: Int { transfers_in(@spells, day) == transfers_out(@spells, day) }

pub spec fn transfers_in(spells: [Spell], before: Int) -> Int {
  spells.count(spell => spell.start is :transfer(_, _) and spell.enters() < before)
}

pub spec fn transfers_out(spells: [Spell], before: Int) -> Int {
  spells.count(spell => spell.end is :transfer(_, _) and spell.leaves() < before)
}

pub fn History.new(take spells: List<Spell>) -> History {
  require spells.all(
    spell => spell.start is not :transfer(_, _) and spell.end is not :transfer(_, _)
  )
  claim result.spells == old spells

  History { spells }
}

// The old spell ends the day before the new one begins, in neither a departure nor a hire.
spec fn is_transfer(spells: [Spell], move: Move) -> Bool {
  move.leaving < spells.size
    and move.joining < spells.size
    and spells[move.leaving].end is :transfer(last_day, _)
    and last_day == move.day - 1
    and spells[move.joining].start == :transfer(move.day, move.leaving)
}

// Each move is a transfer between that worker's own spells, at the group's two employers.
pub spec fn is_linked(spells: [Spell], group: Group) -> Bool {
  every worker, move in group.moves {
    is_transfer(spells, move)
      and is_at(spells[move.leaving], worker, group.from)
      and is_at(spells[move.joining], worker, group.to)
  }
}

pub spec fn Group.leaves(self, worker: Text, at: Int) -> Bool {
  @moves.get(worker) is some(move) and move.leaving == at
}

pub spec fn Group.joins(self, worker: Text, at: Int) -> Bool {
  @moves.get(worker) is some(move) and move.joining == at
}

pub spec fn transfer_count(spells: [Spell]) -> Int {
  spells.count(spell => spell.start is :transfer(_, _))
}

// Recognizes a group's moves as transfers. There's no other way to make one.
pub fn History.link(edit self, group: Group) {
  // The number is written out, so that lowering `handful` can't weaken this too.
  proved require group.moves.size > 5
  claim is_linked(@spells, group)
  claim keeps_transfers(old @spells, @spells)
  claim transfer_count(@spells) == transfer_count(old @spells) + group.moves.size

  // Nobody outside the group is linked, and nor is any other spell of its workers.
  claim every at, spell in @spells { group.moves.has(spell.worker) or spell == (old @spells)[at] }
  claim every at, spell in old @spells {
    (group.leaves(spell.worker, at) or @spells[at].end == spell.end)
      and (group.joins(spell.worker, at) or @spells[at].start == spell.start)
  }

  for worker, move in group.moves { @transfer(worker, group.from, group.to, move) }
}

pub spec fn keeps_transfers(before: [Spell], after: [Spell]) -> Bool {
  before.size == after.size and every at, spell in before {
    is_at(after[at], spell.worker, spell.employer)
      and (spell.start is not :transfer(_, _) or after[at].start == spell.start)
      and (spell.end is not :transfer(_, _) or after[at].end == spell.end)
  }
}

fn History.transfer(edit self, worker: Str, from: Str, to: Str, move: Move) {
  require from != to and move.day > earliest_day
  require is_at(@spells[move.leaving], worker, from) and is_at(@spells[move.joining], worker, to)
  require @spells[move.leaving].end is not :transfer(_, _)
  require @spells[move.joining].start == :hire(move.day)

  reported_stop = @spells[move.leaving].reported_stop()
  @spells[move.leaving].end = :transfer(move.day - 1, reported_stop)
  @spells[move.joining].start = :transfer(move.day, move.leaving)
}

fn is_at(spell: Spell, worker: Str, employer: Str) -> Bool {
  spell.worker == worker and spell.employer == employer
}

// Ends the open spells at each of these employers, on its given day or else their latest start.
pub fn History.close(edit self, last_days: Map<Text, Day>) {
  claim keeps_transfers(old @spells, @spells) and keeps_transfers(@spells, old @spells)
  claim transfer_count(@spells) == transfer_count(old @spells)
  claim every at, spell in old @spells { spell.end is :open or @spells[at] == spell }

  for edit spell in @spells {
    if spell.end is :open and last_days.get(spell.employer) is some(day) {
      spell.end = :inferred_from_closure(max(day, spell.latest_start()))
    }
  }
}

pub fn History.mark_recall(edit self, at: Size) {
  claim keeps_transfers(old @spells, @spells) and keeps_transfers(@spells, old @spells)
  claim transfer_count(@spells) == transfer_count(old @spells)

  :hire(day) = @spells[at].start else panic("only a hire can be a recall")
  @spells[at].start = :recall(day)
}

// Numbers each worker's jobs from 1. Spells that a transfer joins have the same number.
pub fn History.job_numbers(self) -> List<Int> {
  var numbers = List<Int>(), latest = 0
  for at, spell in @spells {
    if at > 0 and @spells[at - 1].worker != spell.worker { latest = 0 }
    if spell.start is :transfer(_, previous) {
      numbers.push(numbers[previous])
    } else {
      latest += 1
      numbers.push(latest)
    }
  }

  numbers
}
