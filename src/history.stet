// Everyone's spells. Only this module can change them, so that a transfer always has both its ends.
import ./calendar { Day, Days, earliest_day }
import ./moves { Group, Move }
import ./spells { Spell, all_apart, is_by_worker, is_latest_before }

// So few workers moving together never link two employers, whatever the options say.
pub const handful = 5

// `max_gap` is the one that the spells were paired with.
pub type History { pub readonly spells: List<Spell>, pub readonly max_gap: ProofOnly<Days> }
  claim all_apart(@spells, @max_gap) and is_by_worker(@spells)
  // No repair ends a job before a start notice for it, whether a hire's or a renewal's.
  claim every spell in @spells { spell.includes_its_starts() }
  claim transfers_form_chains(@spells)
  // By any day, as many jobs have been transferred in as out, so transfers never make or lose one.
  claim every day: Int { transfers_in(@spells, day) == transfers_out(@spells, day) }
  claim every method {
    @max_gap == old @max_gap and keeps_notices(old @spells, @spells)
  }

// No repair changes what the notices said of a spell.
pub spec fn keeps_notices(before: [Spell], after: [Spell]) -> Bool {
  before.size == after.size and every at, spell in before {
    is_at(after[at], spell.worker, spell.employer)
      and after[at].enters() == spell.enters()
      and after[at].renewed == spell.renewed
      and after[at].reported_stop() == spell.reported_stop()
  }
}

// A transfer continues an earlier spell of that worker's from the next day, and no other one does.
spec fn transfers_form_chains(spells: [Spell]) -> Bool {
  every at, spell in spells {
    if spell.start is :transfer(day, previous) {
      previous < at
        and spells[previous].worker == spell.worker
        and spells[previous].end is :transfer(last_day, _)
        and last_day == day - 1
        and every other in 0..at { not spells[other].continues(previous) }
    }
  }
}

pub spec fn transfers_in(spells: [Spell], before: Int) -> Int {
  spells.count(spell => spell.start is :transfer(_, _) and spell.enters() < before)
}

pub spec fn transfers_out(spells: [Spell], before: Int) -> Int {
  spells.count(spell => spell.end is :transfer(_, _) and spell.leaves() < before)
}

pub spec fn has_no_transfers(spells: [Spell]) -> Bool {
  every spell in spells {
    spell.start is not :transfer(_, _) and spell.end is not :transfer(_, _)
  }
}

pub spec fn has_no_closures(spells: [Spell]) -> Bool {
  every spell in spells { spell.end is not :inferred_from_closure(_) }
}

pub fn History.new(take spells: List<Spell>, max_gap: Days) -> History {
  proved require all_apart(spells, max_gap) and is_by_worker(spells)
  proved require every spell in spells { spell.includes_its_starts() }
  require spells.all(
    spell => spell.start is not :transfer(_, _)
      and spell.end is not :transfer(_, _) | :inferred_from_closure(_)
  )
  claim result.spells == old spells and result.max_gap == max_gap

  History { spells, max_gap: proof_only(max_gap) }
}

// Nobody is on an employer's books twice on one day.
pub proof fn spells_never_overlap(history: History, i: Size, j: Size, day: Int) {
  require i < j < history.spells.size

  spec a = history.spells[i]
  spec b = history.spells[j]
  claim not (a.worker == b.worker
    and a.employer == b.employer
    and a.includes(day)
    and b.includes(day))
}

// The move is between two of this worker's spells, and the old one can be ended the day before it.
pub spec fn can_transfer(
  spells: [Spell],
  worker: Str,
  from: Str,
  to: Str,
  move: Move,
  max_gap: Days,
) -> Bool {
  move.leaving < move.joining < spells.size
    and from != to
    and is_at(spells[move.leaving], worker, from)
    and is_at(spells[move.joining], worker, to)
    and spells[move.joining].start == :hire(move.day)
    and move.day > earliest_day
    and spells[move.leaving].latest_start() < move.day
    and match spells[move.leaving].end {
      :open => true
      :stop(last_day) => move.day <= last_day + max_gap + 1
        or is_latest_before(spells, spells[move.leaving], move.day)
      :inferred_from_restart(last_day) => move.day <= last_day + 1
      :inferred_from_closure(_) | :transfer(_, _) => false
    }
}

// The old spell ends the day before the new one begins, in neither a departure nor a hire.
spec fn is_transfer(spells: [Spell], move: Move) -> Bool {
  move.leaving < spells.size
    and move.joining < spells.size
    and spells[move.leaving].end is :transfer(last_day, _)
    and last_day == move.day - 1
    and spells[move.joining].start == :transfer(move.day, move.leaving)
}

// Each move is a transfer between that worker's own spells, at the group's two employers.
pub spec fn is_linked(spells: [Spell], group: Group) -> Bool {
  every worker, move in group.moves {
    is_transfer(spells, move)
      and is_at(spells[move.leaving], worker, group.from)
      and is_at(spells[move.joining], worker, group.to)
  }
}

pub spec fn transfer_count(spells: [Spell]) -> Int {
  spells.count(spell => spell.start is :transfer(_, _))
}

// Recognizes a group's moves as transfers. There's no other way to make one.
pub fn History.link(edit self, group: Group) {
  // The number is written out, so that lowering `handful` can't weaken this too.
  proved require group.moves.size > 5
  proved require every worker, move in group.moves {
    can_transfer(@spells, worker, group.from, group.to, move, @max_gap)
  }

  claim is_linked(@spells, group)
  claim keeps_transfers(old @spells, @spells)
  claim transfer_count(@spells) == transfer_count(old @spells) + group.moves.size

  // Nobody outside the group is linked, and nor is any other spell of its workers.
  claim every at, spell in @spells { group.moves.has(spell.worker) or spell == (old @spells)[at] }
  claim every at, spell in old @spells {
    (group.leaves(spell.worker, at) or @spells[at].end == spell.end)
      and (group.joins(spell.worker, at) or @spells[at].start == spell.start)
  }

  for worker, move in group.moves {
    invariant keeps_notices(old @spells, @spells)
    invariant keeps_transfers(old @spells, @spells)
    invariant transfer_count(@spells) + _rest.size()
      == transfer_count(old @spells) + group.moves.size
    invariant every at, spell in old @spells {
      (group.moves.has(spell.worker) and not _rest.has(spell.worker)) or @spells[at] == spell
    }

    invariant every at, spell in old @spells {
      (group.leaves(spell.worker, at) or @spells[at].end == spell.end)
        and (group.joins(spell.worker, at) or @spells[at].start == spell.start)
    }

    invariant every other, other_move in group.moves {
      _rest.has(other)
        or (is_transfer(@spells, other_move)
          and is_at(@spells[other_move.leaving], other, group.from)
          and is_at(@spells[other_move.joining], other, group.to))
    }

    prove can_transfer(old @spells, worker, group.from, group.to, move, @max_gap)
    prove @spells[move.leaving] == (old @spells)[move.leaving]
    @transfer(worker, group.from, group.to, move)
  }
}

// Every transfer in `before` is still there, unchanged. `after` may have more.
pub spec fn keeps_transfers(before: [Spell], after: [Spell]) -> Bool {
  before.size == after.size and every at, spell in before {
    is_at(after[at], spell.worker, spell.employer)
      and (spell.start is not :transfer(_, _) or after[at].start == spell.start)
      and (spell.end is not :transfer(_, _) or after[at].end == spell.end)
  }
}

// One direction says that no transfer was lost, and the other that none was made.
pub spec fn has_same_transfers(before: [Spell], after: [Spell]) -> Bool {
  keeps_transfers(before, after) and keeps_transfers(after, before)
}

fn History.transfer(edit self, worker: Str, from: Str, to: Str, move: Move) {
  proved require can_transfer(@spells, worker, from, to, move, @max_gap)
  claim is_transfer(@spells, move)
  claim transfer_count(@spells) == transfer_count(old @spells) + 1
  claim every at, spell in old @spells {
    (at == move.leaving or @spells[at].end == spell.end)
      and (at == move.joining or @spells[at].start == spell.start)
  }

  reported_stop = @spells[move.leaving].reported_stop()
  @spells[move.leaving].end = :transfer(move.day - 1, reported_stop)
  @spells[move.joining].start = :transfer(move.day, move.leaving)
}

spec fn is_at(spell: Spell, worker: Str, employer: Str) -> Bool {
  spell.worker == worker and spell.employer == employer
}

// Ends the open spells at each of these employers, on its given day or else their latest start.
pub fn History.close(edit self, last_days: Map<Text, Day>) {
  claim has_same_transfers(old @spells, @spells)
  claim transfer_count(@spells) == transfer_count(old @spells)
  claim every at, spell in old @spells {
    (spell.end is :open and last_days.has(spell.employer)) or @spells[at] == spell
  }

  for edit spell in @spells {
    if spell.end is :open and last_days.get(spell.employer) is some(day) {
      spell.end = :inferred_from_closure(max(day, spell.latest_start()))
    }
  }
}

pub fn History.mark_recall(edit self, at: Size) {
  claim has_same_transfers(old @spells, @spells)
  claim transfer_count(@spells) == transfer_count(old @spells)
  claim every other, spell in old @spells { @spells[other].end == spell.end }

  :hire(day) = @spells[at].start else panic("only a hire can be a recall")
  @spells[at].start = :recall(day)
}

// Numbers each worker's jobs from 1. Spells that a transfer joins have the same number.
pub fn History.job_numbers(self) -> List<Int> {
  claim result.size == @spells.size
  claim every at, spell in @spells {
    if spell.start is :transfer(_, previous) { result[at] == result[previous] }
  }

  // The spells of one job never overlap.
  claim every j in 0..@spells.size {
    every i in 0..j {
      if @spells[i].worker == @spells[j].worker and result[i] == result[j] {
        @spells[i].last_day() is some(day) and day < @spells[j].enters()
      }
    }
  }

  var numbers = List<Int>(), latest = 0
  for at, spell in @spells {
    invariant numbers.size == at
    invariant every i in 0..at {
      @spells[i].worker != @spells[at - 1].worker or numbers[i] <= latest
    }

    invariant every i in 0..at {
      if @spells[i].start is :transfer(_, previous) { numbers[i] == numbers[previous] }
    }

    invariant every j in 0..at {
      every i in 0..j {
        if @spells[i].worker == @spells[j].worker and numbers[i] == numbers[j] {
          @spells[i].last_day() is some(day)
            and day < @spells[j].enters()
            and every later in at..@spells.size { not @spells[later].continues(i) }
        }
      }
    }

    if at > 0 and @spells[at - 1].worker != spell.worker { latest = 0 }
    if spell.start is :transfer(_, previous) {
      numbers.push(numbers[previous])
    } else {
      latest += 1
      numbers.push(latest)
    }
  }

  numbers
}
