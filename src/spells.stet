// A spell is one worker's unbroken time under one employer number.
import ./calendar { Day, Days, earliest_day, latest_day }

// Each day here is the spell's first.
pub type Start =
  | unknown  // There's only a stop notice, so the job is taken to be older than the records.
  | hire(Day)
  | recall(Day)                    // A hire of someone who is back for another season.
  | transfer(Day, previous: Size)  // The job continues the spell at that position.

// Each day here is the spell's last.
pub type End =
  | open
  | stop(Day)
  | inferred_from_restart(Day)  // The worker started at the same employer again, with no stop.
  | inferred_from_closure(Day)  // The employer's number was given up, and the worker didn't move.
  | transfer(Day, reported_stop: Day?)

// `renewed` is the day of the latest renewal: a start after a short break, or an overlap's last
// day.
pub data Spell { worker: Text, employer: Text, start: Start, end: End, renewed: Day? = none }
  where entry_day(start) <= exit_day(end)

pub fn Spell.first_day(self) -> Day? {
  match @start {
    :unknown => none
    :hire(day) | :recall(day) | :transfer(day, _) => day
  }
}

pub fn Spell.last_day(self) -> Day? {
  match @end {
    :open => none
    :stop(day) | :inferred_from_restart(day) | :inferred_from_closure(day) | :transfer(day, _) =>
      day
  }
}

// The last day according to the employer's stop notice, if there was one.
pub fn Spell.reported_stop(self) -> Day? {
  match @end {
    :open | :inferred_from_restart(_) | :inferred_from_closure(_) => none
    :stop(day) => day
    :transfer(_, day) => day
  }
}

// The day on which the job joins this employer's books. If that's unknown, it's before every day.
pub fn Spell.enters(self) -> Int { entry_day(@start) }

// When the spell was begun or last renewed. No repair may end it before this day.
pub fn Spell.latest_start(self) -> Int { @renewed else @enters() }

// The day of the spell's latest start or stop notice, of those that weren't ignored.
pub fn Spell.latest_notice(self) -> Int { max(@latest_start(), @reported_stop() else @enters()) }

// The day on which the job leaves this employer's books. If it's open, that's after every day.
pub fn Spell.leaves(self) -> Int { exit_day(@end) }

fn entry_day(start: Start) -> Int {
  match start {
    :unknown => earliest_day - 1
    :hire(day) | :recall(day) | :transfer(day, _) => day
  }
}

fn exit_day(end: End) -> Int {
  match end {
    :open => latest_day + 1
    :stop(day) | :inferred_from_restart(day) | :inferred_from_closure(day) => day
    // It leaves as it enters the next employer's books, so at any midnight it's on exactly one's.
    :transfer(day, _) => day + 1
  }
}

pub fn Spell.has_day_in(self, first: Int, last: Int) -> Bool {
  @enters() <= last and first <= (@last_day() else first)
}

pub fn Spell.is_hire(self) -> Bool { @start is :hire(_) | :recall(_) }

pub fn Spell.is_departure(self) -> Bool {
  @end is :stop(_) | :inferred_from_restart(_) | :inferred_from_closure(_)
}

pub spec fn Spell.continues(self, at: Int) -> Bool {
  @start is :transfer(_, previous) and previous == at
}

// Whether the day is from the spell's first to its last. One of those that's missing is no limit.
pub spec fn Spell.includes(self, day: Int) -> Bool {
  (@first_day() else day) <= day <= (@last_day() else day)
}

pub spec fn Spell.includes_its_starts(self) -> Bool {
  @enters() <= @latest_start() <= (@last_day() else latest_day)
}

// A transfer may stretch a stopped spell over a short break, so those days have to be clear too.
pub spec fn Spell.is_clear_of(self, later: Spell, max_gap: Days) -> Bool {
  match @end {
    :open => false
    :stop(day) => day + max_gap + 1 < later.enters()
    :inferred_from_restart(day) | :inferred_from_closure(day) | :transfer(day, _) =>
      day < later.enters()
  }
}

pub spec fn are_apart(a: Spell, b: Spell, max_gap: Days) -> Bool {
  a.worker != b.worker
    or a.employer != b.employer
    or a.is_clear_of(b, max_gap)
    or b.is_clear_of(a, max_gap)
}

// Of any two spells of one worker at one employer, one is over before the other begins.
pub spec fn all_apart(spells: [Spell], max_gap: Days) -> Bool {
  every j in 0..spells.size {
    every i in 0..j { are_apart(spells[i], spells[j], max_gap) }
  }
}

pub spec fn is_by_worker(spells: [Spell]) -> Bool {
  every j in 0..spells.size {
    every i in 0..j { spells[i].worker <= spells[j].worker }
  }
}

pub spec fn is_by_first_day(spells: [Spell]) -> Bool {
  every j in 0..spells.size {
    every i in 0..j {
      spells[i].worker != spells[j].worker or spells[i].enters() <= spells[j].enters()
    }
  }
}

// The worker has no spell at this one's employer that begins after it and before `day`.
pub spec fn is_latest_before(spells: [Spell], spell: Spell, day: Int) -> Bool {
  every other in spells {
    other.worker != spell.worker
      or other.employer != spell.employer
      or not (spell.enters() < other.enters() < day)
  }
}

// For each spell, the position from which to look for its worker's earlier spells that matter to
// it. Those before that position were all `last_seen` more than `days` before the eve of its first.
// `spells` is in order of worker and then first day.
pub fn lookbacks(spells: [Spell], days: Days, last_seen: fn(Spell) -> Int) -> List<Size> {
  claim result.size == spells.size

  var positions = List<Size>(), from: Size = 0
  for at, spell in spells {
    while from < at
        and (spells[from].worker != spell.worker
          or spell.enters() - last_seen(spells[from]) - 1 > days) {
      from += 1
    }

    positions.push(from)
  }

  positions
}
