// Pairs start and stop notices into spells.
import ./calendar { Day, Days }
import ./notices { Notice }
import ./runs { runs_are_sorted }
import ./spells { Spell, all_apart, is_by_worker }

pub type Flaw = repeated_start | repeated_stop

pub data Ignored { notice: Notice, flaw: Flaw }

// `spells` is in order of worker, then first day, then employer.
pub data Paired { spells: List<Spell> = [], ignored: List<Ignored> = [] }

fn Paired.append(edit self, take other: Paired) {
  @spells.append(take other.spells)
  @ignored.append(take other.ignored)
}

// A break of up to `max_gap` days at one employer doesn't end a spell.
pub fn pair(take notices: List<Notice>, max_gap: Days) -> Paired {
  claim all_apart(result.spells, max_gap) and is_by_worker(result.spells)

  notices.sort_by(notice => (notice.worker[..], notice.employer[..], notice.day, notice.id[..]))

  var paired = Paired {}
  runs = notices.chunks_by(worker_of)
  proof runs_are_sorted(notices, worker_of, precedes)
  for at, of_worker in runs {
    invariant all_apart(paired.spells, max_gap) and is_by_worker(paired.spells)
    invariant every spell in paired.spells { at > 0 and spell.worker <= runs[at - 1][0].worker }

    prove if at > 0 { runs[at - 1][0].worker != of_worker[0].worker }
    prove if at > 0 { not precedes(of_worker[0], runs[at - 1][0]) }
    prove if at > 0 { runs[at - 1][0].worker < of_worker[0].worker }
    prove every spell in paired.spells { spell.worker < of_worker[0].worker }
    paired.append(pair_worker(of_worker[0].worker, of_worker, max_gap))
  }

  paired
}

// These keys have names so that the lemmas can be given the same ones as the code.
fn worker_of(notice: Notice) -> Str { notice.worker }

fn employer_of(notice: Notice) -> Str { notice.employer }

spec fn precedes(a: Notice, b: Notice) -> Bool {
  if a.worker != b.worker { return a.worker < b.worker }
  if a.employer != b.employer { return a.employer < b.employer }
  a.day < b.day
}

fn pair_worker(worker: Str, notices: [Notice], max_gap: Days) -> Paired {
  proved require notices.sorted(precedes) and every notice in notices { notice.worker == worker }
  claim all_apart(result.spells, max_gap)
  claim every spell in result.spells { spell.worker == worker }

  var paired = Paired {}
  runs = notices.chunks_by(employer_of)
  proof runs_are_sorted(notices, employer_of, precedes)
  for at, at_employer in runs {
    invariant all_apart(paired.spells, max_gap)
    invariant every spell in paired.spells {
      spell.worker == worker and at > 0 and spell.employer <= runs[at - 1][0].employer
    }

    prove if at > 0 { runs[at - 1][0].employer != at_employer[0].employer }
    prove if at > 0 { runs[at - 1][0].worker == at_employer[0].worker }
    prove if at > 0 { not precedes(at_employer[0], runs[at - 1][0]) }
    prove if at > 0 { runs[at - 1][0].employer < at_employer[0].employer }
    prove every spell in paired.spells { spell.employer < at_employer[0].employer }
    paired.append(pair_job(worker, at_employer[0].employer, at_employer, max_gap))
  }

  paired.spells.sort_by(spell => spell.enters())
  paired
}

fn pair_job(worker: Str, employer: Str, notices: [Notice], max_gap: Days) -> Paired {
  claim all_apart(result.spells, max_gap)
  claim every spell in result.spells { spell.worker == worker and spell.employer == employer }

  var pairer = Pairer { worker, employer, max_gap }
  for on_day in notices.chunks_by(notice => notice.day) { pairer.add_day(on_day) }
  pairer.paired
}

// Follows one worker at one employer. A notice may yet change the last of the spells.
type Pairer { worker: Str, employer: Str, max_gap: Days, paired: Paired = Paired {} }
  claim every spell in @paired.spells { spell.worker == @worker and spell.employer == @employer }
  claim if @paired.spells.last() is some(spell) { spell.end is :open | :stop(_) }
  claim every j in 0..@paired.spells.size {
    every i in 0..j { @paired.spells[i].is_clear_of(@paired.spells[j], @max_gap) }
  }

fn Pairer.is_open(self) -> Bool { @paired.spells.last() is some(spell) and spell.end is :open }

// A start and a stop on the same day renew a job that's open, and otherwise are a one-day job.
fn Pairer.add_day(edit self, notices: [Notice]) {
  was_open = @is_open()
  for stops in [was_open, not was_open] {
    for notice in notices {
      if (notice.kind is :stop) != stops { continue }
      flaw = if stops { @stop(notice.day) } else { @start(notice.day) }
      if flaw is some(found) { @paired.ignored.push(Ignored { notice, flaw: found }) }
    }
  }
}

fn Pairer.start(edit self, day: Day) -> Flaw? {
  if edit @paired.spells.last() is some(spell) {
    if spell.end is :open {
      if day - spell.latest_start() <= @max_gap { return :repeated_start }
      spell.end = :inferred_from_restart(day - 1)
    }

    if spell.end is :stop(last_day) and day - last_day - 1 <= @max_gap {
      spell.end = :open
      spell.renewed = day
      return none
    }
  }

  @paired.spells.push(Spell { worker: @worker, employer: @employer, start: :hire(day), end: :open })
  none
}

fn Pairer.stop(edit self, day: Day) -> Flaw? {
  if edit @paired.spells.last() is some(spell) {
    if spell.end is not :open { return :repeated_stop }
    spell.end = :stop(day)
  } else {
    @paired.spells.push(Spell {
      worker: @worker,
      employer: @employer,
      start: :unknown,
      end: :stop(day),
    })
  }

  none
}
