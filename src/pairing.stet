// Pairs start and stop notices into spells.
import ./calendar { Day, Days }
import ./notices { Notice }
import ./spells { Spell }

pub type Flaw = repeated_start | repeated_stop

pub data Ignored { notice: Notice, flaw: Flaw }

// `spells` is in order of worker, then first day, then employer.
pub data Paired { spells: List<Spell> = [], ignored: List<Ignored> = [] }

// A break of up to `max_gap` days at one employer doesn't end a spell.
pub fn pair(take notices: List<Notice>, max_gap: Days) -> Paired {
  notices.sort_by(notice => (notice.worker[..], notice.employer[..], notice.day, notice.id[..]))

  var paired = Paired {}
  for of_worker in notices.chunks_by(notice => notice.worker[..]) {
    first = paired.spells.size
    for at_employer in of_worker.chunks_by(notice => notice.employer[..]) {
      var pairer = Pairer { max_gap }
      for on_day in at_employer.chunks_by(notice => notice.day) {
        pairer.add_day(edit paired, on_day)
      }

      if take pairer.current is some(spell) { paired.spells.push(spell) }
    }

    paired.spells[first..].sort_by(spell => spell.enters())
  }

  paired
}

// Follows one worker at one employer.
type Pairer {
  max_gap: Days,
  current: Spell? = none,  // The latest spell, which a notice may yet change.
}

fn Pairer.is_open(self) -> Bool { @current is some(spell) and spell.end is :open }

// A start and a stop on the same day renew a job that's open, and otherwise are a one-day job.
fn Pairer.add_day(edit self, edit paired: Paired, notices: [Notice]) {
  was_open = @is_open()
  for stops in [was_open, not was_open] {
    for notice in notices {
      if (notice.kind is :stop) != stops { continue }
      flaw = if stops { @stop(notice) } else { @start(edit paired.spells, notice) }
      if flaw is some(found) { paired.ignored.push(Ignored { notice, flaw: found }) }
    }
  }
}

fn Pairer.start(edit self, edit finished: List<Spell>, notice: Notice) -> Flaw? {
  if edit @current is some(spell) {
    if spell.end is :open {
      if notice.day - spell.latest_start() <= @max_gap { return :repeated_start }
      spell.end = :inferred_from_restart(notice.day - 1)
    }

    if spell.end is :stop(last_day) and notice.day - last_day - 1 <= @max_gap {
      spell.end = :open
      spell.renewed = notice.day
      return none
    }
  }

  if @current.take() is some(spell) { finished.push(spell) }
  @current = Spell {
    worker: notice.worker,
    employer: notice.employer,
    start: :hire(notice.day),
    end: :open,
  }

  none
}

fn Pairer.stop(edit self, notice: Notice) -> Flaw? {
  if edit @current is some(spell) {
    if spell.end is not :open { return :repeated_stop }
    spell.end = :stop(notice.day)
  } else {
    @current = Spell {
      worker: notice.worker,
      employer: notice.employer,
      start: :unknown,
      end: :stop(notice.day),
    }
  }

  none
}
